// The list of windows, the lines below it and the screen as a whole. The search is in search.tests,
// the strips and the set in week_view.tests, and the dialogs in dialog.tests.
import ./operator {
  Operator, ctrl_t, delete, down, expect_highlighted, has_legend, screen_after, shift_tab,
  single_spaced, strip_of, text_in_style, up, window_rows,
}
import ./samples { gateway_and_queue, moment, sample_systems, uneven_systems }

test "the windows are listed, and the longest is selected" {
  frame = screen_after("auth\roq\r\t")
  expect frame.text().contains("Wed 20:00-Wed 22:00       2h  ")
  expect ui.highlighted_text(frame).trim() == "Sun 22:00-Mon 02:00       4h  longest"
}

test "the first of the longest windows is marked and drawn, whichever is selected" {
  var operator = Operator.new(systems: uneven_systems)
  frame = operator.press("une\r\t{each("", up, down, down + down)}")
  expect window_rows(frame).filter(row => row.contains("longest"))
    == ["Wed 03:00-Wed 09:00 6h longest"]
  expect strip_of(frame, "Longest") == "┊·······┊·······┊██·····┊·······┊·······┊·······┊·······"
}

test "removing a system selects the longest window" {
  var operator = Operator.new(systems: uneven_systems)
  frame = operator.press("une\rwee\r{shift_tab}{delete}{shift_tab}")
  expect ui.highlighted_text(frame).trim() == "Wed 03:00-Wed 09:00       6h  longest"
}

test "the shared windows and the longest stand out by their colors" {
  var operator = Operator.new(systems: uneven_systems)
  frame = operator.press("une\r")
  expect text_in_style(frame, style => style.color is :green) == "██████"
  expect text_in_style(frame, style => style.color is :yellow) == "██ longest"
}

test "a narrow screen still says which window is longest, and how long it is" {
  var operator = Operator.new((60, 24))
  rows = window_rows(operator.press("bdb\r")).map(row => Text(row.trim_suffix(" ┃")))
  expect rows.join(" ").contains("Sat 21:00-Mon 03:00 30h longest")
}

type Width = Int where 44 <= it <= 200
type NameLength = Int where 1 <= it <= 60

test "whatever Enter or Delete would act on is shown in full" (width: Width, length: NameLength) {
  set_time_limit(120s)

  // There are more of each kind of row than fit, and the longest has the widest length there is.
  stem = each("x", "東").repeat(length).first_bytes(length + 2)
  names = List.filled_by(8, number => "{stem}-{number}")
  allowed = "Mon 00:01-Fri 04:20; Sat-Sun 01:00-02:30; Sat-Sun 05:00-05:05; Sat-Sun 22:00-23:00"
  rows = names.map(name => "{name},UTC,{allowed}")
  var operator = Operator.new((width, 24), systems: rows.join("\n"))

  for at, name in names {
    expect_highlighted(operator.press(if at > 0 { down } else { "" }), name)
  }

  _ = operator.press("\r".repeat(names.size))
  expect_highlighted(operator.press("\t"), "Mon 00:01-Fri 04:20 100h 19m longest")
  for day in ["Sat", "Sun"] {
    expect_highlighted(operator.press(down), "{day} 01:00-{day} 02:30 1h 30m")
    expect_highlighted(operator.press(down), "{day} 05:00-{day} 05:05 5m")
    expect_highlighted(operator.press(down), "{day} 22:00-{day} 23:00 1h")
  }

  for at, name in operator.set().reversed() {
    expect_highlighted(operator.press(if at > 0 { up } else { "\t" }), name)
  }
}

test "removing a system widens the windows" {
  var operator = Operator.new()
  expect operator.press("auth\roq\rpay\r").text().contains("No minute is allowed")
  expect operator.press("{shift_tab}{delete}").text().contains("Sun 22:00-Mon 02:00")
  expect operator.press("{up}\x7f").text().contains("Sun 21:00-Mon 03:00")
  expect operator.set() == ["order-queue"]
}

test "the screen says how long the windows hold, and warns in their last week" {
  expect screen_after("oq\r")
    .text()
    .contains("Valid from 2027-01-07 12:00 (no clock change is due)")
  frame = screen_after("auth\r")
  expect frame.text()
    .contains("Valid 2027-01-07 12:00 to 2027-03-14 07:00 (clocks change: America/New_York)")
  expect text_in_style(frame, style => style.color is :red).is_empty()

  var operator = Operator.new(now: moment("2027-03-10T00:00:00Z"))
  expect text_in_style(operator.press("auth\r"), style => style.color is :red).starts_with("Valid")
}

test "of clocks that change at the same moment, mine is named, or else the first in the set" {
  (zone_name, keys, change) = each(
    ("UTC", "billing-db\rbilling-web\r", "01:00 (clocks change: Europe/Berlin)"),
    ("UTC", "billing-web\rbilling-db\r", "01:00 (clocks change: Europe/London)"),
    ("Europe/Paris", "billing-db\rbilling-web\r", "02:00 (clocks change: Europe/Paris)"),
  )
  var operator = Operator.for_2027(sample_systems(), zone_name)
  expect operator.press(keys).text().contains("Valid 2027-01-07 00:00 to 2027-03-28 {change}")
}

test "the warning begins just seven days before a clock change" {
  week_before = moment("2027-03-07T07:00:00Z")
  (now, is_red) = each((week_before - 1m, false), (week_before, true))
  var operator = Operator.new(now: now)
  red_text = text_in_style(operator.press("auth\r"), style => style.color is :red)
  expect red_text.starts_with("Valid") == is_red
}

test "the marks and what they mean can be read in full from 44 by 24 up" {
  // There are more windows than fit, and the longest has the widest length there is.
  allowed = "Mon 00:01-Fri 04:20; Sat-Sun 01:00-02:30; Sat-Sun 05:00-05:05; Sat-Sun 12:00-13:00; Sat-Sun 22:00-23:00"
  systems = "a,America/North_Dakota/New_Salem,{allowed}"
  var operator =
    Operator.new((each(44..=120), 24), now: moment("2027-03-13T00:00:00Z"), systems: systems)
  frame = operator.press("a\r\t")
  expect single_spaced(ui.highlighted_text(frame)) == "Mon 06:01-Fri 10:20 100h 19m! longest"
  expect has_legend(frame)

  // The legend stays, though this window has no mark.
  next_frame = operator.press(down)
  expect single_spaced(ui.highlighted_text(next_frame)) == "Sat 07:00-Sat 08:30 1h 30m"
  expect has_legend(next_frame)
}

test "the legend leaves room for a long name that Enter or Delete would act on" {
  name = "x".repeat(60)
  systems = "{name},America/North_Dakota/New_Salem,Mon 01:00-02:00\n{name}2,UTC,never"
  var operator =
    Operator.new((each(44..=80), 24), now: moment("2027-03-13T00:00:00Z"), systems: systems)
  for (keys, highlighted) in [("\r", "{name}2"), (shift_tab, name)] {
    frame = operator.press(keys)
    expect has_legend(frame) and ui.highlighted_text(frame).words().list().join("") == highlighted
  }
}

test "any keys, at any size, leave each selection in its list" (
  choices: List<u8>,
  columns: u8,
  rows: u8,
) {
  var operator = Operator.new((columns, rows % 50))
  _ = operator.press("")
  for choice in choices.first_items(30) {
    events = operator.session.active_events()
    operator.session.send_event(events[choice % events.size])
    _ = operator.press("")
    app = operator.app
    expect app.selected_match < max(app.matches.ids.size, 1)
    expect app.selected_member < max(app.finder.chosen.size, 1)
    expect app.selected_window < max(app.finder.windows.size, 1)
  }
}

// ---- The lasting view, and Ctrl-T

const lasting_rows: List<Text> = [
  "Tue 20:00-Tue 21:00 1h",
  "Wed 20:00-Wed 21:00 1h",
  "Sun 22:00-Mon 01:00 3h longest",
]

const valid_line = "Valid 2027-01-07 00:00 to the end of 2027-12-31, through every clock change"

fn highlighted(frame: tui.Frame) -> Text { single_spaced(ui.highlighted_text(frame)) }

test "the lasting view lists the windows that last, and says for how long" {
  var operator = Operator.for_2027(gateway_and_queue)
  frame = operator.press("{ctrl_t}auth\roq\r\t")
  expect window_rows(frame) == lasting_rows and frame.text().contains(valid_line)
  expect highlighted(frame) == lasting_rows[2]

  _ = operator.press("\r")
  expect operator.app.copied.starts_with(
    "Weekly window of 3h: Sun 22:00-Mon 01:00 (UTC)\n{valid_line}\n\nFrom "
  )
  expect ScreenIo.write.calls.map(call => call.args.text)
    == [tui.copy_to_clipboard(operator.app.copied)]

  expect highlighted(operator.press("\r\t{up}{delete}{shift_tab}"))
    == "Sun 21:00-Mon 03:00 6h longest"
}

test "Ctrl-T selects the longest window, and the marks and the red line go and come back" {
  var operator = Operator.new(now: moment("2027-03-08T00:00:00Z"), systems: gateway_and_queue)
  plain = operator.press("auth\roq\r\t")
  expect window_rows(plain).map(row => row.contains("!")) == [false, false, true]
  expect plain.text().contains("! = the clocks change")
  expect highlighted(operator.press(up + up)) == "Tue 20:00-Tue 22:00 2h"

  frame = operator.press(ctrl_t)
  expect window_rows(frame) == lasting_rows and highlighted(frame) == lasting_rows[2]
  expect frame.text().contains("Valid 2027-03-08 00:00 to the end of 2028-03-07, through")
  expect not frame.text().contains("!")
  expect not frame.runs().any(row => row.any(run => run.style.color is :red))

  _ = operator.press("\r\r{up}")
  expect not operator.app.copied.contains("Warning")
  expect operator.press(ctrl_t).runs() == plain.runs()
}

test "Ctrl-T works wherever the focus is, and keeps the set and the search" {
  var operator = Operator.new()
  _ = operator.press("auth\roq\rbil{down}{each("", "\t", shift_tab, "\t\r")}")
  focus = if operator.app.open_dialog == :local_times {
    "windows"
  } else {
    operator.session.focused_name()
  }

  frame = operator.press(ctrl_t)
  expect frame.text().contains("through every clock change") and operator.app.open_dialog is none
  expect operator.set() == ["auth-gateway", "order-queue"]
  expect operator.app.typed == "bil" and operator.app.selected_match == 1
  expect operator.session.focused_name() == focus
}

// Returns all that the panel of windows says.
fn windows_text(frame: tui.Frame) -> Text { window_rows(frame).join(" ") }

test "a set with only plain windows points to Ctrl-T, from 44 by 24 up" {
  var operator = Operator.for_2027("a,America/New_York,Sat 02:00-03:00", size: (each(44..=80), 24))
  expect windows_text(operator.press("{ctrl_t}a\r"))
    == "No window lasts through the clock changes. Ctrl-T shows the plain ones."
  expect windows_text(operator.press(ctrl_t)) == "Sat 07:00-Sat 08:00 1h longest"
}

test "a set with no windows at all doesn't point to Ctrl-T" {
  var operator = Operator.new()
  expect windows_text(operator.press(ctrl_t)).starts_with("Add a system")
  expect windows_text(operator.press("auth\rpay\r")).starts_with("No minute is allowed")
}

// Returns the key help as one line. It wraps in a column of its own, beside the widgets' keys.
fn key_help(frame: tui.Frame) -> Text {
  screen = frame.text()
  help = screen.cut_text("\ntab ").1 else panic("there's no key help")
  help.words().filter(word => not ["next", "panel", "↑↓", "choose"].has(word)).join(" ")
}

test "the Valid line and Ctrl-T's help can be read in full from 44 by 24 up" {
  set_time_limit(120s)

  var operator = Operator.for_2027(gateway_and_queue, size: (each(44..=100), 24))
  _ = operator.press("auth\roq\r")
  for keys in ["", "\t", "\t", "x", "\t", "\t"] {
    expect key_help(operator.press(keys)).contains("ctrl+t lasting")
    frame = operator.press(ctrl_t)
    expect single_spaced(frame.text()).contains(valid_line)
    expect key_help(frame).contains("ctrl+t plain")
    _ = operator.press(ctrl_t)
  }
}
