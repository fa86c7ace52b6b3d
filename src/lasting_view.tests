// The lasting view, and Ctrl-T.
import screen_io { ScreenIo }
import extra/term_ui as ui
import extra/tui
import ./operator {
  Operator, ctrl_t, delete, down, shift_tab, single_spaced, strip_of, up, window_rows,
}
import ./samples { date, gateway_and_queue, moment }

const lasting_rows: List<Text> = [
  "Tue 20:00-Tue 21:00 1h",
  "Wed 20:00-Wed 21:00 1h",
  "Sun 22:00-Mon 01:00 3h longest",
]

const valid_line = "Valid 2027-01-07 00:00 to the end of 2027-12-31, through every clock change"

// This starts in the plain view, with an empty set.
fn operator_for(systems: Str, zone_name: Str = "UTC", size: (Int, Int) = (80, 24)) -> Operator {
  now = samples.clock_on("2027-01-07", zone_name).read_at
  Operator.new(size, now, zone_name, systems, date("2027-12-31"))
}

fn highlighted(frame: tui.Frame) -> Text { single_spaced(ui.highlighted_text(frame)) }

test "the lasting view lists the windows that last, and says for how long" {
  var operator = operator_for(gateway_and_queue)
  frame = operator.press("{ctrl_t}auth\roq\r\t")
  expect window_rows(frame) == lasting_rows and frame.text().contains(valid_line)
  expect highlighted(frame) == lasting_rows[2]

  _ = operator.press("\r")
  expect operator.app.copied.starts_with(
    "Weekly window of 3h: Sun 22:00-Mon 01:00 (UTC)\n{valid_line}\n\nFrom "
  )
  expect ScreenIo.write.calls.map(call => call.args.text)
    == [tui.copy_to_clipboard(operator.app.copied)]

  expect highlighted(operator.press("\r\t{up}{delete}{shift_tab}"))
    == "Sun 21:00-Mon 03:00 6h longest"
}

test "a system's strip has what it allows throughout" {
  // At this width, a cell is an hour.
  var operator = operator_for(gateway_and_queue, size: (200, 24))
  cells = strip_of(operator.press("auth\roq\r{ctrl_t}"), "auth-gateway").char_list()
  expect List.filled_by(cells.size, hour => hour).filter(hour => cells[hour] is '█' | '▒')
    == [0, 24 + 20, 48 + 20, 72 + 20, 144 + 22, 144 + 23]
  expect not cells.has('▒')
}

test "the week is titled without an offset" {
  var operator = operator_for(gateway_and_queue, "Europe/Berlin")
  expect operator.press(ctrl_t).text().contains("Week in Europe/Berlin ─")
}

test "Ctrl-T selects the longest window, and the marks and the red line go and come back" {
  var operator = Operator.new(now: moment("2027-03-08T00:00:00Z"), systems: gateway_and_queue)
  plain = operator.press("auth\roq\r\t")
  expect window_rows(plain).map(row => row.contains("!")) == [false, false, true]
  expect plain.text().contains("! = the clocks change")
  expect highlighted(operator.press(up + up)) == "Tue 20:00-Tue 22:00 2h"

  frame = operator.press(ctrl_t)
  expect window_rows(frame) == lasting_rows and highlighted(frame) == lasting_rows[2]
  expect frame.text().contains("Valid 2027-03-08 00:00 to the end of 2028-03-07, through")
  expect not frame.text().contains("!")
  expect not frame.runs().any(row => row.any(run => run.style.color is :red))

  _ = operator.press("\r\r{up}")
  expect not operator.app.copied.contains("Warning")
  expect operator.press(ctrl_t).runs() == plain.runs()
}

test "Ctrl-T works wherever the focus is, and keeps the set and the search" {
  var operator = Operator.new()
  _ = operator.press("auth\roq\rbil{down}{each("", "\t", shift_tab, "\t\r")}")
  focus = if operator.app.is_showing_copy { "windows" } else { operator.session.focused_name() }
  frame = operator.press(ctrl_t)
  expect frame.text().contains("through every clock change") and not operator.app.is_showing_copy
  expect operator.set() == ["auth-gateway", "order-queue"]
  expect operator.app.typed == "bil" and operator.app.selected_match == 1
  expect operator.session.focused_name() == focus
}

// Returns all that the panel of windows says.
fn windows_text(frame: tui.Frame) -> Text { window_rows(frame).join(" ") }

test "a set with only plain windows points to Ctrl-T, from 44 by 24 up" {
  var operator = operator_for("a,America/New_York,Sat 02:00-03:00", size: (each(44..=80), 24))
  expect windows_text(operator.press("{ctrl_t}a\r"))
    == "No window lasts through the clock changes. Ctrl-T shows the plain ones."
  expect windows_text(operator.press(ctrl_t)) == "Sat 07:00-Sat 08:00 1h longest"
}

test "a set with no windows at all doesn't point to Ctrl-T" {
  var operator = Operator.new()
  expect windows_text(operator.press(ctrl_t)).starts_with("Add a system")
  expect windows_text(operator.press("auth\rpay\r")).starts_with("No minute is allowed")
}

// Returns the key help as one line. It wraps in a column of its own, beside the widgets' keys.
fn key_help(frame: tui.Frame) -> Text {
  screen = frame.text()
  help = screen.cut_text("\ntab ").1 else panic("there's no key help")
  help.words().filter(word => not ["next", "panel", "↑↓", "choose"].has(word)).join(" ")
}

test "the Valid line and Ctrl-T's help can be read in full from 44 by 24 up" {
  set_time_limit(120s)

  var operator = operator_for(gateway_and_queue, size: (each(44..=100), 24))
  _ = operator.press("auth\roq\r")
  for keys in ["", "\t", "\t", "x", "\t", "\t"] {
    expect key_help(operator.press(keys)).contains("ctrl+t lasting")
    frame = operator.press(ctrl_t)
    expect single_spaced(frame.text()).contains(valid_line)
    expect key_help(frame).contains("ctrl+t plain")
    _ = operator.press(ctrl_t)
  }
}

const two_windows = "a,America/Los_Angeles,Tue 01:00-03:00; Sun 00:00-06:00"

// Returns the rows of the copy that are in sight, with one space between words.
fn copy_rows(frame: tui.Frame) -> List<Text> {
  screen = frame.text()
  dialog = screen.cut_text("╭ Local times").1 else panic("no copy is shown")
  rows = dialog.lines()[1..].map(line => single_spaced(line.replace("│", "").replace("┃", "")))

  // A blank row follows the hint, and another comes before the key help.
  first = rows.find_where(row => row.is_empty()) else panic("there's no gap")
  help = rows.find_where(row => row.contains("close")) else panic("there's no key help")
  copy rows[first + 1..help - 1]
}

test "all of a long copy can be read with Down, and Up goes back" {
  extra_rows = List.filled_by(each(0, 3), number => "\nb{number},Europe/Berlin,all week")
  size = (each(44, 45, 60, 80), 24)
  var operator = operator_for(two_windows + extra_rows.join(""), "America/New_York", size)
  top = operator.press("{ctrl_t}{"\r".repeat(1 + extra_rows.size)}\t\r")

  // Each Down brings one more row into sight, until the end.
  var seen = copy_rows(top), last = copy_rows(top), steps = 0
  loop {
    rows = copy_rows(operator.press(down))
    if rows == last { break }
    seen.push(rows[rows.size - 1])
    (last, steps) = (rows, steps + 1)
  }

  expect single_spaced(seen.join(" ")) == single_spaced(operator.app.copied)
  expect operator.press(up.repeat(steps)).text() == top.text()
  expect ScreenIo.write.calls.size == 1
}

test "each copy is shown from its top" {
  var operator = operator_for(two_windows, "America/New_York", (44, 24))
  frame = operator.press("{ctrl_t}a\r\t\r{down.repeat(20)}\r{up}\r")
  expect copy_rows(frame)[0].starts_with("Weekly window of 2h: Tue 04:00")
}
