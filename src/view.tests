// A Session runs the view with no terminal.
import ./catalog { Catalog }
import ./clocks { ZoneClock }
import ./finder { Finder }
import ./samples { catalog_text, winter }

const up = "\x1b[A"
const down = "\x1b[B"
const shift_tab = "\x1b[Z"
const delete = "\x1b[3~"
const escape = "\x1b"

type Operator { app: App, session: ui.Session }

fn Operator.new(size: (Int, Int) = (80, 24)) -> Operator {
  finder = Finder.new(Catalog.parse(catalog_text, winter()), ZoneClock { name: "UTC", offset: 0 })
  Operator { app: App.new(finder), session: ui.Session.new(size) }
}

fn Operator.press(edit self, keys: Str) -> tui.Frame {
  @session.send_keys(keys)
  @session.render((edit provider) => with ui.View = edit provider { show(edit @app) })
}

fn Operator.set(self) -> List<Text> {
  List.filled_by(@app.finder.chosen.size, position => @app.finder.member(position).name)
}

fn screen_after(keys: Str) -> tui.Frame {
  var operator = Operator.new()
  operator.press(keys)
}

fn set_after(keys: Str) -> List<Text> {
  var operator = Operator.new()
  _ = operator.press(keys)
  operator.set()
}

fn text_in_style(frame: tui.Frame, has_style: fn(Style) -> Bool) -> Text {
  frame.runs()
    .flat_map(row => row.filter(run => has_style(run.style)))
    .map(run => run.text)
    .join("")
}

test "Enter adds the best match, and clears the way for the next" {
  expect set_after("bdb\roq\r") == ["billing-db", "order-queue"]
}

test "the arrows choose another match, until more is typed" {
  expect set_after("bil{down}\r") == ["billing-web"]
  expect set_after("bil{down}l\r") == ["billing-db"]
}

test "a system in the set isn't offered again" {
  expect set_after("bil\rbil\rbil\r") == ["billing-db", "billing-web"]
}

test "letters that match nothing add nothing, and Esc clears them" {
  expect set_after("zz\r").is_empty() and screen_after("zz\r").text().contains("No system")
  expect screen_after("zz{escape}").text().contains("payroll")
}

test "the matched letters are highlighted" {
  expect text_in_style(screen_after("ordq"), style => style.color is :cyan and style.underline)
    == "ordq"
  expect highlight("café-db", fuzzy.query("ed")).map(run => run.text) == ["caf", "é", "-", "d", "b"]
}

test "the windows are listed, and the longest is selected" {
  frame = screen_after("auth\roq\r\t")
  expect frame.text().contains("Wed 20:00-Wed 22:00       2h  ")
  expect ui.highlighted_text(frame).trim() == "Sun 22:00-Mon 02:00       4h  longest"
}

test "removing a system widens the windows" {
  var operator = Operator.new()
  expect operator.press("auth\roq\rpay\r").text().contains("No minute is allowed")
  expect operator.press("{shift_tab}{delete}").text().contains("Sun 22:00-Mon 02:00")
  expect operator.press("{up}\x7f").text().contains("Sun 21:00-Mon 03:00")
  expect operator.set() == ["order-queue"]
}

test "a name can be typed wherever the focus is, and a removed system can come back" {
  expect set_after("auth\r\tqueue\r") == ["auth-gateway", "order-queue"]
  expect set_after("auth\roq\r{shift_tab}{delete}oq\r") == ["auth-gateway", "order-queue"]
  expect set_after("auth\r{shift_tab}{delete}{delete}Pay{escape}").is_empty()
}

test "any keys, at any size, leave each selection in its list" (
  choices: List<u8>,
  columns: u8,
  rows: u8,
) {
  var operator = Operator.new((columns, rows % 50))
  _ = operator.press("")
  for choice in choices.first_items(30) {
    events = operator.session.active_events()
    operator.session.send_event(events[choice % events.size])
    _ = operator.press("")
    app = operator.app
    expect app.selected_match < max(app.matches.size, 1)
    expect app.selected_member < max(app.finder.chosen.size, 1)
    expect app.selected_window < max(app.finder.windows.size, 1)
  }
}
