import unicode
import ./operator {
  Operator, delete, down, escape, paste, shift_tab, single_spaced, strip_of, up, window_rows,
}
import ./samples

fn screen_after(keys: Str) -> tui.Frame {
  var operator = Operator.new()
  operator.press(keys)
}

fn set_after(keys: Str) -> List<Text> {
  var operator = Operator.new()
  _ = operator.press(keys)
  operator.set()
}

fn text_in_style(frame: tui.Frame, has_style: fn(tui.Style) -> Bool) -> Text {
  frame.runs()
    .flat_map(row => row.filter(run => has_style(run.style)))
    .map(run => run.text)
    .join("")
}

test "Enter adds the best match, and clears the way for the next" {
  expect set_after("bdb\roq\r") == ["billing-db", "order-queue"]
}

test "typing a system's whole name adds that system, and not one like it" {
  (other, wanted) =
    each(("rack 1 row 12", "rack 12 row 1"), ("node-1", "node 1"), ("resume", "résumé"))
  var operator = Operator.new(systems: "{other},UTC,never\n{wanted},UTC,never")
  _ = operator.press("{wanted}\r")
  expect operator.set() == [wanted]
}

// Returns the rows of the search's matches.
fn match_rows(frame: tui.Frame) -> List<Text> {
  screen = frame.text()
  rows = screen.lines().filter_map(line => {
    (left, right) = line.cut_text("││")
    if right is none { none } else { Text(left.trim_prefix("│").trim()) }
  })

  rows[1..].filter(row => not row.is_empty())
}

fn operator_with(names: [Str]) -> Operator {
  rows = names.map(name => "{name},UTC,Mon 01:00-02:00; Sat 01:00-04:00")
  Operator.new(systems: rows.join("\n"))
}

test "a whole name that's in the set is listed first, and Enter on it only clears the search" {
  var operator = operator_with(["db", "db-replica"])
  expect match_rows(operator.press("db\rdb")) == ["db (in the set)", "db-replica"]
  expect match_rows(operator.press("\r")) == ["db-replica"]
  expect operator.app.typed.is_empty() and operator.set() == ["db"]
  _ = operator.press("db{down}\r")
  expect operator.set() == ["db", "db-replica"]
}

test "a whole name in another case is listed first" {
  var operator = operator_with(["db", "DB-replica"])
  expect match_rows(operator.press("DB")) == ["db", "DB-replica"]
  _ = operator.press("\r")
  expect operator.set() == ["db"]
  _ = operator.press("DB\r")
  expect operator.set() == ["db"] and operator.app.typed.is_empty()
}

test "entering a name that's in the set leaves the window and the system that I selected" {
  var operator = operator_with(["db", "mail", "db-replica"])
  before = operator.press("db\rmail\r\t{up}\t{up}\t")
  expect operator.press("db\r").runs() == before.runs()
  expect operator.app.selected_window == 0 and operator.app.selected_member == 0
}

test "a whole name can be added again once its system is removed" {
  var operator = operator_with(["db", "db-replica"])
  expect match_rows(operator.press("db\rdb{shift_tab}{delete}")) == ["db", "db-replica"]
}

// With so few pieces, names often match each other.
table Piece | letters: Str {
  small     | "d"
  capital   | "D"
  accented  | "é"
  sharp     | "ß"
  space     | " "
  dash      | "-"
}

data Listed { pieces: [Piece; 2], is_short: Bool, is_in_set: Bool }

test "a whole name and Enter add no other system, whatever its case, the set and the focus" (
  drawn: [Listed; 5],
  is_pasted: Bool,
  tabs: [Bool; 2],
) {
  var names = Map<Text, (Text, Bool)>()
  for listed in drawn {
    letters = listed.pieces.map(piece => piece.letters)
    name = Text("d{letters.first_items(if listed.is_short { 1 } else { 2 }).join("")}".trim())
    names[unicode.name_key(name)] = (name, listed.is_in_set)
  }

  systems = names.values()
  var operator = operator_with(systems.map(system => system.0[..]))

  // The set is chosen with the arrows alone, from the end of the list.
  for at, (_, is_in_set) in reverse systems {
    if is_in_set { _ = operator.press("{down.repeat(at)}\r") }
  }

  for (name, _) in systems {
    for typed in [unicode.upper(name), unicode.lower(name), name] {
      var wanted = operator.set()
      wanted.push_unique(name)
      moves = "\t".repeat(tabs.count(is_pressed => is_pressed))
      _ = operator.press("{moves}{if is_pasted { paste(typed) } else { typed }}\r")
      expect operator.set() == wanted and operator.app.typed.is_empty()
    }
  }
}

test "the arrows choose another match, until more is typed" {
  expect set_after("bil{down}\r") == ["billing-web"]
  expect set_after("bil{down}l\r") == ["billing-db"]
}

test "Enter adds the match that's highlighted" {
  keys = "b{down.repeat(each(0..2))}"
  expect set_after("{keys}\r") == [ui.highlighted_text(screen_after(keys)).trim()]
}

test "a system in the set isn't offered again" {
  expect set_after("bil\rbil\rbil\r") == ["billing-db", "billing-web"]
}

test "letters that match nothing add nothing, and Esc clears them" {
  expect set_after("zz\r").is_empty() and screen_after("zz\r").text().contains("No system")
  expect screen_after("zz{escape}").text().contains("payroll")
}

test "the matched letters are highlighted" {
  expect text_in_style(screen_after("ordq"), style => style.color is :cyan and style.underline)
    == "ordq"
  expect text_in_style(screen_after("PAYROLL"), style => style.color is :cyan and style.underline)
    == "payroll"
  expect highlight("café-db", fuzzy.query("ed")).map(run => run.text) == ["caf", "é", "-", "d", "b"]
}

test "the windows are listed, and the longest is selected" {
  frame = screen_after("auth\roq\r\t")
  expect frame.text().contains("Wed 20:00-Wed 22:00       2h  ")
  expect ui.highlighted_text(frame).trim() == "Sun 22:00-Mon 02:00       4h  longest"
}

test "the strips show the shared, longest and selected windows, and each system's hours" {
  frame = screen_after("auth\roq\r\t{up}")
  expect frame.text().contains("Mon     Tue     Wed     Thu     Fri     Sat     Sun")
  expect strip_of(frame, "Shared") == "▒·······┊·······┊·····▒▒┊·······┊·······┊·······┊······▒"
  expect strip_of(frame, "Longest") == "▒·······┊·······┊·······┊·······┊·······┊·······┊······▒"
  expect strip_of(frame, "Selected") == "┊·······┊·······┊·····▒▒┊·······┊·······┊·······┊·······"
  expect strip_of(frame, "order-queue")
    == "█·······┊·······┊·····▒▒┊·······┊·······┊·······┊······█"
}

test "a system's strip is in the operator's zone" {
  var operator = Operator.new(zone_name: "Asia/Kolkata")
  frame = operator.press("oq\r")
  expect frame.text().contains("Week in Asia/Kolkata, UTC+05:30")

  // In Kolkata, those hours are Mon 02:30-08:30 and Thu 00:30-03:30.
  expect strip_of(frame, "order-queue")
    == "▒█▒·····┊·······┊·······▒▒······┊·······┊·······┊·······"
}

// With `uneven` alone in the set, the longest window is neither the first nor the last, and a later
// one ties with it. `weekend` leaves only the last.
const uneven_systems = """
  uneven,UTC,Mon 03:00-06:00; Wed 03:00-09:00; Fri 03:00-09:00; Sun 03:00-06:00
  weekend,UTC,Sat-Sun 00:00-24:00
  """

test "the first of the longest windows is marked and drawn, whichever is selected" {
  var operator = Operator.new(systems: uneven_systems)
  frame = operator.press("une\r\t{each("", up, down, down + down)}")
  expect window_rows(frame).filter(row => row.contains("longest"))
    == ["Wed 03:00-Wed 09:00 6h longest"]
  expect strip_of(frame, "Longest") == "┊·······┊·······┊██·····┊·······┊·······┊·······┊·······"
}

test "removing a system selects the longest window" {
  var operator = Operator.new(systems: uneven_systems)
  frame = operator.press("une\rwee\r{shift_tab}{delete}{shift_tab}")
  expect ui.highlighted_text(frame).trim() == "Wed 03:00-Wed 09:00       6h  longest"
}

test "a wider screen has finer strips" {
  var operator = Operator.new((200, 24))
  frame = operator.press("auth\roq\r")
  expect frame.text().contains("█ = 1h") and strip_of(frame, "Longest").starts_with("██·")
  expect strip_of(frame, "Longest").ends_with("·██")
}

test "at any width, the whole week is drawn, with each day's name above its first cell" {
  var operator = Operator.new((each(26..360), 24))
  screen = operator.press("").text()
  [_, headings, shared, ..] = screen.lines().map(line => line.char_list()) else panic("too short")

  // The set is empty, so the strip has nothing but a mark where each day starts, and dots.
  monday = shared.find('┊') else panic("there's no strip")
  day_columns = shared.count(char => char is '┊' | '·') / 7
  expect strip_of(operator.press(""), "Shared") == ("┊" + "·".repeat(day_columns - 1)).repeat(7)
  expect screen.contains("█ = {hours.format_length(24 * 60 / day_columns)}")
  for day, name in ["Mon", "Tue", "Wed", "Thu", "Fri", "Sat", "Sun"] {
    expect headings[monday + day * day_columns..].first_items(min(day_columns, 3))
      == name.first_bytes(day_columns).char_list()
  }
}

test "the shared windows and the longest stand out by their colors" {
  var operator = Operator.new(systems: uneven_systems)
  frame = operator.press("une\r")
  expect text_in_style(frame, style => style.color is :green) == "██████"
  expect text_in_style(frame, style => style.color is :yellow) == "██ longest"
}

test "a narrow screen still has room to search" {
  var operator = Operator.new((50, 24))
  expect operator.press("bweb").text().contains("billing-web")
}

test "a narrow screen still says which window is longest, and how long it is" {
  var operator = Operator.new((60, 24))
  rows = window_rows(operator.press("bdb\r")).map(row => Text(row.trim_suffix(" ┃")))
  expect rows.join(" ").contains("Sat 21:00-Mon 03:00 30h longest")
}

test "two long names that begin alike can be told apart" {
  name = "payments.production.eu-west-1.example.com"
  var operator = Operator.new(systems: "{name}-a,UTC,never\n{name}-b,UTC,never")
  expect operator.press("\r\r\t").text().contains("{name}-b")
}

type Width = Int where 44 <= it <= 200
type NameLength = Int where 1 <= it <= 60

// A row may be wrapped anywhere, so this leaves out all spacing.
fn expect_highlighted(frame: tui.Frame, text: Str) {
  expect ui.highlighted_text(frame).words().list().join("") == text.replace(" ", "")
}

test "whatever Enter or Delete would act on is shown in full" (width: Width, length: NameLength) {
  set_time_limit(120s)

  // There are more of each kind of row than fit, and the longest has the widest length there is.
  stem = each("x", "東").repeat(length).first_bytes(length + 2)
  names = List.filled_by(8, number => "{stem}-{number}")
  allowed = "Mon 00:01-Fri 04:20; Sat-Sun 01:00-02:30; Sat-Sun 05:00-05:05; Sat-Sun 22:00-23:00"
  rows = names.map(name => "{name},UTC,{allowed}")
  var operator = Operator.new((width, 24), systems: rows.join("\n"))

  for at, name in names {
    expect_highlighted(operator.press(if at > 0 { down } else { "" }), name)
  }

  _ = operator.press("\r".repeat(names.size))
  expect_highlighted(operator.press("\t"), "Mon 00:01-Fri 04:20 100h 19m longest")
  for day in ["Sat", "Sun"] {
    expect_highlighted(operator.press(down), "{day} 01:00-{day} 02:30 1h 30m")
    expect_highlighted(operator.press(down), "{day} 05:00-{day} 05:05 5m")
    expect_highlighted(operator.press(down), "{day} 22:00-{day} 23:00 1h")
  }

  for at, name in operator.set().reversed() {
    expect_highlighted(operator.press(if at > 0 { up } else { "\t" }), name)
  }
}

test "a long name is shown in full with its note that it's in the set, from 44 by 24 up" {
  name = "x".repeat(60)
  var operator = Operator.new((each(44..=80), 24), systems: "{name},UTC,never")
  expect_highlighted(operator.press("\r{paste(name)}"), "{name} (in the set)")
}

test "the selected system's name is in reverse, but not its strip" {
  expect ui.highlighted_text(screen_after("auth\roq\r{shift_tab}")).trim() == "order-queue"
}

test "Delete removes the system that's highlighted, and then highlights its neighbor" {
  (moves, removed, next) = each(
    ("", "payroll", "order-queue"),
    (up, "order-queue", "payroll"),
    (up + up, "auth-gateway", "order-queue"),
  )
  var operator = Operator.new()
  expect ui.highlighted_text(operator.press("auth\roq\rpay\r{shift_tab}{moves}")).trim() == removed
  expect ui.highlighted_text(operator.press(delete)).trim() == next
  expect operator.set().size == 2 and not operator.set().has(removed)
}

test "removing a system widens the windows" {
  var operator = Operator.new()
  expect operator.press("auth\roq\rpay\r").text().contains("No minute is allowed")
  expect operator.press("{shift_tab}{delete}").text().contains("Sun 22:00-Mon 02:00")
  expect operator.press("{up}\x7f").text().contains("Sun 21:00-Mon 03:00")
  expect operator.set() == ["order-queue"]
}

test "a name can be typed wherever the focus is, and a removed system can come back" {
  expect set_after("auth\r\tqueue\r") == ["auth-gateway", "order-queue"]
  expect set_after("auth\roq\r{shift_tab}{delete}oq\r") == ["auth-gateway", "order-queue"]
  expect set_after("auth\r{shift_tab}{delete}{delete}Pay{escape}").is_empty()
}

test "a name can be pasted while the focus is on the windows" {
  expect set_after("auth\r\t{paste("payroll")}\r") == ["auth-gateway", "payroll"]
  expect ScreenIo.write never called
}

test "Esc clears the search while the focus is on the windows" {
  expect screen_after("auth\rzz\t{escape}").text().contains("payroll")
}

test "the search takes the same input wherever the focus is" {
  input = each(
    "l",
    "é",
    " ",
    escape,
    paste("ling"),
    paste("ling\r\n"),
    paste("ling\rdb\nweb\r\n\r\n"),
    paste(" a\tb\x1b[2J\x07 "),
  )
  var in_search = Operator.new(), elsewhere = Operator.new()
  _ = in_search.press("auth\rbil{input}")
  _ = elsewhere.press("auth\rbil{each("\t", shift_tab)}{input}")
  expect elsewhere.app.typed == in_search.app.typed
  expect elsewhere.app.matches.size == in_search.app.matches.size
  expect elsewhere.set() == ["auth-gateway"]

  // So Enter adds the match.
  if input != escape { expect elsewhere.session.focused_name() == "search" }
}

test "nothing reaches the search while a copy is shown" {
  var operator = Operator.new()
  _ = operator.press("auth\rzz\t\r{each("a", paste("a"))}")
  _ = operator.press(escape)
  expect operator.app.typed == "zz" and operator.session.focused_name() == "windows"
}

test "the screen says how long the windows hold, and warns in their last week" {
  expect screen_after("oq\r")
    .text()
    .contains("Valid from 2027-01-07 12:00 (no clock change is due)")
  frame = screen_after("auth\r")
  expect frame.text()
    .contains("Valid 2027-01-07 12:00 to 2027-03-14 07:00 (clocks change: America/New_York)")
  expect text_in_style(frame, style => style.color is :red).is_empty()

  var operator = Operator.new(now: samples.moment("2027-03-10T00:00:00Z"))
  expect text_in_style(operator.press("auth\r"), style => style.color is :red).starts_with("Valid")
}

test "the warning begins just seven days before a clock change" {
  week_before = samples.moment("2027-03-07T07:00:00Z")
  (now, is_red) = each((week_before - 1m, false), (week_before, true))
  var operator = Operator.new(now: now)
  red_text = text_in_style(operator.press("auth\r"), style => style.color is :red)
  expect red_text.starts_with("Valid") == is_red
}

test "Enter shows all of the copy, and Esc closes it" {
  var operator = Operator.new()
  frame = operator.press("auth\roq\rbdb\r\t{up}\r")
  expect operator.app.copied.starts_with("Weekly window of 2h: Wed 20:00-Wed 22:00")
  expect operator.app.copied.lines().all(line => frame.text().contains(line))
  expect not operator.press(escape).text().contains("Local times")
}

test "Page Down reaches the dates of a copy that's too tall for the screen" {
  rows = List.filled_by(12, number => "system-{number},UTC,Sat 01:00-02:00")
  var operator = Operator.new((each(44, 80), 24), systems: rows.join("\n"))
  top = operator.press("{"\r".repeat(12)}\t\r")
  expect top.text().contains("Weekly window of 1h")
  bottom = operator.press("\x1b[6~".repeat(4))
  expect single_spaced(bottom.text().replace("│", "").replace("┃", ""))
    .contains("2027-01-09 01:00 to 2027-01-09 02:00 system-11")
}

test "nothing is copied if nothing is shared" {
  var operator = Operator.new()
  _ = operator.press("auth\rpay\r\t\r\t\r")
  expect operator.app.copied.is_empty()
  expect ScreenIo.write never called
}

test "any keys, at any size, leave each selection in its list" (
  choices: List<u8>,
  columns: u8,
  rows: u8,
) {
  var operator = Operator.new((columns, rows % 50))
  _ = operator.press("")
  for choice in choices.first_items(30) {
    events = operator.session.active_events()
    operator.session.send_event(events[choice % events.size])
    _ = operator.press("")
    app = operator.app
    expect app.selected_match < max(app.matches.size, 1)
    expect app.selected_member < max(app.finder.chosen.size, 1)
    expect app.selected_window < max(app.finder.windows.size, 1)
  }
}
