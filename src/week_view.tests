import ./operator { Operator, ctrl_t, delete, screen_after, shift_tab, strip_of, up }
import ./samples { gateway_and_queue }

test "the strips show the shared, longest and selected windows, and each system's hours" {
  frame = screen_after("auth\roq\r\t{up}")
  expect frame.text().contains("Mon     Tue     Wed     Thu     Fri     Sat     Sun")
  expect strip_of(frame, "Shared") == "▒·······┊·······┊·····▒▒┊·······┊·······┊·······┊······▒"
  expect strip_of(frame, "Longest") == "▒·······┊·······┊·······┊·······┊·······┊·······┊······▒"
  expect strip_of(frame, "Selected") == "┊·······┊·······┊·····▒▒┊·······┊·······┊·······┊·······"
  expect strip_of(frame, "order-queue")
    == "█·······┊·······┊·····▒▒┊·······┊·······┊·······┊······█"
}

test "a system's strip is in the operator's zone" {
  var operator = Operator.new(zone_name: "Asia/Kolkata")
  frame = operator.press("oq\r")
  expect frame.text().contains("Week in Asia/Kolkata, UTC+05:30")

  // In Kolkata, those hours are Mon 02:30-08:30 and Thu 00:30-03:30.
  expect strip_of(frame, "order-queue")
    == "▒█▒·····┊·······┊·······▒▒······┊·······┊·······┊·······"
}

test "in the lasting view, a system's strip has what it allows throughout" {
  // At this width, a cell is an hour.
  var operator = Operator.for_2027(gateway_and_queue, size: (200, 24))
  cells = strip_of(operator.press("auth\roq\r{ctrl_t}"), "auth-gateway").char_list()
  expect List.filled_by(cells.size, hour => hour).filter(hour => cells[hour] is '█' | '▒')
    == [0, 24 + 20, 48 + 20, 72 + 20, 144 + 22, 144 + 23]
  expect not cells.has('▒')
}

test "the lasting week is titled without an offset" {
  var operator = Operator.for_2027(gateway_and_queue, "Europe/Berlin")
  expect operator.press(ctrl_t).text().contains("Week in Europe/Berlin ─")
}

test "a wider screen has finer strips" {
  var operator = Operator.new((200, 24))
  frame = operator.press("auth\roq\r")
  expect frame.text().contains("█ = 1h") and strip_of(frame, "Longest").starts_with("██·")
  expect strip_of(frame, "Longest").ends_with("·██")
}

test "at any width, the whole week is drawn, with each day's name above its first cell" {
  var operator = Operator.new((each(26..360), 24))
  screen = operator.press("").text()
  [_, headings, shared, ..] = screen.lines().map(line => line.char_list()) else panic("too short")

  // The set is empty, so the strip has nothing but a mark where each day starts, and dots.
  monday = shared.find('┊') else panic("there's no strip")
  day_columns = shared.count(char => char is '┊' | '·') / 7
  expect strip_of(operator.press(""), "Shared") == ("┊" + "·".repeat(day_columns - 1)).repeat(7)
  expect screen.contains("█ = {hours.format_length(24 * 60 / day_columns)}")
  for day, name in ["Mon", "Tue", "Wed", "Thu", "Fri", "Sat", "Sun"] {
    expect headings[monday + day * day_columns..].first_items(min(day_columns, 3))
      == name.first_bytes(day_columns).char_list()
  }
}

test "two long names that begin alike can be told apart" {
  name = "payments.production.eu-west-1.example.com"
  var operator = Operator.new(systems: "{name}-a,UTC,never\n{name}-b,UTC,never")
  expect operator.press("\r\r\t").text().contains("{name}-b")
}

test "the selected system's name is in reverse, but not its strip" {
  expect ui.highlighted_text(screen_after("auth\roq\r{shift_tab}")).trim() == "order-queue"
}

test "Delete removes the system that's highlighted, and then highlights its neighbor" {
  (moves, removed, next) = each(
    ("", "payroll", "order-queue"),
    (up, "order-queue", "payroll"),
    (up + up, "auth-gateway", "order-queue"),
  )
  var operator = Operator.new()
  expect ui.highlighted_text(operator.press("auth\roq\rpay\r{shift_tab}{moves}")).trim() == removed
  expect ui.highlighted_text(operator.press(delete)).trim() == next
  expect operator.set().size == 2 and not operator.set().has(removed)
}
