// The dialogs: opening, scrolling and closing them. What a copy says is in report.tests.
import screen_io { ScreenIo }
import extra/tui
import ./operator { Operator, ctrl_t, down, escape, paste, single_spaced, up }

test "Enter shows all of the copy, and Esc closes it" {
  var operator = Operator.new()
  frame = operator.press("auth\roq\rbdb\r\t{up}\r")
  expect operator.app.copied.starts_with("Weekly window of 2h: Wed 20:00-Wed 22:00")
  expect operator.app.copied.lines().all(line => frame.text().contains(line))
  expect not operator.press(escape).text().contains("Local times")
}

test "nothing is copied if nothing is shared" {
  var operator = Operator.new()
  _ = operator.press("auth\rpay\r\t\r\t\r")
  expect operator.app.copied.is_empty()
  expect ScreenIo.write never called
}

test "nothing reaches the search while a copy is shown" {
  var operator = Operator.new()
  _ = operator.press("auth\rzz\t\r{each("a", paste("a"))}")
  _ = operator.press(escape)
  expect operator.app.typed == "zz" and operator.session.focused_name() == "windows"
}

test "Page Down reaches the dates of a copy that's too tall for the screen" {
  rows = List.filled_by(12, number => "system-{number},UTC,Sat 01:00-02:00")
  var operator = Operator.new((each(44, 80), 24), systems: rows.join("\n"))
  top = operator.press("{"\r".repeat(12)}\t\r")
  expect top.text().contains("Weekly window of 1h")
  bottom = operator.press("\x1b[6~".repeat(4))
  expect single_spaced(bottom.text().replace("│", "").replace("┃", ""))
    .contains("2027-01-09 01:00 to 2027-01-09 02:00 system-11")
}

const two_windows = "a,America/Los_Angeles,Tue 01:00-03:00; Sun 00:00-06:00"

// Returns the rows of the copy that are in sight, with one space between words.
fn copy_rows(frame: tui.Frame) -> List<Text> {
  screen = frame.text()
  dialog = screen.cut_text("╭ Local times").1 else panic("no copy is shown")
  rows = dialog.lines()[1..].map(line => single_spaced(line.replace("│", "").replace("┃", "")))

  // A blank row follows the hint, and another comes before the key help.
  first = rows.find_where(row => row.is_empty()) else panic("there's no gap")
  help = rows.find_where(row => row.contains("close")) else panic("there's no key help")
  copy rows[first + 1..help - 1]
}

test "all of a long lasting copy can be read with Down, and Up goes back" {
  extra_rows = List.filled_by(each(0, 3), number => "\nb{number},Europe/Berlin,all week")
  size = (each(44, 45, 60, 80), 24)
  var operator = Operator.for_2027(two_windows + extra_rows.join(""), "America/New_York", size)
  top = operator.press("{ctrl_t}{"\r".repeat(1 + extra_rows.size)}\t\r")

  // Each Down brings one more row into sight, until the end.
  var seen = copy_rows(top), last = copy_rows(top), steps = 0
  loop {
    rows = copy_rows(operator.press(down))
    if rows == last { break }
    seen.push(rows[rows.size - 1])
    (last, steps) = (rows, steps + 1)
  }

  expect single_spaced(seen.join(" ")) == single_spaced(operator.app.copied)
  expect operator.press(up.repeat(steps)).text() == top.text()
  expect ScreenIo.write.calls.size == 1
}

test "each copy is shown from its top" {
  var operator = Operator.for_2027(two_windows, "America/New_York", (44, 24))
  frame = operator.press("{ctrl_t}a\r\t\r{down.repeat(20)}\r{up}\r")
  expect copy_rows(frame)[0].starts_with("Weekly window of 2h: Tue 04:00")
}
