// The dialogs: opening, scrolling and closing them. What a copy says is in report.tests.
import screen_io { ScreenIo }
import extra/tui
import ./main { last_screen, printed_at_end, run }
import ./operator { Operator, ctrl_t, down, escape, page_down, page_up, paste, single_spaced, up }

test "Enter shows all of the copy, and Esc closes it" {
  var operator = Operator.new()
  frame = operator.press("auth\roq\rbdb\r\t{up}\r")
  expect operator.app.copied.starts_with("Weekly window of 2h: Wed 20:00-Wed 22:00")
  expect operator.app.copied.lines().all(line => frame.text().contains(line))
  expect not operator.press(escape).text().contains("Local times")
}

test "nothing is copied if nothing is shared" {
  var operator = Operator.new()
  _ = operator.press("auth\rpay\r\t\r\t\r")
  expect operator.app.copied.is_empty()
  expect ScreenIo.write never called
}

test "nothing reaches the search while a copy is shown" {
  var operator = Operator.new()
  _ = operator.press("auth\rzz\t\r{each("a", paste("a"))}")
  _ = operator.press(escape)
  expect operator.app.typed == "zz" and operator.session.focused_name() == "windows"
}

test "Page Down reaches the dates of a copy that's too tall for the screen" {
  rows = List.filled_by(12, number => "system-{number},UTC,Sat 01:00-02:00")
  var operator = Operator.new((each(44, 80), 24), systems: rows.join("\n"))
  top = operator.press("{"\r".repeat(12)}\t\r")
  expect top.text().contains("Weekly window of 1h")
  bottom = operator.press(page_down.repeat(4))
  expect single_spaced(bottom.text().replace("│", "").replace("┃", ""))
    .contains("2027-01-09 01:00 to 2027-01-09 02:00 system-11")
}

test "Down doesn't scroll a plain copy, but Page Down does, and Page Up goes back" {
  rows = List.filled_by(12, number => "s{number.zero_pad(2)},UTC,Sat 01:00-02:00")
  var operator = Operator.for_2027(rows.join("\n"))
  top = operator.press("{"\r".repeat(12)}\t\r")
  expect top.text().contains("Local times") and operator.press(down).runs() == top.runs()
  expect operator.press(page_down).text() != top.text()
  expect operator.press(page_up).runs() == top.runs()
}

const two_windows = "a,America/Los_Angeles,Tue 01:00-03:00; Sun 00:00-06:00"

// Returns the rows of the copy that are in sight, with one space between words.
fn copy_rows(frame: tui.Frame) -> List<Text> {
  screen = frame.text()
  dialog = screen.cut_text("╭ Local times").1 else panic("no copy is shown")
  rows = dialog.lines()[1..].map(line => single_spaced(line.replace("│", "").replace("┃", "")))

  // A blank row follows the hint, and another comes before the key help.
  first = rows.find_where(row => row.is_empty()) else panic("there's no gap")
  help = rows.find_where(row => row.contains("close")) else panic("there's no key help")
  copy rows[first + 1..help - 1]
}

test "all of a long lasting copy can be read with Down, and Up goes back" {
  extra_rows = List.filled_by(each(0, 3), number => "\nb{number},Europe/Berlin,all week")
  size = (each(44, 45, 60, 80), 24)
  var operator = Operator.for_2027(two_windows + extra_rows.join(""), "America/New_York", size)
  top = operator.press("{ctrl_t}{"\r".repeat(1 + extra_rows.size)}\t\r")

  // Each Down brings one more row into sight, until the end.
  var seen = copy_rows(top), last = copy_rows(top), steps = 0
  loop {
    rows = copy_rows(operator.press(down))
    if rows == last { break }
    seen.push(rows[rows.size - 1])
    (last, steps) = (rows, steps + 1)
  }

  expect single_spaced(seen.join(" ")) == single_spaced(operator.app.copied)
  expect operator.press(up.repeat(steps)).text() == top.text()
  expect ScreenIo.write.calls.size == 1
}

test "each copy is shown from its top" {
  var operator = Operator.for_2027(two_windows, "America/New_York", (44, 24))
  frame = operator.press("{ctrl_t}a\r\t\r{down.repeat(20)}\r{up}\r")
  expect copy_rows(frame)[0].starts_with("Weekly window of 2h: Tue 04:00")
}

// Adds a system and goes to its windows, on a day that's too late for a lasting view. Returns the
// screen after these keys, at which Ctrl-Q has to quit.
fn screen_in_9999(keys: Str) -> tui.Frame {
  expect run("a\r\t{keys}", "--zone UTC --on 9999-06-01", "a,UTC,Sat 02:00-04:00") == 0
  last_screen()
}

test "the refusal of a lasting view takes no letters, and Esc or Ctrl-Q leaves it" with main {
  before = screen_in_9999("")
  refusal = screen_in_9999(ctrl_t).text()
  expect refusal.contains("No lasting view")
  expect refusal.contains("the period has to end before 9999-12-31")
  expect screen_in_9999("{ctrl_t}x{escape}").runs() == before.runs()

  Stdin.after(1500ms, ctrl_t)
  expect screen_in_9999("{ctrl_t}x{escape}").text() == refusal and printed_at_end().is_empty()
}

test "the refusal takes the place of a copy that's shown, and has no Ctrl-T" with main {
  refusal = screen_in_9999(ctrl_t)
  expect screen_in_9999("\r{ctrl_t}").runs() == refusal.runs()
  expect screen_in_9999("\r{ctrl_t}{escape}").runs() == screen_in_9999("").runs()

  dialog =
    refusal.text().cut_text("╭ No lasting view").1?.cut_text("╯").0 else panic("it isn't shown")
  expect dialog.contains("ctrl+q quit") and not dialog.contains("ctrl+t")
}
