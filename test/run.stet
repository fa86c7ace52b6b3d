// Types into the built program, PROGRAM, on a terminal of its own, with a catalog of 100,000
// systems, and then with 200 in a lasting set.
import exec
import io
import net
import settings
import tasks
import extra/tui

// Plays the program's output on `screen`, which is a terminal emulator, until that shows `text`.
fn wait_for(terminal: net.Conn, edit screen: tui.Pane, text: Str) {
  while not screen.frame(0).text().contains(text) {
    output = tasks.limit_waits(60s, () => terminal.next()) catch _ { none }
    _ = screen.push(output else panic("it didn't show {text}, but {screen.frame(0).text()}"))
  }
}

fn save_catalog() {
  var text = "name,zone,hours\nmail,America/Phoenix,Sun 15:00-19:00\n"
  for number in 1..100_000 {
    text.add("system-{number.zero_pad(5)},Asia/Tokyo,Mon 06:00-12:00; daily 20:00-21:00\n")
  }

  io.save("systems.csv", text)
}

fn start() -> exec.Child {
  program = settings.program("PROGRAM") else panic("PROGRAM isn't set")
  options = exec.Start {
    input: :terminal,
    output: :terminal,
    rows: 24,
    columns: 80,
    settings: [exec.EnvVar { name: "TZ", value: "UTC" }],
    input_permit: exec.any_input(),
  }

  :started(child) = exec.start("{program} systems.csv", options) else panic("it didn't start")
  child
}

// Reads to the end, since the program can't end while the terminal's buffer is full.
fn finish(child: exec.Child, terminal: net.Conn) {
  while tasks.limit_waits(60s, () => terminal.next()) is not none {}
  if not exec.wait_for_end(child) is :exited(0) { panic("it didn't end cleanly") }
}

fn run_large_catalog() {
  save_catalog()
  child = start()
  terminal = Exec.stream(child, :input) else panic("it has no terminal")
  var screen = tui.Pane.new(80, 24, 0)
  wait_for(terminal, edit screen, "Add a system")

  for number in 99_980..100_000 {
    terminal.add("{number}\r".bytes)
    wait_for(terminal, edit screen, "system-{number}         █")
  }

  terminal.add("SYSTEM-99980".bytes)
  wait_for(terminal, edit screen, "system-99980 (in the set)")
  terminal.add("\r".bytes)
  wait_for(terminal, edit screen, "Type part of a name")

  wait_for(terminal, edit screen, "Sun 21:00-Mon 03:00")
  terminal.add("ma\r".bytes)
  wait_for(terminal, edit screen, "Sun 22:00-Mon 02:00")
  terminal.add("\t\r".bytes)
  wait_for(terminal, edit screen, "Mon 07:00-Mon 11:00  system-99980")
  terminal.add("\x11".bytes)  // Ctrl-Q

  // What's printed is taller than the screen, with 21 rows in the table and 21 dated ones.
  var printout = tui.Pane.new(80, 60, 0)
  wait_for(terminal, edit printout, "Sun 15:00-Sun 19:00  mail")
  wait_for(terminal, edit printout, "\n\nNext turn: ")
  wait_for(terminal, edit printout, " 15:00 to ")
  finish(child, terminal)
}

const changing_zones: [Str; 4] = [
  "America/New_York", "Europe/Berlin", "America/Santiago", "Australia/Lord_Howe",
]

fn run_large_lasting_set() {
  var text = "name,zone,hours\n"
  for number in 0..200 {
    text.add("system-{number.zero_pad(3)},{changing_zones[number % 4]},Tue-Thu 00:00-24:00\n")
  }

  io.save("systems.csv", text)
  child = start()
  terminal = Exec.stream(child, :input) else panic("it has no terminal")
  var screen = tui.Pane.new(80, 24, 0)
  wait_for(terminal, edit screen, "Add a system")
  terminal.add("\x14".bytes)  // Ctrl-T
  wait_for(terminal, edit screen, "through every clock change")

  began = Clock.monotonic()
  for number in 0..200 {
    terminal.add("\r".bytes)
    wait_for(terminal, edit screen, "│system-{number.zero_pad(3)}           ┊")
  }

  // A key takes under 10 ms here, so this leaves room for a slow machine.
  if Clock.monotonic() - began > 200 * 150ms { panic("the keys were slow") }

  // Any year has a Tuesday in New York's winter, and a Thursday in Lord Howe's summer.
  wait_for(terminal, edit screen, "Tue 05:00-Thu 13:00")
  terminal.add("\t\r".bytes)
  wait_for(terminal, edit screen, "Weekly window of 56h")
  terminal.add("\x1b[F".bytes)  // End
  wait_for(terminal, edit screen, "system-199  Australia/Lord_Howe")
  terminal.add("\x14".bytes)  // Ctrl-T
  wait_for(terminal, edit screen, "(clocks change: ")
  terminal.add("\x11".bytes)  // Ctrl-Q
  finish(child, terminal)
}

fn main() {
  run_large_catalog()
  run_large_lasting_set()
}
