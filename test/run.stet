// Types into the built program, PROGRAM, on a terminal of its own, with a catalog of 100,000
// systems.
import exec
import io
import net
import settings
import tasks
import extra/tui

// Plays the program's output on `screen`, which is a terminal emulator, until that shows `text`.
fn wait_for(terminal: net.Conn, edit screen: tui.Pane, text: Str) {
  while not screen.frame(0).text().contains(text) {
    output = tasks.limit_waits(60s, () => terminal.next()) catch _ { none }
    _ = screen.push(output else panic("it didn't show {text}, but {screen.frame(0).text()}"))
  }
}

fn save_catalog() {
  var text = "name,zone,hours\nmail,America/Phoenix,Sun 15:00-19:00\n"
  for number in 1..100_000 {
    text.add("system-{number.zero_pad(5)},Asia/Tokyo,Mon 06:00-12:00; daily 20:00-21:00\n")
  }

  io.save("systems.csv", text)
}

fn main() {
  save_catalog()
  program = settings.program("PROGRAM") else panic("PROGRAM isn't set")
  options = exec.Start {
    input: :terminal,
    output: :terminal,
    rows: 24,
    columns: 80,
    settings: [exec.EnvVar { name: "TZ", value: "UTC" }],
    input_permit: exec.any_input(),
  }

  :started(child) = exec.start("{program} systems.csv", options) else panic("it didn't start")
  terminal = Exec.stream(child, :input) else panic("it has no terminal")
  var screen = tui.Pane.new(80, 24, 0)
  wait_for(terminal, edit screen, "Add a system")

  for number in 99_980..100_000 {
    terminal.add("{number}\r".bytes)
    wait_for(terminal, edit screen, "system-{number}         █")
  }

  wait_for(terminal, edit screen, "Sun 21:00-Mon 03:00")
  terminal.add("ma\r".bytes)
  wait_for(terminal, edit screen, "Sun 22:00-Mon 02:00")
  terminal.add("\t\r".bytes)
  wait_for(terminal, edit screen, "Mon 07:00-Mon 11:00  system-99980")
  terminal.add("\x11".bytes)  // Ctrl-Q

  // Read to the end, since it can't end while the terminal's buffer is full.
  wait_for(terminal, edit screen, "Sun 15:00-Sun 19:00  mail")
  while tasks.limit_waits(60s, () => terminal.next()) is not none {}
  if not exec.wait_for_end(child) is :exited(0) { panic("it didn't end cleanly") }
}
