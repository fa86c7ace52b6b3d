// Runs the real main on a fake machine, for the tests of any file that says `with main`. Time is
// simulated, so waiting takes no time.
import clock { FakeClock }
import sockets { FakeSignals }
import system { FakeDisk, FakeEnv, FakeLog, FakeStdin, FakeStdout }
import unix { FakeTerminal }
import extra/tui
import ./operator { clipboard_texts, ctrl_q }
import ./samples { catalog_text, five_systems }

with Env = FakeEnv.new(),
  Fs, Disk = FakeDisk.new(),
  Log = FakeLog.new(),
  Signals = FakeSignals.new(),
  Stdin = FakeStdin { input: [], stays_open: true },
  Stdout, Console = FakeStdout.new(),
  Terminal = FakeTerminal.new()

// Saves a catalog of these systems, and names it on the command line, before the options.
pub fn set_up(options: Str, systems: Str) {
  run_as_written()  // If Ctrl-Q or a signal were lost, the program would rightly keep running.
  Fs.files["systems.csv"] = copy catalog_text(systems).bytes
  Env.arguments = "systems.csv {options}".words().map(word => Text(word))
}

// Runs main, types the keys and quits.
pub fn type_and_quit(keys: Str) -> u8 {
  Stdin.after(1s, keys)
  Stdin.after(2s, ctrl_q)
  main()
}

pub fn run(keys: Str, options: Str = "--on 2027-01-07", systems: Str = five_systems) -> u8 {
  set_up(options, systems)
  type_and_quit(keys)
}

// Runs main with the machine's clock at `started`. Then sets that to each step's time and types the
// step's keys, and at last quits.
pub fn run_over_time(started: Moment, steps: [(Moment, Str)], options: Str, systems: Str) -> u8 {
  set_up(options, systems)
  Stdin.after(1s * (steps.size + 1), ctrl_q)

  var now = started
  with Clock = FakeClock { ms: started.ms(), frozen: true } {
    for at, (time, keys) in steps {
      Clock.jump_after(1s * (at + 1), time - now)
      Stdin.after(1s * (at + 1) + 500ms, keys)
      now = time
    }

    main()
  }
}

// Returns what the last run wrote before it left the full screen, and what it wrote after.
fn split_output() -> (Text, Text) {
  output = Stdout.out.utf8_lossy()
  latest = output.split_text("\x1b[?1049h").last() else panic("a split has a part")
  (on_screen, some(printed)) =
    latest.cut_text("\x1b[?1049l") else panic("it never left the full screen")
  (on_screen, printed)
}

// Returns the screen as it was just before the program ended.
pub fn last_screen() -> tui.Frame {
  var terminal = tui.Pane.new(80, 24, 0)
  _ = terminal.push(split_output().0.bytes)
  terminal.frame(0)
}

pub fn printed_at_end() -> Text { split_output().1 }

pub fn sent_to_clipboard() -> List<Text> { clipboard_texts(Stdout.out.utf8_lossy()) }
