// Drives the view with no terminal, and reads back what it shows.
import codec
import time
import extra/term_ui as ui
import extra/tui
import ./app { App }
import ./period { Period }
import ./samples { clock_at, clock_on, date, empty_finder, five_systems, winter }
import ./styles
import ./view

pub const up = "\x1b[A"
pub const down = "\x1b[B"
pub const page_up = "\x1b[5~"
pub const page_down = "\x1b[6~"
pub const shift_tab = "\x1b[Z"
pub const delete = "\x1b[3~"
pub const escape = "\x1b"
pub const ctrl_q = "\x11"
pub const ctrl_t = "\x14"

// What a terminal sends when this text is pasted.
pub fn paste(text: Str) -> Text { "\x1b[200~{text}\x1b[201~" }

pub data Operator { app: App, session: ui.Session }

pub fn Operator.new(
  size: (Int, Int) = (80, 24),
  now: Moment = winter(),
  zone_name: Str = "UTC",
  systems: Str = five_systems,
  until: time.Date? = none,
) -> Operator {
  finder = empty_finder(systems, clock_at(now, zone_name))
  period = Period.new(finder.clock, until)

  // The simulated clock has nothing to do with `now`, so this is as with --on.
  Operator {
    app: App.new(finder, :usable(period), is_live: false),
    session: ui.Session.new(size, styles.theme),
  }
}

// As with `--on 2027-01-07 --until 2027-12-31`, but it starts in the plain view.
pub fn Operator.for_2027(
  systems: Str,
  zone_name: Str = "UTC",
  size: (Int, Int) = (80, 24),
) -> Operator {
  now = clock_on("2027-01-07", zone_name).read_at
  Operator.new(size, now, zone_name, systems, date("2027-12-31"))
}

pub fn Operator.press(edit self, keys: Str) -> tui.Frame {
  @session.send_keys(keys)
  @session.render((edit provider) => with ui.View = edit provider { view.show(edit @app) })
}

pub fn Operator.set(self) -> List<Text> {
  List.filled_by(@app.finder.chosen.size, position => @app.finder.member(position).name)
}

pub fn screen_after(keys: Str) -> tui.Frame {
  var operator = Operator.new()
  operator.press(keys)
}

pub fn set_after(keys: Str) -> List<Text> {
  var operator = Operator.new()
  _ = operator.press(keys)
  operator.set()
}

// Returns the cells of the strip that has this title.
pub fn strip_of(frame: tui.Frame, title: Str) -> Text {
  screen = frame.text()
  line = screen.lines().first_where(line => line.starts_with("│{title} ")) else panic("no {title}")
  line.trim_prefix("│{title}").trim_suffix("│").trim()
}

// Returns the rows of the panel that lists the windows, with one space between words.
pub fn window_rows(frame: tui.Frame) -> List<Text> {
  screen = frame.text()
  screen.lines()
    .filter_map(line => single_spaced((try line.cut_text("││").1).trim_suffix("│")))
    .filter(row => not row.is_empty())
}

pub fn text_in_style(frame: tui.Frame, has_style: fn(tui.Style) -> Bool) -> Text {
  frame.runs()
    .flat_map(row => row.filter(run => has_style(run.style)))
    .map(run => run.text)
    .join("")
}

// A row may be wrapped anywhere, so this leaves out all spacing.
pub fn expect_highlighted(frame: tui.Frame, text: Str) {
  expect ui.highlighted_text(frame).words().list().join("") == text.replace(" ", "")
}

const legend =
  "! = the clocks change before the window next ends. A later --on day shows the new times."

pub fn has_legend(frame: tui.Frame) -> Bool { single_spaced(frame.text()).contains(legend) }

// Returns each text that this output to a terminal puts on the clipboard, by OSC 52.
pub fn clipboard_texts(output: Str) -> List<Text> {
  output.split_text("\x1b]52;c;").list()[1..].map(command => {
    encoded = command.cut('\x07').0.cut('\x1b').0
    codec.from_base64(encoded)?.into_text() else panic("{encoded} isn't a copy")
  })
}

pub fn single_spaced(line: Str) -> Text { line.words().list().join(" ") }
