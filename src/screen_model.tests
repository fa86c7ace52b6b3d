// Compares all that the operator sees and copies with a slow model, after each of many steps. The
// model is written from SPEC.md, README.md and NOTES.md, and calls none of the program's code.
import screen_io { ScreenIo }
import extra/term_ui as ui
import extra/tui
import ./operator {
  Operator, clipboard_texts, delete, down, single_spaced, strip_of, up, window_rows,
}

// The model counts in quarters of an hour, which is as fine as these zones need.
const quarters_per_week = 7 * 96

table Place  | zone_name: Str       | offset_text: Str | offset_quarters: Int {
  st_johns   | "America/St_Johns"   | "UTC-03:30"      | -14
  kathmandu  | "Asia/Kathmandu"     | "UTC+05:45"      | 23
  kiritimati | "Pacific/Kiritimati" | "UTC+14:00"      | 56
  pago_pago  | "Pacific/Pago_Pago"  | "UTC-11:00"      | -44
}

fn Place.label(self) -> Text { "{@zone_name}, {@offset_text}" }

type Quarter = Int where 0 <= it < quarters_per_week

data Stretch { start: Int, length: Int }

fn Stretch.covers(self, quarter: Int) -> Bool {
  (quarter - @start).floor_mod(quarters_per_week) < @length
}

fn Stretch.text(self) -> Text { "{quarter_text(@start)}-{quarter_text(@start + @length)}" }

fn Stretch.length_text(self) -> Text {
  (hours, minutes) = (@length / 4, @length % 4 * 15)
  single_spaced(
    (if hours > 0 { "{hours}h " } else { "" }) + (if minutes > 0 { "{minutes}m" } else { "" })
  )
}

fn quarter_text(count: Int) -> Text {
  quarter = count.floor_mod(quarters_per_week)
  day = ["Mon", "Tue", "Wed", "Thu", "Fri", "Sat", "Sun"][quarter / 96]
  "{day} {(quarter % 96 / 4).zero_pad(2)}:{(quarter % 4 * 15).zero_pad(2)}"
}

// A system allows three stretches that start two days apart, so that a set usually has several
// windows. They come in few lengths, so that there are ties.
table Extent | quarters: Int {
  brief      | 3
  half_day   | 48
  day        | 101
  long       | 180
}

data Sample { place: Place, first_start: Quarter, extents: [Extent; 3] }

fn Sample.local_hours(self) -> List<Stretch> {
  List.filled_by(3, at => Stretch { start: @first_start + at * 192, length: @extents[at].quarters })
}

fn Sample.allows(self, quarter: Int, seen_from: Place) -> Bool {
  local = quarter - seen_from.offset_quarters + @place.offset_quarters
  @local_hours().any(stretch => stretch.covers(local))
}

// The clocks are read on Thursday 2027-01-07 at 12:00 UTC. This counts from Monday the 4th.
const now_in_utc = 3 * 96 + 48

// Every turn is over before January is.
fn date_text(count: Int) -> Text {
  "2027-01-{(4 + count / 96).zero_pad(2)} {quarter_text(count).last_bytes(5)}"
}

fn Stretch.dates_in(self, place: Place) -> Text {
  first = @start + place.offset_quarters
  "{date_text(first)} to {date_text(first + @length)}"
}

type Name = ash | elm | fir

type Model {
  samples: [Sample; 3],
  place: Place,
  set: List<Name> = [],
  windows: List<Stretch> = [],
  selected: Size = 0,
  // Each copy's lines, without the one about clock changes.
  copies: List<List<Text>> = [],
}

fn Model.sample(self, name: Name) -> Sample { @samples[Int(name)] }

fn Model.systems(self) -> Text {
  rows = Name.all.map(name => {
    hours = @sample(name).local_hours().map(stretch => stretch.text()).join("; ")
    "{name.name},{@sample(name).place.zone_name},{hours}"
  })

  rows.join("\n")
}

fn Model.is_shared(self, quarter: Int) -> Bool {
  not @set.is_empty() and @set.all(name => @sample(name).allows(quarter, @place))
}

fn Model.longest(self) -> Size? {
  @windows.find_where(window => @windows.all(other => other.length <= window.length))
}

fn Model.change_set(edit self, take set: List<Name>) {
  @set = set
  @windows = []
  for start in 0..quarters_per_week {
    if not @is_shared(start) or @is_shared(start - 1) { continue }
    var length = 1
    while @is_shared(start + length) { length += 1 }
    @windows.push(Stretch { start, length })
  }

  @selected = @longest() else 0
}

fn Model.window_rows(self) -> List<Text> {
  List.filled_by(@windows.size, at => {
    mark = if at == @longest() { " longest" } else { "" }
    "{@windows[at].text()} {@windows[at].length_text()}{mark}"
  })
}

fn Model.copy_selected(edit self) {
  window = @windows[@selected]
  heading = "Weekly window of {window.length_text()}: {window.text()} ({@place.label()})"
  rows = @set.map(name => {
    place = @sample(name).place
    start = window.start - @place.offset_quarters + place.offset_quarters
    "{Stretch { ..window, start }.text()} {name.name} {place.label()}"
  })

  var turn = Stretch { ..window, start: now_in_utc }
  while (turn.start + @place.offset_quarters) % quarters_per_week != window.start {
    turn.start += 1
  }

  next_turn = "Next turn: {turn.dates_in(@place)} ({@place.label()})"
  dated_rows = @set.map(name => "{turn.dates_in(@sample(name).place)} {name.name}")
  @copies.push([heading] + rows + [next_turn] + dated_rows)
}

type Step = add(Name) | remove(Name) | select_earlier | select_later | copy_out
type Steps = List<Step> where it.size <= 8

// Takes the step in the model, and by keys on the screen.
fn take_step(step: Step, edit model: Model, edit operator: Operator) {
  match step {
    :add(name) => {
      if not model.set.has(name) { model.change_set(model.set + [name]) }
      _ = operator.press("{name.name}\r")
      expect operator.app.typed.is_empty()
    }
    :remove(name) => if model.set.find(name) is some(position) {
      model.change_set(model.set.filter(other => other != name))
      press_in(edit operator, "set", up.repeat(3) + down.repeat(position) + delete)
    }
    :select_earlier | :select_later | :copy_out if model.windows.is_empty() => {}
    :select_earlier => {
      model.selected = max(model.selected - 1, 0)
      press_in(edit operator, "windows", up)
    }
    :select_later => {
      model.selected = min(model.selected + 1, model.windows.size - 1)
      press_in(edit operator, "windows", down)
    }
    :copy_out => {
      model.copy_selected()
      press_in(edit operator, "windows", "\r\r")
    }
  }
}

fn press_in(edit operator: Operator, control: Str, keys: Str) {
  tab_to(edit operator, control)
  _ = operator.press(keys)
}

fn tab_to(edit operator: Operator, control: Str) {
  for _ in 0..2 {
    if operator.session.focused_name() != control { _ = operator.press("\t") }
  }

  expect operator.session.focused_name() == control
}

// At 140 columns, a cell is an hour and a half. There are rows enough for every window.
const screen_size = (140, 32)
const quarters_per_cell = 6

fn strip(has: fn(Int) -> Bool) -> Text {
  var cells = ""
  for first in 0..quarters_per_week by quarters_per_cell {
    quarters = List.filled_by(quarters_per_cell, step => first + step)
    if quarters.all(quarter => has(quarter)) {
      cells.add("█")
    } else if quarters.any(quarter => has(quarter)) {
      cells.add("▒")
    } else {
      cells.add(if first % 96 == 0 { "┊" } else { "·" })
    }
  }

  cells
}

fn window_strip(window: Stretch?) -> Text {
  strip(quarter => window is some(stretch) and stretch.covers(quarter))
}

fn expect_screen(model: Model, edit operator: Operator) {
  frame = operator.press("")
  expect frame.text().contains("Week in {model.place.label()}")
  expect strip_of(frame, "Shared") == strip(quarter => model.is_shared(quarter))
  expect strip_of(frame, "Longest") == window_strip(model.longest().map(at => model.windows[at]))
  expect strip_of(frame, "Selected") == window_strip(model.windows.get(model.selected))

  expect operator.set() == model.set.map(name => Text(name.name))
  for name in model.set {
    expect strip_of(frame, name.name)
      == strip(quarter => model.sample(name).allows(quarter, model.place))
  }

  if model.windows.is_empty() {
    expect window_rows(frame).all(row => not row.contains(":"))
  } else {
    expect window_rows(frame) == model.window_rows()
    tab_to(edit operator, "windows")
    expect single_spaced(ui.highlighted_text(operator.press("")))
      == model.window_rows()[model.selected]
  }
}

// Returns the lines that an OSC 52 command puts on the clipboard, in the form of `Model.copies`.
fn clipboard_lines(command: Str) -> List<Text> {
  [text] = clipboard_texts(command) else panic("{command} isn't one copy")
  expect command == tui.copy_to_clipboard(text)
  text.lines()
    .filter(line => not line.is_empty() and not line.starts_with("Valid "))
    .map(line => single_spaced(line))
}

fn expect_agreement(samples: [Sample; 3], place: Place, steps: [Step]) {
  var model = Model { samples, place }
  var operator = Operator.new(screen_size, zone_name: place.zone_name, systems: model.systems())
  for step in steps {
    take_step(step, edit model, edit operator)
    expect_screen(model, edit operator)
    expect ScreenIo.write.calls.map(call => clipboard_lines(call.args.text)) == model.copies
  }
}

test "the screen and the clipboard agree with a slow model, after any steps" (
  samples: [Sample; 3],
  place: Place,
  steps: Steps,
) {
  start: List<Step> = [:add(:ash)]
  expect_agreement(samples, place, start + steps)
}

// Generated steps are often few, so this takes every kind, with copies between the changes.
test "the screen and the clipboard agree with a slow model, through a whole session" (
  samples: [Sample; 3],
  place: Place,
) {
  expect_agreement(samples, place, [
    :add(:elm),
    :copy_out,
    :select_later,
    :copy_out,
    :add(:ash),
    :select_earlier,
    :copy_out,
    :add(:fir),
    :add(:elm),
    :remove(:ash),
    :copy_out,
    :remove(:fir),
    :remove(:elm),
  ])
}
