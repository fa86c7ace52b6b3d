// Compares the marks, the warnings and the next turn's dates with a slow model, which steps through
// real dates and asks each zone's own rules what its clock shows. Only the windows themselves come
// from the program.
import zone { Zone }
import ./hours
import ./operator { Operator, delete, down, shift_tab, up, window_rows }
import ./samples { minute_of_week, moment, rules_of }
import ./week { Span }

// In these years, every one of these zones' offsets and changes falls on a quarter of an hour.
const quarter = 15m

table Year | number: Int {
  present  | 2027
  past     | 1969
  far      | 9998
}

// Berlin changes one or two weeks from New York, and Lord Howe by half an hour.
table Place | zone_name: Str {
  new_york  | "America/New_York"
  berlin    | "Europe/Berlin"
  lord_howe | "Australia/Lord_Howe"
  kathmandu | "Asia/Kathmandu"
}

fn Place.rules(self) -> Zone { rules_of(@zone_name) }

type HourOfWeek = Int where 0 <= it < 168
type HoursLong = Int where 1 <= it <= 144
type HoursEarly = Int where 0 <= it <= 15 * 24

data Stretch { start: HourOfWeek, length: HoursLong }

fn Stretch.span(self) -> Span { Span { start: @start * 60, length: @length * 60 } }

data Sample { place: Place, stretches: [Stretch; 2] }

fn Sample.row(self, name: Str) -> Text {
  entries = @stretches.map(stretch => hours.format_span(stretch.span()))
  "{name},{@place.zone_name},{entries[0]};{entries[1]}"
}

// Returns when the window next starts and ends, on the operator's clock as it's set now.
fn next_turn(window: Span, home: Zone, now: Moment) -> (Moment, Moment) {
  held = Zone.from_changes(home.offset_at(now), [])
  var start = now.round_up(quarter)
  while minute_of_week(held.to_local(start)) != window.start { start += quarter }
  (start, start + 1m * window.length)
}

fn quarters_between(start: Moment, end: Moment) -> List<Moment> {
  List.filled_by((end - start) / quarter, step => start + quarter * step)
}

fn changes_before(end: Moment, rules: Zone, now: Moment) -> Bool {
  quarters_between(now.round_up(quarter), end)
    .any(later => rules.offset_at(later).seconds != rules.offset_at(now).seconds)
}

fn Sample.allows_all(self, start: Moment, end: Moment) -> Bool {
  rules = @place.rules()
  quarters_between(start, end).all(later => {
    @stretches.any(stretch => stretch.span().covers(minute_of_week(rules.to_local(later))))
  })
}

// Whether the turn overlaps or touches a quarter of an hour whose times the clock runs through
// twice. None of these clocks goes back by more than an hour.
fn meets_repeat(rules: Zone, start: Moment, end: Moment) -> Bool {
  quarters_between(start - quarter, end + quarter).any(at => {
    quarters_between(at - 1h, at + 1h + quarter)
      .any(other => other != at and rules.to_local(other) == rules.to_local(at))
  })
}

// The end is a quarter of an hour after what the clock shows as the last quarter begins.
fn dates_text(rules: Zone, start: Moment, end: Moment, has_offsets: Bool = false) -> Text {
  last = rules.to_local(end - quarter).plus(quarter) else panic("that's before the year 10000")
  [(rules.to_local(start), start), (last, end - quarter)]
    .map(((wall, at)) => {
      offset = if has_offsets { rules.format(" (UTC%:z)", at) } else { "" }
      "{wall.date} {wall.time.hour.zero_pad(2)}:{wall.time.minute.zero_pad(2)}{offset}"
    })
    .join(" to ")
}

// Returns what a copy has after its table. `label` is how its heading ends.
fn ending(window: Span, set: [Sample], names: [Text], home: Zone, label: Str, now: Moment) -> Text {
  (start, end) = next_turn(window, home, now)
  if window.length == 10_080 { return "" }
  if [start, end - quarter].any(at => home.offset_at(at).seconds != home.offset_at(now).seconds) {
    return "\nNo dates: my own clock is changed before the next turn ends.\n"
  }

  if set.find_where(sample => not sample.allows_all(start, end)) is some(at) {
    return "\nNo dates: the clock change puts the next turn outside {names[at]}'s hours.\n"
  }

  var text = "\nNext turn: {dates_text(home, start, end)} ({label}\n"
  for at, sample in set {
    rules = sample.place.rules()
    text.add("{dates_text(rules, start, end, meets_repeat(rules, start, end))}  {names[at]}\n")
  }

  text
}

// The focus is on the windows.
fn expect_marks(edit operator: Operator, set: [Sample], home: Place, now: Moment) {
  zones = [home.rules()] + set.map(sample => sample.place.rules())
  frame = operator.press(up.repeat(4))
  windows = copy operator.app.finder.windows
  var has_mark = false
  for at, window in windows {
    (start, end) = next_turn(window, home.rules(), now)
    is_marked = window_rows(frame)[at].contains("!")
    if not is_marked { expect set.all(sample => sample.allows_all(start, end)) }

    expect is_marked
      == (window.length < 10_080 and zones.any(rules => changes_before(end, rules, now)))
    if is_marked { has_mark = true }

    _ = operator.press("\r\r{down}")
    expect operator.app.copied.contains(hours.format_span(window))
    expect operator.app.copied.lines()[2].starts_with("Warning: ") == is_marked

    lines = operator.app.copied.lines()
    label = lines[0].cut('(').1 else panic("the heading has no zone")
    after_table = lines[(if is_marked { 4 } else { 3 }) + set.size..].map(line => "{line}\n")
    expect after_table.join("") == ending(window, set, operator.set(), home.rules(), label, now)
    if not is_marked { expect not operator.app.copied.contains("No dates") }
  }

  expect frame.text().contains("--on") == has_mark
}

test "just the overtaken windows are marked, and every system really allows the others" (
  first: Sample,
  second: Sample,
  home: Place,
  year: Year,
  early: HoursEarly,
) {
  set_time_limit(120s)

  // The clocks are read in the days before a change, on the hour or just after it.
  season = moment("{year.number}-{each("01", "07")}-01T00:00:00Z")
  changes = [first.place, second.place, home].filter_map(place => place.rules().next_change(season))
  now = (changes.first() else season) - 1h * early + each(0s, 1us)

  systems = "{first.row("ash")}\n{second.row("elm")}"
  var operator = Operator.new(now: now, zone_name: home.zone_name, systems: systems)
  _ = operator.press("ash\r\t")
  expect_marks(edit operator, [first], home, now)
  _ = operator.press("elm\r\t")
  expect_marks(edit operator, [first, second], home, now)
  if not operator.app.finder.windows.is_empty() { _ = operator.press("\t") }
  _ = operator.press("{up}{delete}{shift_tab}")
  expect operator.set() == ["elm"]
  expect_marks(edit operator, [second], home, now)
}
