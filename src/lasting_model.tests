// Compares the lasting view and its copies with a slow model, which steps through every minute of
// the period and asks each zone's own rules what its clock shows. The model is written from
// README.md and NOTES.md, and calls none of the program's code.
import time
import zone { Zone }
import ./operator { Operator, ctrl_t, down, single_spaced, strip_of, up, window_rows }
import ./samples { minute_of_week, moment, rules_of }

// Los Angeles changes three hours after New York, and London with Berlin. Santiago changes at
// midnight, Lord Howe by half an hour, and Kathmandu never.
table Place   | zone_name: Str {
  new_york    | "America/New_York"
  los_angeles | "America/Los_Angeles"
  berlin      | "Europe/Berlin"
  london      | "Europe/London"
  santiago    | "America/Santiago"
  lord_howe   | "Australia/Lord_Howe"
  kathmandu   | "Asia/Kathmandu"
}

fn Place.rules(self) -> Zone { rules_of(@zone_name) }

fn Place.label(self, at: Moment) -> Text { "{@zone_name}, UTC{@rules().format("%:z", at)}" }

data Stretch { start: Int, length: Int }

fn Stretch.covers(self, minute: Int) -> Bool { (minute - @start).floor_mod(10_080) < @length }

fn Stretch.goes_on_after(self, minute: Int) -> Bool { @covers(minute) and @covers(minute + 1) }

fn Stretch.text(self) -> Text {
  if @length == 10_080 { return "all week" }
  monday = moment("2027-01-04T00:00:00Z")
  [@start, @start + @length].map(minute => zone.format("%a %R", monday + 1m * minute)).join("-")
}

fn Stretch.length_text(self) -> Text {
  (hours, minutes) = (@length / 60, @length % 60)
  single_spaced(
    (if hours > 0 { "{hours}h " } else { "" }) + (if minutes > 0 { "{minutes}m" } else { "" })
  )
}

type Quarter = Int where 0 <= it < 7 * 96
type HoursLong = Int where 1 <= it <= 144
type NightHour = Int where 0 <= it <= 8

// Clocks change on Saturday night, so one stretch starts or ends then.
data Sample { place: Place, start: Quarter, length: HoursLong, edge: NightHour, ends_then: Bool }

fn Sample.hours(self) -> List<Stretch> {
  edge = (5 * 24 + 22 + @edge) * 60
  [
    Stretch { start: @start * 15, length: @length * 60 },
    Stretch { start: if @ends_then { edge - 600 } else { edge }, length: 600 },
  ]
}

// What a zone's clock is set to and shows, at each of the moments that the model steps through.
data Readings { offsets: List<Int>, minutes: List<Int> }

fn Place.readings(self, moments: [Moment]) -> Readings {
  rules = @rules()
  Readings {
    offsets: moments.map(at => Int(rules.offset_at(at).seconds)),
    minutes: moments.map(at => minute_of_week(rules.to_local(at))),
  }
}

const names: [Str; 2] = ["ash", "elm"]

data Model {
  home: Place,
  set: List<Sample>,
  moments: List<Moment>,
  own: Readings,
  theirs: List<Readings>,
}

fn Model.new(home: Place, set: [Sample], now: Moment, last_day: time.Date) -> Model {
  rules = home.rules()
  var moments = List<Moment>(), at = now
  while rules.to_local(at).date <= last_day {
    moments.push(at)
    at = at.round_down(1m) + 1m
  }

  theirs = set.map(sample => sample.place.readings(moments))
  Model { home, set, own: home.readings(moments), theirs, moments }
}

fn Model.allowed_by(self, member: Size) -> List<Bool> {
  hours = @set[member].hours()
  var allowed = List.filled(10_080, true)
  for step, minute in @own.minutes {
    if not hours.any(stretch => stretch.covers(@theirs[member].minutes[step])) {
      allowed[minute] = false
    }
  }

  allowed
}

fn windows_of(shared: [Bool]) -> List<Stretch> {
  if not shared.has(false) { return [Stretch { start: 0, length: 10_080 }] }
  var windows = List<Stretch>()
  for start in 0..10_080 {
    if not shared[start] or shared[(start + 10_079) % 10_080] { continue }
    var length = 1
    while shared[(start + length) % 10_080] { length += 1 }
    windows.push(Stretch { start, length })
  }

  windows
}

// Returns each season's first step, and the step after its last.
fn Model.seasons(self) -> List<(Size, Size)> {
  var seasons = List<(Size, Size)>(), first = 0
  all_clocks = [@own] + @theirs
  for step in 1..@moments.size {
    if all_clocks.any(clock => clock.offsets[step] != clock.offsets[step - 1]) {
      seasons.push((first, step))
      first = step
    }
  }

  seasons + [(first, @moments.size)]
}

// Returns the lines that a copy has for one season.
fn Model.season_lines(self, window: Stretch, first: Size, end: Size) -> List<Text> {
  shown = Set.of(@own.minutes[first..end].filter(minute => window.covers(minute)))
  if shown.size == 0 { return [] }

  held = @home.rules().offset_at(@moments[first])
  [from, to] = [@moments[first], @moments[end - 1].round_down(1m) + 1m]
  heading = "From {held.format("%F %R", from)} to {held.format("%F %R", to)} ({@home.label(from)})"
  if shown.size < window.length {
    return ["", heading, "Only part of the window falls here. Check its times."]
  }

  step = first + (@own.minutes[first..end].find(window.start) else panic("it's shown"))
  var lines: List<Text> = ["", heading]
  for member, sample in @set {
    local = Stretch { ..window, start: @theirs[member].minutes[step] }
    hours = sample.hours()
    for minute in local.start..local.start + local.length {
      expect hours.any(own => own.covers(minute))
    }

    lines.push("{local.text()} {names[member]} {sample.place.label(from)}")
  }

  // The table is wrong for a turn that the season takes up or leaves off partway through.
  (opening, closing) = (@own.minutes[first], @own.minutes[end - 1])
  for (time, is_change, is_partway) in [
    (from, first > 0, window.goes_on_after(opening - 1)),
    (to, end < @moments.size, window.goes_on_after(closing)),
  ] {
    if is_change and is_partway and window.length < 10_080 {
      cut = held.format("%F %R", time)
      lines.push("Warning: a clock change cuts the turn at {cut}. Check its times.")
    }
  }

  lines
}

// At this width, a cell is half an hour. There are rows enough for every window.
const screen_size = (360, 40)

fn strip(allowed: [Bool]) -> Text {
  var cells = ""
  for first in 0..10_080 by 30 {
    cells.add(match allowed[first..first + 30].count(is_allowed => is_allowed) {
      30 => "█"
      0 => if first % 1440 == 0 { "┊" } else { "·" }
      else => "▒"
    })
  }

  cells
}

fn expect_agreement(set: [Sample; 2], home: Place, now: Moment, days: Int) {
  last_day = home.rules().to_local(now).date.plus_days(days) else panic("that's a date")
  model = Model.new(home, set, now, last_day)
  rows = List.filled_by(2, at => {
    "{names[at]},{set[at].place.zone_name},{set[at].hours().map(each => each.text()).join(";")}"
  })

  systems = rows.join("\n")
  var operator = Operator.new(screen_size, now, home.zone_name, systems, last_day)
  frame = operator.press("ash\r{ctrl_t}elm\r\t")

  (ash, elm) = (model.allowed_by(0), model.allowed_by(1))
  shared = List.filled_by(10_080, minute => ash[minute] and elm[minute])
  expect strip_of(frame, "ash") == strip(ash) and strip_of(frame, "elm") == strip(elm)
  expect strip_of(frame, "Shared") == strip(shared)

  windows = windows_of(shared)
  if windows.is_empty() { expect window_rows(frame).all(row => not row.contains(":")) }

  longest = windows.find_where(window => windows.all(other => other.length <= window.length))
  valid_line =
    "Valid {home.rules().format("%F %R", now)} to the end of {last_day}, through every clock change"
  seasons = model.seasons()
  _ = operator.press(up.repeat(windows.size))
  for at, window in windows {
    mark = if at == longest { " longest" } else { "" }
    expect window_rows(frame).size == windows.size
    expect window_rows(frame)[at] == "{window.text()} {window.length_text()}{mark}"

    _ = operator.press("\r\r{down}")
    heading = "Weekly window of {window.length_text()}: {window.text()} ({home.zone_name})"
    expect operator.app.copied.lines().map(line => single_spaced(line))
      == [heading, valid_line]
        + seasons.flat_map(((first, end)) => model.season_lines(window, first, end))
  }
}

type MinutesEarly = Int where -60 <= it <= 22 * 1440
type Days = Int where 14 <= it <= 30

test "the lasting view and its copies agree with a slow model, around a clock change" (
  set: [Sample; 2],
  home: Place,
  is_autumn: Bool,
  early: MinutesEarly,
  is_mid_minute: Bool,
  days: Days,
) {
  set_time_limit(120s)

  after = moment(if is_autumn { "2027-07-01T00:00:00Z" } else { "2027-01-01T00:00:00Z" })
  changes = [set[0].place, set[1].place, home].filter_map(place => place.rules().next_change(after))
  now = (changes.first() else after) - 1m * early - if is_mid_minute { 20s } else { 0s }
  expect_agreement(set, home, now, days)
}

test "the lasting view and its copies agree with a slow model, over the longest period" {
  set_time_limit(120s)

  set = [
    Sample { place: :los_angeles, start: 40, length: 100, edge: 2, ends_then: false },
    Sample { place: :lord_howe, start: 500, length: 120, edge: 4, ends_then: true },
  ]
  home = each(Place.new_york, Place.santiago)
  expect_agreement(set, home, moment("2027-01-07T12:34:56Z"), 731)
}
