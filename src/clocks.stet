// A time zone's clock as it's set at one moment, and how long it stays that way.
import zone { Zone }
import ./hours
import ./week { Minute, Span, minutes_per_day, minutes_per_week }

// Minutes ahead of UTC. This is the range that lib/zone allows.
pub type Offset = Int where -10_199 <= it <= 10_199

pub data ZoneClock {
  name: Text,
  // Every system in a zone has a copy of its clock, so the rules are shared.
  rules: Frozen<Zone>,
  offset: Offset,
  read_at: Moment,
  next_change: Moment? = none,
}

// Some zones were once a fraction of a minute from UTC, and rounding could move a window onto a
// minute that isn't allowed.
pub data FractionalOffset { name: Text }

FractionalOffset is Shown {
  fn text(self) -> LogLine {
    "on that date, {@name} isn't a whole number of minutes from UTC"
  }
}

// The clock has the zone's exact offset from `moment` until its next change, which does move it.
pub spec fn is_reading(clock: ZoneClock, rules: Zone, moment: Moment) -> Bool {
  clock.read_at == moment
    and identical(clock.rules.value, rules)
    and holds_until(clock.next_change, rules, moment, clock.offset * 60)
    and if clock.next_change is some(change) {
      rules.offset_at(change).seconds != clock.offset * 60
    }
}

// The zone is this many seconds ahead of UTC from `start` until `end`, or for ever if that's none.
spec fn holds_until(end: Moment?, rules: Zone, start: Moment, seconds: Int) -> Bool {
  (if end is some(change) { start < change }) and every later: Moment {
    if start <= later and (if end is some(change) { later < change }) {
      rules.offset_at(later).seconds == seconds
    }
  }
}

pub fn ZoneClock.at(moment: Moment, name: Str, rules: Zone) -> ZoneClock {
  claim fails == (rules.offset_at(moment).seconds % 60 != 0)
  claim if succeeds { result.name == name and is_reading(result, rules, moment) }

  read_clock(moment, name, Frozen.of(rules))
}

// Returns the same zone's clock as it's set at another moment.
pub fn ZoneClock.read_again(self, moment: Moment) -> ZoneClock {
  claim if succeeds {
    result.name == @name and is_reading(result, @rules.value, moment)
  }

  read_clock(moment, @name, @rules)
}

fn read_clock(moment: Moment, name: Str, rules: Frozen<Zone>) -> ZoneClock {
  claim fails == (rules.offset_at(moment).seconds % 60 != 0)
  claim if succeeds {
    result.name == name and is_reading(result, rules.value, moment)
  }

  seconds = rules.offset_at(moment).seconds
  if seconds % 60 != 0 { fail FractionalOffset { name } }

  // A change of the abbreviation alone doesn't move the clock.
  var next_change = rules.next_change(moment)
  while next_change is some(change) and rules.offset_at(change).seconds == seconds {
    // The changes that have been passed over all kept the offset.
    invariant holds_until(next_change, rules.value, moment, seconds)

    next_change = rules.next_change(change)
  }

  ZoneClock { name, rules, offset: seconds / 60, read_at: moment, next_change }
}

// How far around the week this clock is ahead of `other`.
pub fn ZoneClock.ahead_of(self, other: ZoneClock) -> Minute { week.wrap(@offset - other.offset) }

pub const micros_per_minute = 60_000_000

// The minute of the week that a clock shows, this long after the Unix epoch, if it's `offset`
// seconds ahead of UTC. The epoch was three days after a Monday.
pub spec fn minute_shown(micros: Int, offset: Int) -> Int {
  minutes = (micros + offset * 1_000_000).floor_div(micros_per_minute)
  (minutes + 3 * minutes_per_day).floor_mod(minutes_per_week)
}

// The minute of the week that this clock really shows at `moment`, by its zone's rules.
pub spec fn minute_at(clock: ZoneClock, moment: Moment) -> Int {
  minute_shown(moment.micros(), clock.rules.offset_at(moment).seconds)
}

// Left as it's set, the clock turns to `minute` just this long after the Unix epoch.
pub spec fn strikes(clock: ZoneClock, minute: Minute, micros: Int) -> Bool {
  micros % micros_per_minute == 0 and minute_shown(micros, clock.offset * 60) == minute
}

// That's the first time that it does, at or after the moment that it was read.
pub spec fn next_strikes(clock: ZoneClock, minute: Minute, micros: Int) -> Bool {
  clock.read_at.micros() <= micros
    and strikes(clock, minute, micros)
    and every earlier in clock.read_at.micros()..micros { not strikes(clock, minute, earlier) }
}

// Left as it's set, the clock shows this minute of the week at some moment from `start` up to
// `end`.
pub spec fn shows_between(clock: ZoneClock, start: Moment, end: Moment, minute: Int) -> Bool {
  any moment: Moment {
    start <= moment < end and minute_shown(moment.micros(), clock.offset * 60) == minute
  }
}

const first_monday = WallTime { micros: 4 * minutes_per_day * micros_per_minute }

// Counts from the first Monday of 1970 to what this clock, left as it's set, shows at `moment`.
fn ZoneClock.micros_since_monday(self, moment: Moment) -> Int {
  @wall_time(moment).micros - first_monday.micros
}

// Returns the minutes of the week that this clock, left as it's set, shows from `start` up to
// `end`, however briefly.
pub fn ZoneClock.shown_between(self, start: Moment, end: Moment) -> Span {
  require start < end
  claim every minute in 0..minutes_per_week {
    result.covers(minute) == shows_between(self, start, end, minute)
  }

  first = @micros_since_monday(start).floor_div(micros_per_minute)
  last = @micros_since_monday(end - 1us).floor_div(micros_per_minute)
  span = Span { start: week.wrap(first), length: min(last - first + 1, minutes_per_week) }

  // This names a moment at which each of those minutes is shown.
  prove every minute in 0..minutes_per_week {
    if span.covers(minute) { shows_between(self, start, end, minute) }
  } by {
    spec moment = min(start + 1m * week.wrap(minute - span.start), end - 1us)
    prove @micros_since_monday(moment).floor_div(micros_per_minute)
      == first + week.wrap(minute - span.start)
    prove start <= moment < end and minute_shown(moment.micros(), @offset * 60) == minute
  }

  span
}

// How long after it was read this clock next strikes `minute`, if it isn't changed first. That's
// nearly a week if it was read partway through that minute.
pub fn ZoneClock.time_until(self, minute: Minute) -> Duration {
  claim next_strikes(self, minute, @read_at.micros() + result.micros())

  within_week(minute * micros_per_minute - @micros_since_monday(@read_at))
}

// How long it is at `moment` since this clock, left as it's set, last struck `minute`.
pub fn ZoneClock.time_since(self, minute: Minute, moment: Moment) -> Duration {
  claim 0s <= result < 1m * minutes_per_week
  claim strikes(self, minute, moment.micros() - result.micros())

  within_week(@micros_since_monday(moment) - minute * micros_per_minute)
}

// Adds or takes away whole weeks, to leave a time that's less than a week and isn't negative.
fn within_week(micros: Int) -> Duration {
  1us * micros.floor_mod(minutes_per_week * micros_per_minute)
}

// As in "Asia/Kolkata, UTC+05:30".
pub fn ZoneClock.label(self) -> Text {
  if @name == "UTC" { return "UTC" }
  "{@name}, {format_offset(@offset)}"
}

pub fn format_offset(offset: Offset) -> Text {
  "UTC{if offset < 0 { "-" } else { "+" }}{hours.format_time(offset.abs())}"
}

// The date and time that this clock shows at `moment`, if it hasn't been changed by then.
pub fn ZoneClock.format(self, moment: Moment) -> Text { @wall_time(moment).text() }

pub fn ZoneClock.wall_time(self, moment: Moment) -> WallTime { WallTime.at(moment, @offset * 60) }

// A date and time as a clock shows them, which isn't a moment unless you know the clock's offset.
// `micros` counts from 1970-01-01 00:00 on that same clock.
pub data WallTime { micros: Int }

// What a clock shows at `moment`, if it's this many seconds ahead of UTC.
pub fn WallTime.at(moment: Moment, offset_seconds: zone.OffsetSeconds) -> WallTime {
  WallTime { micros: moment.micros() + offset_seconds * 1_000_000 }
}

pub fn WallTime.text(self) -> Text { zone.format("%F %H:%M", Moment.epoch() + 1us * @micros) }
