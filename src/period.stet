// The time that a lasting window has to hold for, and the seasons that clock changes cut it into.
import time { Date }
import ./clocks { ZoneClock }
import ./week { Span, minutes_per_week }

// How many days the last day is after the first.
const usual_days = 365
const min_days = 14
const max_days = 731

// From `start` up to, but not including, `end`, which is when `last_day` ends for the operator.
pub type Period {
  pub readonly start: Moment,
  pub readonly end: Moment,
  pub readonly last_day: Date,
}

pub type Problem = out_of_range(first_day: Date) | past_the_rules

Problem is Shown {
  fn text(self) -> LogLine {
    :out_of_range(first_day) = self else return "the period has to end before 9999-12-31"
    rule: LogLine = "--until has to be {min_days} to {max_days} days after {first_day}"
    earliest = first_day.plus_days(min_days) else return rule
    latest = first_day.plus_days(max_days) else return "{rule}, so {earliest} or later"
    "{rule}, so from {earliest} to {latest}"
  }
}

// The period starts when the operator's clock was read.
pub fn Period.new(clock: ZoneClock, until: Date? = none) -> Period {
  first_day = clock.rules.to_local(clock.read_at).date
  last_day = until else first_day.plus_days(usual_days) else fail Problem.past_the_rules
  days = last_day.day_number() - first_day.day_number()
  if days < min_days or days > max_days { fail Problem.out_of_range(first_day) }

  day_after = last_day.plus_days(1) else fail Problem.past_the_rules
  Period { start: clock.read_at, end: clock.rules.start_of_day(day_after), last_day }
}

// A part of the period in which the operator's clock and some others all stay as they're set.
pub data Season { start: Moment, end: Moment, own: ZoneClock, others: List<ZoneClock> }

// Cuts the period wherever one of these clocks changes. It fails if one of them is ever a fraction
// of a minute from UTC.
pub fn Period.seasons(self, own: ZoneClock, others: [ZoneClock]) -> List<Season> {
  var seasons = List<Season>(), start = @start
  while start < @end {
    season = @season_from(start, own, others)
    start = season.end
    seasons.push(season)
  }

  seasons
}

fn Period.season_from(self, start: Moment, own: ZoneClock, others: [ZoneClock]) -> Season {
  var season = Season { start, end: @end, own: own.read_again(start), others: [] }
  if season.own.next_change is some(change) { season.end = min(season.end, change) }
  for other in others {
    clock = other.read_again(start)
    if clock.next_change is some(change) { season.end = min(season.end, change) }
    season.others.push(clock)
  }

  season
}

// Returns the minutes of the week that the operator's clock shows in this season, however briefly.
pub fn Season.shown(self) -> Span {
  first = @own.minutes_since_monday(@start)
  last = @own.minutes_since_monday(@end - 1us)
  Span { start: week.wrap(first), length: min(last - first + 1, minutes_per_week) }
}

// How much of a window the operator's clock shows in a season.
pub type Coverage = nothing | part | whole

pub fn Season.coverage(self, window: Span) -> Coverage {
  shown = @shown()
  var has_shown = false, has_unshown = false
  for minute in 0..minutes_per_week {
    if not window.covers(minute) { continue }
    if shown.covers(minute) { has_shown = true } else { has_unshown = true }
  }

  if not has_unshown { :whole } else if has_shown { :part } else { :nothing }
}

// Returns a window on the operator's clock as it's read on the other clock at this position.
pub fn Season.local_window(self, window: Span, position: Size) -> Span {
  require position < @others.size

  window.shifted(@others[position].ahead_of(@own))
}
