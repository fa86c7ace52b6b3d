// The time that a lasting window has to hold for, and the seasons that clock changes cut it into.
import time { Date }
import ./clocks { ZoneClock, micros_per_minute, shows_between, strikes }
import ./week { Span, minutes_per_week }

// How many days the last day is after the first.
const usual_days = 365
const min_days = 14
const max_days = 731

// From `start` up to, but not including, `end`, which is when `last_day` ends for the operator.
pub type Period {
  pub readonly start: Moment,
  pub readonly end: Moment,
  pub readonly last_day: Date,
}

pub type Problem = out_of_range(first_day: Date) | past_the_rules

Problem is Shown {
  fn text(self) -> LogLine {
    :out_of_range(first_day) = self else return "the period has to end before 9999-12-31"
    rule: LogLine = "--until has to be {min_days} to {max_days} days after {first_day}"
    earliest = first_day.plus_days(min_days) else return rule
    latest = first_day.plus_days(max_days) else return "{rule}, so {earliest} or later"
    "{rule}, so from {earliest} to {latest}"
  }
}

// The period starts when the operator's clock was read.
pub fn Period.new(clock: ZoneClock, until: Date? = none) -> Period {
  spec today = clock.rules.to_local(clock.read_at).date.day_number()
  spec last = if until is some(given) { given.day_number() } else { today + 365 }

  // The last day is 14 to 731 days after the first, and before 9999-12-31.
  claim succeeds == (14 <= last - today <= 731 and last < 2_932_896)
  claim if succeeds {
    result.start == clock.read_at
      and result.last_day.day_number() == last
      and result.last_day.plus_days(1) is some(next_day)
      and result.end == clock.rules.start_of_day(next_day)
  }

  first_day = clock.rules.to_local(clock.read_at).date
  last_day = until else first_day.plus_days(usual_days) else fail Problem.past_the_rules
  days = last_day.day_number() - first_day.day_number()
  if days < min_days or days > max_days { fail Problem.out_of_range(first_day) }

  day_after = last_day.plus_days(1) else fail Problem.past_the_rules
  Period { start: clock.read_at, end: clock.rules.start_of_day(day_after), last_day }
}

// A part of the period in which the operator's clock and some others all stay as they're set.
pub data Season { start: Moment, end: Moment, own: ZoneClock, others: List<ZoneClock> }
  where start < end

// All through the season, the zone of `clock` really has the offset of `reading`.
spec fn is_set_through(season: Season, reading: ZoneClock, clock: ZoneClock) -> Bool {
  reading.name == clock.name and every moment: Moment {
    if season.start <= moment < season.end {
      clock.rules.offset_at(moment).seconds == reading.offset * 60
    }
  }
}

// The season is within the period, and has these clocks as they're really set all through it.
pub spec fn is_season_of(
  period: Period,
  season: Season,
  own: ZoneClock,
  others: [ZoneClock],
) -> Bool {
  period.start <= season.start
    and season.end <= period.end
    and is_set_through(season, season.own, own)
    and season.others.size == others.size
    and every at, other in others { is_set_through(season, season.others[at], other) }
}

// One of these clocks changes just as the season ends.
spec fn ends_at_change(season: Season, own: ZoneClock, others: [ZoneClock]) -> Bool {
  own.rules.offset_at(season.end).seconds != season.own.offset * 60 or any at, other in others {
    season.others.get(at) is some(reading)
      and other.rules.offset_at(season.end).seconds != reading.offset * 60
  }
}

// Cuts the period wherever one of these clocks changes. It fails if one of them is ever a fraction
// of a minute from UTC.
pub fn Period.seasons(self, own: ZoneClock, others: [ZoneClock]) -> List<Season> {
  claim if succeeds {
    every season in result {
      is_season_of(self, season, own, others)
        and (season.end == @end or ends_at_change(season, own, others))
    }
  }

  // They come in order, and leave out no moment of the period.
  claim if succeeds {
    every at in 1..result.size { result[at - 1].end == result[at].start }
  }

  claim if succeeds {
    every moment: Moment {
      if @start <= moment < @end {
        any season in result { season.start <= moment < season.end }
      }
    }
  }

  var seasons = List<Season>(), start = @start
  while start < @end {
    invariant @start <= start and (seasons.is_empty() or seasons[seasons.size - 1].end == start)

    season = @season_from(start, own, others)
    start = season.end
    seasons.push(season)
  }

  seasons
}

// The lasting view opens only if `seasons` has succeeded for every zone in the catalog.
pub fn Period.seasons_or_panic(self, own: ZoneClock, others: [ZoneClock]) -> List<Season> {
  claim every season in result { is_season_of(self, season, own, others) }

  @seasons(own, others) catch _ {
    panic("a period is used only if every zone stays a whole number of minutes from UTC")
  }
}

fn Period.season_from(self, start: Moment, own: ZoneClock, others: [ZoneClock]) -> Season {
  proved require @start <= start < @end
  claim if succeeds {
    result.start == start
      and is_season_of(self, result, own, others)
      and (result.end == @end or ends_at_change(result, own, others))
  }

  var season = Season { start, end: @end, own: own.read_again(start), others: [] }
  if season.own.next_change is some(change) { season.end = min(season.end, change) }
  for other in others {
    clock = other.read_again(start)
    if clock.next_change is some(change) { season.end = min(season.end, change) }
    season.others.push(clock)
  }

  season
}

// The operator's clock shows this minute of the week at some moment of the season.
pub spec fn is_shown(season: Season, minute: Int) -> Bool {
  shows_between(season.own, season.start, season.end, minute)
}

// Returns the minutes of the week that the operator's clock shows in this season, however briefly.
pub fn Season.shown(self) -> Span {
  claim every minute in 0..minutes_per_week { result.covers(minute) == is_shown(self, minute) }

  @own.shown_between(@start, @end)
}

// How much of a window the operator's clock shows in a season.
pub type Coverage = nothing | part | whole

pub fn Season.coverage(self, window: Span) -> Coverage {
  claim (result is :whole) == every minute in 0..minutes_per_week {
    if window.covers(minute) { is_shown(self, minute) }
  }

  claim (result is :nothing) == every minute in 0..minutes_per_week {
    if window.covers(minute) { not is_shown(self, minute) }
  }

  shown = @shown()
  var has_shown = false, has_unshown = false
  for minute in 0..minutes_per_week {
    invariant has_shown
      == any earlier in 0..minute { window.covers(earlier) and shown.covers(earlier) }
    invariant has_unshown
      == any earlier in 0..minute { window.covers(earlier) and not shown.covers(earlier) }

    if not window.covers(minute) { continue }
    if shown.covers(minute) { has_shown = true } else { has_unshown = true }
  }

  if not has_unshown { :whole } else if has_shown { :part } else { :nothing }
}

// Returns the clock changes at the season's two ends that come partway through a turn of the
// window, on the operator's clock as it's set in that season.
pub fn Period.cuts(self, season: Season, window: Span) -> List<Moment> {
  claim every moment: Moment {
    result.has(moment)
      == ((moment == season.start or moment == season.end)
        and @start < moment < @end
        and window.length < minutes_per_week
        and is_mid_turn(season.own, window, moment))
  }

  if window.length == minutes_per_week { return [] }
  [season.start, season.end].filter(moment => {
    @start < moment < @end and 0s < season.own.time_since(window.start, moment) < 1m * window.length
  })
}

// On this clock as it's set, a turn of the window starts before `moment` and ends after it.
spec fn is_mid_turn(clock: ZoneClock, window: Span, moment: Moment) -> Bool {
  any start: Int {
    strikes(clock, window.start, start)
      and start < moment.micros() < start + window.length * micros_per_minute
  }
}
