// Which minutes of the operator's week one system allows. The plain view takes each clock as it was
// read, and the lasting view keeps what holds through all of a period, whatever the clocks do in
// it.
import ./catalog { System }
import ./clocks { ZoneClock, minute_at, minute_shown }
import ./period { Period, Season, is_season_of, is_shown }
import ./schedule { Schedule }
import ./week { Minute, minutes_per_week, whole_week }

// `period` is that of the lasting view, or none for the plain view.
pub spec fn allows_for_view(
  period: Period?,
  system: System,
  clock: ZoneClock,
  minute: Int,
) -> Bool {
  if period is some(given) {
    allows_lasting(given, system, clock, minute)
  } else {
    allows_plain(system, clock, minute)
  }
}

pub fn hours_for_view(period: Period?, clock: ZoneClock, system: System) -> Schedule {
  claim every minute in 0..minutes_per_week {
    result.allows(minute) == allows_for_view(period, system, clock, minute)
  }

  if period is some(given) {
    lasting_hours(given, clock, system)
  } else {
    plain_hours(clock, system)
  }
}

// Whether the system's recorded hours allow the moment at which `clock` shows `minute`.
pub spec fn allows_plain(system: System, clock: ZoneClock, minute: Int) -> Bool {
  utc = minute - clock.offset
  any span in system.hours {
    span.covers((utc + system.clock.offset).floor_mod(minutes_per_week))
  }
}

// Returns the system's hours, as read on the operator's clock.
fn plain_hours(clock: ZoneClock, system: System) -> Schedule {
  claim every minute in 0..minutes_per_week {
    result.allows(minute) == allows_plain(system, clock, minute)
  }

  claim result.total_minutes() == Schedule.of(system.hours).total_minutes()

  Schedule.of(system.hours).shifted(clock.ahead_of(system.clock))
}

// Whenever `clock` shows `minute` in the period, the system's clock shows a minute in its hours.
spec fn allows_lasting(period: Period, system: System, clock: ZoneClock, minute: Int) -> Bool {
  allows_between(period.start, period.end, system, clock, minute)
}

spec fn allows_between(
  start: Moment,
  end: Moment,
  system: System,
  clock: ZoneClock,
  minute: Int,
) -> Bool {
  every moment: Moment {
    if start <= moment < end and minute_at(clock, moment) == minute {
      any span in system.hours { span.covers(minute_at(system.clock, moment)) }
    }
  }
}

// Returns the minutes on the operator's clock that the system allows throughout the period.
fn lasting_hours(period: Period, clock: ZoneClock, system: System) -> Schedule {
  claim every minute in 0..minutes_per_week {
    result.allows(minute) == allows_lasting(period, system, clock, minute)
  }

  local_hours = Schedule.of(system.hours)
  seasons = period.seasons_or_panic(clock, [system.clock])
  var allowed = Schedule.of([whole_week])
  for done, season in seasons {
    invariant every minute in 0..minutes_per_week {
      allowed.allows(minute)
        == every earlier in seasons[..done] { allows_in_season(earlier, 0, system, minute) }
    }

    hours = local_hours.shifted(season.own.ahead_of(season.others[0]))
    allowed = allowed.intersection_within(season.shown(), hours)
  }

  prove every minute in 0..minutes_per_week {
    allowed.allows(minute) == allows_lasting(period, system, clock, minute)
  } by {
    prove every season in seasons {
      allows_in_season(season, 0, system, minute)
        == allows_between(season.start, season.end, system, clock, minute)
    } by {
      season_decides(period, season, clock, [system.clock], 0, system, minute)
    }
  }

  allowed
}

// If the season shows `minute`, the system allows what its clock at `position` shows then.
pub spec fn allows_in_season(season: Season, position: Int, system: System, minute: Int) -> Bool {
  season.others.get(position) is some(theirs)
    and if is_shown(season, minute) {
      local = (minute - season.own.offset + theirs.offset).floor_mod(minutes_per_week)
      any span in system.hours { span.covers(local) }
    }
}

// No clock changes in a season, so one test of a minute stands for every time that it's shown.
pub proof fn season_decides(
  period: Period,
  season: Season,
  clock: ZoneClock,
  others: [ZoneClock],
  position: Size,
  system: System,
  minute: Minute,
) {
  require is_season_of(period, season, clock, others)
  require position < others.size and identical(others[position], system.clock)
  claim allows_in_season(season, position, system, minute)
    == allows_between(season.start, season.end, system, clock, minute)

  local = (minute - season.own.offset + season.others[position].offset).floor_mod(minutes_per_week)
  prove every moment: Moment {
    if season.start <= moment < season.end {
      minute_at(clock, moment) == minute_shown(moment.micros(), season.own.offset * 60)
        and if minute_at(clock, moment) == minute { minute_at(system.clock, moment) == local }
    }
  }
}
