// What a system allows through all of a period, whatever the clocks do in it.
import ./catalog { System }
import ./clocks { ZoneClock, minute_shown }
import ./period { Period, Season }
import ./schedule { Schedule }
import ./week { whole_week }

// The minute of the week that this clock really shows at `moment`, by its zone's rules.
spec fn minute_at(clock: ZoneClock, moment: Moment) -> Int {
  minute_shown(moment.micros(), clock.rules.offset_at(moment).seconds)
}

// Whenever `clock` shows `minute` in the period, the system's clock shows a minute in its hours.
pub spec fn allows_throughout(
  period: Period,
  system: System,
  clock: ZoneClock,
  minute: Int,
) -> Bool {
  every moment: Moment {
    if period.start <= moment < period.end and minute_at(clock, moment) == minute {
      any span in system.hours { span.covers(minute_at(system.clock, moment)) }
    }
  }
}

// Returns the minutes on the operator's clock that the system allows throughout the period.
pub fn hours_throughout(period: Period, clock: ZoneClock, system: System) -> Schedule {
  local_hours = Schedule.of(system.hours)
  var allowed = Schedule.of([whole_week])
  for season in seasons(period, clock, [system.clock]) {
    hours = local_hours.shifted(season.own.ahead_of(season.others[0]))
    allowed = allowed.intersection_within(season.shown(), hours)
  }

  allowed
}

// This is `Period.seasons`, for a period that has been checked against the whole catalog.
pub fn seasons(period: Period, own: ZoneClock, others: [ZoneClock]) -> List<Season> {
  period.seasons(own, others) catch _ {
    panic("a period is used only if every zone stays a whole number of minutes from UTC")
  }
}
