// The dates of a plain window's next turn, on the operator's clock and on each system's.
import zone { Zone }
import ./catalog { System }
import ./clocks { Offset, WallTime, ZoneClock, micros_per_minute, minute_at, next_strikes }
import ./finder { Finder }
import ./schedule { Schedule }
import ./week { Span, minutes_per_week }

// One occurrence of a window, from `start` up to, but not including, its end.
pub data Turn { start: Moment, length: Duration }

// Returns the window's next turn on this clock, left as it's set.
pub fn Turn.next(clock: ZoneClock, window: Span) -> Turn {
  Turn { start: clock.read_at + clock.time_until(window.start), length: 1m * window.length }
}

fn Turn.end(self) -> Moment { @start + @length }

// Unlike `end`, this is exact even where a Moment's range runs out, as a proof needs it to be.
pub fn Turn.ends_after(self, moment: Moment) -> Bool { moment - @start < @length }

// What one clock shows at a turn's two ends. `offsets` has the clock's offset at each end, where
// the times alone could be misread.
pub data Dates { start: WallTime, end: WallTime, offsets: (Offset, Offset)? = none }

// `members` is in the order of the set.
pub data NextTurn { own: Dates, members: List<Dates> }

// Why a turn can't be given dates. A `Text` is the name of a system.
pub type Problem =
  | own_clock_changes
  | outside_hours(Text)
  | fractional_offset(Text)
  | outside_calendar
  | already_begun

// The years 0000 to 9999, which are all that a date can be written in.
const calendar_start = Moment.from_seconds(-62_167_219_200)
const calendar_end = Moment.from_seconds(253_402_300_800)

// No offset reaches eight days, so no clock goes back by this much.
const longest_repeat = 16 * 24h

// By its zone's rules, the clock shows these dates as the turn starts and as it comes to its end.
spec fn is_shown_as(turn: Turn, clock: ZoneClock, dates: Dates) -> Bool {
  dates.start.micros == turn.start.micros() + clock.rules.offset_at(turn.start).seconds * 1_000_000
    and dates.end.micros
      == turn.end().micros() + clock.rules.offset_at(turn.end() - 1us).seconds * 1_000_000
}

// From `start` up to `end`, the system's clock shows only minutes that are within its hours.
spec fn is_in_hours(system: System, start: Moment, end: Moment) -> Bool {
  every moment: Moment {
    if start <= moment < end {
      any span in system.hours { span.covers(minute_at(system.clock, moment)) }
    }
  }
}

// At some moment of the turn, the zone isn't a whole number of minutes from UTC.
spec fn is_ever_fractional(turn: Turn, clock: ZoneClock) -> Bool {
  any moment: Moment {
    turn.start <= moment < turn.end() and clock.rules.offset_at(moment).seconds % 60 != 0
  }
}

// If the clock goes back at `change`, it runs through the same times just before and just after.
// The turn overlaps or touches one of those runs.
spec fn meets_repeat_at(turn: Turn, rules: Zone, change: Moment) -> Bool {
  back = (rules.offset_at(change - 1us).seconds - rules.offset_at(change).seconds) * 1_000_000
  back > 0
    and change.micros() - back <= turn.end().micros()
    and turn.start.micros() <= change.micros() + back
}

// The dates have offsets just if the turn meets times that are repeated, and those take each time
// to the turn's own. Without them, the dates are at least as far apart as the turn is long.
spec fn has_due_offsets(turn: Turn, rules: Zone, dates: Dates) -> Bool {
  (dates.offsets is not none) == (any change: Moment { meets_repeat_at(turn, rules, change) })
    and if dates.offsets is some((at_start, at_end)) {
      dates.start.micros - at_start * micros_per_minute == turn.start.micros()
        and dates.end.micros - at_end * micros_per_minute == turn.end().micros()
    } else {
      dates.end.micros - dates.start.micros >= turn.end().micros() - turn.start.micros()
    }
}

// The turn may come after a clock change, so each clock is read by its zone's rules on that date.
// `now` is none if the turn is asked for as of another day, and so can't have begun.
pub fn next(finder: Finder, window: Size, now: Moment?) -> NextTurn {
  require window < finder.windows.size

  spec due = Turn.next(finder.clock, finder.windows[window])

  // It's this window's next turn.
  claim if succeeds {
    next_strikes(finder.clock, finder.windows[window].start, due.start.micros())
      and due.end().micros()
        == due.start.micros() + finder.windows[window].length * micros_per_minute
  }

  // The operator's dates are right both by the zone's rules and at the offset in its label.
  claim if succeeds {
    is_shown_as(due, finder.clock, result.own)
      and result.own.start.micros == due.start.micros() + finder.clock.offset * micros_per_minute
      and result.own.end.micros == due.end().micros() + finder.clock.offset * micros_per_minute
  }

  // Each system's dates are that same stretch of time.
  claim if succeeds {
    result.members.size == finder.chosen.size and every position, id in finder.chosen {
      is_shown_as(due, finder.catalog.systems.at(id).clock, result.members[position])
    }
  }

  claim if succeeds {
    every position, id in finder.chosen {
      has_due_offsets(
        due,
        finder.catalog.systems.at(id).clock.rules.value,
        result.members[position],
      )
    }
  }

  // No team is given a date on which to take its system down outside the hours that it recorded.
  claim if succeeds {
    every id in finder.chosen {
      is_in_hours(finder.catalog.systems.at(id), due.start, due.end())
    }
  }

  // Nor is anyone given the dates of a turn that has begun.
  claim if succeeds and now is some(moment) { moment <= due.start }

  // Dates are refused only for a cause.
  claim if fails Problem.already_begun { now is some(moment) and due.start < moment }

  claim if fails Problem.own_clock_changes {
    finder.clock.rules.offset_at(due.start).seconds != finder.clock.offset * 60
      or finder.clock.rules.offset_at(due.end() - 1us).seconds != finder.clock.offset * 60
  }

  claim if fails Problem.outside_hours(_) {
    any id in finder.chosen {
      not is_in_hours(finder.catalog.systems.at(id), due.start, due.end())
    }
  }

  claim if fails Problem.fractional_offset(_) {
    any id in finder.chosen { is_ever_fractional(due, finder.catalog.systems.at(id).clock) }
  }

  // No offset reaches eight days.
  claim if fails Problem.outside_calendar {
    due.start < calendar_start + 8 * 24h or due.end() > calendar_end - 8 * 24h
  }

  turn = Turn.next(finder.clock, finder.windows[window])

  // The window, and the label of the operator's zone, are for that clock as it was read.
  own = turn.dates_on(finder.clock)
  if own.start != finder.clock.wall_time(turn.start)
      or own.end != finder.clock.wall_time(turn.end()) {
    fail Problem.own_clock_changes
  }

  var members = List<Dates>()
  for position in 0..finder.chosen.size {
    system = finder.member(position)
    turn.check_hours(system)
    members.push(turn.row_for(system.clock))
  }

  // This comes last, so that any other reason stays the same as time passes.
  if now is some(moment) and moment > turn.start { fail Problem.already_begun }
  NextTurn { own, members }
}

// A change that comes just as the turn ends is no part of it, and doesn't move its end.
fn Turn.dates_on(self, clock: ZoneClock) -> Dates {
  claim if succeeds { is_shown_as(self, clock, result) }

  start = WallTime.at(@start, clock.rules.offset_at(@start).seconds)
  end = WallTime.at(@end(), clock.rules.offset_at(@end() - 1us).seconds)
  if not is_in_calendar(start) or not is_in_calendar(end) { fail Problem.outside_calendar }
  Dates { start, end }
}

fn is_in_calendar(time: WallTime) -> Bool {
  calendar_start.micros() <= time.micros < calendar_end.micros()
}

fn Turn.row_for(self, clock: ZoneClock) -> Dates {
  proved require @start < @end() and not is_ever_fractional(self, clock)
  claim if succeeds {
    is_shown_as(self, clock, result) and has_due_offsets(self, clock.rules.value, result)
  } else {
    fails Problem.outside_calendar
  }

  dates = @dates_on(clock)
  if not @meets_repeat(clock.rules.value) { return dates }
  (at_start, at_end) = (clock.rules.offset_at(@start), clock.rules.offset_at(@end() - 1us))
  Dates { ..dates, offsets: (at_start.seconds / 60, at_end.seconds / 60) }
}

// The change needn't be in the turn, and may even have come before the clocks were read.
fn Turn.meets_repeat(self, rules: Zone) -> Bool {
  proved require calendar_start - longest_repeat < @start < @end() < calendar_end + longest_repeat
  claim result == any change: Moment { meets_repeat_at(self, rules, change) }

  // Otherwise the clock doesn't go back in the turn.
  claim result or rules.offset_at(@start).seconds <= rules.offset_at(@end() - 1us).seconds

  var moment = @start - longest_repeat
  while rules.next_change(moment) is some(change) and change < @end() + longest_repeat {
    // None of the changes that have been passed over goes back at or near the turn.
    invariant every earlier: Moment {
      if earlier <= moment { not meets_repeat_at(self, rules, earlier) }
    }

    invariant if @start <= moment {
      rules.offset_at(@start).seconds <= rules.offset_at(min(moment, @end() - 1us)).seconds
    }

    back = 1s * (rules.offset_at(moment).seconds - rules.offset_at(change).seconds)
    if back > 0s and change - back <= @end() and @start <= change + back { return true }

    moment = change
  }

  false
}

// Fails unless the system's hours allow all that its clock shows during the turn.
fn Turn.check_hours(self, system: System) {
  claim if succeeds {
    is_in_hours(system, @start, @end()) and not is_ever_fractional(self, system.clock)
  }

  claim if fails Problem.outside_hours(_) { not is_in_hours(system, @start, @end()) }
  claim if fails Problem.fractional_offset(_) { is_ever_fractional(self, system.clock) }
  claim succeeds or fails Problem.outside_hours(_) or fails Problem.fractional_offset(_)

  hours = Schedule.of(system.hours)
  var start = @start
  while start < @end() {
    invariant is_in_hours(system, @start, start)

    clock = system.clock.read_again(start) catch _ { fail Problem.fractional_offset(system.name) }
    end = min(clock.next_change else @end(), @end())
    shown = clock.shown_between(start, end)
    for minute in 0..minutes_per_week {
      if shown.covers(minute) and not hours.allows(minute) {
        fail Problem.outside_hours(system.name)
      }
    }

    start = end
  }
}
