// The dates of a plain window's next turn, on the operator's clock and on each system's.
import ./catalog { System }
import ./clocks { ZoneClock }
import ./finder { Finder }
import ./period { Season }
import ./schedule { Schedule }
import ./week { minutes_per_week }

// From `start` up to, but not including, `end`.
data Turn { start: Moment, end: Moment }

// What one clock shows at a turn's two ends. Each is the moment at which UTC shows the same.
pub data Dates { start: Moment, end: Moment }

// `members` is in the order of the set.
pub data NextTurn { own: Dates, members: List<Dates> }

// Why a turn can't be given dates. A `Text` is the name of a system.
pub type Problem =
  | own_clock_changes
  | outside_hours(Text)
  | fractional_offset(Text)
  | outside_calendar

// The years 0000 to 9999, which are all that a date can be written in.
const calendar_start = Moment.from_seconds(-62_167_219_200)
const calendar_end = Moment.from_seconds(253_402_300_800)

// The turn may come after a clock change, so each clock is read by its zone's rules on that date.
pub fn next(finder: Finder, window: Size) -> NextTurn {
  require window < finder.windows.size

  span = finder.windows[window]
  start = finder.clock.read_at + finder.clock.time_until(span.start)
  turn = Turn { start, end: start + 1m * span.length }

  // The window, and the label of the operator's zone, are for that clock as it was read.
  own = turn.dates_on(finder.clock)
  ahead = 1m * finder.clock.offset
  if own != Dates { start: turn.start + ahead, end: turn.end + ahead } {
    fail Problem.own_clock_changes
  }

  var members = List<Dates>()
  for position in 0..finder.chosen.size {
    system = finder.member(position)
    turn.check_hours(system)
    members.push(turn.dates_on(system.clock))
  }

  NextTurn { own, members }
}

// A change that comes just as the turn ends is no part of it, and doesn't move its end.
fn Turn.dates_on(self, clock: ZoneClock) -> Dates {
  start = @start + 1s * clock.rules.offset_at(@start).seconds
  end = @end + 1s * clock.rules.offset_at(@end - 1us).seconds
  if min(start, end) < calendar_start or max(start, end) >= calendar_end {
    fail Problem.outside_calendar
  }

  Dates { start, end }
}

// Fails unless the system's hours allow all that its clock shows during the turn.
fn Turn.check_hours(self, system: System) {
  hours = Schedule.of(system.hours)
  var start = @start
  while start < @end {
    clock = system.clock.read_again(start) catch _ { fail Problem.fractional_offset(system.name) }
    end = min(clock.next_change else @end, @end)
    shown = Season { start, end, own: clock, others: [] }.shown()
    for minute in 0..minutes_per_week {
      if shown.covers(minute) and not hours.allows(minute) {
        fail Problem.outside_hours(system.name)
      }
    }

    start = end
  }
}
