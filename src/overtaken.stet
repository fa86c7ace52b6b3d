// Which plain windows a clock change overtakes, and why the others are safe to use.
import idmap { Id }
import zone { Zone }
import ./allowance { allows_plain }
import ./catalog { System }
import ./clocks { is_reading, micros_per_minute, minute_shown, next_strikes }
import ./finder { Finder }
import ./turn { Turn }
import ./week { minutes_per_week }

// Says of each window whether it's overtaken, which is when its next turn ends after the next clock
// change. A change can't move a lasting window, or one that takes the whole week.
pub fn marks(finder: Finder) -> List<Bool> {
  claim result.size == finder.windows.size

  // `start` is when the next turn begins, in microseconds since the Unix epoch.
  claim every at, window in finder.windows {
    every start: Int {
      if next_strikes(finder.clock, window.start, start) {
        result[at]
          == (finder.period is none
            and window.length < minutes_per_week
            and finder.next_clock_change() is some((change, _))
            and start + window.length * micros_per_minute > change.micros())
      }
    }
  }

  if finder.period is not none { return List.filled(finder.windows.size, false) }
  (change, _) = finder.next_clock_change() else return List.filled(finder.windows.size, false)
  finder.windows.map(window => {
    window.length < minutes_per_week and Turn.next(finder.clock, window).ends_after(change)
  })
}

// If a plain window isn't overtaken, then at every moment of its next turn, each system's hours
// allow what its zone's rules make of that moment. `start` is in microseconds since the Unix epoch.
pub proof fn unmarked_window_is_safe(
  finder: Finder,
  at: Size,
  start: Int,
  id: Id<System>,
  rules: Zone,
  moment: Moment,
) {
  require finder.period is none and at < finder.windows.size and finder.chosen.has(id)

  window = finder.windows[at]
  system = finder.catalog.systems.at(id)

  require is_reading(system.clock, rules, finder.clock.read_at)
  require next_strikes(finder.clock, window.start, start)
  require start <= moment.micros() < start + window.length * micros_per_minute

  shown = minute_shown(moment.micros(), rules.offset_at(moment).seconds)
  claim marks(finder)[at] or any span in system.hours { span.covers(shown) }

  if window.length == minutes_per_week {
    minute = (shown - system.clock.offset + finder.clock.offset).floor_mod(minutes_per_week)
    prove window.covers(minute)
    prove allows_plain(system, finder.clock, minute)
  } else if not marks(finder)[at] {
    minute = minute_shown(moment.micros(), finder.clock.offset * 60)
    prove rules.offset_at(moment).seconds == system.clock.offset * 60
    prove window.covers(minute)
    prove allows_plain(system, finder.clock, minute)
    prove shown == (minute - finder.clock.offset + system.clock.offset).floor_mod(minutes_per_week)
  }
}
