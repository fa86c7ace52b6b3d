// Finds the unbroken runs of allowed minutes in a schedule.
import ./schedule { Schedule }
import ./week { Length, Minute, Span, minutes_per_week, whole_week, wrap }

// There's a gap between the two spans on both sides of the circle: they neither overlap nor touch.
pub spec fn are_apart(earlier: Span, later: Span) -> Bool {
  earlier.start + earlier.length < later.start
    and later.start + later.length < earlier.start + minutes_per_week
}

// The span can't be made longer at either end.
spec fn is_maximal(span: Span, hours: Schedule) -> Bool {
  span.length == minutes_per_week
    or (not hours.allows(wrap(span.start - 1)) and not hours.allows(span.end()))
}

// Returns the runs in the order in which they start. The last may go on past Sunday midnight.
pub fn find(hours: Schedule) -> List<Span> {
  claim every minute in 0..minutes_per_week {
    hours.allows(minute) == any run in result { run.covers(minute) }
  }

  claim every run in result { is_maximal(run, hours) }
  claim every later in 0..result.size {
    every earlier in 0..later { are_apart(result[earlier], result[later]) }
  }

  gap = hours.first_gap() else return [whole_week]

  var runs = List<Span>()
  for start in 0..minutes_per_week {
    invariant every run in runs { run.start < start and is_run(run, hours) }

    // No start is skipped, which is what `is_covered` builds on.
    invariant every minute in 0..start {
      if starts_run(hours, minute) {
        any run in runs { run.start == minute }
      }
    }

    if starts_run(hours, start) { runs.push(run_from(hours, start)) }
  }

  prove every minute in 0..minutes_per_week {
    if hours.allows(minute) {
      any run in runs { run.covers(minute) }
    }
  } by {
    is_covered(hours, runs, gap, minute)
  }

  runs
}

fn starts_run(hours: Schedule, minute: Minute) -> Bool {
  hours.allows(minute) and not hours.allows(wrap(minute - 1))
}

fn run_from(hours: Schedule, start: Minute) -> Span {
  proved require starts_run(hours, start)
  claim result.start == start and is_run(result, hours)

  var length = 1
  while hours.allows(wrap(start + length)) { length += 1 }
  Span { start, length }
}

// All of the span is allowed, and the minute on each side of it isn't.
spec fn is_run(span: Span, hours: Schedule) -> Bool {
  not hours.allows(wrap(span.start - 1))
    and not hours.allows(span.end())
    and every minute in 0..minutes_per_week {
      if span.covers(minute) { hours.allows(minute) }
    }
}

// Walking back from an allowed minute reaches the start of a run before it reaches `gap`.
proof fn is_covered(hours: Schedule, runs: [Span], gap: Minute, minute: Minute) {
  require not hours.allows(gap)
  require every run in runs { not hours.allows(run.end()) }
  require every start in 0..minutes_per_week {
    if starts_run(hours, start) {
      any run in runs { run.start == start }
    }
  }

  claim if hours.allows(minute) {
    any run in runs { run.covers(minute) }
  }

  decreases wrap(minute - gap)

  if hours.allows(minute) and not starts_run(hours, minute) {
    is_covered(hours, runs, gap, wrap(minute - 1))
  }
}

// No run is longer than the one at this position, and no earlier one is as long.
pub spec fn is_first_longest(runs: [Span], position: Int) -> Bool {
  0 <= position < runs.size
    and every run in runs { run.length <= runs[position].length }
    and every run in runs[..position] { run.length < runs[position].length }
}

// Returns the position of the longest run, and of the first if several tie.
pub fn find_longest(runs: [Span]) -> Size? {
  claim (result is none) == runs.is_empty()
  claim if result is some(longest) { is_first_longest(runs, longest) }

  runs.find_max_by(run => run.length)
}
