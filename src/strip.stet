// Squeezes a week into a row of cells.
import ./schedule { Schedule }
import ./week { minutes_per_day, minutes_per_week }

// How much of a cell's time is allowed.
pub type Fill = empty | part | full

pub type CellMinutes = Int where 1 <= it <= minutes_per_day

// The finest comes first. Each divides a day, so that every day starts at the edge of a cell.
const cell_sizes: [CellMinutes; 9] = [30, 60, 90, 120, 180, 240, 360, 480, 720]

// Returns the smallest cell with which a week fits in this many columns, or else a cell for a day.
pub fn cell_minutes_for(columns: Int) -> CellMinutes {
  cell_sizes.first_where(minutes => minutes_per_week / minutes <= columns) else minutes_per_day
}

// A cell looks full only if all of its minutes are allowed, and even one minute shows.
pub fn fill(hours: Schedule, first: Size, count: CellMinutes) -> Fill {
  require first + count <= minutes_per_week
  claim (result is :full) == every minute in first..first + count { hours.allows(minute) }
  claim (result is :empty) == every minute in first..first + count { not hours.allows(minute) }

  var has_allowed = false, has_gap = false
  for minute in first..first + count {
    invariant has_allowed == any earlier in first..minute { hours.allows(earlier) }
    invariant has_gap == any earlier in first..minute { not hours.allows(earlier) }

    if hours.allows(minute) { has_allowed = true } else { has_gap = true }
  }

  if not has_gap { :full } else if has_allowed { :part } else { :empty }
}

test "the week takes as much of the width as it can" {
  expect [400, 168, 167, 56, 55, 7, -1].map(columns => cell_minutes_for(columns))
    == [30, 60, 90, 180, 240, 1440, 1440]
  expect cell_sizes.all(minutes => minutes_per_day % minutes == 0)
}

test "one minute shows, and so does the lack of one" {
  hours = Schedule.of([week.Span { start: 59, length: 120 }])
  expect [0, 60, 120, 180].map(first => fill(hours, first, 60)) == [:part, :full, :part, :empty]
}
