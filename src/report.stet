// Puts what the finder has found into words.
import ./finder { Finder }

// Says from when to when the windows hold, on the operator's clock.
pub fn validity(finder: Finder) -> Text {
  since = finder.clock.format(finder.clock.read_at)
  (change, zone_name) =
    finder.next_clock_change() else return "Valid from {since} (no clock change is due)"
  "Valid {since} to {finder.clock.format(change)} (clocks change: {zone_name})"
}
