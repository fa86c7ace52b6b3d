// Reads a system's dated row back with a model of how its team would, for turns around real clock
// changes.
import zone { Zone }
import ./hours
import ./operator { Operator }
import ./samples { moment, rules_of }
import ./week { Span }

// Each zone's two changes after that day go one each way, or in Kwajalein, back by 23 hours and
// much later forward. Lord Howe's are of half an hour, and Troll's of two. Santiago goes back into
// the day before, and Dublin calls its winter time the daylight saving one.
table Place | zone_name: Str        | day: Str {
  new_york  | "America/New_York"    | "2027-01-01"
  st_johns  | "America/St_Johns"    | "9998-01-01"
  santiago  | "America/Santiago"    | "2027-01-01"
  dublin    | "Europe/Dublin"       | "2027-01-01"
  lord_howe | "Australia/Lord_Howe" | "2027-01-01"
  troll     | "Antarctica/Troll"    | "2027-01-01"
  kwajalein | "Pacific/Kwajalein"   | "1969-01-01"
}

data Change { rules: Zone, at: Moment }

fn Place.change(self, is_second: Bool) -> Change {
  rules = rules_of(@zone_name)
  first = rules.next_change(moment("{@day}T00:00:00Z")) else panic("it changes")
  at = if is_second { rules.next_change(first) else panic("it changes again") } else { first }
  Change { rules, at }
}

fn Change.offsets(self) -> [Duration; 2] {
  [1s * @rules.offset_at(@at - 1s).seconds, 1s * @rules.offset_at(@at).seconds]
}

// Returns every moment that one of a row's times could mean. A time without an offset could be any
// at which the clock reaches it or shows it.
fn Change.meanings(self, written: Str) -> List<Moment> {
  (wall, label) = written.cut_text(" (UTC")
  stamp = "{wall.replace(" ", "T")}:00"
  if label is some(offset) { return [moment("{stamp}{offset.trim_suffix(")")}")] }

  @offsets().filter_map(offset => {
    at = moment("{stamp}Z") - offset
    is_meant = [at - 1s, at].any(near => 1s * @rules.offset_at(near).seconds == offset)
    if is_meant { at } else { none }
  })
}

fn dated_row(place: Place, now: Moment, start: Moment, end: Moment) -> Text {
  minute = week.wrap((start - moment("2027-01-04T00:00:00Z")) / 1m)
  allowed = hours.format_span(Span { start: minute, length: (end - start) / 1m })
  systems = "a,UTC,{allowed}\nb,{place.zone_name},all week"
  var operator = Operator.new(now: now, systems: systems)
  _ = operator.press("\r\r\t\r")
  operator.app.copied.lines().last()?.strip_suffix("  b") else panic("it has no dates")
}

// An end of the turn is this many halves of the change's size from it, give or take a minute.
type Halves = Int where -3 <= it <= 3
type Nudge = Int where -1 <= it <= 1

test "a dated row can be read only as the turn, and has offsets just by the repeated times" (
  place: Place,
  ends: [(Halves, Nudge); 2],
  is_read_at_start: Bool,
) {
  change = place.change(each(false, true))
  [before, after] = change.offsets()
  size = max(before - after, after - before)
  times = ends.map(((halves, nudge)) => change.at + size / 2 * halves + 1m * nudge).sorted()
  (start, end) = (times[0], max(times[1], times[0] + 1m))

  // The clocks may be read after the change.
  row = dated_row(place, if is_read_at_start { start } else { start - 72h }, start, end)
  (from, some(to)) = row.cut_text(" to ") else panic("{row} isn't a row")
  expect change.meanings(from) == [start] and change.meanings(to) == [end]

  is_by_repeat = after < before and start <= change.at + size and end >= change.at - size
  expect row.count("(UTC") == if is_by_repeat { 2 } else { 0 }
}
