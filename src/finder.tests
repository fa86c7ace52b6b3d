import ./hours
import ./samples { clock_at, clock_on, date, finder_with, minute_of_week, rules_of, summer, winter }

fn Finder.window_texts(self) -> List<Text> { @windows.map(window => hours.format_span(window)) }

const tokyo = "tokyo,Asia/Tokyo,Mon 06:00-12:00"
const new_york = "new-york,America/New_York,Sun 17:00-21:00"
const both = "{tokyo}\n{new_york}"

test "hours on different days meet in one window across Sunday midnight" {
  expect finder_with(both).window_texts() == ["Sun 22:00-Mon 02:00"]
  expect finder_with(both, clock_at(winter(), "Asia/Kolkata")).window_texts()
    == ["Mon 03:30-Mon 07:30"]
}

test "daylight saving moves the window" {
  expect finder_with(both, clock_at(summer(), "UTC")).window_texts() == ["Sun 21:00-Mon 01:00"]
}

test "hours that only touch share nothing" {
  expect finder_with("a,UTC,Sun 22:00-24:00\nb,UTC,Mon 00:00-02:00").windows.is_empty()
}

test "hours may go overnight, end later on their own day, or take most of a week" {
  (allowed, length) = each(
    ("Sat 22:00-02:00", 4),
    ("Sat 02:00-Sat 22:00", 20),
    ("Sat 22:00-Sat 24:00", 2),
    ("Sat 22:00-Fri 02:00", 124),
    ("Sat 22:00-Mon 00:00; Mon 00:00-Sat 02:00", 148),
  )
  expect finder_with("a,UTC,{allowed}").windows.map(window => window.length) == [length * 60]
}

test "removing a system widens the windows, and an empty set has none" {
  var finder = finder_with(both)
  finder.remove(1)
  expect finder.window_texts() == ["Sun 21:00-Mon 03:00"]
  finder.remove(0)
  expect finder.windows.is_empty()
}

test "a system is added only once" {
  var finder = finder_with(tokyo)
  was_added = finder.add(finder.chosen[0])
  expect not was_added and finder.chosen.size == 1
}

test "the windows hold until the first change of a system's clock or the operator's" {
  in_new_york = samples.moment("2027-03-14T07:00:00Z")
  in_berlin = samples.moment("2027-03-28T01:00:00Z")
  expect finder_with(tokyo).next_clock_change() is none

  berlin = clock_at(winter(), "Europe/Berlin")
  expect finder_with(tokyo, berlin).next_clock_change() == (in_berlin, "Europe/Berlin")
  expect finder_with(both, berlin).next_clock_change() == (in_new_york, "America/New_York")
}

fn lasting_windows(
  row: Str,
  zone_name: Str,
  on: Str = "2027-01-07",
  until: Str = "2027-12-31",
) -> List<Text> {
  var finder = finder_with("a,{row}", clock_on(on, zone_name))
  finder.set_period(Period.new(finder.clock, date(until)))
  finder.window_texts()
}

test "lasting windows follow the set, and the plain ones come back" {
  var finder = finder_with(both)
  finder.set_period(Period.new(finder.clock))
  expect finder.window_texts() == ["Sun 22:00-Mon 01:00"]
  finder.remove(1)
  expect finder.window_texts() == ["Sun 21:00-Mon 03:00"]
  _ = finder.add(finder.catalog.systems.id_at(1))
  expect finder.window_texts() == ["Sun 22:00-Mon 01:00"]
  finder.set_period(none)
  expect finder.window_texts() == ["Sun 22:00-Mon 02:00"]
}

test "the weeks in which two zones are out of step count, once the window falls in them" {
  (until, window) = each(
    ("2027-12-31", "Sat 16:00-Sat 19:00"),
    ("2027-03-19", "Sat 16:00-Sat 20:00"),
    ("2027-03-20", "Sat 16:00-Sat 19:00"),
  )
  expect lasting_windows("America/New_York,Sat 10:00-14:00", "Europe/Berlin", until: until)
    == [window]
}

test "clocks that are out of step for a Sunday morning cost nothing on Tuesday" {
  expect lasting_windows("America/Los_Angeles,Tue 01:00-03:00; Sun 00:00-06:00", "America/New_York")
    == ["Tue 04:00-Tue 06:00", "Sun 04:00-Sun 09:00"]
}

test "a repeated minute has to be allowed both times" {
  (until, window) =
    each(("2027-11-06", "Sun 00:00-Sun 02:00"), ("2027-11-07", "Sun 00:00-Sun 01:00"))
  expect lasting_windows("UTC,Sun 04:00-06:00", "America/New_York", "2027-10-01", until) == [window]
}

test "a skipped minute isn't tested that week" {
  expect lasting_windows("America/New_York,Sun 02:00-03:00", "America/New_York")
    == ["Sun 02:00-Sun 03:00"]
}

test "a clock change can leave no window, but all week stays whole" {
  expect lasting_windows("America/New_York,Sat 02:00-03:00", "UTC").is_empty()
  expect lasting_windows("America/New_York,all week", "UTC") == ["all week"]
}

test "a whole day that's skipped moves the week" {
  // Samoa went from UTC-10:00 to UTC+14:00, and had no Friday 30 December.
  expect lasting_windows("Pacific/Apia,Mon 00:00-Thu 00:00", "UTC", "2011-12-01", "2012-02-01")
    == ["Mon 10:00-Wed 10:00"]
}

// This asks the zones' own rules about real moments, so it shares no arithmetic with the finder.
test "the last week before a clock change still has just the shared minutes" {
  start = samples.moment("2027-03-07T07:00:00Z")
  finder = finder_with(both, clock_at(winter(), "Europe/Berlin"))
  (japan, america) = (rules_of("Asia/Tokyo"), rules_of("America/New_York"))
  germany = rules_of("Europe/Berlin")
  for step in 0..minutes_per_week {
    now = start + 1m * step
    is_allowed_now = "1 06:00" <= japan.format("%u %R", now) < "1 12:00"
      and "7 17:00" <= america.format("%u %R", now) < "7 21:00"
    minute = minute_of_week(germany.to_local(now))
    expect finder.windows.any(window => window.covers(minute)) == is_allowed_now
  }
}

table Place  | zone_name: Str       | winter_offset: Int {
  london     | "Europe/London"      | 0
  st_johns   | "America/St_Johns"   | -210
  kathmandu  | "Asia/Kathmandu"     | 345
  kiritimati | "Pacific/Kiritimati" | 840
  pago_pago  | "Pacific/Pago_Pago"  | -660
}

data Sample { place: Place, spans: [Span; 2] }

// A slow model, which counts the systems that allow each minute, and then walks around the week.
fn model_windows(systems: [Sample], operator: Place) -> List<Span> {
  var votes = List.filled(10_080, 0)
  for sample in systems {
    var allowed = Set<Int>()
    for span in sample.spans {
      for local in span.start..span.start + span.length {
        allowed.add((local - sample.place.winter_offset + operator.winter_offset + 20_160) % 10_080)
      }
    }

    for minute in allowed { votes[minute] += 1 }
  }

  gap = votes.find_where(count => count < systems.size) else return [whole_week]
  var found = List<Span>(), length = 0
  for minute in gap + 1..=gap + 10_080 {
    if votes[minute % 10_080] == systems.size {
      length += 1
    } else if length > 0 {
      found.push(Span { start: (minute - length) % 10_080, length })
      length = 0
    }
  }

  found.sorted_by(span => span.start)
}

// A stretch that comes around to the day that it started has to be written in two parts.
fn as_written(span: Span) -> Text {
  if span.start % 1440 + span.length < 10_080 { return hours.format_span(span) }
  first = Span { start: span.start, length: 1440 }
  rest = Span { start: first.end(), length: span.length - 1440 }
  "{hours.format_span(first)};{hours.format_span(rest)}"
}

test "the windows agree with a slow model, from a catalog's text" (
  systems: [Sample; 3],
  operator: Place,
) {
  var rows = List<Text>()
  for at, sample in systems {
    // "all week" can't be one of several entries.
    is_always = sample.spans.any(span => span.length == minutes_per_week)
    text = if is_always { "all week" } else { sample.spans.map(span => as_written(span)).join(";") }

    rows.push("system {at},{sample.place.zone_name},{text}")
  }

  var finder = finder_with(rows.join("\n"), clock_at(winter(), operator.zone_name))
  for removed in 0..3 {
    expect finder.windows == model_windows(systems[removed..], operator)
    finder.remove(0)
  }
}
