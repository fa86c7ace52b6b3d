import zone
import ./samples

fn reworded(text: Str) -> Text { parse(text).map(span => format_span(span)).join("; ") }

test "minute 0 is Monday 00:00" {
  expect parse("Mon 00:00-00:01") == [Span { start: 0, length: 1 }]
  expect parse("Sun 23:59-24:00") == [Span { start: 10_079, length: 1 }]
}

test "hours that end before they start go on into the next day" {
  expect reworded("Sun 22:00-02:30") == "Sun 22:00-Mon 02:30"
  expect reworded("Tue 22:00-00:00") == "Tue 22:00-Wed 00:00"
}

test "a range of days may go past Sunday" {
  expect reworded("Sat-Mon 23:00-01:00")
    == "Sat 23:00-Sun 01:00; Sun 23:00-Mon 01:00; Mon 23:00-Tue 01:00"
  expect parse("daily 00:00-24:00") == parse("Mon-Sun 00:00-24:00")
}

test "hours may name the day that they end" {
  expect parse("Fri 20:00-Mon 06:00") == [Span { start: 6960, length: 58 * 60 }]
  expect reworded("Sat 00:00-Sun 24:00") == "Sat 00:00-Mon 00:00"
}

test "case and spacing don't matter" {
  expect reworded(" sat  2:00 - 4:00 ;SUN 01:00-mon 01:00")
    == "Sat 02:00-Sat 04:00; Sun 01:00-Mon 01:00"
  expect parse(" Never ").is_empty() and parse("All week") == [whole_week]
}

test "hours in the wrong shape are refused" {
  expect parse(each("", "Sat", "Sat 02:00", "Sat 02:00-", "Sat 02:00-04:00;")) fails :bad_shape
  expect parse("Sat 02:00-04:00 Sun 02:00-04:00") fails :bad_shape
}

test "an unknown day is refused" {
  expect parse(each("Caturday 02:00-04:00", "Mon- 02:00-04:00", "Mon 02:00-X 04:00")) fails :bad_day
}

test "a time that no clock shows is refused" {
  expect parse(
    "Sat 02:00-{each("24:01", "25:00", "03:60", "3", "3:5", ":30", "+3:00", "003:00")}"
  ) fails :bad_time
}

test "hours that could mean two things are refused" {
  expect parse("Sat 02:00-02:00") fails :ends_at_start
  expect parse("Sat 02:00-Sat 02:00") fails :ends_at_start
  expect parse("Sat 22:00-Sat {each("00:00", "02:00", "21:59")}") fails :runs_backwards
  expect parse(
    "Sat {each("12:59-1:00", "09:00-5:00", "10:00-9:59", "9:30-9:00")}"
  ) fails :twelve_hour
  expect parse("Sat 24:00-02:00") fails :starts_at_24
  expect parse("Mon-Fri 02:00-Sat 02:00") fails :end_day_of_many
}

test "hours that don't look like an office day are taken as 24-hour" {
  (text, length) = each(
    ("Sat 2:00-4:00", "2h"),
    ("Sat 9:00-17:00", "8h"),
    ("Sat 22:00-2:00", "4h"),
    ("Sat 13:00-1:00", "12h"),
    ("Sat 09:00-05:00", "20h"),
    ("Sat 9:00-Sun 5:00", "20h"),
    ("Sat 9:00-05:00", "20h"),
    ("Sat 9:00-0:30", "15h 30m"),
    ("Sat 12:00-10:00", "22h"),
  )
  expect parse(text).map(span => format_length(span.length)) == [length]
}

test "a time with a letter in it is refused" {
  expect parse("Sat 02:00-{each("03:3o", "o3:30", "03:-1")}") fails :bad_time
}

// Reading back what was written would miss a mistake that both directions share.
test "every minute is written as the calendar has it" {
  monday = samples.moment("2027-01-04T00:00:00Z")
  for minute in 0..minutes_per_week {
    expect format_minute(minute) == zone.format("%a %H:%M", monday + 1m * minute)
  }
}

test "a span reads back as it was written, unless it comes around to its own day" (span: Span) {
  if span.length == minutes_per_week {
    expect parse(format_span(span)) == [whole_week]
  } else if span.start % 1440 + span.length >= minutes_per_week {
    expect parse(format_span(span)) fails :runs_backwards
  } else {
    expect parse(format_span(span)) == [span]
  }
}

type Weekday = Int where 0 <= it < 7
type DayMinute = Int where 0 <= it < 1440

// Only the length of a stretch that names its last day is proved, and a slip in reading the rest
// would give wrong windows that look right.
test "hours on a range of days allow just the minutes that README.md says" (
  first: Weekday,
  last: Weekday,
  from: DayMinute,
  last_minute: DayMinute,
) {
  to = last_minute + 1
  names = ["Mon", "Tue", "Wed", "Thu", "Fri", "Sat", "Sun"]
  digits = each(1, 2)
  times =
    [from, to].map(minutes => "{(minutes / 60).zero_pad(digits)}:{(minutes % 60).zero_pad(2)}")
  text = "{names[first]}-{names[last]} {times.join("-")}"
  if from == to {
    expect parse(text) fails :ends_at_start
    return
  }

  if digits == 1 and from / 60 < 13 and to < from and 1 <= to / 60 <= 9 {
    expect parse(text) fails :twelve_hour
    return
  }

  is_listed = List.filled_by(7, day => if first <= last {
    first <= day <= last
  } else {
    not last < day < first
  })

  spans = parse(text)
  for day in 0..7 {
    for time in 0..1440 {
      is_allowed = if from < to {
        is_listed[day] and from <= time < to
      } else {
        (is_listed[day] and from <= time) or (is_listed[(day + 6) % 7] and time < to)
      }

      expect spans.any(span => span.covers(day * 1440 + time)) == is_allowed
    }
  }
}

// Written on a 12-hour clock, these are the times from 1:00 to 12:59, and from 1:00 to 9:59.
type Opening = Int where 60 <= it < 13 * 60
type Closing = Int where 13 * 60 <= it < 22 * 60

test "an office day on a 12-hour clock never allows a minute that the team didn't mean" (
  day: Weekday,
  from: Opening,
  to: Closing,
) {
  opening = "{(from / 60).zero_pad(each(1, 2))}:{(from % 60).zero_pad(2)}"
  closing = "{to / 60 - 12}:{(to % 60).zero_pad(2)}"
  spans = parse("{day_names[day]} {opening}{each("-", " - ")}{closing}") catch _ { return }
  meant = Span { start: day * 1440 + from, length: to - from }
  for minute in 0..minutes_per_week {
    if spans.any(span => span.covers(minute)) { expect meant.covers(minute) }
  }
}

test "hours that name one day at both ends stay within that day, however it's written" (
  day: Weekday,
  from: DayMinute,
  to: DayMinute,
) {
  name = day_names[day]
  (start_day, end_day) = each((name, name), (name.upper_ascii(), name), ("{name}-{name}", name))
  text = "{start_day} {format_time(from)}-{end_day} {format_time(to)}"
  spans: List<Span>? = parse(text) catch _ { none }
  if from < to {
    expect spans == [Span { start: day * 1440 + from, length: to - from }]
  } else {
    expect spans is none
  }
}

test "no text causes a panic" (text: Text) {
  _ = parse(text) catch _ { return }
}

test "a length is in hours and minutes" {
  expect [45, 120, 150, 10_080].map(length => format_length(length))
    == ["45m", "2h", "2h 30m", "168h"]
}
