// Reads and writes weekly hours as people do, as in "Mon-Fri 02:00-04:00; Sat 22:00-Mon 01:30".
import ./week { Length, Minute, Span, minutes_per_day, minutes_per_week, whole_week, wrap }

pub const day_names: [Str; 7] = ["Mon", "Tue", "Wed", "Thu", "Fri", "Sat", "Sun"]

// A position in `day_names`.
type Day = Int where 0 <= it < 7

// Minutes since midnight. 24:00 is the end of the day.
type TimeOfDay = Int where 0 <= it <= minutes_per_day

pub table Problem | message: LogLine {
  bad_shape       | "expected hours such as Sat 22:00-06:00, with ; between them"
  bad_day         | "a day is Mon, Tue, Wed, Thu, Fri, Sat or Sun"
  bad_time        | "a time is from 00:00 to 24:00"
  starts_at_24    | "hours can't start at 24:00, so write 00:00 of the next day"
  ends_at_start   | "hours can't end as they start, so write 00:00-24:00, all week or never"
  runs_backwards  | "hours can't end earlier on the day that they start, so name the next day if you meant overnight, or write them in two parts if you meant most of a week"
  twelve_hour     | "these hours could be a day on a 12-hour clock, so use the 24-hour clock with two digits, as in 09:00-17:00, or 09:00-05:00 if you meant overnight"
  end_day_of_many | "only hours that start on a single day can name the day that they end"
}

pub fn parse(text: Str) -> List<Span> {
  if text.trim().equals_no_case_ascii("never") { return [] }
  if text.trim().equals_no_case_ascii("all week") { return [whole_week] }

  var spans = List<Span>()
  for entry in text.split(';') { spans.append(parse_entry(entry.trim())) }
  spans
}

// Reads "Mon-Fri 22:00-02:00", which is a span for each day, or "Sat 22:00-Mon 02:00", which is
// one.
fn parse_entry(entry: Str) -> List<Span> {
  (days_text, some(times)) = entry.cut(' ') else fail Problem.bad_shape
  (from_text, some(to_text)) = times.cut('-') else fail Problem.bad_shape
  days = parse_days(days_text)
  from = parse_time(from_text.trim())
  if from == minutes_per_day { fail Problem.starts_at_24 }

  length = match to_text.words().list() {
    [time] => {
      to = parse_time(time)
      if to < from < 13 * 60 and could_be_pm(time) { fail Problem.twelve_hour }
      if to < from { to + minutes_per_day - from } else { to - from }
    }
    [end_day, time] => {
      [day] = days else fail Problem.end_day_of_many
      minutes_between(day, from, parse_day(end_day), parse_time(time))
    }
    else => fail Problem.bad_shape
  }

  // That could mean no time at all, a day or a week, and a wrong guess could take a system down.
  if length == 0 { fail Problem.ends_at_start }
  days.map(day => Span { start: day * minutes_per_day + from, length })
}

// On the 24-hour clock, a time such as 5:00 is usually written 05:00.
fn could_be_pm(time: Str) -> Bool { time.bytes is ['1'..='9', ':', ..] }

// How long a stretch that names the day of its end lasts.
fn minutes_between(day: Day, from: TimeOfDay, end_day: Day, to: TimeOfDay) -> Minute {
  // A stretch that names the same day at both ends never runs past that day.
  claim if succeeds and end_day == day { from + result <= minutes_per_day }

  // Every other stretch is accepted, and ends when it says.
  claim if end_day != day or from <= to {
    succeeds and wrap(day * minutes_per_day + from + result) == wrap(end_day * minutes_per_day + to)
  }

  if end_day == day and to < from { fail Problem.runs_backwards }
  wrap((end_day - day) * minutes_per_day + to - from)
}

// Reads "daily", "Sat" or a range such as "Fri-Mon".
fn parse_days(text: Str) -> List<Day> {
  if text.equals_no_case_ascii("daily") { return [0, 1, 2, 3, 4, 5, 6] }
  (first_text, last_text) = text.cut('-')
  first = parse_day(first_text)
  last = parse_day(last_text else first_text)
  List.filled_by((last - first).floor_mod(7) + 1, step => (first + step) % 7)
}

fn parse_day(text: Str) -> Day {
  day_names.find_where(name => name.equals_no_case_ascii(text)) else fail Problem.bad_day
}

fn parse_time(text: Str) -> TimeOfDay {
  (hour_text, some(minute_text)) = text.cut(':') else fail Problem.bad_time
  if hour_text.size > 2 or minute_text.size != 2 { fail Problem.bad_time }
  hour = hour_text.parse_digits(10) else fail Problem.bad_time
  minute = minute_text.parse_digits(10) else fail Problem.bad_time
  if minute >= 60 { fail Problem.bad_time }
  TimeOfDay.of(hour * 60 + minute) else fail Problem.bad_time
}

pub fn format_span(span: Span) -> Text {
  if span.length == minutes_per_week { return "all week" }
  "{format_minute(span.start)}-{format_minute(span.end())}"
}

fn format_minute(minute: Minute) -> Text {
  "{day_names[minute / minutes_per_day]} {format_time(minute % minutes_per_day)}"
}

pub fn format_time(minutes: Size) -> Text {
  "{(minutes / 60).zero_pad(2)}:{(minutes % 60).zero_pad(2)}"
}

pub fn format_length(length: Length) -> Text {
  match (length / 60, length % 60) {
    (0, minutes) => "{minutes}m"
    (hours, 0) => "{hours}h"
    (hours, minutes) => "{hours}h {minutes}m"
  }
}
