// The week as a circle of minutes, and stretches of it. Minute 0 begins at Monday 00:00, and
// follows Sunday's last minute.

pub const minutes_per_day = 24 * 60
pub const minutes_per_week = 7 * minutes_per_day

pub type Minute = Int where 0 <= it < minutes_per_week
pub type Length = Int where 1 <= it <= minutes_per_week

// Returns the minute that is `count` minutes after Monday 00:00, going around as often as it takes.
pub fn wrap(count: Int) -> Minute {
  claim (count - result) % minutes_per_week == 0

  count.floor_mod(minutes_per_week)
}

// A stretch of the week, which may go on past Sunday midnight.
pub data Span { start: Minute, length: Length }

pub const whole_week = Span { start: 0, length: minutes_per_week }

pub fn Span.covers(self, minute: Minute) -> Bool {
  claim result == ((minute - @start).floor_mod(minutes_per_week) < @length)

  @start <= minute < @start + @length or minute + minutes_per_week < @start + @length
}

// The first minute after the span.
pub fn Span.end(self) -> Minute { wrap(@start + @length) }

// Returns the same stretch of time, as read on a clock that is `ahead` minutes ahead.
pub fn Span.shifted(self, ahead: Minute) -> Span {
  claim result.length == @length
  claim every minute in 0..minutes_per_week {
    result.covers(minute) == @covers(wrap(minute - ahead))
  }

  Span { start: wrap(@start + ahead), length: @length }
}

test "a span covers its start, but not its end" {
  span = Span { start: 60, length: 30 }
  expect [59, 60, 89, 90].map(minute => span.covers(minute)) == [false, true, true, false]
}

test "a span goes on past Sunday midnight" {
  span = Span { start: 10_070, length: 20 }
  expect [10_069, 10_079, 0, 9, 10].map(minute => span.covers(minute))
    == [false, true, true, true, false]
  expect span.end() == 10
}

test "a shift can carry a span over Sunday midnight, either way" {
  expect Span { start: 10_050, length: 5 }.shifted(60) == Span { start: 30, length: 5 }
  expect Span { start: 30, length: 5 }.shifted(wrap(-60)) == Span { start: 10_050, length: 5 }
}
