test "minutes that two spans share count once" {
  schedule = Schedule.of([Span { start: 20, length: 30 }, Span { start: 10_070, length: 40 }])
  expect schedule.total_minutes() == 60
  expect schedule.allows(10_070) and schedule.allows(49) and not schedule.allows(50)
}

test "Monday morning is Sunday night on a clock that is behind" {
  monday = Schedule.of([Span { start: 0, length: 120 }])
  expect monday.shifted(wrap(-60)) == Schedule.of([Span { start: 10_020, length: 120 }])
}

test "a shift keeps the total, and shifting back undoes it" (spans: [Span; 3], ahead: Minute) {
  schedule = Schedule.of(spans)
  expect schedule.shifted(ahead).total_minutes() == schedule.total_minutes()
  expect schedule.shifted(ahead).shifted(wrap(-ahead)) == schedule
}

test "an intersection has only what both allow" {
  early = Schedule.of([Span { start: 0, length: 60 }])
  late = Schedule.of([Span { start: 45, length: 60 }])
  expect early.intersection(late) == Schedule.of([Span { start: 45, length: 15 }])
}
