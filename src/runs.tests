fn span(start: Minute, length: Length) -> Span { Span { start, length } }

fn runs_of(spans: [Span]) -> List<Span> { find(Schedule.of(spans)) }

test "a week with nothing allowed has no runs" { expect runs_of([]).is_empty() }

test "a week with everything allowed is one run" {
  expect runs_of([span(5000, minutes_per_week)]) == [whole_week]
}

test "a week that lacks one minute is one run" {
  almost = span(each(0, 1, 5000, 10_079), minutes_per_week - 1)
  expect runs_of([almost]) == [almost]
}

test "Sunday night and Monday morning are one run" {
  expect runs_of([span(0, 60), span(500, 1), span(10_020, 60)]) == [span(500, 1), span(10_020, 120)]
}

test "spans that touch are joined, and one minute keeps them apart" {
  expect runs_of([span(10, 10), span(20, 10), span(31, 5)]) == [span(10, 20), span(31, 5)]
  expect runs_of([span(0, 10), span(10_070, 9)]) == [span(0, 10), span(10_070, 9)]
}

test "a shift moves the runs, and never splits one" (spans: [Span; 3], ahead: Minute) {
  hours = Schedule.of(spans)
  if hours.first_gap() is none { return }
  moved = find(hours).map(run => run.shifted(ahead)).sorted_by(run => run.start)
  expect find(hours.shifted(ahead)) == moved
  expect moved.sum(run => Int(run.length)) == hours.total_minutes()
}

test "the first of the longest runs wins a tie" {
  expect find_longest([span(0, 5), span(10, 7), span(20, 7)]) == 1
  expect find_longest([]) is none
}
