import ./samples { clock_on, finder_with }

// Returns the dates of the first window that these systems share, on my clock and then on theirs.
fn dates_for(day: Str, zone_name: Str, systems: Str) -> List<Text> {
  found = next(finder_with(systems, clock_on(day, zone_name)), 0, none)
  ([found.own] + found.members).map(dates => "{dates.start.text()} to {dates.end.text()}")
}

test "each clock has its own dates" {
  expect dates_for("2027-01-07", "UTC", "a,Asia/Tokyo,Mon 07:00-11:00\nb,Etc/GMT+5,all week") == [
    "2027-01-10 22:00 to 2027-01-11 02:00",
    "2027-01-11 07:00 to 2027-01-11 11:00",
    "2027-01-10 17:00 to 2027-01-10 21:00",
  ]
}

test "after its clock has changed, a system's dates are by the new time" {
  expect dates_for("2027-03-13", "UTC", "a,UTC,Sun 22:00-02:00\nb,America/New_York,Sun 12:00-23:00")
      .last()
    == "2027-03-14 18:00 to 2027-03-14 22:00"
}

test "a system's clock may change during the turn" {
  (day, dates) = each(
    ("2027-03-13", "2027-03-14 00:00 to 2027-03-14 05:00"),
    ("2027-11-06", "2027-11-07 01:00 to 2027-11-07 04:00"),
  )
  expect dates_for(day, "UTC", "a,UTC,Sun 05:00-09:00\nb,America/New_York,all week").last() == dates
}

test "a change just as the turn ends doesn't move its end" {
  (day, sunday) = each(("2027-03-13", "2027-03-14"), ("2027-11-06", "2027-11-07"))
  dates = "{sunday} 00:00 to {sunday} 02:00"
  expect dates_for(day, "America/New_York", "a,America/New_York,Sun 00:00-02:00") == [dates, dates]
}

test "there are no dates if a change puts even a minute outside a system's hours" {
  (day, allowed) = each(
    ("2027-03-13", "Sun 17:00-21:00"),
    ("2027-03-13", "Sun 00:00-02:01"),
    ("2027-11-06", "Sun 17:00-21:00"),
    // Both ends are allowed, but the clock goes back to 01:00 between them.
    ("2027-11-06", "Sun 01:01-05:00"),
  )
  expect dates_for(
    day,
    "UTC",
    "a,UTC,all week\nb,America/New_York,{allowed}",
  ) fails Problem.outside_hours("b")
}

test "there are no dates if my own clock is changed before the turn ends" {
  allowed = each("Sun 10:00-12:00", "Sun 00:00-01:01")
  expect dates_for(
    each("2027-03-27", "2027-10-30"),
    "Europe/Berlin",
    "a,UTC,{allowed}",
  ) fails Problem.own_clock_changes
}

test "there are no dates if a system's offset has seconds by then" {
  // Santiago went back to its own mean time on 1916-07-01.
  expect dates_for(
    "1916-06-30",
    "UTC",
    "a,UTC,Sun 10:00-12:00\nb,America/Santiago,all week",
  ) fails Problem.fractional_offset("b")
}

test "there are dates only in the years 0000 to 9999" {
  expect dates_for("9999-12-31", "UTC", "a,UTC,Fri 22:00-23:59").last()
    == "9999-12-31 22:00 to 9999-12-31 23:59"
  expect dates_for("0000-01-01", "UTC", "a,UTC,Sat 00:00-01:00").last()
    == "0000-01-01 00:00 to 0000-01-01 01:00"

  (day, system) = each(
    ("9999-12-31", "a,UTC,Fri 22:00-24:00"),
    ("9999-12-31", "a,UTC,Mon 01:00-02:00"),
    ("9999-12-31", "a,Asia/Tokyo,Sat 01:00-02:00"),
    ("0000-01-01", "a,Etc/GMT+5,Fri 22:00-23:00"),
  )
  expect dates_for(day, "UTC", system) fails Problem.outside_calendar
}
