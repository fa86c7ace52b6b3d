import ./samples { clock_at, moment, summer, winter }

test "the offset is the one at that moment" {
  expect clock_at(winter(), "America/New_York").label() == "America/New_York, UTC-05:00"
  expect clock_at(summer(), "America/New_York").label() == "America/New_York, UTC-04:00"
  expect clock_at(winter(), "America/St_Johns").label() == "America/St_Johns, UTC-03:30"
  expect clock_at(winter(), "Asia/Kathmandu").label() == "Asia/Kathmandu, UTC+05:45"
  expect clock_at(winter(), "UTC").label() == "UTC"
}

test "a clock knows when it next changes" {
  new_york = clock_at(winter(), "America/New_York")
  change = moment("2027-03-14T07:00:00Z")
  expect new_york.next_change == change and new_york.format(change) == "2027-03-14 02:00"
  expect clock_at(change, "America/New_York").next_change == moment("2027-11-07T06:00:00Z")
  expect clock_at(winter(), "Asia/Tokyo").next_change is none
}

test "a new abbreviation isn't a change" {
  // Eastern War Time became Eastern Peace Time in August 1945.
  expect clock_at(moment("1945-01-01T00:00:00Z"), "America/New_York").next_change
    == moment("1945-09-30T06:00:00Z")
}

test "two clocks can be more than a day apart" {
  kiritimati = clock_at(winter(), "Pacific/Kiritimati")
  pago_pago = clock_at(winter(), "Pacific/Pago_Pago")
  expect kiritimati.ahead_of(pago_pago) == 25 * 60
  expect pago_pago.ahead_of(kiritimati) == week.minutes_per_week - 25 * 60
}

test "an offset with seconds is refused" {
  expect clock_at(moment("1970-01-01T00:00:00Z"), "Africa/Monrovia") fails FractionalOffset { .. }
}
