import tzdata
import ./samples { moment, summer, winter }

fn clock(name: Str, at: Moment) -> ZoneClock {
  ZoneClock.at(at, name, tzdata.load(name) else panic("{name} isn't a zone"))
}

test "the offset is the one at that moment" {
  expect clock("America/New_York", winter()).label() == "America/New_York, UTC-05:00"
  expect clock("America/New_York", summer()).label() == "America/New_York, UTC-04:00"
  expect clock("America/St_Johns", winter()).label() == "America/St_Johns, UTC-03:30"
  expect clock("Asia/Kathmandu", winter()).label() == "Asia/Kathmandu, UTC+05:45"
  expect clock("UTC", winter()).label() == "UTC"
}

test "a clock knows when it next changes" {
  new_york = clock("America/New_York", winter())
  change = moment("2027-03-14T07:00:00Z")
  expect new_york.next_change == change and new_york.format(change) == "2027-03-14 02:00"
  expect clock("America/New_York", change).next_change == moment("2027-11-07T06:00:00Z")
  expect clock("Asia/Tokyo", winter()).next_change is none
}

test "a new abbreviation isn't a change" {
  // Eastern War Time became Eastern Peace Time in August 1945.
  expect clock("America/New_York", moment("1945-01-01T00:00:00Z")).next_change
    == moment("1945-09-30T06:00:00Z")
}

test "two clocks can be more than a day apart" {
  kiritimati = clock("Pacific/Kiritimati", winter())
  pago_pago = clock("Pacific/Pago_Pago", winter())
  expect kiritimati.ahead_of(pago_pago) == 25 * 60
  expect pago_pago.ahead_of(kiritimati) == week.minutes_per_week - 25 * 60
}

test "an offset with seconds is refused" {
  expect clock("Africa/Monrovia", moment("1970-01-01T00:00:00Z")) fails FractionalOffset { .. }
}
