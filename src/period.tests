import ./hours
import ./samples { clock_on, date, moment }

fn seasons_of(on: Str, until: Str, own_zone: Str, other_zones: [Str] = []) -> List<Season> {
  own = clock_on(on, own_zone)
  Period.new(own, date(until)).seasons(own, other_zones.map(name => clock_on(on, name)))
}

fn starts(seasons: [Season]) -> List<Text> {
  seasons.map(season => season.own.format(season.start))
}

test "the period runs to the end of the day that's 365 days after the first, in my zone" {
  // That's already 8 March in Tokyo.
  now = moment("2027-03-07T20:30:15Z")
  period = Period.new(clock_on("2027-01-07", "Asia/Tokyo").read_again(now))
  expect period.start == now and period.last_day == date("2028-03-07")
  expect period.end == moment("2028-03-08T00:00:00+09:00")
}

test "another last day is 14 to 731 days after the first" {
  clock = clock_on("2027-01-07", each("Pacific/Kiritimati", "Pacific/Pago_Pago"))
  accepted = date(each("2027-01-21", "2029-01-07"))
  expect Period.new(clock, accepted).last_day == accepted
  refused = date(each("2027-01-20", "2029-01-08", "2026-12-31"))
  expect Period.new(clock, refused) fails :out_of_range(_)
}

test "a last day ends when the next starts, even if the clocks change at midnight" {
  clock = clock_on("2027-01-07", "America/Santiago")
  (last_day, end) =
    each(("2027-04-03", "2027-04-04T00:00:00-04:00"), ("2027-09-04", "2027-09-05T01:00:00-03:00"))
  expect Period.new(clock, date(last_day)).end == moment(end)
}

test "a period can't run past the zones' rules" {
  clock = clock_on("9999-06-01", "UTC")
  expect Period.new(clock) fails :past_the_rules
  expect Period.new(clock, date("9999-12-31")) fails :past_the_rules
  expect Period.new(clock, date("9999-12-30")).end == moment("9999-12-31T00:00:00Z")
}

test "each change cuts the period, and changes at the same moment make one cut" {
  seasons =
    seasons_of("2027-01-07", "2027-07-01", "Europe/Berlin", ["Europe/London", "America/New_York"])
  expect starts(seasons) == ["2027-01-07 00:00", "2027-03-14 08:00", "2027-03-28 03:00"]
  expect seasons.map(season => season.own.format(season.end))
    == ["2027-03-14 08:00", "2027-03-28 02:00", "2027-07-02 00:00"]
  expect seasons.map(season => season.others.map(clock => Int(clock.offset)))
    == [[0, -300], [0, -240], [60, -240]]
}

test "there's no cut for a new abbreviation, or for a change at either end of the period" {
  expect seasons_of("1945-08-01", "1945-09-01", "America/New_York").size == 1
  expect seasons_of("2027-09-05", "2027-10-01", "America/Santiago").size == 1
  expect seasons_of("2027-08-01", "2027-09-04", "America/Santiago").size == 1
}

test "an offset with seconds is refused, anywhere in the period" {
  expect seasons_of("1916-01-01", "1916-06-01", "UTC", ["America/Santiago"]).size == 1
  expect seasons_of("1916-01-01", "1916-12-31", "UTC", [
    "America/Santiago",
  ]) fails clocks.FractionalOffset { .. }
}

test "a short season shows only some minutes of the week" {
  seasons = seasons_of("2027-03-12", "2027-04-01", "America/New_York", ["America/Los_Angeles"])
  expect seasons.map(season => hours.format_span(season.shown()))
    == ["Fri 00:00-Sun 02:00", "Sun 03:00-Sun 06:00", "all week"]
}

test "the minute in which the clocks are read is shown" {
  clock = clock_on("2027-01-07", "America/New_York").read_again(moment("2027-03-14T06:59:59Z"))
  expect hours.format_span(Period.new(clock).seasons(clock, [])[0].shown()) == "Sun 01:59-Sun 02:00"
}
