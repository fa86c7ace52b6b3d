// The copies of lasting windows. Those of plain ones are in view.tests and overtaken.tests.
import ./samples { clock_on, date, finder_with, gateway_and_queue }

fn lasting_finder(systems: Str, zone_name: Str, until: Str = "2027-12-31") -> Finder {
  var finder = finder_with(systems, clock_on("2027-01-07", zone_name))
  finder.set_period(Period.new(finder.clock, date(until)))
  finder
}

fn season_count(text: Str) -> Size { text.lines().count(line => line.starts_with("From ")) }

test "a lasting copy has a table for each season" {
  expect local_times(lasting_finder(gateway_and_queue, "UTC"), 2, none) == """
    Weekly window of 3h: Sun 22:00-Mon 01:00 (UTC)
    Valid 2027-01-07 00:00 to the end of 2027-12-31, through every clock change

    From 2027-01-07 00:00 to 2027-03-14 07:00 (UTC)
    Sun 17:00-Sun 20:00  auth-gateway  America/New_York, UTC-05:00
    Mon 07:00-Mon 10:00  order-queue   Asia/Tokyo, UTC+09:00

    From 2027-03-14 07:00 to 2027-11-07 06:00 (UTC)
    Sun 18:00-Sun 21:00  auth-gateway  America/New_York, UTC-04:00
    Mon 07:00-Mon 10:00  order-queue   Asia/Tokyo, UTC+09:00

    From 2027-11-07 06:00 to 2028-01-01 00:00 (UTC)
    Sun 17:00-Sun 20:00  auth-gateway  America/New_York, UTC-05:00
    Mon 07:00-Mon 10:00  order-queue   Asia/Tokyo, UTC+09:00

    """
}

test "a system that has left the set cuts no season" {
  var finder = lasting_finder(gateway_and_queue, "UTC")
  finder.remove(0)
  expect local_times(finder, 2, none) == """
    Weekly window of 6h: Sun 21:00-Mon 03:00 (UTC)
    Valid 2027-01-07 00:00 to the end of 2027-12-31, through every clock change

    From 2027-01-07 00:00 to 2028-01-01 00:00 (UTC)
    Mon 06:00-Mon 12:00  order-queue  Asia/Tokyo, UTC+09:00

    """
}

test "each season's ends are on my clock as it's set in that season" {
  finder = lasting_finder("a,America/New_York,Sat 10:00-14:00", "Europe/Berlin")
  expect local_times(finder, 0, none) == """
    Weekly window of 3h: Sat 16:00-Sat 19:00 (Europe/Berlin)
    Valid 2027-01-07 00:00 to the end of 2027-12-31, through every clock change

    From 2027-01-07 00:00 to 2027-03-14 08:00 (Europe/Berlin, UTC+01:00)
    Sat 10:00-Sat 13:00  a  America/New_York, UTC-05:00

    From 2027-03-14 08:00 to 2027-03-28 02:00 (Europe/Berlin, UTC+01:00)
    Sat 11:00-Sat 14:00  a  America/New_York, UTC-04:00

    From 2027-03-28 03:00 to 2027-10-31 03:00 (Europe/Berlin, UTC+02:00)
    Sat 10:00-Sat 13:00  a  America/New_York, UTC-04:00

    From 2027-10-31 02:00 to 2027-11-07 07:00 (Europe/Berlin, UTC+01:00)
    Sat 11:00-Sat 14:00  a  America/New_York, UTC-04:00

    From 2027-11-07 07:00 to 2028-01-01 00:00 (Europe/Berlin, UTC+01:00)
    Sat 10:00-Sat 13:00  a  America/New_York, UTC-05:00

    """
}

test "a season in which the window never comes is left out" {
  (until, count) = each(("2027-03-19", 1), ("2027-03-20", 2))
  finder = lasting_finder("a,America/New_York,Sat 10:00-14:00", "Europe/Berlin", until)
  text = local_times(finder, 0, none)
  expect season_count(text) == count and text.contains("\nFrom 2027-01-07 00:00 to")
}

test "a season that has only part of the window has a warning in place of its table" {
  systems = "a,America/Los_Angeles,Tue 01:00-03:00; Sun 00:00-06:00"
  finder = lasting_finder(systems, "America/New_York")
  expect season_count(local_times(finder, 0, none)) == 3
  expect local_times(finder, 1, none) == """
    Weekly window of 5h: Sun 04:00-Sun 09:00 (America/New_York)
    Valid 2027-01-07 00:00 to the end of 2027-12-31, through every clock change

    From 2027-01-07 00:00 to 2027-03-14 02:00 (America/New_York, UTC-05:00)
    Sun 01:00-Sun 06:00  a  America/Los_Angeles, UTC-08:00

    From 2027-03-14 03:00 to 2027-03-14 06:00 (America/New_York, UTC-04:00)
    Only part of the window falls here. Check its times.

    From 2027-03-14 06:00 to 2027-11-07 02:00 (America/New_York, UTC-04:00)
    Sun 01:00-Sun 06:00  a  America/Los_Angeles, UTC-07:00
    Warning: a clock change cuts the turn at 2027-03-14 06:00. Check its times.

    From 2027-11-07 04:00 to 2028-01-01 00:00 (America/New_York, UTC-05:00)
    Sun 01:00-Sun 06:00  a  America/Los_Angeles, UTC-08:00

    """
}

test "all week is all week in every season" {
  text = local_times(lasting_finder("a,America/New_York,all week", "UTC"), 0, none)
  expect season_count(text) == 3 and text.count("\nall week  a  ") == 3
}

test "a season that has both ends of a window, but not its middle, has only part of it" {
  // The last season is from Sunday 07:00 to the end of Saturday.
  finder =
    lasting_finder("a,UTC,Sat 20:00-Sun 12:00\nb,America/New_York,all week", "UTC", "2027-03-20")
  expect local_times(finder, 0, none).ends_with("2027-03-21 00:00 (UTC)\n{partial_warning}\n")
}
