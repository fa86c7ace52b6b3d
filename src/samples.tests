// The moments, clocks and systems that several modules' tests share.
import time
import tzdata
import zone { Zone }
import ./catalog { Catalog }
import ./clocks { ZoneClock }
import ./finder { Finder }

pub fn moment(text: Str) -> Moment { time.parse(text) else panic("{text} isn't a moment") }

pub fn date(text: Str) -> time.Date { time.Date.parse(text) else panic("{text} isn't a date") }

pub fn winter() -> Moment { moment("2027-01-07T12:00:00Z") }

pub fn summer() -> Moment { moment("2027-07-07T12:00:00Z") }

pub fn rules_of(zone_name: Str) -> Zone {
  tzdata.load(zone_name) else panic("{zone_name} isn't a zone")
}

// This goes by the calendar, and shares no arithmetic with the program, so a model may use it.
pub fn minute_of_week(wall: zone.LocalTime) -> Int {
  (wall.date.weekday() - 1) * 1440 + wall.time.hour * 60 + wall.time.minute
}

pub fn clock_at(now: Moment, zone_name: Str) -> ZoneClock {
  ZoneClock.at(now, zone_name, rules_of(zone_name))
}

// Returns the zone's clock as --on reads it.
pub fn clock_on(day: Str, zone_name: Str) -> ZoneClock {
  clock_at(rules_of(zone_name).start_of_day(date(day)), zone_name)
}

// In the tests, `systems` is always a catalog's rows, without this.
const header = "name,zone,hours\n"

pub fn catalog_text(systems: Str) -> Text { "{header}{systems}" }

pub fn empty_finder(systems: Str, clock: ZoneClock) -> Finder {
  Finder.new(Catalog.parse(catalog_text(systems), clock.read_at), clock)
}

// Returns a finder whose set has all of these systems, in order.
pub fn finder_with(systems: Str, clock: ZoneClock = clock_at(winter(), "UTC")) -> Finder {
  var finder = empty_finder(systems, clock)
  for id in finder.catalog.systems.ids() { _ = finder.add(id) }
  finder
}

const sample_file: Str = embed "../sample/systems.csv"

pub fn sample_systems() -> Text { sample_file.trim_prefix(header).trim_end() }

pub const five_systems = """
  auth-gateway,America/New_York,Sun 17:00-21:00; Wed 15:00-17:00
  billing-db,Europe/Berlin,Sat 22:00-Mon 04:00; Mon-Fri 21:00-23:30
  billing-web,Europe/London,daily 20:00-05:00
  order-queue,Asia/Tokyo,Mon 06:00-12:00; Thu 04:00-07:00
  payroll,America/Chicago,Sat 08:00-14:00
  """

// New York's clocks change on 2027-03-14 at 07:00 UTC, and Tokyo's never do.
pub const gateway_and_queue = """
  auth-gateway,America/New_York,Sun 17:00-21:00; Tue-Thu 15:00-17:00
  order-queue,Asia/Tokyo,Mon 06:00-12:00; Wed-Thu 04:00-07:00
  """

// With `uneven` alone in the set, the longest window is neither the first nor the last, and a later
// one ties with it. `weekend` leaves only the last.
pub const uneven_systems = """
  uneven,UTC,Mon 03:00-06:00; Wed 03:00-09:00; Fri 03:00-09:00; Sun 03:00-06:00
  weekend,UTC,Sat-Sun 00:00-24:00
  """
