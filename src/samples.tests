// What several modules' tests share.
import time
import tzdata
import ./clocks { ZoneClock }

pub fn moment(text: Str) -> Moment { time.parse(text) else panic("{text} isn't a moment") }

pub fn date(text: Str) -> time.Date { time.Date.parse(text) else panic("{text} isn't a date") }

// Returns the zone's clock as --on reads it.
pub fn clock_on(day: Str, zone_name: Str) -> ZoneClock {
  rules = tzdata.load(zone_name) else panic("{zone_name} isn't a zone")
  ZoneClock.at(rules.start_of_day(date(day)), zone_name, rules)
}

pub fn winter() -> Moment { moment("2027-01-07T12:00:00Z") }

pub fn summer() -> Moment { moment("2027-07-07T12:00:00Z") }

pub const catalog_text = """
  name,zone,hours
  auth-gateway,America/New_York,Sun 17:00-21:00; Wed 15:00-17:00
  billing-db,Europe/Berlin,Sat 22:00-Mon 04:00; Mon-Fri 21:00-23:30
  billing-web,Europe/London,daily 20:00-05:00
  order-queue,Asia/Tokyo,Mon 06:00-12:00; Thu 04:00-07:00
  payroll,America/Chicago,Sat 08:00-14:00
  """

// New York's clocks change on 2027-03-14 at 07:00 UTC, and Tokyo's never do.
pub const gateway_and_queue = """
  name,zone,hours
  auth-gateway,America/New_York,Sun 17:00-21:00; Tue-Thu 15:00-17:00
  order-queue,Asia/Tokyo,Mon 06:00-12:00; Wed-Thu 04:00-07:00
  """
