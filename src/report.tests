// What a copy says. These tests run the real main, and so read each copy as an operator gets it.
import clock { FakeClock }
import ./main { printed_at_end, run, run_over_time, sent_to_clipboard }
import ./operator { ctrl_t, delete, shift_tab, up }
import ./samples { five_systems, gateway_and_queue, moment, rules_of }

with main

const six_systems = """
  {gateway_and_queue}
  data-warehouse,UTC,Sat-Sun 00:00-24:00; Mon 00:00-03:00
  edge-cache,America/Sao_Paulo,all week
  far,Pacific/Kiritimati,Sat 00:30-01:30
  ledger,Asia/Kathmandu,Tue 20:00-24:00
  """

// Returns the last text that was sent to the clipboard, which has to be printed on quitting too.
fn last_copy() -> Text {
  text = sent_to_clipboard().last() else panic("nothing was copied")
  expect printed_at_end().ends_with(text)
  text
}

fn copy_after(keys: Str, options: Str, systems: Str = six_systems) -> Text {
  expect run(keys, options, systems) == 0
  last_copy()
}

// Adds all of these systems in order, and goes to the windows. Without `moves`, it copies the
// longest.
fn copy_for(systems: Str, options: Str, moves: Str = "") -> Text {
  copy_after("{"\r".repeat(systems.lines().size)}\t{moves}\r", options, systems)
}

// Starts at `started`, adds the system and goes to its windows, and then takes the steps.
fn copy_later(started: Moment, steps: [(Moment, Str)], options: Str, system: Str) -> Text {
  all_steps: List<(Moment, Str)> = [(started, "\r\t")] + steps
  expect run_over_time(started, all_steps, "--zone UTC {options}", system) == 0
  last_copy()
}

// ---- A plain copy

test "Enter copies the selected window, in each system's local time" {
  keys = "auth\roq\rbdb\r\t{up}\r"
  expect copy_after(keys, "--zone UTC --on 2027-01-07", five_systems) == """
    Weekly window of 2h: Wed 20:00-Wed 22:00 (UTC)
    Valid 2027-01-07 00:00 to 2027-03-14 07:00 (clocks change: America/New_York)

    Wed 15:00-Wed 17:00  auth-gateway  America/New_York, UTC-05:00
    Thu 05:00-Thu 07:00  order-queue   Asia/Tokyo, UTC+09:00
    Wed 21:00-Wed 23:00  billing-db    Europe/Berlin, UTC+01:00

    Next turn: 2027-01-13 20:00 to 2027-01-13 22:00 (UTC)
    2027-01-13 15:00 to 2027-01-13 17:00  auth-gateway
    2027-01-14 05:00 to 2027-01-14 07:00  order-queue
    2027-01-13 21:00 to 2027-01-13 23:00  billing-db

    """
}

test "each copy is of the window and the set as they are then" {
  keys = "oq\r\t\r\r{up}\r\rauth\r\t{up}\r"
  _ = copy_after(keys, "--zone UTC --on 2027-01-07", five_systems)
  expect sent_to_clipboard() == [
    """
      Weekly window of 6h: Sun 21:00-Mon 03:00 (UTC)
      Valid from 2027-01-07 00:00 (no clock change is due)

      Mon 06:00-Mon 12:00  order-queue  Asia/Tokyo, UTC+09:00

      Next turn: 2027-01-10 21:00 to 2027-01-11 03:00 (UTC)
      2027-01-11 06:00 to 2027-01-11 12:00  order-queue

      """,
    """
      Weekly window of 3h: Wed 19:00-Wed 22:00 (UTC)
      Valid from 2027-01-07 00:00 (no clock change is due)

      Thu 04:00-Thu 07:00  order-queue  Asia/Tokyo, UTC+09:00

      Next turn: 2027-01-13 19:00 to 2027-01-13 22:00 (UTC)
      2027-01-14 04:00 to 2027-01-14 07:00  order-queue

      """,
    """
      Weekly window of 2h: Wed 20:00-Wed 22:00 (UTC)
      Valid 2027-01-07 00:00 to 2027-03-14 07:00 (clocks change: America/New_York)

      Thu 05:00-Thu 07:00  order-queue   Asia/Tokyo, UTC+09:00
      Wed 15:00-Wed 17:00  auth-gateway  America/New_York, UTC-05:00

      Next turn: 2027-01-13 20:00 to 2027-01-13 22:00 (UTC)
      2027-01-14 05:00 to 2027-01-14 07:00  order-queue
      2027-01-13 15:00 to 2027-01-13 17:00  auth-gateway

      """,
  ]
}

const warning = "Warning: the clocks change before this window next ends. Check its times."

test "an overtaken window's copy has a warning" {
  expect copy_for(gateway_and_queue, "--zone UTC --on 2027-03-13") == """
    Weekly window of 4h: Sun 22:00-Mon 02:00 (UTC)
    Valid 2027-03-13 00:00 to 2027-03-14 07:00 (clocks change: America/New_York)
    Warning: the clocks change before this window next ends. Check its times.

    Sun 17:00-Sun 21:00  auth-gateway  America/New_York, UTC-05:00
    Mon 07:00-Mon 11:00  order-queue   Asia/Tokyo, UTC+09:00

    No dates: the clock change puts the next turn outside auth-gateway's hours.

    """
}

test "the warning goes with the system whose clock changes" {
  moves = "\r\r\t{up}{delete}{shift_tab}"
  expect copy_for(gateway_and_queue, "--zone UTC --on 2027-03-13", moves)
    .contains("(no clock change is due)\n\n")
}

test "a window that comes around before the change has no warning" {
  text = copy_for(gateway_and_queue, "--zone UTC --on 2027-03-10", up)
  expect text.contains("Wed 20:00-Wed 22:00 (UTC)") and not text.contains(warning)
}

// ---- The dates at the end of a plain copy

const copy_longest = "auth\roq\r\t\r"

const sunday_dates = """
  Next turn: 2027-01-10 22:00 to 2027-01-11 02:00 (UTC)
  2027-01-10 17:00 to 2027-01-10 21:00  auth-gateway
  2027-01-11 07:00 to 2027-01-11 11:00  order-queue

  """

test "a plain copy ends with the dates of the next turn" {
  expect copy_after(copy_longest, "--zone UTC --on 2027-01-07").ends_with("""
    Weekly window of 4h: Sun 22:00-Mon 02:00 (UTC)
    Valid 2027-01-07 00:00 to 2027-03-14 07:00 (clocks change: America/New_York)

    Sun 17:00-Sun 21:00  auth-gateway  America/New_York, UTC-05:00
    Mon 07:00-Mon 11:00  order-queue   Asia/Tokyo, UTC+09:00

    {sunday_dates}
    """)
}

test "the dates are those of the selected window, with my zone as the heading labels it" {
  keys = "auth\roq\r\t{up}{up}\r"
  expect copy_after(keys, "--zone Europe/Berlin --on 2027-07-01").ends_with("""
    Next turn: 2027-07-06 21:00 to 2027-07-06 23:00 (Europe/Berlin, UTC+02:00)
    2027-07-06 15:00 to 2027-07-06 17:00  auth-gateway
    2027-07-07 04:00 to 2027-07-07 06:00  order-queue

    """)
}

test "a window that's under way has the dates of its following turn" {
  (day, dates) = each(
    ("2027-01-09", "2027-01-09 00:00 to 2027-01-11 03:00"),
    ("2027-01-10", "2027-01-16 00:00 to 2027-01-18 03:00"),
  )
  expect copy_after("data\r\t\r", "--zone UTC --on {day}")
    .ends_with("\n\nNext turn: {dates} (UTC)\n{dates}  data-warehouse\n")
}

test "a system's date can be two days after mine, and in another year" {
  expect copy_after("far\r\t\r", "--zone Pacific/Pago_Pago --on 2027-12-27").ends_with("""
    Next turn: 2027-12-30 23:30 to 2027-12-31 00:30 (Pacific/Pago_Pago, UTC-11:00)
    2028-01-01 00:30 to 2028-01-01 01:30  far

    """)
}

test "midnight is 00:00 of the day that begins then, even after a leap day" {
  expect copy_after("ledger\r\t\r", "--zone UTC --on 2028-02-24").ends_with("""
    Next turn: 2028-02-29 14:15 to 2028-02-29 18:15 (UTC)
    2028-02-29 20:00 to 2028-03-01 00:00  ledger

    """)
}

test "all week has no dates" {
  expect copy_after("edge\r\t\r", "--zone UTC --on 2027-01-07").ends_with("""
    Weekly window of 168h: all week (UTC)
    Valid from 2027-01-07 00:00 (no clock change is due)

    all week  edge-cache  America/Sao_Paulo, UTC-03:00

    """)
}

test "an overtaken window keeps its dates if every system still allows it, or else says why" {
  (day, zone_name, system, ending) = each(
    (
      "2027-03-13",
      "UTC",
      "America/New_York,all week",
      "Next turn: 2027-03-14 10:00 to 2027-03-14 12:00 (UTC)\n2027-03-14 10:00 to 2027-03-14 12:00  a\n2027-03-14 06:00 to 2027-03-14 08:00  b",
    ),
    (
      "2027-03-27",
      "Europe/Berlin",
      "UTC,all week",
      "No dates: my own clock is changed before the next turn ends.",
    ),
    (
      "1916-06-30",
      "UTC",
      "America/Santiago,all week",
      "No dates: by then, b's zone isn't a whole number of minutes from UTC.",
    ),
  )
  text = copy_for("a,UTC,Sun 10:00-12:00\nb,{system}", "--zone {zone_name} --on {day}")
  expect text.contains(warning) and text.ends_with("\n\n{ending}\n")
}

test "if several systems stand in the way of the dates, the first in the set is named" {
  systems =
    "utc,UTC,all week\na,America/New_York,Sun 17:00-21:00\nb,America/Chicago,Sun 16:00-20:00"
  (first, second) = each(("a", "b"), ("b", "a"))
  expect copy_after("utc\r{first}\r{second}\r\t\r", "--zone UTC --on 2027-03-13", systems)
    .ends_with("\nNo dates: the clock change puts the next turn outside {first}'s hours.\n")
}

test "a turn after the year 9999 isn't given a wrong date" {
  expect copy_after("data\r\t\r", "--zone UTC --on 9999-12-31")
    .ends_with("\n\nNo dates: the next turn isn't within the years 0000 to 9999.\n")
}

fn time_is(time: Str) -> FakeClock { FakeClock { ms: moment(time).ms() } }

test "without --on, the next turn counts from now" with Clock = time_is("2027-01-07T12:34:56Z") {
  expect copy_after(copy_longest, "--zone UTC").ends_with("\n\n{sunday_dates}")
}

test "a turn that began 30 seconds ago isn't next" with Clock = time_is("2027-01-10T22:00:30Z") {
  expect copy_after(copy_longest, "--zone UTC")
    .contains("\nNext turn: 2027-01-17 22:00 to 2027-01-18 02:00 (UTC)\n")
}

test "a copy has dates only in the plain view" with Clock = time_is("2027-01-07T12:34:56Z") {
  options = "--zone UTC --until 2027-12-31"
  if each(true, false) {
    text = copy_after(copy_longest, options)
    expect text.contains("through every clock change") and not text.contains("Next turn")
  } else {
    expect copy_after("{copy_longest}{ctrl_t}\r", options).ends_with("\n\n{sunday_dates}")
  }
}

const begun_line =
  "No dates: that turn has already begun. Start the finder again for the next one.\n"

fn today_at(time: Str) -> Moment { moment("2027-01-07T{time}Z") }

const brief_system = "a,UTC,Thu 14:36-14:37"

const brief_dates = """
  Next turn: 2027-01-07 14:36 to 2027-01-07 14:37 (UTC)
  2027-01-07 14:36 to 2027-01-07 14:37  a

  """

test "a copy has no dates once its turn has begun, unless --on gave the day" {
  (time, has_begun) = each(
    ("2027-01-07T14:36:00Z", false),
    ("2027-01-07T14:36:01Z", true),
    ("2027-01-14T14:36:00Z", true),
  )
  (options, since) = each(("", "14:34"), ("--on 2027-01-07", "00:00"))
  ending = if has_begun and options.is_empty() { begun_line } else { brief_dates }
  text = """
    Weekly window of 1m: Thu 14:36-Thu 14:37 (UTC)
    Valid from 2027-01-07 {since} (no clock change is due)

    Thu 14:36-Thu 14:37  a  UTC

    {ending}
    """
  expect copy_later(today_at("14:34:00"), [(moment(time), "\r")], options, brief_system)
    .ends_with(text)
  expect sent_to_clipboard() == [text]
}

test "a copy that I've made keeps its dates" {
  steps = [(today_at("14:36:00"), "\r"), (today_at("14:40:00"), each("", "\r", "\r\t"))]
  expect copy_later(today_at("14:34:00"), steps, "", brief_system).ends_with(brief_dates)
}

test "a copy that has no dates for another reason stays as it is" {
  (allowed, options, ending) = each(
    ("Sun 17:00-21:00", "", "No dates: the clock change puts the next turn outside a's hours."),
    ("all week", "", "all week  a  America/New_York, UTC-05:00"),
    (
      "Sun 17:00-21:00",
      "--until 2027-03-31",
      "Sun 17:00-Sun 21:00  a  America/New_York, UTC-04:00",
    ),
  )
  steps = [(moment("2027-04-01T00:00:00Z"), "\r")]
  expect copy_later(moment("2027-03-13T00:00:00Z"), steps, options, "a,America/New_York,{allowed}")
    .ends_with("\n{ending}\n")
}

table Place   | zone_name: Str {
  vancouver   | "America/Vancouver"
  los_angeles | "America/Los_Angeles"
  phoenix     | "America/Phoenix"
  tokyo       | "Asia/Tokyo"
}

type SecondsEarly = Int where 0 <= it < 7 * 86_400
type Steps = Int where -3 <= it <= 3

// The times of the copies are in any order, since the machine's clock can be set back.
test "whenever I copy, I'm given the turn's dates just if it hasn't begun" (
  place: Place,
  early: SecondsEarly,
  lateness: [Steps; 3],
) {
  rules = rules_of(place.zone_name)
  turn = moment("2027-01-17T23:00:00Z")
  allowed = [turn, turn + 2h].map(at => rules.format("%a %R", at)).join("-")
  step = each(1ms, 1h, 100h)
  times = lateness.map(count => turn + step * count)

  system = "a,{place.zone_name},{allowed}"
  _ = copy_later(turn - 1s * early, times.map(time => (time, "\r\r")), "", system)

  copies = sent_to_clipboard()
  expect copies.size == times.size
  for at, text in copies {
    expect text.contains("\nNext turn: 2027-01-17 23:00 to ") == (times[at] <= turn)
    expect text.ends_with("\n\n{begun_line}") == (times[at] > turn)
  }
}

// Returns the copy for a turn on the night that New York's clocks go back, at 06:00 UTC.
fn copy_as_clocks_go_back(allowed: Str) -> Text {
  systems = "ny,America/New_York,Sun 00:00-04:00\nutc,UTC,Sun {allowed}"
  copy_for(systems, "--zone UTC --on 2027-11-01")
}

test "a dated row has offsets if its clock goes back during the turn, and other rows don't" {
  expect copy_as_clocks_go_back("05:30-06:15").ends_with("""
    Next turn: 2027-11-07 05:30 to 2027-11-07 06:15 (UTC)
    2027-11-07 01:30 (UTC-04:00) to 2027-11-07 01:15 (UTC-05:00)  ny
    2027-11-07 05:30 to 2027-11-07 06:15  utc

    """)
}

test "a dated row has offsets just if the turn overlaps or touches the times that are repeated" {
  (allowed, dates) = each(
    ("04:00-04:59", "2027-11-07 00:00 to 2027-11-07 00:59"),
    ("04:00-05:00", "2027-11-07 00:00 (UTC-04:00) to 2027-11-07 01:00 (UTC-04:00)"),
    ("05:00-06:00", "2027-11-07 01:00 (UTC-04:00) to 2027-11-07 02:00 (UTC-04:00)"),
    ("06:00-06:45", "2027-11-07 01:00 (UTC-05:00) to 2027-11-07 01:45 (UTC-05:00)"),
    ("07:00-08:00", "2027-11-07 02:00 (UTC-05:00) to 2027-11-07 03:00 (UTC-05:00)"),
    ("07:01-08:00", "2027-11-07 02:01 to 2027-11-07 03:00"),
    ("04:00-08:00", "2027-11-07 00:00 (UTC-04:00) to 2027-11-07 03:00 (UTC-05:00)"),
  )
  expect copy_as_clocks_go_back(allowed).contains("\n{dates}  ny\n")
}

// ---- A lasting copy

fn lasting_in(zone_name: Str, until: Str = "2027-12-31") -> Text {
  "--zone {zone_name} --on 2027-01-07 --until {until}"
}

fn season_count(text: Str) -> Size { text.lines().count(line => line.starts_with("From ")) }

test "a lasting copy has a table for each season" {
  expect copy_for(gateway_and_queue, lasting_in("UTC")) == """
    Weekly window of 3h: Sun 22:00-Mon 01:00 (UTC)
    Valid 2027-01-07 00:00 to the end of 2027-12-31, through every clock change

    From 2027-01-07 00:00 to 2027-03-14 07:00 (UTC)
    Sun 17:00-Sun 20:00  auth-gateway  America/New_York, UTC-05:00
    Mon 07:00-Mon 10:00  order-queue   Asia/Tokyo, UTC+09:00

    From 2027-03-14 07:00 to 2027-11-07 06:00 (UTC)
    Sun 18:00-Sun 21:00  auth-gateway  America/New_York, UTC-04:00
    Mon 07:00-Mon 10:00  order-queue   Asia/Tokyo, UTC+09:00

    From 2027-11-07 06:00 to 2028-01-01 00:00 (UTC)
    Sun 17:00-Sun 20:00  auth-gateway  America/New_York, UTC-05:00
    Mon 07:00-Mon 10:00  order-queue   Asia/Tokyo, UTC+09:00

    """
}

test "a system that has left the set cuts no season" {
  expect copy_for(gateway_and_queue, lasting_in("UTC"), "\t{up}{delete}{shift_tab}") == """
    Weekly window of 6h: Sun 21:00-Mon 03:00 (UTC)
    Valid 2027-01-07 00:00 to the end of 2027-12-31, through every clock change

    From 2027-01-07 00:00 to 2028-01-01 00:00 (UTC)
    Mon 06:00-Mon 12:00  order-queue  Asia/Tokyo, UTC+09:00

    """
}

test "each season's ends are on my clock as it's set in that season" {
  expect copy_for("a,America/New_York,Sat 10:00-14:00", lasting_in("Europe/Berlin")) == """
    Weekly window of 3h: Sat 16:00-Sat 19:00 (Europe/Berlin)
    Valid 2027-01-07 00:00 to the end of 2027-12-31, through every clock change

    From 2027-01-07 00:00 to 2027-03-14 08:00 (Europe/Berlin, UTC+01:00)
    Sat 10:00-Sat 13:00  a  America/New_York, UTC-05:00

    From 2027-03-14 08:00 to 2027-03-28 02:00 (Europe/Berlin, UTC+01:00)
    Sat 11:00-Sat 14:00  a  America/New_York, UTC-04:00

    From 2027-03-28 03:00 to 2027-10-31 03:00 (Europe/Berlin, UTC+02:00)
    Sat 10:00-Sat 13:00  a  America/New_York, UTC-04:00

    From 2027-10-31 02:00 to 2027-11-07 07:00 (Europe/Berlin, UTC+01:00)
    Sat 11:00-Sat 14:00  a  America/New_York, UTC-04:00

    From 2027-11-07 07:00 to 2028-01-01 00:00 (Europe/Berlin, UTC+01:00)
    Sat 10:00-Sat 13:00  a  America/New_York, UTC-05:00

    """
}

test "a season in which the window never comes is left out" {
  (until, count) = each(("2027-03-19", 1), ("2027-03-20", 2))
  text = copy_for("a,America/New_York,Sat 10:00-14:00", lasting_in("Europe/Berlin", until))
  expect season_count(text) == count and text.contains("\nFrom 2027-01-07 00:00 to")
}

test "a season that has only part of the window has a warning in place of its table" {
  systems = "a,America/Los_Angeles,Tue 01:00-03:00; Sun 00:00-06:00"
  expect season_count(copy_for(systems, lasting_in("America/New_York"), up)) == 3
  expect copy_for(systems, lasting_in("America/New_York")) == """
    Weekly window of 5h: Sun 04:00-Sun 09:00 (America/New_York)
    Valid 2027-01-07 00:00 to the end of 2027-12-31, through every clock change

    From 2027-01-07 00:00 to 2027-03-14 02:00 (America/New_York, UTC-05:00)
    Sun 01:00-Sun 06:00  a  America/Los_Angeles, UTC-08:00

    From 2027-03-14 03:00 to 2027-03-14 06:00 (America/New_York, UTC-04:00)
    Only part of the window falls here. Check its times.

    From 2027-03-14 06:00 to 2027-11-07 02:00 (America/New_York, UTC-04:00)
    Sun 01:00-Sun 06:00  a  America/Los_Angeles, UTC-07:00
    Warning: a clock change cuts the turn at 2027-03-14 06:00. Check its times.

    From 2027-11-07 04:00 to 2028-01-01 00:00 (America/New_York, UTC-05:00)
    Sun 01:00-Sun 06:00  a  America/Los_Angeles, UTC-08:00

    """
}

test "all week is all week in every season" {
  text = copy_for("a,America/New_York,all week", lasting_in("UTC"))
  expect season_count(text) == 3 and text.count("\nall week  a  ") == 3
}

test "a season that has both ends of a window, but not its middle, has only part of it" {
  // The last season is from Sunday 07:00 to the end of Saturday.
  systems = "a,UTC,Sat 20:00-Sun 12:00\nb,America/New_York,all week"
  expect copy_for(systems, lasting_in("UTC", "2027-03-20"))
    .ends_with("2027-03-21 00:00 (UTC)\n{partial_warning}\n")
}

test "a lasting table warns of each turn that a clock change cuts" {
  systems = """
    build-farm,America/Los_Angeles,Fri 18:00-Mon 06:00; Wed 12:00-15:00
    data-warehouse,UTC,Sat-Sun 00:00-24:00; Mon 00:00-03:00
    """
  expect copy_for(systems, lasting_in("UTC")).ends_with("""
    Weekly window of 49h: Sat 02:00-Mon 03:00 (UTC)
    Valid 2027-01-07 00:00 to the end of 2027-12-31, through every clock change

    From 2027-01-07 00:00 to 2027-03-14 10:00 (UTC)
    Fri 18:00-Sun 19:00  build-farm      America/Los_Angeles, UTC-08:00
    Sat 02:00-Mon 03:00  data-warehouse  UTC
    Warning: a clock change cuts the turn at 2027-03-14 10:00. Check its times.

    From 2027-03-14 10:00 to 2027-11-07 09:00 (UTC)
    Fri 19:00-Sun 20:00  build-farm      America/Los_Angeles, UTC-07:00
    Sat 02:00-Mon 03:00  data-warehouse  UTC
    Warning: a clock change cuts the turn at 2027-03-14 10:00. Check its times.
    Warning: a clock change cuts the turn at 2027-11-07 09:00. Check its times.

    From 2027-11-07 09:00 to 2028-01-01 00:00 (UTC)
    Fri 18:00-Sun 19:00  build-farm      America/Los_Angeles, UTC-08:00
    Sat 02:00-Mon 03:00  data-warehouse  UTC
    Warning: a clock change cuts the turn at 2027-11-07 09:00. Check its times.

    """)
}

// Returns the times that each season of a lasting copy warns of.
fn cuts_by_season(text: Str) -> List<List<Text>> {
  text.split_text("\nFrom ").list()[1..].map(season => season.lines().filter_map(line => {
    rest = try line.strip_prefix("Warning: a clock change cuts the turn at ")
    Text(try rest.strip_suffix(". Check its times."))
  }))
}

test "a change at either end of the window cuts no turn" {
  (allowed, is_cut) = each(("05:00-07:00", true), ("05:00-06:00", false), ("06:00-07:00", false))
  systems = "ny,America/New_York,Sun 00:00-04:00\nutc,UTC,Sun {allowed}"
  cuts: List<Text> = if is_cut { ["2027-11-07 06:00"] } else { [] }
  expect cuts_by_season(copy_for(systems, "--zone UTC --on 2027-10-01 --until 2027-12-31"))
    == [cuts, cuts]
}

test "a change of my own clock is judged by each season's own time for it" {
  systems = "ny,America/New_York,Sun 01:00-02:30\nutc,UTC,Sun 04:00-09:00"
  text = copy_for(systems, lasting_in("America/New_York"))
  expect text.contains(": Sun 01:00-Sun 02:30 (") and text.contains("\nFrom 2027-11-07 01:00 to")
  expect cuts_by_season(text) == [["2027-03-14 02:00"], ["2027-11-07 02:00"], []]
}

test "the period's own ends cut no turn, even if a clock changes just then" {
  // On my clock, Berlin's change as 2027-03-28 starts, and as 2027-10-30 ends.
  systems = "a,Etc/GMT+1,Sat 12:00-Sun 12:00\nb,Europe/Berlin,all week"
  text = copy_for(systems, "--zone Etc/GMT+1 --on 2027-03-28 --until 2027-10-30")
  expect cuts_by_season(text) == [[]]
}
