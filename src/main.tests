// Starting and ending: the options, the machine's zone, the refusals and what's printed on
// quitting.
import clock { FakeClock }
import ./operator { ctrl_t, up }
import ./samples { five_systems, gateway_and_queue, moment, rules_of }

with main

fn has_logged(text: Str) -> Bool { Log.lines.any(line => line.contains(text)) }

test "Ctrl-Q quits, and the terminal is put back" {
  expect run("auth\r") == 0 and Terminal.mode is :normal
  expect Stdout.out.contains("Sun 22:00-Mon 02:00")
}

test "a copied window goes to the clipboard, and is printed at the end" {
  expect run("auth\r\t\r") == 0
  text = """
    Weekly window of 4h: Sun 22:00-Mon 02:00 (local time, UTC+00:00)
    Valid 2027-01-07 00:00 to 2027-03-14 07:00 (clocks change: America/New_York)

    Sun 17:00-Sun 21:00  auth-gateway  America/New_York, UTC-05:00

    Next turn: 2027-01-10 22:00 to 2027-01-11 02:00 (local time, UTC+00:00)
    2027-01-10 17:00 to 2027-01-10 21:00  auth-gateway

    """
  expect sent_to_clipboard() == [text] and Stdout.out.ends_with(text)
}

test "the operator's zone is the machine's" {
  Env.vars["TZ"] = "JST-9"
  expect run("auth\r") == 0 and Stdout.out.contains("Mon 07:00-Mon 11:00")
}

// Gives the machine a file for the zone `name`, with the program's rules for `with_rules_of`.
fn install_zone(name: Str, with_rules_of: Str) {
  Fs.files["/usr/share/zoneinfo/{name}"] = tzdata.tzif(with_rules_of) else panic("that's a zone")
}

// Vancouver kept Los Angeles's time until 2026.
fn use_old_vancouver_rules() {
  install_zone("America/Vancouver", with_rules_of: "America/Los_Angeles")
  Env.vars["TZ"] = "America/Vancouver"
}

const in_vancouver = "a,America/Vancouver,Sat 02:00-04:00"

test "a machine whose rules for its own zone are out of date is refused" {
  use_old_vancouver_rules()
  exit_code = run("a\r", systems: in_vancouver)
  expect not Stdout.out.contains("Sat 01:00-Sat 03:00")
  expect exit_code == 2 and has_logged("--zone America/Vancouver")
}

test "there's no lasting view if the machine's rules for its own zone differ later in the period" {
  // These agree until Los Angeles's clocks go back on 2027-11-07.
  use_old_vancouver_rules()
  expect run("a\r{ctrl_t}", "--on 2027-07-07", in_vancouver) == 0
  expect Stdout.out.contains("disagree about the time")
}

test "--until is refused just if the two sets of rules for the operator's zone differ by then" {
  use_old_vancouver_rules()
  (last_day, extra, exit_code) = each(
    ("2027-11-06", "", 0),
    ("2027-11-07", "", 2),
    ("2027-11-07", "--zone America/Vancouver", 0),
  )
  expect run("a\r\t\r", "--on 2027-07-07 --until {last_day} {extra}", in_vancouver) == exit_code
  if exit_code == 0 {
    expect printed_at_end().contains("window of 2h: Sat 02:00-Sat 04:00")
  } else {
    expect has_logged("--zone America/Vancouver")
  }
}

// Some of these agree all year, some for part of it, and some never.
table Place   | zone_name: Str {
  vancouver   | "America/Vancouver"
  los_angeles | "America/Los_Angeles"
  phoenix     | "America/Phoenix"
  tokyo       | "Asia/Tokyo"
}

fn Place.offset_at(self, moment: Moment) -> Int { rules_of(@zone_name).offset_at(moment).seconds }

test "a system in the operator's zone keeps its own hours, whatever rules the machine has" {
  (home, machine_rules) = (each(Place.all), each(Place.all))
  install_zone(home.zone_name, with_rules_of: machine_rules.zone_name)
  if each(true, false) {
    Env.vars["TZ"] = home.zone_name
  } else {
    Fs.files["/etc/localtime"] = Fs.files["/usr/share/zoneinfo/{home.zone_name}"]
  }

  // The machine has the right rules for the other zone, which therefore isn't the operator's.
  install_zone("Asia/Kolkata", with_rules_of: "Asia/Kolkata")
  systems = "b,Asia/Kolkata,never\na,{home.zone_name},Sat 02:00-04:00"
  date = each("2027-01-07", "2027-07-07")

  exit_code = run("a\r\t\r", "--on {date}", systems)
  noon = moment("{date}T12:00:00Z")
  if home.offset_at(noon) == machine_rules.offset_at(noon) {
    expect exit_code == 0 and printed_at_end().contains("window of 2h: Sat 02:00-Sat 04:00")
  } else {
    expect exit_code == 2 and has_logged("--zone {home.zone_name}")
  }
}

test "--zone and --on choose the clocks" {
  expect run("auth\r", "--zone Asia/Kolkata --on 2027-07-07") == 0
    and Stdout.out.contains("Mon 02:30-Mon 06:30")
}

test "--on takes the clocks at the start of that day in the operator's zone" {
  // New York changes at 07:00 UTC that day, which is 21:00 the evening before in Honolulu.
  expect run("auth\r\t\r", "--zone Pacific/Honolulu --on 2027-03-14") == 0
  expect Stdout.out.ends_with("""
    Weekly window of 4h: Sun 11:00-Sun 15:00 (Pacific/Honolulu, UTC-10:00)
    Valid 2027-03-14 00:00 to 2027-11-06 20:00 (clocks change: America/New_York)

    Sun 17:00-Sun 21:00  auth-gateway  America/New_York, UTC-04:00

    Next turn: 2027-03-14 11:00 to 2027-03-14 15:00 (Pacific/Honolulu, UTC-10:00)
    2027-03-14 17:00 to 2027-03-14 21:00  auth-gateway

    """)
}

test "--on takes a day whose midnight is skipped from its first minute" {
  expect run("oq\r\t\r", "--zone America/Sao_Paulo --on 2018-11-04") == 0
  expect Stdout.out.contains("UTC-02:00)\nValid 2018-11-04 01:00 to 2019-02-17 00:00")
}

test "without --on, the clocks are as they are now" {
  // The simulated clock starts on 2027-03-01, just after 09:00 UTC.
  expect run("oq\r\t\r", "") == 0 and Stdout.out.contains("\nValid from 2027-03-01 09:00")
}

test "an unknown zone is refused, and isn't taken for UTC" {
  Env.vars["TZ"] = "Mars/Base"
  expect run("") == 2 and has_logged("give one with --zone")
  expect run("", "--zone Mars/Base") == 2 and has_logged("isn't a time zone")
}

test "a catalog that's bad or missing is reported" {
  expect run("", systems: "a,UTC,Sat 02:00-25:00") == 2
  expect has_logged("line 2: a time is from 00:00 to 24:00")
  Env.arguments = ["other.csv"]
  expect type_and_quit("") == 2 and has_logged("no such file")
}

test "hours that end earlier on the day that they start are refused, with what to write" {
  allowed = each("Tue 01:00-02:00; Sat 22:00-Sat 02:00", "Sat 22:00-Sat 00:00")
  expect run("", systems: "a,UTC,never\nb,UTC,{allowed}") == 2 and has_logged("line 3: ")
  expect has_logged("name the next day if you meant overnight")
  expect has_logged("two parts if you meant most of a week")
}

test "hours that look like an office day on a 12-hour clock are refused, with what to write" {
  allowed = each("Sat 9:00-5:00", "Sat 10:00-2:00", "Mon-Fri 12:30-1:30")
  expect run("", systems: "a,UTC,{allowed}") == 2 and has_logged("line 2: ")
  expect has_logged("use the 24-hour clock with two digits")
}

test "a bad option is refused" {
  expect run("", each("--on 2027-02-30", "--zoen UTC")) == 2 and has_logged("--help")
}

test "a date is refused if the operator's zone or one in the catalog had an offset with seconds" {
  (own_zone, listed_zone) = each(("Africa/Monrovia", "UTC"), ("UTC", "Africa/Monrovia"))
  expect run("", "--zone {own_zone} --on 1970-01-01", "a,{listed_zone},all week") == 2
    and has_logged("Africa/Monrovia isn't a whole number of minutes")
}

test "Ctrl-T shows the windows that last for a year" {
  expect run("auth\r{ctrl_t}\t\r") == 0
  expect printed_at_end().contains("""
    Weekly window of 3h: Sun 22:00-Mon 01:00 (local time)
    Valid 2027-01-07 00:00 to the end of 2028-01-07, through every clock change

    From 2027-01-07 00:00 to 2027-03-14 07:00 (local time, UTC+00:00)
    """)
}

test "--until starts in the lasting view, with that last day" {
  last_day = each("2027-01-21", "2027-12-31", "2029-01-07")
  expect run(
    "auth\r\t\r{each("", "{ctrl_t}{ctrl_t}\r")}",
    "--zone UTC --on 2027-01-07 --until {last_day}",
  ) == 0
  expect printed_at_end().contains("Valid 2027-01-07 00:00 to the end of {last_day}, through")
}

test "an --until that's too near or too far is refused, with the range that's allowed" {
  last_day = each("2027-01-20", "2029-01-08", "2026-12-31", "9999-12-31", "0000-01-01")
  expect run("", "--on 2027-01-07 --until {last_day}") == 2
  expect has_logged("14 to 731 days after 2027-01-07, so from 2027-01-21 to 2029-01-07")
}

test "an --until that isn't a date is refused" {
  expect run("", "--on 2027-01-07 --until 2027-02-30") == 2 and has_logged("--until")
}

test "without --on, --until counts from today in the operator's zone" {
  // It's 2027-03-01 in UTC, but still February in Pago Pago.
  (zone_name, exit_code) = each(("UTC", 2), ("Pacific/Pago_Pago", 0))
  expect run("", "--zone {zone_name} --until 2027-03-14") == exit_code
}

test "--until is refused if its period has an offset with seconds" {
  (last_day, exit_code) = each(("1916-06-01", 0), ("1916-12-31", 2))
  expect run("a\r", "--on 1916-01-01 --until {last_day}", "a,America/Santiago,all week")
    == exit_code
  expect has_logged("America/Santiago isn't a whole number of minutes") == (exit_code == 2)
}

test "if there can't be a lasting view, Ctrl-T says why, and the plain view still works" {
  // Santiago went back to its own mean time in July 1916.
  (own_zone, listed_zone, date, reason) = each(
    ("America/Santiago", "UTC", "1916-01-01", "America/Santiago isn't a whole number of minutes"),
    ("UTC", "America/Santiago", "1916-01-01", "America/Santiago isn't a whole number of minutes"),
    ("UTC", "UTC", "9999-06-01", "has to end before 9999-12-31"),
  )
  Stdin.after(500ms, "a\r\t{ctrl_t}")
  expect run("\r\r", "--zone {own_zone} --on {date}", "a,{listed_zone},all week") == 0
  expect Stdout.out.contains(reason)
  expect printed_at_end().contains("all week") and not printed_at_end().contains("From ")
}

test "Ctrl-C isn't a success" { expect run("\x03") == 130 }

// Copies the Sunday window and then the Wednesday one.
const two_copies = "auth\r\t\r\r\x1b[A\r"

test "only the last copy is printed at the end" {
  expect run(two_copies) == 0
  expect printed_at_end().contains("Wed 15:00-Wed 17:00") and not printed_at_end().contains("Sun")
}

const six_systems = """
  {gateway_and_queue}
  data-warehouse,UTC,Sat-Sun 00:00-24:00; Mon 00:00-03:00
  edge-cache,America/Sao_Paulo,all week
  far,Pacific/Kiritimati,Sat 00:30-01:30
  ledger,Asia/Kathmandu,Tue 20:00-24:00
  """

// Returns the last copy that these keys make, as it's printed on quitting.
fn copy_after(keys: Str, options: Str, systems: Str = six_systems) -> Text {
  expect run(keys, options, systems) == 0
  printed_at_end()
}

// Returns the copy of the longest window, with all of these systems in the set.
fn copy_for(systems: Str, options: Str) -> Text {
  copy_after("{"\r".repeat(systems.lines().size)}\t\r", options, systems)
}

const copy_longest = "auth\roq\r\t\r"

const sunday_dates = """
  Next turn: 2027-01-10 22:00 to 2027-01-11 02:00 (UTC)
  2027-01-10 17:00 to 2027-01-10 21:00  auth-gateway
  2027-01-11 07:00 to 2027-01-11 11:00  order-queue

  """

test "a plain copy ends with the dates of the next turn" {
  expect copy_after(copy_longest, "--zone UTC --on 2027-01-07").ends_with("""
    Weekly window of 4h: Sun 22:00-Mon 02:00 (UTC)
    Valid 2027-01-07 00:00 to 2027-03-14 07:00 (clocks change: America/New_York)

    Sun 17:00-Sun 21:00  auth-gateway  America/New_York, UTC-05:00
    Mon 07:00-Mon 11:00  order-queue   Asia/Tokyo, UTC+09:00

    {sunday_dates}
    """)
}

test "the dates are those of the selected window, with my zone as the heading labels it" {
  keys = "auth\roq\r\t{up}{up}\r"
  expect copy_after(keys, "--zone Europe/Berlin --on 2027-07-01").ends_with("""
    Next turn: 2027-07-06 21:00 to 2027-07-06 23:00 (Europe/Berlin, UTC+02:00)
    2027-07-06 15:00 to 2027-07-06 17:00  auth-gateway
    2027-07-07 04:00 to 2027-07-07 06:00  order-queue

    """)
}

test "a window that's under way has the dates of its following turn" {
  (day, dates) = each(
    ("2027-01-09", "2027-01-09 00:00 to 2027-01-11 03:00"),
    ("2027-01-10", "2027-01-16 00:00 to 2027-01-18 03:00"),
  )
  expect copy_after("data\r\t\r", "--zone UTC --on {day}")
    .ends_with("\n\nNext turn: {dates} (UTC)\n{dates}  data-warehouse\n")
}

test "a system's date can be two days after mine, and in another year" {
  expect copy_after("far\r\t\r", "--zone Pacific/Pago_Pago --on 2027-12-27").ends_with("""
    Next turn: 2027-12-30 23:30 to 2027-12-31 00:30 (Pacific/Pago_Pago, UTC-11:00)
    2028-01-01 00:30 to 2028-01-01 01:30  far

    """)
}

test "midnight is 00:00 of the day that begins then, even after a leap day" {
  expect copy_after("ledger\r\t\r", "--zone UTC --on 2028-02-24").ends_with("""
    Next turn: 2028-02-29 14:15 to 2028-02-29 18:15 (UTC)
    2028-02-29 20:00 to 2028-03-01 00:00  ledger

    """)
}

test "all week has no dates" {
  expect copy_after("edge\r\t\r", "--zone UTC --on 2027-01-07").ends_with("""
    Weekly window of 168h: all week (UTC)
    Valid from 2027-01-07 00:00 (no clock change is due)

    all week  edge-cache  America/Sao_Paulo, UTC-03:00

    """)
}

test "a turn after the year 9999 isn't given a wrong date" {
  expect copy_after("data\r\t\r", "--zone UTC --on 9999-12-31")
    .ends_with("\n\nNo dates: the next turn isn't within the years 0000 to 9999.\n")
}

fn clock_at(time: Str) -> FakeClock { FakeClock { ms: moment(time).ms() } }

test "without --on, the next turn counts from now" with Clock = clock_at("2027-01-07T12:34:56Z") {
  expect copy_after(copy_longest, "--zone UTC").ends_with("\n\n{sunday_dates}")
}

test "a turn that began 30 seconds ago isn't next" with Clock = clock_at("2027-01-10T22:00:30Z") {
  expect copy_after(copy_longest, "--zone UTC")
    .contains("\nNext turn: 2027-01-17 22:00 to 2027-01-18 02:00 (UTC)\n")
}

test "a copy has dates only in the plain view" with Clock = clock_at("2027-01-07T12:34:56Z") {
  options = "--zone UTC --until 2027-12-31"
  if each(true, false) {
    text = copy_after(copy_longest, options)
    expect text.contains("through every clock change") and not text.contains("Next turn")
  } else {
    expect copy_after("{copy_longest}{ctrl_t}\r", options).ends_with("\n\n{sunday_dates}")
  }
}

const begun_line =
  "No dates: that turn has already begun. Start the finder again for the next one.\n"

// Starts at `started`, adds the system and goes to its windows, and then takes the steps. Returns
// the last copy, as it's printed on quitting.
fn copy_later(started: Moment, steps: [(Moment, Str)], options: Str, system: Str) -> Text {
  all_steps: List<(Moment, Str)> = [(started, "\r\t")] + steps
  expect run_over_time(started, all_steps, "--zone UTC {options}", system) == 0
  printed_at_end()
}

fn today_at(time: Str) -> Moment { moment("2027-01-07T{time}Z") }

const brief_system = "a,UTC,Thu 14:36-14:37"

const brief_dates = """
  Next turn: 2027-01-07 14:36 to 2027-01-07 14:37 (UTC)
  2027-01-07 14:36 to 2027-01-07 14:37  a

  """

test "a copy has no dates once its turn has begun, unless --on gave the day" {
  (time, has_begun) = each(
    ("2027-01-07T14:36:00Z", false),
    ("2027-01-07T14:36:01Z", true),
    ("2027-01-14T14:36:00Z", true),
  )
  (options, since) = each(("", "14:34"), ("--on 2027-01-07", "00:00"))
  ending = if has_begun and options.is_empty() { begun_line } else { brief_dates }
  text = """
    Weekly window of 1m: Thu 14:36-Thu 14:37 (UTC)
    Valid from 2027-01-07 {since} (no clock change is due)

    Thu 14:36-Thu 14:37  a  UTC

    {ending}
    """
  expect copy_later(today_at("14:34:00"), [(moment(time), "\r")], options, brief_system)
    .ends_with(text)
  expect sent_to_clipboard() == [text]
}

test "a copy that I've made keeps its dates" {
  steps = [(today_at("14:36:00"), "\r"), (today_at("14:40:00"), each("", "\r", "\r\t"))]
  expect copy_later(today_at("14:34:00"), steps, "", brief_system).ends_with(brief_dates)
}

test "a copy that has no dates for another reason stays as it is" {
  (allowed, options, ending) = each(
    ("Sun 17:00-21:00", "", "No dates: the clock change puts the next turn outside a's hours."),
    ("all week", "", "all week  a  America/New_York, UTC-05:00"),
    (
      "Sun 17:00-21:00",
      "--until 2027-03-31",
      "Sun 17:00-Sun 21:00  a  America/New_York, UTC-04:00",
    ),
  )
  steps = [(moment("2027-04-01T00:00:00Z"), "\r")]
  expect copy_later(moment("2027-03-13T00:00:00Z"), steps, options, "a,America/New_York,{allowed}")
    .ends_with("\n{ending}\n")
}

type SecondsEarly = Int where 0 <= it < 7 * 86_400
type Steps = Int where -3 <= it <= 3

// The times of the copies are in any order, since the machine's clock can be set back.
test "whenever I copy, I'm given the turn's dates just if it hasn't begun" (
  place: Place,
  early: SecondsEarly,
  lateness: [Steps; 3],
) {
  rules = rules_of(place.zone_name)
  turn = moment("2027-01-17T23:00:00Z")
  allowed = [turn, turn + 2h].map(at => rules.format("%a %R", at)).join("-")
  step = each(1ms, 1h, 100h)
  times = lateness.map(count => turn + step * count)

  system = "a,{place.zone_name},{allowed}"
  _ = copy_later(turn - 1s * early, times.map(time => (time, "\r\r")), "", system)

  copies = sent_to_clipboard()
  expect copies.size == times.size
  for at, text in copies {
    expect text.contains("\nNext turn: 2027-01-17 23:00 to ") == (times[at] <= turn)
    expect text.ends_with("\n\n{begun_line}") == (times[at] > turn)
  }
}

test "a lasting table warns of each turn that a clock change cuts" {
  systems = """
    build-farm,America/Los_Angeles,Fri 18:00-Mon 06:00; Wed 12:00-15:00
    data-warehouse,UTC,Sat-Sun 00:00-24:00; Mon 00:00-03:00
    """
  expect copy_for(systems, "--zone UTC --on 2027-01-07 --until 2027-12-31").ends_with("""
    Weekly window of 49h: Sat 02:00-Mon 03:00 (UTC)
    Valid 2027-01-07 00:00 to the end of 2027-12-31, through every clock change

    From 2027-01-07 00:00 to 2027-03-14 10:00 (UTC)
    Fri 18:00-Sun 19:00  build-farm      America/Los_Angeles, UTC-08:00
    Sat 02:00-Mon 03:00  data-warehouse  UTC
    Warning: a clock change cuts the turn at 2027-03-14 10:00. Check its times.

    From 2027-03-14 10:00 to 2027-11-07 09:00 (UTC)
    Fri 19:00-Sun 20:00  build-farm      America/Los_Angeles, UTC-07:00
    Sat 02:00-Mon 03:00  data-warehouse  UTC
    Warning: a clock change cuts the turn at 2027-03-14 10:00. Check its times.
    Warning: a clock change cuts the turn at 2027-11-07 09:00. Check its times.

    From 2027-11-07 09:00 to 2028-01-01 00:00 (UTC)
    Fri 18:00-Sun 19:00  build-farm      America/Los_Angeles, UTC-08:00
    Sat 02:00-Mon 03:00  data-warehouse  UTC
    Warning: a clock change cuts the turn at 2027-11-07 09:00. Check its times.

    """)
}

// Returns the times that each season of a lasting copy warns of.
fn cuts_by_season(text: Str) -> List<List<Text>> {
  text.split_text("\nFrom ").list()[1..].map(season => season.lines().filter_map(line => {
    rest = try line.strip_prefix("Warning: a clock change cuts the turn at ")
    Text(try rest.strip_suffix(". Check its times."))
  }))
}

test "a change at either end of the window cuts no turn" {
  (allowed, is_cut) = each(("05:00-07:00", true), ("05:00-06:00", false), ("06:00-07:00", false))
  systems = "ny,America/New_York,Sun 00:00-04:00\nutc,UTC,Sun {allowed}"
  cuts: List<Text> = if is_cut { ["2027-11-07 06:00"] } else { [] }
  expect cuts_by_season(copy_for(systems, "--zone UTC --on 2027-10-01 --until 2027-12-31"))
    == [cuts, cuts]
}

test "a change of my own clock is judged by each season's own time for it" {
  systems = "ny,America/New_York,Sun 01:00-02:30\nutc,UTC,Sun 04:00-09:00"
  text = copy_for(systems, "--zone America/New_York --on 2027-01-07 --until 2027-12-31")
  expect text.contains(": Sun 01:00-Sun 02:30 (") and text.contains("\nFrom 2027-11-07 01:00 to")
  expect cuts_by_season(text) == [["2027-03-14 02:00"], ["2027-11-07 02:00"], []]
}

test "the period's own ends cut no turn, even if a clock changes just then" {
  // On my clock, Berlin's change as 2027-03-28 starts, and as 2027-10-30 ends.
  systems = "a,Etc/GMT+1,Sat 12:00-Sun 12:00\nb,Europe/Berlin,all week"
  text = copy_for(systems, "--zone Etc/GMT+1 --on 2027-03-28 --until 2027-10-30")
  expect cuts_by_season(text) == [[]]
}

// Returns the copy for a turn on the night that New York's clocks go back, at 06:00 UTC.
fn copy_as_clocks_go_back(allowed: Str) -> Text {
  systems = "ny,America/New_York,Sun 00:00-04:00\nutc,UTC,Sun {allowed}"
  copy_for(systems, "--zone UTC --on 2027-11-01")
}

test "a dated row has offsets if its clock goes back during the turn, and other rows don't" {
  expect copy_as_clocks_go_back("05:30-06:15").ends_with("""
    Next turn: 2027-11-07 05:30 to 2027-11-07 06:15 (UTC)
    2027-11-07 01:30 (UTC-04:00) to 2027-11-07 01:15 (UTC-05:00)  ny
    2027-11-07 05:30 to 2027-11-07 06:15  utc

    """)
}

test "a dated row has offsets just if the turn overlaps or touches the times that are repeated" {
  (allowed, dates) = each(
    ("04:00-04:59", "2027-11-07 00:00 to 2027-11-07 00:59"),
    ("04:00-05:00", "2027-11-07 00:00 (UTC-04:00) to 2027-11-07 01:00 (UTC-04:00)"),
    ("05:00-06:00", "2027-11-07 01:00 (UTC-04:00) to 2027-11-07 02:00 (UTC-04:00)"),
    ("06:00-06:45", "2027-11-07 01:00 (UTC-05:00) to 2027-11-07 01:45 (UTC-05:00)"),
    ("07:00-08:00", "2027-11-07 02:00 (UTC-05:00) to 2027-11-07 03:00 (UTC-05:00)"),
    ("07:01-08:00", "2027-11-07 02:01 to 2027-11-07 03:00"),
    ("04:00-08:00", "2027-11-07 00:00 (UTC-04:00) to 2027-11-07 03:00 (UTC-05:00)"),
  )
  expect copy_as_clocks_go_back(allowed).contains("\n{dates}  ny\n")
}

test "Ctrl-C prints nothing, even after a copy" {
  expect run("{two_copies}\x03") == 130 and not printed_at_end().contains("auth")
}

test "the terminal is put back after SIGTERM" {
  set_up("--on 2027-01-07", five_systems)
  Signals.after(1s, :term)
  _ = main()
  expect Terminal.mode is :normal and Signals.exit_signal == :term
}

test "it says so if there's no terminal" {
  Terminal.attached = false
  expect run("") == 1 and has_logged("can't use the terminal")
}
