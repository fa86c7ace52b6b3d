// Starting and ending: the options, the machine's zone, the refusals and what's printed on
// quitting.
import ./operator { ctrl_t, delete, shift_tab }
import ./samples { five_systems, moment, rules_of, sample_systems }

with main

fn has_logged(text: Str) -> Bool { Log.lines.any(line => line.contains(text)) }

test "Ctrl-Q quits, and the terminal is put back" {
  expect run("auth\r") == 0 and Terminal.mode is :normal
  expect Stdout.out.contains("Sun 22:00-Mon 02:00")
}

test "a copied window goes to the clipboard, and is printed at the end" {
  expect run("auth\r\t\r") == 0
  text = """
    Weekly window of 4h: Sun 22:00-Mon 02:00 (local time, UTC+00:00)
    Valid 2027-01-07 00:00 to 2027-03-14 07:00 (clocks change: America/New_York)

    Sun 17:00-Sun 21:00  auth-gateway  America/New_York, UTC-05:00

    Next turn: 2027-01-10 22:00 to 2027-01-11 02:00 (local time, UTC+00:00)
    2027-01-10 17:00 to 2027-01-10 21:00  auth-gateway

    """
  expect sent_to_clipboard() == [text] and Stdout.out.ends_with(text)
}

test "the operator's zone is the machine's" {
  Env.vars["TZ"] = "JST-9"
  expect run("auth\r") == 0 and Stdout.out.contains("Mon 07:00-Mon 11:00")
}

// Gives the machine a file for the zone `name`, with the program's rules for `with_rules_of`.
fn install_zone(name: Str, with_rules_of: Str) {
  Fs.files["/usr/share/zoneinfo/{name}"] = tzdata.tzif(with_rules_of) else panic("that's a zone")
}

// Vancouver kept Los Angeles's time until 2026.
fn use_old_vancouver_rules() {
  install_zone("America/Vancouver", with_rules_of: "America/Los_Angeles")
  Env.vars["TZ"] = "America/Vancouver"
}

const in_vancouver = "a,America/Vancouver,Sat 02:00-04:00"

test "a machine whose rules for its own zone are out of date is refused" {
  use_old_vancouver_rules()
  exit_code = run("a\r", systems: in_vancouver)
  expect not Stdout.out.contains("Sat 01:00-Sat 03:00")
  expect exit_code == 2 and has_logged("--zone America/Vancouver")
}

test "there's no lasting view if the machine's rules for its own zone differ later in the period" {
  // These agree until Los Angeles's clocks go back on 2027-11-07.
  use_old_vancouver_rules()
  expect run("a\r{ctrl_t}", "--on 2027-07-07", in_vancouver) == 0
  expect Stdout.out.contains("disagree about the time")
}

test "--until is refused just if the two sets of rules for the operator's zone differ by then" {
  use_old_vancouver_rules()
  (last_day, extra, exit_code) = each(
    ("2027-11-06", "", 0),
    ("2027-11-07", "", 2),
    ("2027-11-07", "--zone America/Vancouver", 0),
  )
  expect run("a\r\t\r", "--on 2027-07-07 --until {last_day} {extra}", in_vancouver) == exit_code
  if exit_code == 0 {
    expect printed_at_end().contains("window of 2h: Sat 02:00-Sat 04:00")
  } else {
    expect has_logged("--zone America/Vancouver")
  }
}

// Some of these agree all year, some for part of it, and some never.
table Place   | zone_name: Str {
  vancouver   | "America/Vancouver"
  los_angeles | "America/Los_Angeles"
  phoenix     | "America/Phoenix"
  tokyo       | "Asia/Tokyo"
}

fn Place.offset_at(self, moment: Moment) -> Int { rules_of(@zone_name).offset_at(moment).seconds }

test "a system in the operator's zone keeps its own hours, whatever rules the machine has" {
  (home, machine_rules) = (each(Place.all), each(Place.all))
  install_zone(home.zone_name, with_rules_of: machine_rules.zone_name)
  if each(true, false) {
    Env.vars["TZ"] = home.zone_name
  } else {
    Fs.files["/etc/localtime"] = Fs.files["/usr/share/zoneinfo/{home.zone_name}"]
  }

  // The machine has the right rules for the other zone, which therefore isn't the operator's.
  install_zone("Asia/Kolkata", with_rules_of: "Asia/Kolkata")
  systems = "b,Asia/Kolkata,never\na,{home.zone_name},Sat 02:00-04:00"
  date = each("2027-01-07", "2027-07-07")

  exit_code = run("a\r\t\r", "--on {date}", systems)
  noon = moment("{date}T12:00:00Z")
  if home.offset_at(noon) == machine_rules.offset_at(noon) {
    expect exit_code == 0 and printed_at_end().contains("window of 2h: Sat 02:00-Sat 04:00")
  } else {
    expect exit_code == 2 and has_logged("--zone {home.zone_name}")
  }
}

test "--zone and --on choose the clocks" {
  expect run("auth\r", "--zone Asia/Kolkata --on 2027-07-07") == 0
    and Stdout.out.contains("Mon 02:30-Mon 06:30")
}

test "--on takes the clocks at the start of that day in the operator's zone" {
  // New York changes at 07:00 UTC that day, which is 21:00 the evening before in Honolulu.
  expect run("auth\r\t\r", "--zone Pacific/Honolulu --on 2027-03-14") == 0
  expect Stdout.out.ends_with("""
    Weekly window of 4h: Sun 11:00-Sun 15:00 (Pacific/Honolulu, UTC-10:00)
    Valid 2027-03-14 00:00 to 2027-11-06 20:00 (clocks change: America/New_York)

    Sun 17:00-Sun 21:00  auth-gateway  America/New_York, UTC-04:00

    Next turn: 2027-03-14 11:00 to 2027-03-14 15:00 (Pacific/Honolulu, UTC-10:00)
    2027-03-14 17:00 to 2027-03-14 21:00  auth-gateway

    """)
}

test "--on takes a day whose midnight is skipped from its first minute" {
  expect run("oq\r\t\r", "--zone America/Sao_Paulo --on 2018-11-04") == 0
  expect Stdout.out.contains("UTC-02:00)\nValid 2018-11-04 01:00 to 2019-02-17 00:00")
}

test "without --on, the clocks are as they are now" {
  // The simulated clock starts on 2027-03-01, just after 09:00 UTC.
  expect run("oq\r\t\r", "") == 0 and Stdout.out.contains("\nValid from 2027-03-01 09:00")
}

test "an unknown zone is refused, and isn't taken for UTC" {
  Env.vars["TZ"] = "Mars/Base"
  expect run("") == 2 and has_logged("give one with --zone")
  expect run("", "--zone Mars/Base") == 2 and has_logged("isn't a time zone")
}

test "a catalog that's bad or missing is reported" {
  expect run("", systems: "a,UTC,Sat 02:00-25:00") == 2
  expect has_logged("line 2: a time is from 00:00 to 24:00")
  Env.arguments = ["other.csv"]
  expect type_and_quit("") == 2 and has_logged("no such file")
}

test "a catalog is refused if two of its columns have the same name, in any case" {
  set_up("--zone UTC --on 2027-01-07", "")
  text = each(
    "name,zone,hours,Hours\na,UTC,never,never",
    "name,zone,hours,Owner,owner\na,UTC,never,Ann,Ann",
  )
  Fs.files["systems.csv"] = copy text.bytes
  expect type_and_quit("") == 2
  expect has_logged("two columns have the same name") and has_logged("line 1")
}

test "hours that end earlier on the day that they start are refused, with what to write" {
  allowed = each("Tue 01:00-02:00; Sat 22:00-Sat 02:00", "Sat 22:00-Sat 00:00")
  expect run("", systems: "a,UTC,never\nb,UTC,{allowed}") == 2 and has_logged("line 3: ")
  expect has_logged("name the next day if you meant overnight")
  expect has_logged("two parts if you meant most of a week")
}

test "hours that look like an office day on a 12-hour clock are refused, with what to write" {
  allowed = each("Sat 9:00-5:00", "Sat 10:00-2:00", "Mon-Fri 12:30-1:30")
  expect run("", systems: "a,UTC,{allowed}") == 2 and has_logged("line 2: ")
  expect has_logged("use the 24-hour clock with two digits")
}

test "a bad option is refused" {
  expect run("", each("--on 2027-02-30", "--zoen UTC")) == 2 and has_logged("--help")
}

test "a date is refused if the operator's zone or one in the catalog had an offset with seconds" {
  (own_zone, listed_zone) = each(("Africa/Monrovia", "UTC"), ("UTC", "Africa/Monrovia"))
  expect run("", "--zone {own_zone} --on 1970-01-01", "a,{listed_zone},all week") == 2
    and has_logged("Africa/Monrovia isn't a whole number of minutes")
}

test "Ctrl-T shows the windows that last for a year" {
  expect run("auth\r{ctrl_t}\t\r") == 0
  expect printed_at_end().contains("""
    Weekly window of 3h: Sun 22:00-Mon 01:00 (local time)
    Valid 2027-01-07 00:00 to the end of 2028-01-07, through every clock change

    From 2027-01-07 00:00 to 2027-03-14 07:00 (local time, UTC+00:00)
    """)
}

test "--until starts in the lasting view, with that last day" {
  last_day = each("2027-01-21", "2027-12-31", "2029-01-07")
  expect run(
    "auth\r\t\r{each("", "{ctrl_t}{ctrl_t}\r")}",
    "--zone UTC --on 2027-01-07 --until {last_day}",
  ) == 0
  expect printed_at_end().contains("Valid 2027-01-07 00:00 to the end of {last_day}, through")
}

test "an --until that's too near or too far is refused, with the range that's allowed" {
  last_day = each("2027-01-20", "2029-01-08", "2026-12-31", "9999-12-31", "0000-01-01")
  expect run("", "--on 2027-01-07 --until {last_day}") == 2
  expect has_logged("14 to 731 days after 2027-01-07, so from 2027-01-21 to 2029-01-07")
}

test "an --until that isn't a date is refused" {
  expect run("", "--on 2027-01-07 --until 2027-02-30") == 2 and has_logged("--until")
}

test "without --on, --until counts from today in the operator's zone" {
  // It's 2027-03-01 in UTC, but still February in Pago Pago.
  (zone_name, exit_code) = each(("UTC", 2), ("Pacific/Pago_Pago", 0))
  expect run("", "--zone {zone_name} --until 2027-03-14") == exit_code
}

test "--until is refused if its period has an offset with seconds" {
  (last_day, exit_code) = each(("1916-06-01", 0), ("1916-12-31", 2))
  expect run("a\r", "--on 1916-01-01 --until {last_day}", "a,America/Santiago,all week")
    == exit_code
  expect has_logged("America/Santiago isn't a whole number of minutes") == (exit_code == 2)
}

test "if there can't be a lasting view, Ctrl-T says why, and the plain view still works" {
  // Santiago went back to its own mean time in July 1916.
  (own_zone, listed_zone, date, reason) = each(
    ("America/Santiago", "UTC", "1916-01-01", "America/Santiago isn't a whole number of minutes"),
    ("UTC", "America/Santiago", "1916-01-01", "America/Santiago isn't a whole number of minutes"),
    ("UTC", "UTC", "9999-06-01", "has to end before 9999-12-31"),
  )
  Stdin.after(500ms, "a\r\t{ctrl_t}")
  expect run("\r\r", "--zone {own_zone} --on {date}", "a,{listed_zone},all week") == 0
  expect Stdout.out.contains(reason)
  expect printed_at_end().contains("all week") and not printed_at_end().contains("From ")
}

test "Ctrl-C isn't a success" { expect run("\x03") == 130 }

// Copies the Sunday window and then the Wednesday one.
const two_copies = "auth\r\t\r\r\x1b[A\r"

test "only the last copy is printed at the end" {
  expect run(two_copies) == 0
  expect printed_at_end().contains("Wed 15:00-Wed 17:00") and not printed_at_end().contains("Sun")
}

test "a copy is printed as it was made, whatever I do to the view and the set afterwards" {
  keys = "auth-gateway\rorder-queue\r\t\r\r{ctrl_t}payroll\r{shift_tab}{delete}"
  expect run(keys, "--zone UTC --on 2027-01-07", sample_systems()) == 0
  screen = last_screen().text()
  expect screen.contains("Sun 22:00-Mon 01:00") and screen.contains("through every clock change")

  [text] = sent_to_clipboard() else panic("there's one copy")
  expect text.starts_with("Weekly window of 4h: Sun 22:00-Mon 02:00 (UTC)\n")
  expect text.contains("\nNext turn: ") and printed_at_end() == text
}

test "Ctrl-C prints nothing, even after a copy" {
  expect run("{two_copies}\x03") == 130 and not printed_at_end().contains("auth")
}

test "the terminal is put back after SIGTERM" {
  set_up("--on 2027-01-07", five_systems)
  Signals.after(1s, :term)
  _ = main()
  expect Terminal.mode is :normal and Signals.exit_signal == :term
}

test "it says so if there's no terminal" {
  Terminal.attached = false
  expect run("") == 1 and has_logged("can't use the terminal")
}
