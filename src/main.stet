// window-finder CATALOG
//
// Shows the weekly maintenance windows that a set of systems share.
import cli
import io
import screen_io { ScreenIo }
import system
import terminal
import time
import tzdata
import zone
import extra/term_ui as ui
import ./app { App }
import ./catalog { Catalog, is_set_at }
import ./clocks { ZoneClock, is_reading }
import ./finder { Finder }
import ./period { Period }
import ./styles
import ./view

// Finds the weekly maintenance windows that a set of systems share.
data Options {
  catalog: cli.File,  // a CSV file with the columns name, zone and hours
  zone: Text?,  // your time zone, such as Europe/London, if it isn't this machine's
  on: time.Date?,  // use the clocks as they are at the start of this day, and not as they are now
  until: time.Date?,  // start with the windows that last to the end of this day
}

Options is cli.Cli {
  catalog as "CATALOG",
  zone as "--zone ZONE",
  on as "--on YYYY-MM-DD",
  until as "--until YYYY-MM-DD"
}

// How long the program has to finish after a signal such as SIGTERM.
const time_to_stop = 5s

type Failure { message: LogLine }

fn operator_zone(name: Text?) -> zone.Zone {
  claim if succeeds and name is some(given) {
    tzdata.load(given) is some(rules) and identical(result, rules)
  }

  if name is some(given) {
    return tzdata.load(given)
      else fail Failure { message: "{given} isn't a time zone, such as Europe/Berlin or UTC" }
  }

  zone.local(system.time_zone()) catch e {
    fail Failure { message: "{e}, so give one with --zone" }
  }
}

// The machine's zone has the machine's rules, and the catalog's zones have the built-in ones. If
// they put one zone at two offsets, one of them is out of date, and there's no telling which. So
// none of `differing`, whose offsets aren't the machine's, may be the machine's own zone.
fn check_machine_zone(differing: [ZoneClock]) {
  // The machine's zone has no name, so it's recognized by its file.
  machine_file = system.time_zone()
  for name in differing.map(clock => clock.name) {
    if system.time_zone_named(name) == machine_file {
      fail Failure {
        message: "this machine and this program disagree about the time in {name}, so update the older one's rules, or use the program's with --zone {name}",
      }
    }
  }
}

fn load(options: Options) -> Finder {
  // The operator's clock is read now, or with --on, at the start of that day in that same zone.
  claim if succeeds {
    last operator_zone returned rules
      and is_reading(result.clock, rules, result.clock.read_at)
      and if options.on is some(date) {
        result.clock.read_at == rules.start_of_day(date)
      } else {
        last Clock.now returned now and result.clock.read_at == now
      }
  }

  // With --zone, it's the clock of the zone that was given.
  claim if succeeds and options.zone is some(name) {
    result.clock.name == name and is_set_at(result.clock, result.clock.read_at)
  }

  // Every system's clock is read at that same moment.
  claim if succeeds {
    every system in result.catalog.systems.values { is_set_at(system.clock, result.clock.read_at) }
  }

  rules = operator_zone(options.zone)
  moment = if options.on is some(date) { rules.start_of_day(date) } else { Clock.now() }
  clock = ZoneClock.at(moment, options.zone else "local time", rules) catch e {
    fail Failure { message: "{e}" }
  }

  systems = Catalog.parse(io.read_text(options.catalog.path()), moment) catch e {
    fail Failure { message: "can't read the catalog: {e}" }
  }

  if options.zone is none {
    check_machine_zone(systems.clocks().filter(other => other.offset != clock.offset))
  }

  Finder.new(systems, clock)
}

// What `load` checks of the clocks at one moment has to hold all through the period.
fn lasting_period(finder: Finder, options: Options) -> Period {
  claim if succeeds {
    Period.new(finder.clock, options.until) returns period and result == period
  }

  period = Period.new(finder.clock, options.until) catch e { fail Failure { message: "{e}" } }
  var differing = List<ZoneClock>()
  for clock in finder.catalog.clocks() {
    seasons = period.seasons(finder.clock, [clock]) catch e {
      fail Failure {
        message: "in part of the period, {e.name} isn't a whole number of minutes from UTC",
      }
    }

    if seasons.any(season => season.others[0].offset != season.own.offset) { differing.push(clock) }
  }

  if options.zone is none { check_machine_zone(differing) }
  period
}

fn start(options: Options) -> App {
  claim if succeeds { result.is_live == (options.on is none) }

  finder = load(options)
  is_live = options.on is none
  period = lasting_period(finder, options) catch e {
    // Without --until, the operator may only want the plain view.
    if options.until is not none { fail e }
    return App.new(finder, :refused("{e.message}"), is_live)
  }

  var app = App.new(finder, :usable(period), is_live)
  if options.until is not none { app.switch_view() }
  app
}

// Takes over the terminal, runs the view until it ends, and then puts the terminal back.
fn run_on_screen(edit app: App) -> ui.Ending {
  // With the mouse off, the terminal's own selection works.
  options = ui.Options { theme: styles.theme, uses_mouse: false }
  (ending, received) = terminal.full_screen(time_to_stop, screen => with ScreenIo = screen.io() {
    ui.run(edit app, options, (edit draft, edit provider) => with ui.View = edit provider {
      view.show(edit draft)
    })
  })

  // If a signal stopped the program, it exits by that signal once main has returned.
  if received is some(signal) { Signals.exit_with_signal(signal) }
  ending
}

fn main() -> u8 {
  options = cli.read<Options>("window-finder") catch e { return cli.report(e) }
  var app = start(options) catch e { return io.report(2, "window-finder: {e.message}") }
  ending = run_on_screen(edit app) catch e {
    return io.report(1, "window-finder: can't use the terminal: {e}")
  }

  if ending is :interrupted { return 130 }  // as a shell reports Ctrl-C

  // Not every terminal has a clipboard, so the copied window is left in the scrollback too.
  if not app.copied.is_empty() { Console.print(app.copied.trim_end()) }
  0
}
