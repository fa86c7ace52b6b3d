// The systems that an operator can choose from, as read from a CSV file.
import csv
import idmap { Id, IdMap }
import tzdata
import unicode
import extra/fuzzy
import ./clocks { ZoneClock, is_reading }
import ./hours
import ./week { Span }

// `hours` are the allowed maintenance hours, as read on the system's own clock.
pub data System { name: Text, clock: ZoneClock, hours: List<Span> }

// `names` repeats the systems' names in order, since that's the form that extra/fuzzy searches.
pub type Catalog {
  pub readonly systems: IdMap<System>,
  names: List<Text>,
  ids_by_name_key: Map<Text, Id<System>>,
}
  claim @names.size == @systems.size()
  // So the system that a search gives is the one whose name matched.
  claim every at, name in @names { name == @systems.values[at].name }
  claim every _, id in @ids_by_name_key { @systems.has(id) }
  // Each system is found by its own name, so no two names differ only in case.
  claim every at, system in @systems.values {
    @ids_by_name_key.get(unicode.name_key(system.name)) == @systems.id_at(at)
  }

pub type Problem =
  | missing_column(Text)
  | no_systems
  | bad_name
  | repeated_name(first_line: Size)
  | unknown_zone(Text)
  | bad_hours(hours.Problem)

pub data Invalid { line: Size, problem: Problem }

Invalid is Shown {
  fn text(self) -> LogLine {
    reason: LogLine = match @problem {
      :missing_column(column) => "there's no column called {column}"
      :no_systems => "there are no systems below the header"
      :bad_name => "a name can't be blank or have control characters"
      :repeated_name(first_line) => "line {first_line} already has that name"
      :unknown_zone(name) => "{name} isn't a time zone, such as Europe/Berlin or UTC"
      :bad_hours(problem) => problem.message
    }

    "line {@line}: {reason}"
  }
}

const columns: [Str; 3] = ["name", "zone", "hours"]

// The clock is that of the zone that it names, as that is set at `moment`.
pub spec fn is_set_at(clock: ZoneClock, moment: Moment) -> Bool {
  tzdata.load(clock.name) is some(rules) and is_reading(clock, rules, moment)
}

spec fn are_set_at(clocks_by_zone: Map<Text, ZoneClock>, moment: Moment) -> Bool {
  every name, clock in clocks_by_zone { clock.name == name and is_set_at(clock, moment) }
}

// Each system gets its zone's clock as that is set at `moment`. One bad row refuses the whole file.
pub fn Catalog.parse(text: Str, moment: Moment) -> Catalog {
  claim if succeeds {
    every system in result.systems.values { is_set_at(system.clock, moment) }
  }

  var rows = csv.named_reader(text, ',')
  rows.rename_columns(column => column.trim().lower_ascii())
  header_line = rows.line
  for column in columns {
    if not rows.names.has(column) {
      fail Invalid { line: header_line, problem: :missing_column(column) }
    }
  }

  var systems = IdMap.new<System>()
  var lines = List<Size>()  // Each system's line in the file, in the order of `systems`.
  var ids_by_name_key = Map<Text, Id<System>>(), clocks_by_zone = Map<Text, ZoneClock>()
  while rows.next() {
    invariant every system in systems.values { is_set_at(system.clock, moment) }
    invariant every _, id in ids_by_name_key { systems.has(id) }
    invariant every at, system in systems.values {
      ids_by_name_key.get(unicode.name_key(system.name)) == systems.id_at(at)
    }

    line = rows.line
    system = parse_system(rows, moment, edit clocks_by_zone) catch Problem(problem) {
      fail Invalid { line, problem }
    }

    key = unicode.name_key(system.name)
    if ids_by_name_key.get(key) is some(first) {
      fail Invalid { line, problem: :repeated_name(lines[systems.position_of(first)]) }
    }

    lines.push(line)
    ids_by_name_key[key] = systems.add(system)
  }

  if systems.size() == 0 { fail Invalid { line: header_line, problem: :no_systems } }
  Catalog { names: systems.values.map(system => system.name), ids_by_name_key, systems }
}

// Loading a zone is slow, so `clocks_by_zone` keeps those that earlier rows named.
fn parse_system(
  row: csv.Reader,
  moment: Moment,
  edit clocks_by_zone: Map<Text, ZoneClock>,
) -> System {
  proved require are_set_at(clocks_by_zone, moment)

  claim are_set_at(clocks_by_zone, moment)

  // The clock is that of this row's zone, whichever zones came before it.
  claim if succeeds {
    result.clock.name == cell(row, "zone") and is_set_at(result.clock, moment)
  }

  name = cell(row, "name")
  if looks_blank(name) or name.chars.any(char => char.is_unsafe_to_print()) {
    fail Problem.bad_name
  }

  zone_name = cell(row, "zone")
  if not clocks_by_zone.has(zone_name) {
    rules = tzdata.load(zone_name) else fail Problem.unknown_zone(zone_name)
    clocks_by_zone[zone_name] = ZoneClock.at(moment, zone_name, rules)
  }

  spans = hours.parse(cell(row, "hours")) catch problem { fail Problem.bad_hours(problem) }
  System { name, clock: clocks_by_zone[zone_name], hours: spans }
}

// Some characters, such as a zero-width space, aren't trimmed but show nothing.
fn looks_blank(name: Str) -> Bool {
  name.chars.all(char => char.is_space() or unicode.is_default_ignorable(char))
}

fn cell(row: csv.Reader, column: Str) -> Text {
  unicode.trim(row.get(column) else panic("the header has every column"))
}

// Returns a clock for each zone that some system is in.
pub fn Catalog.clocks(self) -> List<ZoneClock> {
  Map.of(@systems.values, system => (system.clock.name, system.clock)).values()
}

// Returns the system whose whole name this is, in any case.
pub fn Catalog.named(self, typed: Str) -> Id<System>? {
  @ids_by_name_key.get(unicode.name_key(typed))
}

// `ids` has the best match first. `named` is the system whose whole name was typed, in any case.
pub data Matches { ids: List<Id<System>> = [], named: Id<System>? = none }

// Finds the systems whose names have the typed letters in order, apart from those in `left_out`. A
// system whose whole name is typed always comes first, even if it's one of those.
pub fn Catalog.search(self, typed: Str, left_out: [Id<System>] = []) -> Matches {
  claim result.named == @named(typed)
  claim if result.named is some(id) { result.ids.first() == id }
  claim every id in result.ids {
    @systems.has(id) and (id == result.named or not left_out.has(id))
  }

  // The ranking ignores accents and the order of words, so it can put another system above the one
  // that was named. It leaves that one out if a capital was typed that its name lacks.
  ranked = fuzzy.query(typed).best_match_indexes(@names, @names.size).map(at => @systems.id_at(at))
  named = @named(typed)
  unwanted = Set.of(left_out)
  var ids = ranked.filter(id => id != named and not unwanted.has(id))
  if named is some(id) { ids.insert(0, id) }
  Matches { ids, named }
}
