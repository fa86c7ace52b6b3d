import ./samples { catalog_text, summer, winter }

fn parse_rows(rows: Str) -> Catalog { Catalog.parse(catalog_text(rows), winter()) }

fn found(typed: Str) -> List<Text> {
  catalog =
    parse_rows("mail-db,UTC,never\nbilling-db,UTC,never\nbuild-farm,UTC,never\ndb,UTC,never")
  catalog.search(typed).ids.map(id => catalog.systems.at(id).name)
}

test "a row is a system, with its zone's clock at that moment" {
  catalog = Catalog.parse("name,zone,hours\nmail,Europe/Berlin,Tue 00:00-01:00\n", summer())
  [mail] = catalog.systems.values else panic("there's one row")
  expect mail.name == "mail" and mail.clock.offset == 120
  expect mail.hours == [Span { start: 1440, length: 60 }]
}

test "a spreadsheet's file is read, with its columns in any order" {
  text = "\u{feff}Hours, Owner, Name, Zone\r\nnever,Ann,\"mail, old\", Asia/Tokyo\r\n\r\n"
  expect Catalog.parse(text, winter()).names == ["mail, old"]
}

test "a file needs its columns and a system" {
  expect Catalog.parse("", winter()) fails Invalid { problem: :missing_column("name"), .. }
  expect Catalog.parse("name,hours\na,never", winter()) fails Invalid {
    problem: :missing_column("zone"),
    ..,
  }

  expect parse_rows("") fails Invalid { problem: :no_systems, .. }
}

test "a bad header is refused with its own line, after any blank ones" {
  blanks = each(0..3)
  text = "\n".repeat(blanks) + each("name,zone\na,UTC", "name,zone,hours\n\n")
  expect refusal(text).starts_with("line {blanks + 1}:")
}

test "a bad row is refused, with its line" {
  expect parse_rows("a,UTC,never\n\nb,Mars/Base,never") fails Invalid {
    line: 4,
    problem: :unknown_zone("Mars/Base"),
  }

  expect parse_rows("a,UTC,") fails Invalid { line: 2, problem: :bad_hours(:bad_shape) }
  expect parse_rows("{each(" ", "a\x1b[2J", "\"a\nb\"")},UTC,never") fails Invalid {
    line: 2,
    problem: :bad_name,
  }

  expect parse_rows("a,UTC") fails csv.ParseError { line: 2, .. }
}

test "a name of invisible characters is blank" {
  name = each("\u{200b}", "\u{200b} \u{2060}", "\u{200b}\u{a0}\u{200b}")
  expect parse_rows("{name},UTC,never") fails Invalid { line: 2, problem: :bad_name }

  // Persian and other scripts need such a character inside a word.
  expect parse_rows("a\u{200c}b,UTC,never").names == ["a\u{200c}b"]
}

test "two names can't differ only in case" {
  expect parse_rows("mail,UTC,never\nMail ,UTC,never") fails Invalid {
    line: 3,
    problem: :repeated_name(2),
  }

  expect parse_rows("a,UTC,never\n\nb,UTC,never\nc,UTC,never\nB,UTC,never") fails Invalid {
    line: 6,
    problem: :repeated_name(4),
  }

  expect parse_rows("école,UTC,never\nÉCOLE,UTC,never") fails Invalid { line: 3, .. }
}

fn refusal(text: Str) -> Text {
  _ = Catalog.parse(text, winter()) catch e { return "{e}" }
  "it was accepted"
}

test "a refusal says where the mistake is, and what it is" {
  header = "name,zone,hours\n"
  expect refusal("name,hours") == "line 1: there's no column called zone"
  expect refusal(header) == "line 1: there are no systems below the header"
  expect refusal("{header},UTC,never") == "line 2: a name can't be blank or have control characters"
  expect refusal("{header}a,UTC,never\nA,UTC,never") == "line 3: line 2 already has that name"
  expect refusal("{header}a,Mars,never")
    == `line 2: "Mars" isn't a time zone, such as Europe/Berlin or UTC`
}

test "a search ranks the names that have the letters in order" {
  expect found("bdb") == ["billing-db"]
  expect found("db") == ["db", "mail-db", "billing-db"]
  expect found("") == ["mail-db", "billing-db", "build-farm", "db"]
  expect found("zz").is_empty()
}

test "a search ignores case unless a capital is typed, and always for a whole name" {
  expect found("DB") == ["db"] and found("MAIL").is_empty()
  catalog = parse_rows("mail,UTC,never\nMain,UTC,never")
  expect catalog.search("mai").ids.size == 2
  expect catalog.search("Mai").ids.map(id => catalog.systems.at(id).name) == ["Main"]
}

test "a search leaves out the systems that it's told to, unless one is named in full" {
  catalog = parse_rows("db-replica,UTC,never\ndb,UTC,never\nmail-db,UTC,never")
  [replica, db, mail] = catalog.systems.ids() else panic("there are three rows")
  expect catalog.search("d", left_out: [replica, db]) == Matches { ids: [mail], named: none }
  expect catalog.search("db", left_out: [replica, db]) == Matches { ids: [db, mail], named: db }
}

test "a search leaves out no match, however many there are" {
  catalog = parse_rows(List.filled_by(2000, number => "db-{number},UTC,never").join("\n"))
  expect catalog.search("").ids == catalog.systems.ids() and catalog.search("db").ids.size == 2000
}

// With so few pieces, names often match each other.
table Piece | letters: Str {
  one       | "1"
  two       | "2"
  plain     | "e"
  accented  | "é"
  capital   | "D"
  space     | " "
  dash      | "-"
}

test "a whole name finds its own system first, and each other match once" (drawn: [[Piece; 3]; 8]) {
  var names = Set<Text>()
  for pieces in drawn {
    letters = pieces.map(piece => piece.letters)
    for order in [letters, letters.reversed()] { _ = names.add("n {order.join("")}".trim()) }
  }

  catalog = parse_rows(names.map(name => "{name},UTC,never").join("\n"))
  for name in names {
    for typed in [name, unicode.lower(name), "{name} "] {
      offered = catalog.search(typed).ids.map(id => catalog.systems.at(id).name)
      matching = names.keys().filter(other => fuzzy.query(typed).score(other) is not none)
      expect offered.first() == name and offered.sorted() == matching.sorted()
    }
  }
}
