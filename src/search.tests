// The search panel: what it lists and highlights, and what typing and Enter do.
import screen_io { ScreenIo }
import unicode
import extra/term_ui as ui
import extra/tui
import ./operator {
  Operator, delete, down, escape, expect_highlighted, paste, screen_after, set_after, shift_tab,
  text_in_style, up,
}

test "Enter adds the best match, and clears the way for the next" {
  expect set_after("bdb\roq\r") == ["billing-db", "order-queue"]
}

test "typing a system's whole name adds that system, and not one like it" {
  (other, wanted) =
    each(("rack 1 row 12", "rack 12 row 1"), ("node-1", "node 1"), ("resume", "résumé"))
  var operator = Operator.new(systems: "{other},UTC,never\n{wanted},UTC,never")
  _ = operator.press("{wanted}\r")
  expect operator.set() == [wanted]
}

// Returns the rows of the search's matches.
fn match_rows(frame: tui.Frame) -> List<Text> {
  screen = frame.text()
  rows = screen.lines().filter_map(line => {
    (left, right) = line.cut_text("││")
    if right is none { none } else { Text(left.trim_prefix("│").trim()) }
  })

  rows[1..].filter(row => not row.is_empty())
}

fn operator_with(names: [Str]) -> Operator {
  rows = names.map(name => "{name},UTC,Mon 01:00-02:00; Sat 01:00-04:00")
  Operator.new(systems: rows.join("\n"))
}

test "a whole name that's in the set is listed first, and Enter on it only clears the search" {
  var operator = operator_with(["db", "db-replica"])
  expect match_rows(operator.press("db\rdb")) == ["db (in the set)", "db-replica"]
  expect match_rows(operator.press("\r")) == ["db-replica"]
  expect operator.app.typed.is_empty() and operator.set() == ["db"]
  _ = operator.press("db{down}\r")
  expect operator.set() == ["db", "db-replica"]
}

test "a whole name in another case is listed first" {
  var operator = operator_with(["db", "DB-replica"])
  expect match_rows(operator.press("DB")) == ["db", "DB-replica"]
  _ = operator.press("\r")
  expect operator.set() == ["db"]
  _ = operator.press("DB\r")
  expect operator.set() == ["db"] and operator.app.typed.is_empty()
}

test "entering a name that's in the set leaves the window and the system that I selected" {
  var operator = operator_with(["db", "mail", "db-replica"])
  before = operator.press("db\rmail\r\t{up}\t{up}\t")
  expect operator.press("db\r").runs() == before.runs()
  expect operator.app.selected_window == 0 and operator.app.selected_member == 0
}

test "a whole name can be added again once its system is removed" {
  var operator = operator_with(["db", "db-replica"])
  expect match_rows(operator.press("db\rdb{shift_tab}{delete}")) == ["db", "db-replica"]
}

// With so few pieces, names often match each other.
table Piece | letters: Str {
  small     | "d"
  capital   | "D"
  accented  | "é"
  sharp     | "ß"
  space     | " "
  dash      | "-"
}

data Listed { pieces: [Piece; 2], is_short: Bool, is_in_set: Bool }

test "a whole name and Enter add no other system, whatever its case, the set and the focus" (
  drawn: [Listed; 5],
  is_pasted: Bool,
  tabs: [Bool; 2],
) {
  var names = Map<Text, (Text, Bool)>()
  for listed in drawn {
    letters = listed.pieces.map(piece => piece.letters)
    name = Text("d{letters.first_items(if listed.is_short { 1 } else { 2 }).join("")}".trim())
    names[unicode.name_key(name)] = (name, listed.is_in_set)
  }

  systems = names.values()
  var operator = operator_with(systems.map(system => system.0[..]))

  // The set is chosen with the arrows alone, from the end of the list.
  for at, (_, is_in_set) in reverse systems {
    if is_in_set { _ = operator.press("{down.repeat(at)}\r") }
  }

  for (name, _) in systems {
    for typed in [unicode.upper(name), unicode.lower(name), name] {
      var wanted = operator.set()
      wanted.push_unique(name)
      moves = "\t".repeat(tabs.count(is_pressed => is_pressed))
      _ = operator.press("{moves}{if is_pasted { paste(typed) } else { typed }}\r")
      expect operator.set() == wanted and operator.app.typed.is_empty()
    }
  }
}

test "the arrows choose another match, until more is typed" {
  expect set_after("bil{down}\r") == ["billing-web"]
  expect set_after("bil{down}l\r") == ["billing-db"]
}

test "Enter adds the match that's highlighted" {
  keys = "b{down.repeat(each(0..2))}"
  expect set_after("{keys}\r") == [ui.highlighted_text(screen_after(keys)).trim()]
}

test "a system in the set isn't offered again" {
  expect set_after("bil\rbil\rbil\r") == ["billing-db", "billing-web"]
}

test "letters that match nothing add nothing, and Esc clears them" {
  expect set_after("zz\r").is_empty() and screen_after("zz\r").text().contains("No system")
  expect screen_after("zz{escape}").text().contains("payroll")
}

test "the matched letters are highlighted" {
  expect text_in_style(screen_after("ordq"), style => style.color is :cyan and style.underline)
    == "ordq"
  expect text_in_style(screen_after("PAYROLL"), style => style.color is :cyan and style.underline)
    == "payroll"

  var operator = operator_with(["café-db"])
  expect text_in_style(operator.press("ed"), style => style.color is :cyan and style.underline)
    == "éd"
}

test "a narrow screen still has room to search" {
  var operator = Operator.new((50, 24))
  expect operator.press("bweb").text().contains("billing-web")
}

test "a long name is shown in full with its note that it's in the set, from 44 by 24 up" {
  name = "x".repeat(60)
  var operator = Operator.new((each(44..=80), 24), systems: "{name},UTC,never")
  expect_highlighted(operator.press("\r{paste(name)}"), "{name} (in the set)")
}

test "a name can be typed wherever the focus is, and a removed system can come back" {
  expect set_after("auth\r\tqueue\r") == ["auth-gateway", "order-queue"]
  expect set_after("auth\roq\r{shift_tab}{delete}oq\r") == ["auth-gateway", "order-queue"]
  expect set_after("auth\r{shift_tab}{delete}{delete}Pay{escape}").is_empty()
}

test "a name can be pasted while the focus is on the windows" {
  expect set_after("auth\r\t{paste("payroll")}\r") == ["auth-gateway", "payroll"]
  expect ScreenIo.write never called
}

test "Esc clears the search while the focus is on the windows" {
  expect screen_after("auth\rzz\t{escape}").text().contains("payroll")
}

test "the search takes the same input wherever the focus is" {
  input = each(
    "l",
    "é",
    " ",
    escape,
    paste("ling"),
    paste("ling\r\n"),
    paste("ling\rdb\nweb\r\n\r\n"),
    paste(" a\tb\x1b[2J\x07 "),
  )
  var in_search = Operator.new(), elsewhere = Operator.new()
  _ = in_search.press("auth\rbil{input}")
  _ = elsewhere.press("auth\rbil{each("\t", shift_tab)}{input}")
  expect elsewhere.app.typed == in_search.app.typed
  expect elsewhere.app.matches.ids.size == in_search.app.matches.ids.size
  expect elsewhere.set() == ["auth-gateway"]

  // So Enter adds the match.
  if input != escape { expect elsewhere.session.focused_name() == "search" }
}
