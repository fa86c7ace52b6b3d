// What the screen shows, and what each key does.
import extra/fuzzy
import extra/term_ui as ui
import extra/tui { Style }
import ./app { App }
import ./hours
import ./runs

const matched_style = Style { color: :cyan, bold: true, underline: true }
const longest_style = Style { color: :yellow, bold: true }

// This runs again after every key, so change the state only inside a handler.
pub fn show(edit app: App) {
  week_panel(edit app)
  ui.row(height: :percent(40), () => {
    search_panel(edit app)
    windows_panel(edit app)
  })

  ui.key_help()

  ui.autofocus("search")
  if ui.is_pressed(:char('q'), mods: :ctrl, help: "quit") { ui.quit() }

  // No letter is a shortcut, so a name can be typed wherever the focus is.
  ui.on_event(event => {
    :key(:char(char), :plain) = event else return false
    app.typed.push_char(char)
    ui.focus("search")
    true
  })
}

fn hint(text: Str) { ui.text(text, style: ui.theme().muted) }

fn week_panel(edit app: App) {
  ui.panel("Week in {app.finder.clock.label()}", height: :fill, () => {
    if app.finder.chosen.is_empty() { return hint("The set is empty.") }

    app.selected_member = ui.list("set", app.finder.chosen.size, app.selected_member, position => {
      ui.label(app.finder.member(position).name)
    })

    if ui.is_pressed(:delete, help: "remove") or ui.is_pressed(:backspace) { app.remove_selected() }
  })
}

fn search_panel(edit app: App) {
  ui.panel("Add a system", width: :fill, height: :fill, () => {
    is_entered =
      ui.text_input("search", edit app.typed, placeholder: "Type part of a name, then Enter")
    if ui.has_changed("typed", app.typed) { app.search() }
    if is_entered { app.add_selected() }
    if not app.typed.is_empty() and ui.is_pressed(:escape, help: "clear") { app.typed.clear() }

    if app.matches.is_empty() { return hint("No system outside the set matches.") }

    query = fuzzy.query(app.typed)
    app.selected_match = ui.list(
      "matches",
      app.matches.size,
      app.selected_match,
      takes_focus: false,
      row => {
        name = app.finder.catalog.systems.at(app.matches[row]).name
        ui.styled_text(highlight(name, query), wraps: false)
      },
    )
  })
}

fn highlight(name: Str, query: fuzzy.Query) -> List<tui.Run> {
  // A character takes the style of its first byte.
  ranges = query.match_offsets(name)
    .map(start => tui.StyledRange { start, end: start + 1, style: matched_style })
  tui.styled_runs(name, ranges)
}

fn windows_panel(edit app: App) {
  ui.panel("Shared windows", width: :fixed(42), height: :fill, () => {
    if app.finder.chosen.is_empty() { return hint("Add a system to see its windows.") }
    longest = runs.find_longest(app.finder.windows)
      else return hint("No minute is allowed by every system. Tab to the set, and remove one.")

    app.selected_window = ui.list("windows", app.finder.windows.size, app.selected_window, row => {
      window = app.finder.windows[row]
      text =
        "{hours.format_span(window).pad_end(19)} {hours.format_length(window.length).pad_start(8)}"
      if row == longest {
        ui.label("{text}  longest", style: longest_style)
      } else {
        ui.label(text)
      }
    })
  })
}
