// What the screen shows, and what each key does.
import screen_io { ScreenIo }
import extra/fuzzy
import extra/term_ui as ui
import extra/tui
import ./app { App, Dialog }
import ./hours
import ./overtaken
import ./report
import ./runs { is_first_longest }
import ./styles
import ./week { Span }
import ./week_view

// This runs again after every key, so change the state only inside a handler.
pub fn show(edit app: App) {
  // There's no other way to the clipboard, or to the marks on a window.
  claim never uses ScreenIo except [send_copy]
  claim never uses longest_mark except [window_row]
  claim never uses overtaken_mark except [window_row]

  week_view.show(edit app)

  // These panels give up a row to the legend, so that a small screen still has room for the set.
  has_legend = overtaken.marks(app.finder).has(true)
  ui.row(height: :percent(if has_legend { 35 } else { 40 }), () => {
    search_panel(edit app)
    windows_panel(edit app)
  })

  validity_line(app)
  if has_legend { overtaken_legend() }
  ui.row(gap: 2, () => {
    // These keys are the widgets' own, so `key_help` doesn't list them.
    ui.text("tab next panel  ↑↓ choose", style: styles.muted)
    ui.key_help()
  })

  ui.autofocus("search")
  if not app.typed.is_empty() and ui.is_pressed(:escape, help: "clear") { app.typed.clear() }
  switch_key(edit app)
  quit_key()
  if app.open_dialog is some(open) { dialog(edit app, open) }

  // No letter is a shortcut, so a name can be typed or pasted wherever the focus is.
  ui.on_event(event => {
    match event {
      :key(:char(char), :plain) => app.typed.push_char(char)
      :paste(text) => app.typed.add(as_one_line(text))
      else => return false
    }

    ui.focus("search")
    true
  })
}

// Returns pasted text as the search box itself would take it.
fn as_one_line(pasted: Str) -> Text {
  var editor = tui.Editor.new([])
  _ = editor.handle_event(:paste(pasted))
  editor.text().trim_end_chars("\n").replace("\n", " ")
}

fn switch_key(edit app: App) {
  other_view = if app.finder.period is none { "lasting" } else { "plain" }
  if ui.is_pressed(:char('t'), mods: :ctrl, help: other_view) { app.switch_view() }
}

fn quit_key() {
  if ui.is_pressed(:char('q'), mods: :ctrl, help: "quit") { ui.quit() }
}

fn hint(text: Str) { ui.text(text, style: styles.muted) }

// Within a week of a clock change, a plain window may not come around again before it moves.
fn validity_line(app: App) {
  is_near = app.finder.period is none
    and app.finder.next_clock_change() is some((change, _))
    and change - app.finder.clock.read_at <= 7 * 24h
  ui.text(report.validity(app.finder), style: if is_near { styles.warning } else { styles.muted })
}

// This takes two full lines at 44 columns, and a third would come out of the set's rows.
fn overtaken_legend() {
  ui.text(
    "! = the clocks change before the window next ends. A later --on day shows the new times.",
    style: styles.overtaken,
  )
}

fn search_panel(edit app: App) {
  ui.panel("Add a system", width: :fill, height: :fill, () => {
    if ui.text_input("search", edit app.typed, placeholder: "Type part of a name, then Enter") {
      app.add_selected()
    }

    if ui.has_changed("typed", app.typed) { app.search() }
    match_list(edit app)
  })
}

fn match_list(edit app: App) {
  if app.matches.ids.is_empty() { return hint("No system outside the set matches.") }

  query = fuzzy.query(app.typed)
  has_focus = ui.has_focus("search")
  count = app.matches.ids.size
  app.selected_match = ui.list("matches", count, app.selected_match, takes_focus: false, row => {
    id = app.matches.ids[row]
    name = app.finder.catalog.systems.at(id).name

    // All of a whole name matches, whichever case it was typed in.
    var parts = if id == app.matches.named {
      highlight(name, fuzzy.query(name))
    } else {
      highlight(name, query)
    }

    if app.finder.chosen.has(id) { parts.push(tui.Run { text: " (in the set)" }) }

    is_selected = row == app.selected_match
    ui.column(style: styles.list_row(is_selected, has_focus), () => {
      ui.styled_text(parts, wraps: is_selected)
    })
  })
}

fn highlight(name: Str, query: fuzzy.Query) -> List<tui.Run> {
  // A character takes the style of its first byte.
  offsets = query.match_offsets(name)
  ranges = offsets.map(start => tui.StyledRange { start, end: start + 1, style: styles.matched })
  tui.styled_runs(name, ranges)
}

fn windows_panel(edit app: App) {
  // Each row is drawn from the finder's own windows, and is told whether its own is overtaken.
  claim before window_row(windows, row, is_overtaken, _) {
    windows == old app.finder.windows and overtaken.marks(old app.finder).get(row) == is_overtaken
  }

  ui.panel("Shared windows", width: :fill, height: :fill, () => ui.with_size((width, _) => {
    if app.finder.chosen.is_empty() { return hint("Add a system to see its windows.") }
    if app.finder.windows.is_empty() {
      if app.finder.period is not none and app.finder.has_plain_windows() {
        return hint("No window lasts through the clock changes. Ctrl-T shows the plain ones.")
      }

      return hint("No minute is allowed by every system. Tab to the set, and remove one.")
    }

    has_focus = ui.has_focus("windows")
    marks = overtaken.marks(app.finder)
    selected = ui.list("windows", app.finder.windows.size, app.selected_window, row => {
      ui.column(style: styles.list_row(row == app.selected_window, has_focus), () => {
        window_row(app.finder.windows, row, marks[row], is_on_one_line: width >= window_row_columns)
      })
    })

    app.select_window(selected)
    if ui.is_pressed(:enter, help: "copy local times") { send_copy(edit app) }
  }))
}

// The width of "Mon 00:01-Fri 04:20 100h 19m! longest", and the list's scrollbar.
const window_row_columns = 38

fn window_row(windows: [Span], row: Size, is_overtaken: Bool, is_on_one_line: Bool) {
  require row < windows.size

  // The row shows its own window, and has each mark exactly if that is due.
  claim ui.label(content: hours.format_span(windows[row])) called
  claim (longest_mark called) == is_first_longest(windows, row)
  claim (overtaken_mark called) == is_overtaken

  window = windows[row]
  times = hours.format_span(window)
  if not is_on_one_line { ui.label(times) }
  ui.row(() => {
    if is_on_one_line { ui.label(times, width: :fixed(20)) }
    ui.label(hours.format_length(window.length), align: :right, width: :fixed(8))
    if is_overtaken { overtaken_mark() } else { ui.label(" ") }
    if row == runs.find_longest(windows) { longest_mark() }
  })
}

fn overtaken_mark() { ui.label("!", style: styles.overtaken) }

fn longest_mark() { ui.label(" longest", style: styles.longest) }

fn send_copy(edit app: App) {
  // The clipboard is sent the window that's selected now, for the set and the time as they are now.
  claim ScreenIo.write.calls.size == 1
  claim before ScreenIo.write(command) {
    last Clock.now returned now
      and command == tui.copy_to_clipboard(
        report.local_times(
          old app.finder,
          old app.selected_window,
          if old app.is_live { now } else { none },
        )
      )
  }

  app.copy_selected(Clock.now())
  ScreenIo.write(tui.copy_to_clipboard(app.copied))
}

fn dialog(edit app: App, open: Dialog) {
  (name, title) = match open {
    :local_times => ("copy", "Local times")
    :no_lasting_view(_) => ("refusal", "No lasting view")
  }

  ui.dialog(name, title, width: :fill, gap: 1, () => {
    match open {
      :local_times => copied_text(app)
      :no_lasting_view(reason) => ui.text(reason)
    }

    if ui.is_pressed(:escape, help: "close") or ui.is_pressed(:enter) { app.open_dialog = none }
    if open is :local_times { switch_key(edit app) }
    quit_key()
    ui.key_help()
  })
}

// A terminal doesn't say whether it took the text, so the operator also gets to see it.
fn copied_text(app: App) {
  hint("Sent to the terminal's clipboard. This is also printed when you quit.")
  text = app.copied.trim_end()
  if app.finder.period is none { ui.text(text) } else { scrolling_text(text) }
}

// A lasting copy can have thousands of lines, and a list only lays out those in sight.
fn scrolling_text(text: Str) {
  lines = text.lines()
  ui.scroll_list("lines", lines.size, height: :fit, row => ui.text(lines[row]))
}
