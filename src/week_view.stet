// The panel that shows the week as strips: the shared windows, and below them each system in the
// set.
import extra/term_ui as ui
import extra/tui { Style }
import ./allowance { allows_for_view, hours_for_view }
import ./app { App }
import ./finder { is_shared }
import ./hours
import ./report
import ./runs { is_first_longest }
import ./schedule { Schedule }
import ./strip { CellMinutes }
import ./styles
import ./week { Span, minutes_per_day, minutes_per_week }

const min_title_columns = 16
const max_title_columns = 40

// Every row has a title and then a strip, so that the strips line up.
data Layout { title_columns: Size, cell_minutes: CellMinutes }

fn Layout.fitting(width: Size) -> Layout {
  columns = width - 1  // The last column is for the set's scrollbar.
  cell_minutes = strip.cell_minutes_for(columns - min_title_columns)
  spare = columns - minutes_per_week / cell_minutes
  Layout { title_columns: spare.clamp(0, max_title_columns), cell_minutes }
}

pub fn show(edit app: App) {
  ui.panel(
    "Week in {report.own_zone(app.finder)}",
    height: :fill,
    () => ui.with_size((width, _) => {
      layout = Layout.fitting(width)
      layout.day_headings()
      window_strips(app, layout)
      ui.separator()
      member_strips(edit app, layout)
    }),
  )
}

// The longest window has a row of its own, so that it stands out without color too.
fn window_strips(app: App, layout: Layout) {
  // Each strip has just the minutes that its title promises.
  claim before Layout.strip_row(_, title, drawn, _, _, _) {
    finder = app.finder
    every minute in 0..minutes_per_week {
      drawn.allows(minute) == match title {
        "Shared" =>
          is_shared(finder.catalog.systems, finder.chosen, finder.clock, finder.period, minute)
        "Longest" => any at, window in finder.windows {
          is_first_longest(finder.windows, at) and window.covers(minute)
        }
        "Selected" =>
          finder.windows.get(app.selected_window) is some(window) and window.covers(minute)
        else => false
      }
    }
  }

  windows = app.finder.windows
  layout.strip_row("Shared", Schedule.of(windows), styles.shared)

  longest = runs.find_longest(windows).map(position => windows[position])
  layout.strip_row("Longest", schedule_of(longest), styles.longest)
  layout.strip_row("Selected", schedule_of(windows.get(app.selected_window)), styles.selected)
}

fn schedule_of(window: Span?) -> Schedule {
  if window is some(span) { Schedule.of([span]) } else { Schedule.of([]) }
}

fn member_strips(edit app: App, layout: Layout) {
  // Beside a system's name are its own hours on the operator's clock, or in the lasting view, those
  // that it allows throughout.
  claim before Layout.strip_row(_, title, drawn, _, _, _) {
    finder = old app.finder
    any id in finder.chosen {
      system = finder.catalog.systems.at(id)
      title == system.name and every minute in 0..minutes_per_week {
        drawn.allows(minute) == allows_for_view(finder.period, system, finder.clock, minute)
      }
    }
  }

  if app.finder.chosen.is_empty() { return ui.label("The set is empty.", style: styles.muted) }

  has_focus = ui.has_focus("set")
  app.selected_member = ui.list("set", app.finder.chosen.size, app.selected_member, position => {
    system = app.finder.member(position)
    is_selected = position == app.selected_member
    layout.strip_row(
      system.name,
      hours_for_view(app.finder.period, app.finder.clock, system),
      styles.member,
      title_style: styles.list_row(is_selected, has_focus),
      shows_whole_title: is_selected,
    )
  })

  if ui.is_pressed(:delete, help: "remove") or ui.is_pressed(:backspace) { app.remove_selected() }
}

fn Layout.day_headings(self) {
  day_columns = minutes_per_day / @cell_minutes
  ui.row(() => {
    ui.label(
      "█ = {hours.format_length(@cell_minutes)}, ▒ less",
      style: styles.muted,
      width: :fixed(@title_columns),
    )
    for day in hours.day_names {
      ui.label(
        day.first_bytes(day_columns),
        style: Style { bold: true },
        width: :fixed(day_columns),
      )
    }
  })
}

fn Layout.strip_row(
  self,
  title: Str,
  allowed: Schedule,
  style: Style,
  title_style: Style = Style {},
  shows_whole_title: Bool = false,
) {
  claim before draw_strip(_, drawn, cell_minutes, _) {
    identical(drawn, allowed) and cell_minutes == @cell_minutes
  }

  short_title = tui.truncate(title, max(@title_columns - 1, 0))
  is_title_above = shows_whole_title and short_title != title
  if is_title_above { ui.text(title, style: title_style) }

  ui.row(height: :fixed(1), () => {
    ui.label(
      if is_title_above { "" } else { short_title },
      style: title_style,
      width: :fixed(@title_columns),
    )
    ui.canvas((edit frame) => draw_strip(edit frame, allowed, @cell_minutes, style))
  })
}

fn draw_strip(edit frame: tui.Frame, allowed: Schedule, cell_minutes: CellMinutes, style: Style) {
  // A cell is solid exactly if all of its minutes are allowed, and shaded if only some are.
  claim before tui.Frame.put(_, cell, _, glyph, _) {
    (first, end) = (cell * cell_minutes, (cell + 1) * cell_minutes)
    0 <= first
      and end <= minutes_per_week
      and (glyph == "█") == every minute in first..end { allowed.allows(minute) }
      and (glyph == "█" or glyph == "▒") == any minute in first..end { allowed.allows(minute) }
  }

  for cell in 0..minutes_per_week / cell_minutes {
    first = cell * cell_minutes
    match strip.fill(allowed, first, cell_minutes) {
      :full => frame.put(cell, 0, "█", style)
      :part => frame.put(cell, 0, "▒", style)
      :empty if first % minutes_per_day == 0 => frame.put(cell, 0, "┊", styles.muted)
      :empty => frame.put(cell, 0, "·", styles.muted)
    }
  }
}
