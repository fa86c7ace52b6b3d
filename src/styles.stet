// The screen's colors and highlights.
import extra/term_ui as ui
import extra/tui { Style }

pub const shared = Style { color: :green }
pub const longest = Style { color: :yellow, bold: true }
pub const selected = Style { color: :cyan }
pub const member = Style { color: :blue }
pub const matched = Style { color: :cyan, bold: true, underline: true }
pub const warning = Style { color: :red, bold: true }
pub const overtaken = Style { color: :magenta, bold: true }
pub const muted = Style { dim: true }

// A list would draw all of its selected row in reverse, where a strip's full cells look empty. So
// the theme leaves that out, and each list puts `list_row` on its text alone.
pub const theme = ui.Theme { selection: Style {}, inactive_selection: Style {} }

pub fn list_row(is_selected: Bool, has_focus: Bool) -> Style {
  Style { reverse: is_selected and has_focus, bold: is_selected }
}
