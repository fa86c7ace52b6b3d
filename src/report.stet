// Puts what the finder has found into words.
import unicode
import ./finder { Finder }
import ./hours

const overtaken_warning =
  "Warning: the clocks change before this window next ends. Check its times."

// Returns the text that's copied out: one window on the operator's clock, and then on each
// system's.
pub fn local_times(finder: Finder, window: Size) -> Text {
  // The table has a row for each system, with this window on that system's clock beside its name.
  claim before unicode.format_table(table_rows, _) {
    table_rows.size == finder.chosen.size and every position, id in finder.chosen {
      table_rows[position].get(0) == hours.format_span(finder.local_window(window, position))
        and table_rows[position].get(1) == finder.catalog.systems.at(id).name
    }
  }

  // The "Valid" line has the warning under it if the window is overtaken, and a blank line if not.
  claim if finder.overtaken()[window] {
    result.contains("\n{validity(finder)}\n{overtaken_warning}\n\n")
  } else {
    result.contains("\n{validity(finder)}\n\n")
  }

  span = finder.windows[window]
  rows: List<List<Text>> = List.filled_by(finder.chosen.size, position => {
    system = finder.member(position)
    [hours.format_span(finder.local_window(window, position)), system.name, system.clock.label()]
  })

  warning = if finder.overtaken()[window] { "\n{overtaken_warning}" } else { "" }
  """
    Weekly window of {hours.format_length(span.length)}: {hours.format_span(span)} ({finder.clock.label()})
    {validity(finder)}{warning}

    {unicode.format_table(rows, [])}
    """
}

// Says from when to when the windows hold, on the operator's clock.
pub fn validity(finder: Finder) -> Text {
  since = finder.clock.format(finder.clock.read_at)
  (change, zone_name) =
    finder.next_clock_change() else return "Valid from {since} (no clock change is due)"
  "Valid {since} to {finder.clock.format(change)} (clocks change: {zone_name})"
}
