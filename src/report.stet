// Puts what the finder has found into words.
import unicode
import ./clocks { format_offset }
import ./finder { Finder, has_whole_window }
import ./hours
import ./overtaken
import ./period { Period, Season }
import ./turn { Dates }
import ./week { Span, minutes_per_week }

const overtaken_warning =
  "Warning: the clocks change before this window next ends. Check its times."

const partial_warning = "Only part of the window falls here. Check its times."

// Returns the text that's copied out: one window on the operator's clock, and then on each
// system's. `now` is the time of the copy, or none if --on gave the day.
pub fn local_times(finder: Finder, window: Size, now: Moment?) -> Text {
  // Every table is of this set and this window.
  claim never uses unicode.format_table except [local_table]
  claim before local_table(given, shown, _) { identical(given, finder) and shown == window }

  // A plain "Valid" line has the warning under it if the window is overtaken, and a blank line if
  // not.
  claim if overtaken.marks(finder)[window] {
    result.contains("\n{validity(finder)}\n{overtaken_warning}\n\n")
  } else if finder.period is none {
    result.contains("\n{validity(finder)}\n\n")
  }

  // The dates only add to a plain copy, and are those of this window. `all week` has none.
  claim if finder.period is none {
    if finder.windows[window].length == minutes_per_week {
      result == plain_times(finder, window)
    } else {
      result == "{plain_times(finder, window)}\n{next_turn(finder, window, now)}"
    }
  }

  if finder.period is some(period) {
    lasting_times(finder, period, window)
  } else if finder.windows[window].length == minutes_per_week {
    plain_times(finder, window)  // It has no start, and so no next turn.
  } else {
    "{plain_times(finder, window)}\n{next_turn(finder, window, now)}"
  }
}

fn plain_times(finder: Finder, window: Size) -> Text {
  proved require finder.period is none

  warning = if overtaken.marks(finder)[window] { "\n{overtaken_warning}" } else { "" }
  """
    {heading(finder, finder.windows[window])}
    {validity(finder)}{warning}

    {local_table(finder, window, season: none)}
    """
}

fn next_turn(finder: Finder, window: Size, now: Moment?) -> Text {
  // The operator's dates come first, and each system's are beside its name.
  claim if turn.next(finder, window, now) returns found {
    result.starts_with("Next turn: {format_dates(found.own)} ({own_zone(finder)})\n")
      and every position, local in found.members {
        result.contains("\n{format_dates(local)}  {finder.member(position).name}\n")
      }
  }

  // A turn that's refused has only the reason.
  claim if turn.next(finder, window, now) fails turn.Problem(problem) {
    result == "No dates: {reason(problem)}\n"
  }

  dates = turn.next(finder, window, now) catch problem { return "No dates: {reason(problem)}\n" }
  var text = "Next turn: {format_dates(dates.own)} ({own_zone(finder)})\n"
  for position, local in dates.members {
    text.add("{format_dates(local)}  {finder.member(position).name}\n")
  }

  text
}

fn format_dates(dates: Dates) -> Text {
  (start, end) = (dates.start.text(), dates.end.text())
  (at_start, at_end) = dates.offsets else return "{start} to {end}"
  "{start} ({format_offset(at_start)}) to {end} ({format_offset(at_end)})"
}

// Returns all that follows "No dates:", with its full stop.
fn reason(problem: turn.Problem) -> Text {
  match problem {
    :own_clock_changes => "my own clock is changed before the next turn ends."
    :outside_hours(name) => "the clock change puts the next turn outside {name}'s hours."
    :fractional_offset(name) => "by then, {name}'s zone isn't a whole number of minutes from UTC."
    :outside_calendar => "the next turn isn't within the years 0000 to 9999."
    :already_begun => "that turn has already begun. Start the finder again for the next one."
  }
}

fn lasting_times(finder: Finder, period: Period, window: Size) -> Text {
  proved require finder.period == period

  span = finder.windows[window]
  var text = "{heading(finder, span)}\n{validity(finder)}\n"
  for season in period.seasons_or_panic(finder.clock, finder.member_clocks()) {
    match season.coverage(span) {
      :whole => {
        text.add("\n{season_heading(season)}\n{local_table(finder, window, season)}")
        for cut in period.cuts(season, span) { text.add("{cut_warning(season, cut)}\n") }
      }
      :part => text.add("\n{season_heading(season)}\n{partial_warning}\n")
      :nothing => {}
    }
  }

  text
}

fn season_heading(season: Season) -> Text {
  clock = season.own
  "From {clock.format(season.start)} to {clock.format(season.end)} ({clock.label()})"
}

fn cut_warning(season: Season, cut: Moment) -> Text {
  "Warning: a clock change cuts the turn at {season.own.format(cut)}. Check its times."
}

// Returns the table for one season of a lasting copy, or with none, that of a plain copy.
fn local_table(finder: Finder, window: Size, season: read Season?) -> Text {
  proved require if season is some(given) {
    has_whole_window(finder, given, window)
  } else {
    finder.period is none
  }

  // The table has a row for each system, with this window on that system's clock beside its name.
  claim before unicode.format_table(table_rows, _) {
    table_rows.size == finder.chosen.size and every position, id in finder.chosen {
      local = if season is some(given) {
        finder.lasting_local_window(given, window, position)
      } else {
        finder.plain_local_window(window, position)
      }

      table_rows[position].get(0) == hours.format_span(local)
        and table_rows[position].get(1) == finder.catalog.systems.at(id).name
    }
  }

  rows: List<List<Text>> = List.filled_by(finder.chosen.size, position => {
    system = finder.member(position)
    (local, label) = if season is some(given) {
      (finder.lasting_local_window(given, window, position), given.others[position].label())
    } else {
      (finder.plain_local_window(window, position), system.clock.label())
    }

    [hours.format_span(local), system.name, label]
  })

  unicode.format_table(rows, [])
}

fn heading(finder: Finder, window: Span) -> Text {
  length = hours.format_length(window.length)
  "Weekly window of {length}: {hours.format_span(window)} ({own_zone(finder)})"
}

// Names the clock that the windows are on. For lasting windows, it has no one offset.
pub fn own_zone(finder: Finder) -> Text {
  if finder.period is none { finder.clock.label() } else { finder.clock.name }
}

// Says from when to when the windows hold, on the operator's clock.
pub fn validity(finder: Finder) -> Text {
  since = finder.clock.format(finder.clock.read_at)
  if finder.period is some(period) {
    return "Valid {since} to the end of {period.last_day}, through every clock change"
  }

  (change, zone_name) =
    finder.next_clock_change() else return "Valid from {since} (no clock change is due)"
  "Valid {since} to {finder.clock.format(change)} (clocks change: {zone_name})"
}
