// The state of the interface, and what the operator can do to it.
import idmap { Id }
import unicode
import ./catalog { Matches, System }
import ./finder { Finder }
import ./period { Period }
import ./report
import ./runs { is_first_longest }

// The period that the lasting view covers, or the reason why there can't be such a view.
pub type LastingPeriod = usable(Period) | refused(reason: Text)

pub type Dialog = local_times | no_lasting_view(reason: Text)

pub type App {
  pub readonly finder: Finder,
  pub readonly lasting_period: LastingPeriod,
  // Whether the clocks were read at the real time, and not on a day that --on gave.
  pub readonly is_live: Bool,
  pub typed: Text = "",
  pub readonly matches: Matches = Matches {},
  // The highlighted row of each list, which is 0 if the list is empty.
  pub selected_match: Size = 0,
  pub selected_member: Size = 0,
  pub readonly selected_window: Size = 0,
  // The last window that was copied out, or empty if none has been.
  pub readonly copied: Text = "",
  pub open_dialog: Dialog? = none,
}
  // Each change to the set or of the view selects the longest window.
  claim every method {
    if (@finder.chosen != old @finder.chosen or @finder.period != old @finder.period)
        and not @finder.windows.is_empty() {
      is_first_longest(@finder.windows, @selected_window)
    }
  }
  claim every method { @is_live == old @is_live }

pub fn App.new(take finder: Finder, take lasting_period: LastingPeriod, is_live: Bool) -> App {
  var app = App { finder, lasting_period, is_live }
  app.search()
  app
}

// Call this whenever `typed` has changed.
pub fn App.search(edit self) {
  claim every id in @matches.ids {
    @finder.catalog.systems.has(id)
      and (not @finder.chosen.has(id) or @finder.catalog.named(@typed) == id)
  }

  // A system whose whole name is typed is the highlighted match, even if it's in the set.
  claim every at, system in @finder.catalog.systems.values {
    if unicode.name_key(system.name) == unicode.name_key(@typed) {
      @matches.ids.get(@selected_match) == @finder.catalog.systems.id_at(at)
    }
  }

  @matches = @finder.catalog.search(@typed, left_out: @finder.chosen)
  @selected_match = 0
}

// If nothing matches, the typed letters stay, to be corrected.
pub fn App.add_selected(edit self) {
  // The highlighted match is in the set afterwards, and nothing else has come or gone.
  claim every id: Id<System> {
    @finder.chosen.has(id)
      == ((old @finder.chosen).has(id) or (old @matches).ids.get(old @selected_match) == id)
  }

  if @matches.ids.is_empty() { return }
  if @finder.add(@matches.ids[@selected_match]) {
    @selected_member = @finder.chosen.size - 1
    @select_longest()
  }

  @typed.clear()
  @search()
}

pub fn App.remove_selected(edit self) {
  // The highlighted system has gone, and no other has.
  claim every id: Id<System> {
    @finder.chosen.has(id)
      == ((old @finder.chosen).has(id) and (old @finder.chosen).get(old @selected_member) != id)
  }

  if @finder.chosen.is_empty() { return }
  @finder.remove(@selected_member)
  if @selected_member == @finder.chosen.size and @selected_member > 0 { @selected_member -= 1 }
  @select_longest()
  @search()
}

// Goes from the plain view to the lasting one, or back.
pub fn App.switch_view(edit self) {
  claim if @lasting_period is :usable(period) {
    if old @finder.period is none { @finder.period == period } else { @finder.period is none }
  }

  // The set and the search are kept.
  claim @finder.chosen == old @finder.chosen and @typed == old @typed
  claim @matches == old @matches and @selected_match == old @selected_match

  match @lasting_period {
    :usable(period) => {
      @finder.set_period(if @finder.period is none { period } else { none })
      @select_longest()
      @open_dialog = none
    }
    :refused(reason) => @open_dialog = :no_lasting_view(reason)
  }
}

pub fn App.select_window(edit self, position: Size) { @selected_window = position }

pub fn App.copy_selected(edit self, now: Moment) {
  require @selected_window < @finder.windows.size

  // What was copied before has no say in this.
  claim @copied
    == report.local_times(old @finder, old @selected_window, if old @is_live { now } else { none })

  @copied = report.local_times(@finder, @selected_window, if @is_live { now } else { none })
  @open_dialog = :local_times
}

fn App.select_longest(edit self) { @selected_window = runs.find_longest(@finder.windows) else 0 }
