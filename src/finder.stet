// The operator's set of systems, and the windows that they share.
import idmap { Id, IdMap }
import ./allowance { allows_for_view, hours_for_view }
import ./catalog { Catalog, System }
import ./clocks { ZoneClock }
import ./period { Period, Season, is_season_of }
import ./runs { are_apart }
import ./schedule { Schedule }
import ./week { Minute, Span, minutes_per_week, whole_week }

pub type Finder {
  // The screen copies its state at every key, so the catalog is shared.
  pub readonly catalog: Frozen<Catalog>,
  // The operator's clock, on which `windows` are read.
  pub readonly clock: ZoneClock,
  // The set, in the order in which it was added to.
  pub readonly chosen: List<Id<System>> = [],
  // The period that the windows last through, or none for plain windows, which take every clock as
  // it was read.
  pub readonly period: Period? = none,
  pub readonly windows: List<Span> = [],
}
  // Every system in the set is in the catalog, and is in the set once.
  claim every id in @chosen {
    @catalog.systems.has(id) and @chosen.count(each => each == id) == 1
  }
  // The windows have every minute that is shared, and no other.
  claim every minute in 0..minutes_per_week {
    (any window in @windows { window.covers(minute) })
      == is_shared(@catalog.systems, @chosen, @clock, @period, minute)
  }
  // No window touches or overlaps another, even across Sunday midnight.
  claim every later in 0..@windows.size {
    every earlier in 0..later { are_apart(@windows[earlier], @windows[later]) }
  }
  // The claims above are always about the hours and the clock that the finder began with.
  claim every method {
    identical(@catalog, old @catalog) and identical(@clock, old @clock)
  }

pub spec fn is_shared(
  systems: IdMap<System>,
  chosen: [Id<System>],
  clock: ZoneClock,
  period: Period?,
  minute: Int,
) -> Bool {
  chosen.size > 0 and every id in chosen {
    systems.has(id) and allows_for_view(period, systems.at(id), clock, minute)
  }
}

pub fn Finder.new(take catalog: Catalog, take clock: ZoneClock) -> Finder {
  claim identical(result.catalog.systems, (old catalog).systems)
    and identical(result.clock, old clock)
  claim result.chosen.is_empty() and result.period is none

  Finder { catalog: Frozen.of(catalog), clock }
}

// Returns the system at this position in the set.
pub fn Finder.member(self, position: Size) -> read System {
  require position < @chosen.size

  @catalog.systems.at(@chosen[position])
}

// Returns whether the set changed, which it doesn't if the system was in it already.
pub fn Finder.add(edit self, id: Id<System>) -> Bool {
  require @catalog.systems.has(id)
  claim result == not (old @chosen).has(id)
  claim @chosen == if (old @chosen).has(id) { old @chosen } else { old @chosen + [id] }

  if @chosen.has(id) { return false }
  @chosen.push(id)
  @windows = shared_windows(@catalog.systems, @chosen, @clock, @period)
  true
}

pub fn Finder.remove(edit self, position: Size) {
  require position < @chosen.size
  claim @chosen == (old @chosen)[..position] + (old @chosen)[position + 1..]

  // Removing a system never takes a minute away from those that are left.
  claim @chosen.is_empty() or every minute in 0..minutes_per_week {
    if any window in old @windows { window.covers(minute) } {
      any window in @windows { window.covers(minute) }
    }
  }

  _ = @chosen.remove(position)
  @windows = shared_windows(@catalog.systems, @chosen, @clock, @period)
}

// Switches to the windows that last through `period`, or with none, to the plain ones.
pub fn Finder.set_period(edit self, take period: Period?) {
  claim @period == old period and @chosen == old @chosen

  @period = period
  @windows = shared_windows(@catalog.systems, @chosen, @clock, @period)
}

pub fn Finder.has_plain_windows(self) -> Bool {
  not shared_windows(@catalog.systems, @chosen, @clock, none).is_empty()
}

// Returns one of the plain windows, as read on the clock of the system at this position in the set.
pub fn Finder.plain_local_window(self, window: Size, position: Size) -> Span {
  require @period is none and window < @windows.size and position < @chosen.size

  spec system = @catalog.systems.at(@chosen[position])

  // It's the same stretch of time.
  claim result.length == @windows[window].length
  claim (result.start - system.clock.offset).floor_mod(minutes_per_week)
    == (@windows[window].start - @clock.offset).floor_mod(minutes_per_week)

  // No team is told to take its system down outside the hours that it recorded.
  claim every minute in 0..minutes_per_week {
    if result.covers(minute) {
      any span in system.hours { span.covers(minute) }
    }
  }

  @windows[window].shifted(@member(position).clock.ahead_of(@clock))
}

pub fn Finder.member_clocks(self) -> List<ZoneClock> {
  @chosen.map(id => @catalog.systems.at(id).clock)
}

// The season is one of those of the period and the set, and shows every minute of this window.
pub spec fn has_whole_window(finder: Finder, season: Season, window: Int) -> Bool {
  finder.period is some(period)
    and is_season_of(period, season, finder.clock, finder.member_clocks())
    and finder.windows.get(window) is some(span)
    and season.coverage(span) is :whole
}

// Returns one of the lasting windows, as read in this season on the clock of the system at this
// position in the set.
pub fn Finder.lasting_local_window(self, season: Season, window: Size, position: Size) -> Span {
  require window < @windows.size and position < @chosen.size
  proved require has_whole_window(self, season, window)

  spec system = @catalog.systems.at(@chosen[position])

  // It's the same stretch of time, by the zones' own rules at any moment of the season.
  claim result.length == @windows[window].length
  claim every moment: Moment {
    if season.start <= moment < season.end {
      ahead = system.clock.rules.offset_at(moment).seconds - @clock.rules.offset_at(moment).seconds
      ((result.start - @windows[window].start) * 60 - ahead) % (minutes_per_week * 60) == 0
    }
  }

  // No team is told to take its system down outside the hours that it recorded.
  claim every minute in 0..minutes_per_week {
    if result.covers(minute) {
      any span in system.hours { span.covers(minute) }
    }
  }

  ahead = season.others[position].ahead_of(season.own)
  prove every minute in 0..minutes_per_week {
    if @windows[window].covers(minute) {
      allowance.allows_in_season(season, position, system, minute)
    }
  } by {
    if @period is some(period) {
      allowance.season_decides(period, season, @clock, @member_clocks(), position, system, minute)
    }
  }

  @windows[window].shifted(ahead)
}

// Plain windows hold only until one of the clocks that they were worked out from is changed.
// Returns when that first happens, and the name of its zone.
pub fn Finder.next_clock_change(self) -> (Moment, Text)? {
  // No clock in use changes any sooner.
  claim is_unchanged_before(@clock, result)
  claim every id in @chosen { is_unchanged_before(@catalog.systems.at(id).clock, result) }

  // The zone that's named is in use, and does change then.
  claim if result is some((moment, name)) {
    (@clock.next_change == moment and @clock.name == name) or any id in @chosen {
      clock = @catalog.systems.at(id).clock
      clock.next_change == moment and clock.name == name
    }
  }

  in_use = [@clock] + @member_clocks()
  in_use.filter_map(clock => (try clock.next_change, clock.name)).min_by(((moment, _)) => moment)
}

spec fn is_unchanged_before(clock: ZoneClock, first_change: (Moment, Text)?) -> Bool {
  if clock.next_change is some(change) { first_change is some((first, _)) and first <= change }
}

fn shared_windows(
  systems: IdMap<System>,
  chosen: [Id<System>],
  clock: ZoneClock,
  period: Period?,
) -> List<Span> {
  proved require every id in chosen { systems.has(id) }
  claim every minute in 0..minutes_per_week {
    (any window in result { window.covers(minute) })
      == is_shared(systems, chosen, clock, period, minute)
  }

  claim every later in 0..result.size {
    every earlier in 0..later { are_apart(result[earlier], result[later]) }
  }

  if chosen.is_empty() { return [] }

  var common = Schedule.of([whole_week])
  for done, id in chosen {
    invariant every minute in 0..minutes_per_week {
      common.allows(minute)
        == every each in chosen[..done] { allows_for_view(period, systems.at(each), clock, minute) }
    }

    common = common.intersection(hours_for_view(period, clock, systems.at(id)))
  }

  runs.find(common)
}
