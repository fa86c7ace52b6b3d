// Which minutes of the week are allowed, as read on one clock.
import ./week { Minute, Span, minutes_per_week, wrap }

pub type Schedule { allowed: List<Bool> } where allowed.size == minutes_per_week

pub fn Schedule.allows(self, minute: Minute) -> Bool { @allowed[minute] }

// The first minute that isn't allowed, or none if the whole week is.
pub fn Schedule.first_gap(self) -> Minute? { @allowed.find(false) }

pub fn Schedule.total_minutes(self) -> Size {
  // The claims about totals all go through this, so they'd still hold if it counted wrongly.
  claim result == range_list(0, minutes_per_week).count(minute => @allows(minute))

  @allowed.count(is_allowed => is_allowed)
}

// The spans may overlap, and may come in any order.
pub fn Schedule.of(spans: [Span]) -> Schedule {
  claim every minute in 0..minutes_per_week {
    result.allows(minute) == any span in spans { span.covers(minute) }
  }

  var allowed = List.filled(minutes_per_week, false)
  for span in spans {
    for step in 0..span.length { allowed[wrap(span.start + step)] = true }
  }

  Schedule { allowed }
}

// Returns the same schedule, as read on a clock that is `ahead` minutes ahead.
pub fn Schedule.shifted(self, ahead: Minute) -> Schedule {
  claim every minute in 0..minutes_per_week {
    result.allows(minute) == @allows(wrap(minute - ahead))
  }

  // Converting between zones never gains or loses a minute.
  claim result.total_minutes() == @total_minutes()

  cut = minutes_per_week - ahead
  Schedule { allowed: @allowed[cut..] + @allowed[..cut] }
}

pub fn Schedule.intersection(self, other: Schedule) -> Schedule {
  claim every minute in 0..minutes_per_week {
    result.allows(minute) == (@allows(minute) and other.allows(minute))
  }

  Schedule {
    allowed: List.filled_by(minutes_per_week, minute => @allowed[minute] and other.allowed[minute]),
  }
}

// Keeps the minutes outside `span`, and those inside it that `other` allows too.
pub fn Schedule.intersection_within(self, span: Span, other: Schedule) -> Schedule {
  claim every minute in 0..minutes_per_week {
    result.allows(minute) == (@allows(minute) and (other.allows(minute) or not span.covers(minute)))
  }

  Schedule {
    allowed: List.filled_by(minutes_per_week, minute => {
      @allowed[minute] and (other.allowed[minute] or not span.covers(minute))
    }),
  }
}
