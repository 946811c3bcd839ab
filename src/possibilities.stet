// What remains possible in a world: when its events can be, how far apart, and in which order.
part of world

// The day of a numbered event, which may be the epoch.
pub spec fn World.day_in(self, timeline: Timeline, event: Int) -> Int {
  if epoch < event < @catalog.event_names.size {
    timeline.day(@catalog.event_names[event])
  } else {
    0
  }
}

// For each event, how many days after `source` it can be.
pub fn World.gaps_from(self, source: Size) -> List<Gap> {
  require source < @catalog.event_names.size
  claim result.size == @catalog.event_names.size
  claim every timeline: Timeline {
    if timeline.fits(@entries) {
      every event, gap in result {
        allows(gap, @day_in(timeline, event) - @day_in(timeline, source))
      }
    }
  } by {
    meets_the_limits(self, timeline)
  }

  claim every event, gap in result {
    every days: Int {
      if allows(gap, days) {
        any timeline: Timeline {
          timeline.fits(@entries) and @day_in(timeline, event) - @day_in(timeline, source) == days
        }
      }
    }
  } by {
    can_happen(self, source, event, days)
  }

  @network.gaps_from(source)
}

pub fn World.when(self, event: Str) -> Gap {
  claim if succeeds { are_the_dates_of(@entries, event, result) }

  @dates()[@catalog.event(event)]
}

// The dates of every event, by its number.
pub fn World.dates(self) -> List<Gap> {
  claim result.size == @catalog.event_names.size
  claim every event, name in @catalog.event_names {
    event == epoch or are_the_dates_of(@entries, name, result[event])
  }

  @gaps_from(epoch)
}

// How many days the second event can be after the first, and their order if it's certain.
pub fn World.compare(self, first: Str, second: Str) -> (Gap, Order?) {
  claim if succeeds { is_the_gap_between(@entries, first, second, result.0) }
  claim every order: Order {
    if succeeds {
      result.0.allows_order(order) == can_be_in_order(@entries, first, second, order)
    }
  }

  // An order is certain exactly when no other is possible.
  claim every order: Order {
    if succeeds {
      (result.1 == order) == every other: Order {
        other == order or not can_be_in_order(@entries, first, second, other)
      }
    }
  }

  gap = @gaps_from(@catalog.event(first))[@catalog.event(second)]
  proof has_its_orders(@entries, first, second, gap)
  (gap, gap.certain_order())
}
