// Ties timelines to numbered days, so that what's proved of limits holds of statements.
part of world

// Each limit follows from the statement that's given as its source.
spec fn Catalog.traces(self, entries: [Entry], all: [Limit], sources: [Source]) -> Bool {
  sources.size == all.size
    and every source in sources { source.is_in(entries) }
    and every timeline: Timeline {
      every other: Assignment {
        if @matches(other.days, timeline) {
          every at, limit in all {
            if sources[at].is_true(entries, timeline) { holds(limit, other.days) }
          }
        }
      }
    }
}

// The limits demand all that the statement does.
spec fn Catalog.enforces(self, all: [Limit], story: Name, statement: Statement) -> Bool {
  every timeline: Timeline {
    every other: Assignment {
      if @matches(other.days, timeline) and satisfies(other.days, all) {
        timeline.bears_out(story, statement)
      }
    }
  }
}

spec fn Catalog.enforces_all(self, all: [Limit], entries: [Entry]) -> Bool {
  every entry in entries {
    every line in entry.story.lines { @enforces(all, entry.name, line.statement) }
  }
}

spec fn Catalog.days_in(self, timeline: Timeline) -> Assignment {
  Assignment { days: [0] + @event_names[1..].map(name => timeline.day(name)) }
}

spec fn Catalog.timeline_of(self, days: [Int]) -> Timeline {
  start = days.get(epoch) else 0
  Timeline { positions: @event_numbers, days: days.map(day => day - start), kinds: @kinds }
}

proof fn has_days(catalog: Catalog, entries: [Entry], timeline: Timeline) {
  require catalog.has_spans_of(entries), timeline.has_kinds_of(entries)
  claim catalog.matches(catalog.days_in(timeline).days, timeline)
}

proof fn has_a_timeline(catalog: Catalog, entries: [Entry], all: [Limit], other: Assignment) {
  require catalog.enforces_all(all, entries)
  require satisfies(other.days, all), other.days.size >= catalog.event_names.size
  claim catalog.matches(other.days, catalog.timeline_of(other.days))
  claim catalog.timeline_of(other.days).fits(entries)
}

proof fn blames_the_statements(
  catalog: Catalog,
  entries: [Entry],
  all: [Limit],
  sources: [Source],
  blamed: [Size],
  cited: [Source],
) {
  require catalog.has_spans_of(entries), catalog.traces(entries, all, sources)
  require contradict(all, blamed), every at in blamed { cited.has(sources[at]) }
  claim cannot_all_be_true(entries, cited)

  prove every timeline: Timeline {
    if timeline.has_kinds_of(entries) {
      any source in cited { not source.is_true(entries, timeline) }
    }
  } by {
    has_days(catalog, entries, timeline)
  }
}

proof fn meets_the_limits(combined: World, timeline: Timeline) {
  require timeline.fits(combined.entries)

  spec days = combined.catalog.days_in(timeline).days
  claim satisfies(days, combined.network.limits) and days.size == combined.catalog.event_names.size
  claim every event, day in days { day == combined.day_in(timeline, event) }

  has_days(combined.catalog, combined.entries, timeline)
}

proof fn can_happen(combined: World, first: Int, second: Int, days: Int) {
  require 0 <= first < combined.network.days.size, 0 <= second < combined.network.days.size
  require can_be_apart(combined.network.limits, combined.network.days.size, first, second, days)
  claim any timeline: Timeline {
    timeline.fits(combined.entries)
      and combined.day_in(timeline, second) - combined.day_in(timeline, first) == days
  }

  // Whichever assignment has that distance can be read as a timeline.
  prove every other: Assignment {
    if other.days.size == combined.network.days.size
        and satisfies(other.days, combined.network.limits) {
      timeline = combined.catalog.timeline_of(other.days)
      timeline.fits(combined.entries)
        and combined.day_in(timeline, second) - combined.day_in(timeline, first)
          == distance(other.days, first, second, :forward)
    }
  } by {
    has_a_timeline(combined.catalog, combined.entries, combined.network.limits, other)
  }
}

proof fn has_its_orders(entries: [Entry], first: Str, second: Str, gap: Gap) {
  require can_all_be_true(entries), is_the_gap_between(entries, first, second, gap)
  claim gap.allows_order(:before) == can_be_in_order(entries, first, second, :before)
  claim gap.allows_order(:same_day) == can_be_in_order(entries, first, second, :same_day)
  claim gap.allows_order(:after) == can_be_in_order(entries, first, second, :after)

  // For each order, a distance at which to look for a timeline that has it.
  prove if gap.allows_order(:before) { allows(gap, max(gap.least else 1, 1)) }
  prove if gap.allows_order(:same_day) { allows(gap, 0) }
  prove if gap.allows_order(:after) { allows(gap, min(gap.most else -1, -1)) }
}
