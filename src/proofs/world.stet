// Ties timelines to numbered days, so that what's proved of limits holds of statements.
part of world

// Each limit follows from the statement that's given as its source.
spec fn Catalog.traces(self, entries: [Entry], all: [Limit], sources: [Source]) -> Bool {
  sources.size == all.size
    and every source in sources { source.is_in(entries) }
    and every timeline: Timeline {
      every other: Assignment {
        if @matches(other.days, timeline) {
          every at, limit in all {
            if sources[at].is_true(entries, timeline) { holds(limit, other.days) }
          }
        }
      }
    }
}

// The limits demand all that the statement does.
spec fn Catalog.enforces(self, all: [Limit], story: Name, statement: Statement) -> Bool {
  every timeline: Timeline {
    every other: Assignment {
      if @matches(other.days, timeline) and satisfies(other.days, all) {
        timeline.bears_out(story, statement)
      }
    }
  }
}

spec fn Catalog.enforces_all(self, all: [Limit], entries: [Entry]) -> Bool {
  every entry in entries {
    every line in entry.story.lines { @enforces(all, entry.name, line.statement) }
  }
}

spec fn Catalog.days_in(self, timeline: Timeline) -> Assignment {
  Assignment { days: [0] + @event_names[1..].map(name => timeline.day(name)) }
}

spec fn Catalog.timeline_of(self, days: [Int]) -> Timeline {
  start = days.get(epoch) else 0
  Timeline { positions: @event_numbers, days: days.map(day => day - start), kinds: @kinds }
}

proof fn has_days(catalog: Catalog, entries: [Entry], timeline: Timeline) {
  require catalog.has_spans_of(entries), timeline.has_kinds_of(entries)
  claim catalog.matches(catalog.days_in(timeline).days, timeline)
}

proof fn has_a_timeline(catalog: Catalog, entries: [Entry], all: [Limit], other: Assignment) {
  require catalog.enforces_all(all, entries)
  require satisfies(other.days, all), other.days.size >= catalog.event_names.size
  claim catalog.matches(other.days, catalog.timeline_of(other.days))
  claim catalog.timeline_of(other.days).fits(entries)
}

proof fn blames_the_statements(
  catalog: Catalog,
  entries: [Entry],
  all: [Limit],
  sources: [Source],
  blamed: [Size],
  cited: [Source],
) {
  require catalog.has_spans_of(entries), catalog.traces(entries, all, sources)
  require contradict(all, blamed), every at in blamed { cited.has(sources[at]) }
  claim cannot_all_be_true(entries, cited)

  prove every timeline: Timeline {
    if timeline.has_kinds_of(entries) {
      any source in cited { not source.is_true(entries, timeline) }
    }
  } by {
    has_days(catalog, entries, timeline)
  }
}
