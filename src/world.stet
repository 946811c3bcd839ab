// Puts stories together: it numbers their events, reduces their statements to limits, and solves
// those.
part catalog, possibilities, proofs/world

import ./gaps { Gap, Order, allows }
import ./limits { Assignment, Limit, contradict, holds, satisfies }
import ./names { Kind, Name }
import ./network { Network, can_be_apart, distance }
import ./refusal { Refusal }
import ./statements { Statement }
import ./stories { Line, Story }
import ./timelines {
  Timeline, are_the_dates_of, can_all_be_true, can_be_in_order, declares, is_the_gap_between,
}

// Event 0 is the calendar's epoch, so a date is just a gap from that.
pub const epoch = 0

// A story, and a guess at the days of the events that it declares, in order. A new draft has no
// guess.
pub data Entry { name: Name, story: Story, days: List<Int> = [] }

// Where a limit came from, as the positions of an entry and of one of its lines.
data Source { entry: Size, line: Size }

spec fn Source.is_in(self, entries: [Entry]) -> Bool {
  @entry < entries.size and @line < entries[@entry].story.lines.size
}

spec fn Source.is_true(self, entries: [Entry], timeline: Timeline) -> Bool {
  @is_in(entries)
    and timeline.bears_out(entries[@entry].name, entries[@entry].story.lines[@line].statement)
}

// Returns the limits that the stories demand, and the source of each.
fn Catalog.lay_out(self, entries: [Entry]) -> (List<Limit>, List<Source>) {
  proved require @has_spans_of(entries)
  claim if succeeds {
    @traces(entries, result.0, result.1) and @enforces_all(result.0, entries)
  }

  var all = List<Limit>(), sources = List<Source>()
  for at, entry in entries {
    invariant @traces(entries, all, sources) and @enforces_all(all, entries[..at])

    for line_at, line in entry.story.lines {
      invariant @traces(entries, all, sources) and @enforces_all(all, entries[..at])
      invariant every done in entry.story.lines[..line_at] {
        @enforces(all, entry.name, done.statement)
      }

      all.append(@limits_of(entry.name, line.statement))
      sources.grow_to(all.size, Source { entry: at, line: line_at })
    }
  }

  (all, sources)
}

// A day for each event, for the solver to start from.
fn Catalog.guess(self, entries: [Entry]) -> List<Int> {
  claim result.size == @event_names.size

  var days = List.filled(@event_names.size, 0)
  for at, entry in entries {
    for offset, day in entry.days { days[@story_starts[at] + offset] = day }
  }

  days
}

// Stories that don't contradict each other.
pub type World {
  pub readonly entries: List<Entry>,
  pub readonly catalog: Catalog,
  pub readonly network: Network,
  sources: List<Source>,
}
  claim @network.days.size == @catalog.event_names.size and @catalog.has_spans_of(@entries)
  claim can_all_be_true(@entries)
  // The limits say just what the statements do.
  claim @catalog.traces(@entries, @network.limits, @sources)
  claim @catalog.enforces_all(@network.limits, @entries)

pub fn World.of(take entries: List<Entry>) -> World {
  claim if succeeds {
    identical(result.entries, old entries) and can_all_be_true(old entries)
  }

  // Each citation quotes one of the stories' lines, and those lines can't all be true.
  claim if fails :contradiction(citations) {
    any cited: List<Source> {
      citations.size == cited.size
        and every at, source in cited { source.is_quoted(old entries, citations[at]) }
        and cannot_all_be_true(old entries, cited)
    }
  }

  catalog = Catalog.of(entries)
  (all, sources) = catalog.lay_out(entries)
  spec laid_out = all
  solved = network.solve(all, catalog.guess(entries)) catch found {
    spec blamed = found.cited
    var cited = found.cited.sorted().map(at => sources[at])
    cited.dedup()
    proof blames_the_statements(catalog, entries, laid_out, sources, blamed, cited)
    fail Refusal.contradiction(cited.map(source => source.citation(entries)))
  }

  proof has_a_timeline(catalog, entries, solved.limits, Assignment { days: solved.days })
  World { entries, catalog, network: solved, sources }
}

spec fn Source.is_quoted(self, entries: [Entry], text: Str) -> Bool {
  if not @is_in(entries) { return false }
  (story, line) = (entries[@entry].name, entries[@entry].story.lines[@line])
  text == "{story}#{line.number} {line.text}"
}

// A refusal needn't cite a declaration just for saying that a name is a period or a character.
spec fn cannot_all_be_true(entries: [Entry], cited: [Source]) -> Bool {
  every timeline: Timeline {
    if timeline.has_kinds_of(entries) {
      any source in cited { not source.is_true(entries, timeline) }
    }
  }
}

// One possible day for each event that the story at this position declares.
pub fn World.days_of(self, entry: Size) -> List<Int> {
  @catalog.declared_by(entry).map(event => @network.days[event] - @network.days[epoch])
}

// How many of the network's limits come from the stories before this position.
pub fn World.limits_before(self, entry: Size) -> Size {
  @sources.partition_point(source => source.entry < entry)
}

// The limits that come from the story at this position.
pub fn World.limits_of(self, entry: Size) -> [Limit] {
  @network.limits[@limits_before(entry)..@limits_before(entry + 1)]
}

// The events that the story at this position declares or mentions, in rising order.
pub fn World.events_of(self, entry: Size) -> List<Size> {
  var events = @catalog.declared_by(entry)
  for limit in @limits_of(entry) { events.extend([limit.from, limit.to]) }

  events.retain(event => event != epoch)
  events.sort()
  events.dedup()
  events
}

fn Source.citation(self, entries: [Entry]) -> Text {
  claim @is_quoted(entries, result)

  entry = entries[@entry]
  entry.story.lines[@line].citation(entry.name)
}
