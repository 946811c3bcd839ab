// Puts stories together: it numbers their events, reduces their statements to limits, and solves
// those.
import ./gaps { Gap, allows }
import ./limits { Assignment, Limit, satisfies }
import ./names { Kind, Name }
import ./network { Network }
import ./refusal { Refusal }
import ./statements { Statement }
import ./stories { Story }

// Event 0 is the calendar's epoch, so a date is just a gap from that.
pub const epoch = 0

// A story, and a guess at the days of the events that it declares, in order. A draft has no guess.
pub data Entry { name: Name, story: Story, days: List<Int> = [] }

// A period or a character, and the numbers of its two events.
pub data Span { kind: Kind, first: Size, last: Size }

// What the stories declare, by full name.
pub type Catalog {
  pub readonly event_names: List<Text> = ["epoch"],
  pub readonly spans: Map<Text, Span> = Map(),
  event_numbers: Map<Text, Size> = Map(),
  story_starts: List<Size> = [],  // The number of each story's first event.
}

pub fn Catalog.event(self, name: Str) -> Size {
  @event_numbers.get(name) else fail Refusal.no_event(name)
}

fn Catalog.span(self, name: Str) -> Span { @spans.get(name) else fail Refusal.no_span(name) }

// The events that the story at this position declares.
pub fn Catalog.declared_by(self, entry: Size) -> List<Size> {
  first = @story_starts[entry]
  end = @story_starts.get(entry + 1) else @event_names.size
  List.filled_by(end - first, at => first + at)
}

fn Catalog.declare(edit self, kind: Kind, name: Str) {
  if @event_numbers.has(name) or @spans.has(name) { fail Refusal.declared_twice(name) }
  first = @add_event("{name}{kind.first_suffix}")
  if kind is :event { return }
  @spans[name] = Span { kind, first, last: @add_event("{name}{kind.last_suffix}") }
}

fn Catalog.add_event(edit self, name: Str) -> Size {
  number = @event_names.size
  @event_names.push(name)
  @event_numbers[name] = number
  number
}

const no_earlier: Gap = Gap { least: 0, most: none }

// What a statement of the given story demands.
fn Catalog.limits_of(self, story: Name, statement: Statement) -> List<Limit> {
  match statement {
    :declare(:event, _) => []
    :declare(_, name) => {
      span = @span("{story}/{name}")
      keep_apart(span.first, span.last, no_earlier)
    }
    :dated(event, gap) => keep_apart(epoch, @event(event), gap)
    :apart(earlier, later, gap) => keep_apart(@event(earlier), @event(later), gap)
    :during(event, name) => {
      (inside, span) = (@event(event), @span(name))
      keep_apart(span.first, inside, no_earlier) + keep_apart(inside, span.last, no_earlier)
    }
  }
}

fn keep_apart(earlier: Size, later: Size, gap: Gap) -> List<Limit> {
  // The limits are met exactly when the two events' days are as far apart as the gap allows.
  claim every other: Assignment {
    days = other.days
    if earlier < days.size and later < days.size {
      satisfies(days, result) == allows(gap, days[later] - days[earlier])
    }
  }

  var made = List<Limit>()
  if gap.least is some(least) { made.push(Limit { from: later, to: earlier, most: -least }) }
  if gap.most is some(most) { made.push(Limit { from: earlier, to: later, most }) }
  made
}

// Where a limit came from, as the positions of an entry and of one of its lines.
data Source { entry: Size, line: Size }

// Stories as limits, which haven't been solved yet. `guess` has a day for each event.
data Layout { catalog: Catalog, guess: List<Int>, limits: List<Limit>, sources: List<Source> }

fn lay_out(entries: [Entry]) -> Layout {
  var catalog = Catalog {}, guess: List<Int> = [0]
  for entry in entries {
    catalog.story_starts.push(catalog.event_names.size)
    for line in entry.story.lines {
      if line.statement is :declare(kind, name) { catalog.declare(kind, "{entry.name}/{name}") }
    }

    guess.extend(entry.days)
    guess.grow_to(catalog.event_names.size, 0)
  }

  var all = List<Limit>(), sources = List<Source>()
  for at, entry in entries {
    for line_at, line in entry.story.lines {
      all.append(catalog.limits_of(entry.name, line.statement))
      sources.grow_to(all.size, Source { entry: at, line: line_at })
    }
  }

  Layout { catalog, guess, limits: all, sources }
}

// Stories that don't contradict each other.
pub type World {
  pub readonly entries: List<Entry>,
  pub readonly catalog: Catalog,
  pub readonly network: Network,
  sources: List<Source>,
}

pub fn World.of(take entries: List<Entry>) -> World {
  Layout { catalog, guess, limits: all, sources } = lay_out(entries)
  solved = network.solve(all, guess) catch found {
    var cited = found.cited.sorted().map(at => sources[at])
    cited.dedup()
    fail Refusal.contradiction(cited.map(source => citation(entries[source.entry], source.line)))
  }

  World { entries, catalog, network: solved, sources }
}

// One possible day for each event that the story at this position declares.
pub fn World.days_of(self, entry: Size) -> List<Int> {
  @catalog.declared_by(entry).map(event => @network.days[event] - @network.days[epoch])
}

// How many of the network's limits come from the stories before this position.
pub fn World.limits_before(self, entry: Size) -> Size {
  @sources.partition_point(source => source.entry < entry)
}

// The events that the story at this position declares or mentions, in rising order.
pub fn World.events_of(self, entry: Size) -> List<Size> {
  var events = @catalog.declared_by(entry)
  for limit in @network.limits[@limits_before(entry)..@limits_before(entry + 1)] {
    events.extend([limit.from, limit.to])
  }

  events.retain(event => event != epoch)
  events.sort()
  events.dedup()
  events
}

fn citation(entry: Entry, line: Size) -> Text { entry.story.lines[line].citation(entry.name) }
