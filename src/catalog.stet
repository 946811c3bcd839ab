// Numbers the events that stories declare, and turns one statement into limits between them.
part of world

// A period or a character, and the numbers of its two events.
pub data Span { kind: Kind, first: Size, last: Size }

// What the stories declare, by full name.
pub type Catalog {
  pub readonly event_names: List<Text> = ["epoch"],
  pub readonly spans: Map<Text, Span> = Map(),
  event_numbers: Map<Text, Size> = Map(),
  story_starts: List<Size> = [],  // The number of each story's first event.
  kinds: ProofOnly<SpecMap<Text, Kind>> = proof_only(SpecMap<Text, Kind>()),
}
  // Each event has a number of its own, and none has the epoch's.
  claim @event_names.size > epoch
  claim every name, number in @event_numbers {
    epoch < number < @event_names.size and @event_names[number] == name
  }
  claim every number in epoch + 1..@event_names.size {
    @event_numbers.get(@event_names[number]) == number
  }
  // A span has the numbers of its own two events.
  claim every name, span in @spans {
    @kinds.get(name) == span.kind
      and @event_numbers.get(name + span.kind.first_suffix) == span.first
      and @event_numbers.get(name + span.kind.last_suffix) == span.last
  }

// The numbered days tell the same history as the timeline.
pub spec fn Catalog.matches(self, days: [Int], timeline: Timeline) -> Bool {
  days.size >= @event_names.size
    and every name, number in @event_numbers { timeline.day(name) == days[number] - days[epoch] }
    and every name, span in @spans { timeline.kinds.get(name) == span.kind }
}

// It has just the periods and characters that the stories declare.
pub spec fn Catalog.has_spans_of(self, entries: [Entry]) -> Bool {
  every name, span in @spans {
    span.kind is not :event and declares(entries, name, span.kind)
  }
    and every entry in entries {
      every line in entry.story.lines { @has_declared(entry.name, line.statement) }
    }
}

spec fn Catalog.has_declared(self, story: Name, statement: Statement) -> Bool {
  if statement is :declare(kind, name) and kind is not :event {
    @spans.get("{story}/{name}") is some(span) and span.kind == kind
  }
}

fn Catalog.of(entries: [Entry]) -> Catalog {
  claim if succeeds { result.has_spans_of(entries) }

  var catalog = Catalog {}
  for at, entry in entries {
    invariant every name, span in catalog.spans {
      span.kind is not :event and declares(entries, name, span.kind)
    }

    invariant every done in entries[..at] {
      every line in done.story.lines { catalog.has_declared(done.name, line.statement) }
    }

    catalog.story_starts.push(catalog.event_names.size)
    for line_at, line in entry.story.lines {
      invariant every done in entries[..at] {
        every line in done.story.lines { catalog.has_declared(done.name, line.statement) }
      }

      invariant every done in entry.story.lines[..line_at] {
        catalog.has_declared(entry.name, done.statement)
      }

      if line.statement is :declare(kind, name) { catalog.declare(kind, "{entry.name}/{name}") }
    }
  }

  catalog
}

pub fn Catalog.event(self, name: Str) -> Size {
  @event_numbers.get(name) else fail Refusal.no_event(name)
}

fn Catalog.span(self, name: Str) -> Span { @spans.get(name) else fail Refusal.no_span(name) }

// The events that the story at this position declares.
pub fn Catalog.declared_by(self, entry: Size) -> List<Size> {
  first = @story_starts[entry]
  end = @story_starts.get(entry + 1) else @event_names.size
  List.filled_by(end - first, at => first + at)
}

fn Catalog.declare(edit self, kind: Kind, name: Str) {
  claim if succeeds and kind is not :event { @spans.get(name) is some(span) and span.kind == kind }
  claim every other, span in old @spans { @spans.get(other) == span }
  claim every other, span in @spans {
    (old @spans).get(other) == span or (other == name and span.kind == kind and kind is not :event)
  }

  if @event_numbers.has(name) or @spans.has(name) { fail Refusal.declared_twice(name) }
  first = @add_event("{name}{kind.first_suffix}")
  if kind is :event { return }
  @spans[name] = Span { kind, first, last: @add_event("{name}{kind.last_suffix}") }
  @kinds = proof_only(@kinds.with_entry(name, kind))
}

fn Catalog.add_event(edit self, name: Str) -> Size {
  number = @event_names.size
  @event_names.push(name)
  if @event_numbers.put(name, number) is not none { panic("a declared name has no dot in it") }
  number
}

const no_earlier: Gap = Gap { least: 0, most: none }

// What a statement of the given story demands.
fn Catalog.limits_of(self, story: Name, statement: Statement) -> List<Limit> {
  proved require @has_declared(story, statement)

  // The limits are met exactly when the statement is true.
  claim every timeline: Timeline {
    every other: Assignment {
      if succeeds and @matches(other.days, timeline) {
        satisfies(other.days, result) == timeline.bears_out(story, statement)
      }
    }
  }

  match statement {
    :declare(:event, _) => []
    :declare(_, name) => {
      span = @span("{story}/{name}")
      keep_apart(span.first, span.last, no_earlier)
    }
    :dated(event, gap) => keep_apart(epoch, @event(event), gap)
    :apart(earlier, later, gap) => keep_apart(@event(earlier), @event(later), gap)
    :during(event, name) => {
      (inside, span) = (@event(event), @span(name))
      keep_apart(span.first, inside, no_earlier) + keep_apart(inside, span.last, no_earlier)
    }
  }
}

fn keep_apart(earlier: Size, later: Size, gap: Gap) -> List<Limit> {
  // The limits are met exactly when the two events' days are as far apart as the gap allows.
  claim every other: Assignment {
    days = other.days
    if earlier < days.size and later < days.size {
      satisfies(days, result) == allows(gap, days[later] - days[earlier])
    }
  }

  var made = List<Limit>()
  if gap.least is some(least) { made.push(Limit { from: later, to: earlier, most: -least }) }
  if gap.most is some(most) { made.push(Limit { from: earlier, to: later, most }) }
  made
}
