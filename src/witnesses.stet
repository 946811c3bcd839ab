// Checks the days that are saved with the accepted stories. It reads each statement for itself, and
// mustn't use the catalog, its limits or the solver, or one bug there would fool this check too.
import ./gaps { Gap, allows }
import ./names { Kind, Name }
import ./statements { Statement }
import ./timelines { Timeline, can_all_be_true, declares, declares_event, provide_for }
import ./world { Entry }

// Whether the days that come with the stories satisfy every statement, and all that those mention
// is declared.
pub fn fit_their_stories(entries: [Entry]) -> Bool {
  claim if result { can_all_be_true(entries) }
  claim if result {
    every entry in entries {
      every line in entry.story.lines { provide_for(entries, line.statement) }
    }
  }

  dating = Dating.of(entries) else return false
  fits = entries.all(entry => {
    entry.story.lines.all(line => dating.check(entry.name, line.statement) == true)
  })

  prove if fits { dating.timeline().fits(entries) }
  fits
}

// The kind of each name that's declared, and the day of each event.
data Dating {
  kinds: Map<Text, Kind> = Map(),
  positions: Map<Text, Size> = Map(),
  days: List<Int> = [],
}

spec fn Dating.timeline(self) -> Timeline {
  Timeline { positions: @positions, days: @days, kinds: SpecMap.of(@kinds) }
}

spec fn Dating.is_declared_by(self, entries: [Entry]) -> Bool {
  (every thing, kind in @kinds { declares(entries, thing, kind) })
    and every event, _ in @positions { declares_event(entries, event) }
}

// Returns none if a name is declared twice, or a story doesn't have one day for each event.
fn Dating.of(entries: [Entry]) -> Dating? {
  claim if result is some(dating) { dating.is_declared_by(entries) }

  var dating = Dating {}
  for entry in entries {
    invariant dating.is_declared_by(entries)

    for line in entry.story.lines {
      :declare(kind, name) = line.statement else continue
      thing = "{entry.name}/{name}"
      if dating.kinds.has(thing) { return none }
      dating.kinds[thing] = kind
      dating.add_event("{thing}{kind.first_suffix}")
      if kind is not :event { dating.add_event("{thing}{kind.last_suffix}") }
    }

    dating.days.extend(entry.days)
    if dating.days.size != dating.positions.size { return none }
  }

  dating
}

fn Dating.add_event(edit self, take name: Text) {
  at = @positions.size
  @positions[name] = at
}

fn Dating.day(self, event: Str) -> Int? { @days.get(try @positions.get(event)) }

// The first and last days of a period or a character.
fn Dating.ends(self, span: Str, kind: Kind) -> (Int, Int)? {
  if kind is :event { return none }
  (try @day("{span}{kind.first_suffix}"), try @day("{span}{kind.last_suffix}"))
}

// Returns none if the statement uses a name that isn't declared.
fn Dating.check(self, story: Name, statement: Statement) -> Bool? {
  claim if result is some(is_true) { is_true == @timeline().bears_out(story, statement) }

  match statement {
    :declare(:event, _) => true
    :declare(kind, name) => {
      span = "{story}/{name}"
      (first, last) = try @ends(span, kind)
      @kinds.get(span) == kind and first <= last
    }
    :dated(event, gap) => is_within(try @day(event), gap)
    :apart(earlier, later, gap) => is_within((try @day(later)) - (try @day(earlier)), gap)
    :during(event, span) => {
      (first, last) = try @ends(span, try @kinds.get(span))
      first <= (try @day(event)) <= last
    }
  }
}

fn is_within(days: Int, gap: Gap) -> Bool { (gap.least else days) <= days <= (gap.most else days) }
