// What it takes to replace or remove an accepted story, when the others may rest on it.
import ./names { Kind, Name }
import ./refusal { Refusal }
import ./stories { Line, Story }
import ./world { Entry }

// Fails if any of the other accepted stories mentions one of these declarations of the named story.
pub fn check_can_go(others: [Entry], name: Name, going: [(Kind, Name)]) {
  if going.is_empty() { return }
  things = Set.of<Text>(going.map(((_, declared)) => "{name}/{declared}"))
  for entry in others { entry.story.check_unused(entry.name, things) }
}

// What a revision no longer declares, or declares as another kind of thing.
pub fn dropped(accepted: Story, revision: Story) -> List<(Kind, Name)> {
  kept = Set.of(revision.declarations())
  accepted.declarations().filter(it => not kept.has(it))
}

// Fails if the line declares something of the accepted version's that another story mentions. Any
// other declaration can go, even of the same name, since it may be in the way of the one that's
// needed.
pub fn check_can_retract(others: [Entry], name: Name, accepted: Story, line: Line) {
  :declare(kind, declared) = line.statement else return
  check_can_go(others, name, accepted.declarations().filter(it => it == (kind, declared)))
}

// Fails if the revision has retracted a line of the accepted version, and cites the lowest. It
// keeps the rest in order, ahead of any new ones, so that's the first line that's out of place.
pub fn check_none_retracted(name: Name, accepted: Story, revision: Story) {
  for at, line in accepted.lines {
    if revision.lines.get(at) != line { fail Refusal.would_lose(name, line.citation(name)) }
  }
}

// Where the solver should start a revision's events. Each keeps its accepted day, which fits every
// other story, so that only the revision's new statements can need repairs.
pub fn guess_days(accepted: Story, days: [Int], revision: Story) -> List<Int> {
  var known = Map<Text, Int>()
  for at, event in declared_events(accepted) { known[event] = days[at] }
  declared_events(revision).map(event => known.get(event) else 0)
}

// They're in the order of a witness's days.
fn declared_events(story: Story) -> List<Text> {
  var events = List<Text>()
  for (kind, name) in story.declarations() {
    events.push("{name}{kind.first_suffix}")
    if kind is not :event { events.push("{name}{kind.last_suffix}") }
  }

  events
}
