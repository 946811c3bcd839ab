// What it takes to replace or remove an accepted story, when the others may rest on it.
import ./names { Kind, Name }
import ./stories { Line, Story }
import ./world { Entry }

// Fails if any of the other accepted stories mentions one of these declarations of the named story.
pub fn check_can_go(others: [Entry], name: Name, going: [(Kind, Name)]) {
  if going.is_empty() { return }
  things = Set.of<Text>(going.map(((_, declared)) => "{name}/{declared}"))
  for entry in others { entry.story.check_unused(entry.name, things) }
}

// What a revision no longer declares, or declares as another kind of thing.
pub fn dropped(accepted: Story, revision: Story) -> List<(Kind, Name)> {
  kept = Set.of(revision.declarations())
  accepted.declarations().filter(it => not kept.has(it))
}

// Fails if the line declares something of the accepted version's that another story mentions. Any
// other declaration can go, even of the same name, since it may be in the way of the one that's
// needed.
pub fn check_can_retract(others: [Entry], name: Name, accepted: Story, line: Line) {
  :declare(kind, declared) = line.statement else return
  check_can_go(others, name, accepted.declarations().filter(it => it == (kind, declared)))
}
