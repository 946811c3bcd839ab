// What it takes to replace or remove an accepted story, when the others may rest on it.
import ./names { Kind, Name }
import ./world { Entry }

// Fails if any of the other accepted stories mentions one of these declarations of the named story.
pub fn check_can_go(others: [Entry], name: Name, going: [(Kind, Name)]) {
  if going.is_empty() { return }
  things = Set.of<Text>(going.map(((_, declared)) => "{name}/{declared}"))
  for entry in others { entry.story.check_unused(entry.name, things) }
}
