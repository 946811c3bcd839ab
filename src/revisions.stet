// What it takes to replace or remove an accepted story, when the others may rest on it.
import ./names { Kind, Name }
import ./world { Entry }

// Fails if any accepted story but the named one mentions one of these declarations of it.
pub fn check_can_go(accepted: [Entry], name: Name, going: [(Kind, Name)]) {
  if going.is_empty() { return }
  things = Set.of<Text>(going.map(((_, declared)) => "{name}/{declared}"))
  for entry in accepted {
    if entry.name != name { entry.story.check_unused(entry.name, things) }
  }
}
