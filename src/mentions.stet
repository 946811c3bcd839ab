// Lists the statements that lean on a story.
import ./names { Name }
import ./stories { Line, Story }

pub type Stage = accepted | draft

// An accepted story or a draft. A story that has a revision has one of each.
pub data Version { name: Name, stage: Stage, story: Story }

fn Version.row(self, line: Line) -> Text { "{@story.writer} {@stage.name} {line.citation(@name)}" }

// A row for each statement outside the named story that mentions it. They're in order of story,
// then accepted before draft, and then of number, which is how a story keeps its lines.
pub fn rows(versions: [Version], story: Name) -> List<Text> {
  var found = List<Text>()
  for version in versions.sorted_by(it => (it.name[..], it.stage is :draft)) {
    if version.name == story { continue }
    for line in version.story.lines {
      if line.statement.mentions(story) { found.push(version.row(line)) }
    }
  }

  found
}
