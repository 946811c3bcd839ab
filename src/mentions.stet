// Lists the statements that lean on a story.
import ./names { Name }
import ./stories { Line, Story }

pub type Stage = accepted | draft

// An accepted story or a draft. A story that has a revision has one of each.
pub data Version { name: Name, stage: Stage, story: Story }

// The line is outside the named story, and uses a name that has that story's in front.
pub spec fn leans_on(name: Name, line: Line, story: Name) -> Bool {
  prefix = "{story}/"
  name != story and match line.statement {
    :declare(_, _) => false
    :dated(only, _) => prefix.is_prefix_of(only)
    :apart(first, second, _) | :during(first, second) =>
      prefix.is_prefix_of(first) or prefix.is_prefix_of(second)
  }
}

// The row quotes one of the version's lines, which leans on the story.
pub spec fn Version.explains(self, row: Text, story: Name) -> Bool {
  any line in @story.lines { leans_on(@name, line, story) and @quotes(line, row) }
}

// Each of the version's lines that leans on the story is quoted by a row.
pub spec fn Version.is_covered_by(self, rows: [Text], story: Name) -> Bool {
  every line in @story.lines {
    if leans_on(@name, line, story) {
      any row in rows { @quotes(line, row) }
    }
  }
}

spec fn Version.quotes(self, line: Line, row: Text) -> Bool {
  row == "{@story.writer} {@stage.name} {@name}#{line.number} {line.text}"
}

// A row for each statement outside the named story that mentions it. They're in order of story,
// then accepted before draft, and then of number, which is how a story keeps its lines.
pub fn rows(versions: [Version], story: Name) -> List<Text> {
  claim every row in result {
    any version in versions { version.explains(row, story) }
  }

  claim every version in versions { version.is_covered_by(result, story) }

  in_order = versions.sorted_by(it => (it.name[..], it.stage is :draft))
  var found = List<Text>()
  for at, version in in_order {
    invariant every done in in_order[..at] { done.is_covered_by(found, story) }

    if version.name != story { found.append(version.rows(story)) }
  }

  found
}

fn Version.rows(self, story: Name) -> List<Text> {
  claim if @name != story { @is_covered_by(result, story) }
  claim if @name != story {
    every row in result { @explains(row, story) }
  }

  var found = List<Text>()
  for line in @story.lines {
    if line.statement.uses_anything_in(story) {
      found.push("{@story.writer} {@stage.name} {line.citation(@name)}")
    }
  }

  found
}
