// A story is one writer's numbered statements. A draft is a story that hasn't been accepted yet,
// and a revision is a draft that would replace the accepted story of the same name.
import ./names { Kind, Name }
import ./refusal { Refusal }
import ./statements { Role, Sentence, Statement }

const max_statements = 1_000

// A sentence, as it's kept in a story.
pub data Line { number: Int, text: Text, statement: Statement }

// The lines are frozen because every question about the world gathers all of its stories.
pub data Story {
  writer: Text,
  lines: Frozen<List<Line>> = Frozen.of([]),
  last_number: Int = 0,  // A number is never used twice, so a repeated RETRACT is harmless.
}

pub fn Line.citation(self, story: Name) -> Text { "{story}#{@number} {@text}" }

pub spec fn Story.says(self, number: Int, sentence: Sentence) -> Bool {
  any line in @lines { line.number == number and line.records(sentence) }
}

// It has the earlier story's lines, and under each of the numbers, the sentence that goes with it.
// Each new line has a new number, and the words and meaning of one of the sentences.
pub spec fn Story.extends(self, earlier: Story, sentences: [Sentence], numbers: [Int]) -> Bool {
  @writer == earlier.writer
    and earlier.lines.is_prefix_of(@lines)
    and numbers.size == sentences.size
    and every at, sentence in sentences { @says(numbers[at], sentence) }
    and earlier.last_number <= @last_number
    and every at in earlier.lines.size..@lines.size {
      earlier.last_number < @lines[at].number <= @last_number
        and any sentence in sentences { @lines[at].records(sentence) }
    }
}

spec fn Line.records(self, sentence: Sentence) -> Bool {
  @text == sentence.text and @statement == sentence.statement
}

// It's the earlier story, without one line of this number.
pub spec fn Story.omits(self, earlier: Story, number: Int) -> Bool {
  @writer == earlier.writer
    and @last_number == earlier.last_number
    and any at, line in earlier.lines {
      line.number == number and @lines == earlier.lines.without(at)
    }
}

// Returns the sentence's number. If the story already has it in the same words, it's left as it is.
pub fn Story.add(edit self, sentence: Sentence) -> Int {
  Sentence { text, statement } = sentence
  if @lines.first_where(line => line.statement == statement and line.text == text) is some(same) {
    return same.number
  }

  if @lines.size >= max_statements {
    fail Refusal.full("a story may have {max_statements} statements")
  }

  @last_number += 1
  line = Line { number: @last_number, text, statement }
  @lines.edit_value(lines => lines.push(line))
  line.number
}

pub fn Story.add_all(edit self, sentences: [Sentence]) -> List<Int> {
  claim if succeeds { @extends(old self, sentences, result) }

  var numbers = List<Int>()
  for sentence in sentences { numbers.push(@add(sentence)) }

  numbers
}

pub fn Story.declarations(self) -> List<(Kind, Name)> {
  @lines.filter_map(line => {
    if line.statement is :declare(kind, name) { some((kind, name)) } else { none }
  })
}

// Fails if a statement uses any of these things. Here and below, `name` is the story's own.
pub fn Story.check_unused(self, name: Name, things: Set<Text>) {
  if @lines.first_where(line => line.statement.uses_any_part_of(things)) is some(user) {
    fail Refusal.in_use(user.citation(name))
  }
}

// All that a saved line mentions was once there. So if the refusal is for the lack of such a thing,
// this says that it's gone, and cites the line.
pub fn Story.recast_missing_as_gone(self, name: Name, take refusal: Refusal) -> Refusal {
  claim if result is :contradiction(_) or (old refusal) is :contradiction(_) {
    result == old refusal
  }

  (missing, role) = match refusal {
    :no_event(event) => (event, Role.event)
    :no_span(span) => (span, Role.span)
    else => return refusal
  }

  user = @lines.first_where(line => line.statement.uses_name_as(missing, role)) else return refusal
  :gone(missing, user.citation(name))
}

pub fn Story.retract(edit self, name: Name, number: Int) {
  at = @lines.find_where(line => line.number == number) else fail Refusal.no_statement(number)
  if @lines[at].statement is :declare(_, declared) {
    @check_unused(name, Set.of<Text>(["{name}/{declared}"]))
  }

  @lines.edit_value(lines => { _ = lines.remove(at) })
}
