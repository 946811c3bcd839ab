// Reads one line from a writer who has signed in.
import ./calendar
import ./names { Name }
import ./refusal { Refusal }
import ./statements { Statement }

pub type Request =
  | open(Name?)  // It's none for a bad name, since even that closes the previous draft.
  | state(text: Text, statement: Statement)
  | retract(Int)
  | submit
  | discard
  | quit

table Command | arguments: Str {
  open        | "story"
  state       | "sentence"
  retract     | "number"
  submit      | ""
  discard     | ""
  quit        | ""
}

fn Command.usage(self) -> Text { "{@name.upper_ascii()} {@arguments}".trim_end() }

// A name with no story in front belongs to the open draft.
pub fn parse(line: [u8], open_draft: Name?) -> Request {
  text = line.utf8() else fail Refusal.unknown_command
  words = text.words().list()
  first = words.first() else fail Refusal.unknown_command
  command = Command.from_name(first.lower_ascii()) else fail Refusal.unknown_command
  arguments = words[1..]
  match (command, arguments) {
    (:open, _) => :open(names.parse_name(arguments.join(" ")))
    (:state, [_, ..]) => {
      statement = statements.parse(arguments, open_draft else fail Refusal.no_draft)
      :state(arguments.join(" "), statement)
    }
    (:retract, [word]) if number(word) is some(line_number) => :retract(line_number)
    (:submit, []) => :submit
    (:discard, []) => :discard
    (:quit, []) => :quit
    else => fail Refusal.usage(command.usage())
  }
}

fn number(word: Str) -> Int? { calendar.number_between(word, 1, Int.max_value()) }
