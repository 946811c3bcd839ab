// Reads one line from a writer who has signed in.
import ./names { Name }
import ./refusal { Refusal }

pub type Request = open(Name) | quit

table Command | arguments: Str {
  open        | "story"
  quit        | ""
}

fn Command.usage(self) -> Text { "{@name.upper_ascii()} {@arguments}".trim_end() }

pub fn parse(line: [u8]) -> Request {
  text = line.utf8() else fail Refusal.unknown_command
  words = text.words().list()
  first = words.first() else fail Refusal.unknown_command
  command = Command.from_name(first.lower_ascii()) else fail Refusal.unknown_command
  match (command, words[1..]) {
    (:open, [story]) => :open(name(story))
    (:quit, []) => :quit
    else => fail Refusal.usage(command.usage())
  }
}

fn name(word: Str) -> Name { names.parse_name(word) else fail Refusal.bad_name }

expect parse(each("OPEN exile", "  open\texile ")) == :open("exile")
expect parse(each("", "EAT pears")) fails :unknown_command
expect parse("OPEN") fails :usage("OPEN story")
expect parse("OPEN Exile") fails :bad_name
