// Reads one line from a writer who has signed in.
import ./calendar
import ./cursors { PageSize }
import ./names { Name }
import ./refusal { Refusal }
import ./statements { Sentence }

// A request that only reads. Where a story is left out, it's the open draft.
pub type Query =
  | stories
  | drafts
  | show(story: Name?)
  | when(event: Text)
  | dates(story: Name?)
  | all_dates
  | order(first: Text, second: Text)
  | alive(scene: Text)
  | constrains
  | mentions(story: Name)

// Whether a command ends with the word anyway. A plain one is refused with ERR incomplete if it
// might lose words by accident.
pub type Form = plain | anyway

pub type Request =
  | open(Name?)  // It's none for a bad name, since even that closes the previous draft.
  | revise(Name?)
  | state(List<Sentence>)
  | retract(Int)
  | submit(Form)
  | discard(Form)
  | withdraw(story: Name, form: Form)
  | leave
  | query(Query)
  | fetch(cursor: Int, size: PageSize)
  | close(cursor: Int)
  | help
  | quit

// If a command that can slip is refused, the open draft may not be what its writer meant.
table Command | arguments: Str            | can_slip: Bool {
  open        | "story"                   | true
  revise      | "story"                   | true
  state       | "sentence[; sentence...]" | true
  retract     | "number"                  | true
  submit      | "[anyway]"                | false
  discard     | "[anyway]"                | true
  withdraw    | "story [anyway]"          | true
  leave       | ""                        | true
  stories     | ""                        | false
  drafts      | ""                        | false
  show        | "[story]"                 | false
  when        | "event"                   | false
  dates       | "[story|*]"               | false
  order       | "event event"             | false
  alive       | "event"                   | false
  constrains  | ""                        | false
  mentions    | "story"                   | false
  fetch       | "cursor [1-1000]"         | false
  close       | "cursor"                  | false
  help        | ""                        | false
  quit        | ""                        | true
}

fn Command.usage(self) -> Text { "{@name.upper_ascii()} {@arguments}".trim_end() }

// Each command's form, and then an example of each kind of sentence.
pub fn help() -> List<Text> {
  Command.all.map(command => command.usage()) + statements.examples.map(it => "STATE {it}")
}

// A name with no story in front belongs to the open draft.
pub fn parse(line: [u8], open_draft: Name?) -> Request {
  text = line.utf8_lossy()
  words = text.words().list()
  first = words.first() else fail Refusal.unknown_command
  command = Command.from_name(first.lower_ascii()) else fail Refusal.unknown_command
  arguments = words[1..]
  match (command, arguments) {
    (:open, _) => :open(names.parse_name(arguments.join(" ")))
    (:revise, _) => :revise(names.parse_name(arguments.join(" ")))
    (:state, [_, ..]) =>
      :state(statements.parse_all(arguments.join(" "), open_draft else fail Refusal.no_draft))
    (:retract, [word]) if number(word) is some(line_number) => :retract(line_number)
    (:submit, _) if form_of(arguments) is some(form) => :submit(form)
    (:discard, _) if form_of(arguments) is some(form) => :discard(form)
    (:withdraw, [story, ..]) if form_of(arguments[1..]) is some(form) =>
      :withdraw(name(story), form)
    (:leave, []) => :leave
    (:stories, []) => :query(:stories)
    (:drafts, []) => :query(:drafts)
    (:show, []) => :query(:show(none))
    (:show, [story]) => :query(:show(name(story)))
    (:when, [word]) => :query(:when(event(word, open_draft)))
    (:dates, []) => :query(:dates(none))
    (:dates, ["*"]) => :query(:all_dates)
    (:dates, [story]) => :query(:dates(name(story)))
    (:order, [a, b]) => :query(:order(event(a, open_draft), event(b, open_draft)))
    (:alive, [word]) => :query(:alive(event(word, open_draft)))
    (:constrains, []) => :query(:constrains)
    (:mentions, [story]) => :query(:mentions(name(story)))
    (:fetch, [word]) if number(word) is some(id) => :fetch(id, cursors.usual_page_size)
    (:fetch, [word, count]) if number(word) is some(id) and page_size(count) is some(size) =>
      :fetch(id, size)
    (:close, [word]) if number(word) is some(id) => :close(id)
    (:help, []) => :help
    (:quit, []) => :quit
    else => fail Refusal.usage(command.usage())
  }
}

// Whether it's a slip if this line is refused. A line that's no command may be any one, misspelled.
pub fn can_slip(line: [u8]) -> Bool {
  text = line.utf8_lossy()
  first = text.words().first() else return false
  command = Command.from_name(first.lower_ascii()) else return true
  command.can_slip
}

// Reads the words that follow a command's other arguments.
fn form_of(rest: [Str]) -> Form? {
  match rest {
    [] => :plain
    [word] if word.equals_no_case_ascii("anyway") => :anyway
    else => none
  }
}

fn number(word: Str) -> Int? { calendar.number_between(word, 1, Int.max_value()) }

fn page_size(word: Str) -> PageSize? { PageSize.of(try number(word)) }

fn name(word: Str) -> Name { names.parse_name(word) else fail Refusal.bad_name }

fn event(word: Str, open_draft: Name?) -> Text {
  if open_draft is none and not word.has('/') { fail Refusal.no_draft }
  names.parse_event(word, open_draft) else fail Refusal.bad_name
}
