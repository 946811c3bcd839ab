// Why a request was refused. A refused request changes nothing that's saved.
import ./names { Name }

pub type Refusal =
  | unknown_command
  | usage(Text)
  | bad_name
  | bad_sentence
  | bad_date
  | bad_length
  | backwards_range
  | no_draft
  | story_name_taken(Name)
  | already_accepted(Name)
  | not_accepted(Name)
  | not_yours(Name)
  | after_slip(command: Text)
  | would_lose(story: Name, citation: Text)
  | empty_draft
  | declared_twice(Text)
  | no_story(Name)
  | no_event(Text)
  | no_span(Text)
  | gone(what: Text, citation: Text)
  | no_statement(Int)
  | no_cursor(Int)
  | in_use(citation: Text)
  | full(Text)
  | busy
  | contradiction(citations: List<Text>)

// After ERR comes a word that a client can act on, and then an explanation for the writer.
pub fn Refusal.reply(self) -> Text {
  match self {
    :unknown_command => "ERR syntax there is no such command, and HELP lists them"
    :usage(form) => "ERR syntax write {form}"
    :bad_name => "ERR syntax a name is up to 48 of a-z, 0-9 and -, and starts with a letter"
    :bad_sentence => "ERR syntax there is no such sentence, and HELP has examples"
    :bad_date => "ERR syntax a date is like 2241, 2241-03 or 2241-03-15, and there are no leap days"
    :bad_length => "ERR syntax a length is like 3 to 5 years, at least 2 weeks or 10 days"
    :backwards_range => "ERR syntax that range ends before it starts"
    :no_draft => "ERR no-draft you have no draft open"
    :story_name_taken(name) => "ERR taken another story or draft is called {name}"
    :already_accepted(name) =>
      "ERR accepted {name} has been accepted, and only its writer can REVISE it"
    :not_accepted(name) => "ERR missing there is no accepted story {name}"
    :not_yours(name) => "ERR not-yours {name} is another writer's story"
    :after_slip(command) => "ERR incomplete a line was refused, "
      + "so check the draft with SHOW and then write {command} anyway"
    :would_lose(story, citation) => "ERR incomplete write WITHDRAW {story} anyway "
      + "to lose what its revision has retracted, starting with {citation}"
    :empty_draft => "ERR empty the draft has no statements"
    :declared_twice(name) => "ERR taken {name} is already declared as something else"
    :no_story(name) => "ERR missing there is no story {name}"
    :no_event(name) => "ERR missing there is no event {name}"
    :no_span(name) => "ERR missing there is no period or character {name}"
    :gone(what, citation) => "ERR missing {what} is gone, and is needed by {citation}"
    :no_statement(number) => "ERR missing the draft has no statement {number}"
    :no_cursor(id) => "ERR missing cursor {id} isn't open"
    :in_use(citation) => "ERR in-use it is needed by {citation}"
    :full(limit) => "ERR full {limit}"
    :busy => "ERR busy try again later"
    :contradiction(citations) => "CONFLICT {citations.size}\n{citations.join("\n")}"
  }
}
