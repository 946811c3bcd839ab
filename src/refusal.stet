// Why a request was refused. A refused request changes nothing that's saved.
import ./names { Name }

pub type Refusal =
  | unknown_command
  | usage(Text)
  | bad_name
  | bad_sentence
  | bad_date
  | bad_length
  | backwards_range
  | story_name_taken(Name)
  | no_statement(Int)
  | in_use(citation: Text)
  | full(Text)

// The word that a client can act on, and then an explanation for the writer.
pub fn Refusal.line(self) -> Text {
  match self {
    :unknown_command => "syntax there is no such command"
    :usage(form) => "syntax write {form}"
    :bad_name => "syntax a name is up to 48 of a-z, 0-9 and -, and starts with a letter"
    :bad_sentence => "syntax there is no such sentence"
    :bad_date => "syntax a date is like 2241, 2241-03 or 2241-03-15, and there are no leap days"
    :bad_length => "syntax a length is like 3 to 5 years, at least 2 weeks or 10 days"
    :backwards_range => "syntax that range ends before it starts"
    :story_name_taken(name) => "taken another story or draft is called {name}"
    :no_statement(number) => "missing the draft has no statement {number}"
    :in_use(citation) => "in-use it is needed by {citation}"
    :full(limit) => "full {limit}"
  }
}
