// Why a request was refused. A refused request changes nothing that's saved.
import ./names { Name }

pub type Refusal = unknown_command | usage(Text) | bad_name | story_name_taken(Name) | full(Text)

// The word that a client can act on, and then an explanation for the writer.
pub fn Refusal.line(self) -> Text {
  match self {
    :unknown_command => "syntax there is no such command"
    :usage(form) => "syntax write {form}"
    :bad_name => "syntax a name is up to 48 of a-z, 0-9 and -, and starts with a letter"
    :story_name_taken(name) => "taken another story or draft is called {name}"
    :full(limit) => "full {limit}"
  }
}
