// Carries out one writer's requests. A change is confirmed only once it's on disk.
import server/rules
import ./names { Name }
import ./protocol { Request }
import ./state { database }

pub type Session { writer: Text, open_draft: Name? = none }

pub fn Session.new(writer: Str) -> Session { Session { writer } }

// Returns the reply, without its last line break.
pub fn Session.respond(edit self, request: Request) -> Text {
  match request {
    :open(name) => @open(name)
    :quit => "OK bye"
  }
}

fn Session.open(edit self, name: Name) -> Text {
  // If this is refused, commands that were sent behind it mustn't go to the previous draft.
  @open_draft = none
  is_new = database.change(rules.no_caller(), (state, _) => state.open_draft(@writer, name))
  @open_draft = name
  if is_new { "OK new" } else { "OK resumed" }
}
