// Carries out one writer's requests. A change is confirmed only once it's on disk.
import cores
import server/rules
import ./cursors { Cursors }
import ./names { Name }
import ./protocol { Form, Query, Request }
import ./queries { Asker }
import ./refusal { Refusal }
import ./state { database }

pub type Session {
  writer: Text,
  pub readonly open_draft: Name? = none,
  // A line that may have been meant for the draft was refused since OPEN or REVISE.
  pub readonly has_slip: Bool = false,
  cursors: Cursors = Cursors(),
}

pub fn Session.new(writer: Str) -> Session { Session { writer } }

// Returns the reply, without its last line break.
pub fn Session.respond(edit self, request: Request) -> Text {
  match request {
    :open(name) => @open(name, is_revising: false)
    :revise(name) => @open(name, is_revising: true)
    :state(sentences) => {
      name = @draft_name()
      numbers =
        database.change(rules.no_caller(), (state, _) => state.add(@writer, name, sentences))
      "OK {numbers.map(number => "{number}").join(" ")}"
    }
    :retract(number) => {
      name = @draft_name()
      database.change(rules.no_caller(), (state, _) => state.retract(@writer, name, number))
      "OK"
    }
    :submit(form) => {
      @check_for_slip("SUBMIT", form)
      @submit()
    }
    :discard(form) => {
      @check_for_slip("DISCARD", form)
      @discard()
    }
    :withdraw(name, form) => {
      database.change(rules.no_caller(), (state, _) => state.withdraw(@writer, name, form))
      "OK withdrawn"
    }
    :leave => {
      @open_draft = none
      "OK"
    }
    :query(query) => @ask(query)
    :fetch(id, size) => @cursors.fetch(id, size).reply()
    :close(id) => {
      @cursors.close(id)
      "OK"
    }
    :help => @cursors.start(protocol.help()).reply()
    :quit => "OK bye"
  }
}

// Returns the reply to a line that couldn't be read or carried out.
pub fn Session.refuse(edit self, line: [u8], refusal: Refusal) -> Text {
  if protocol.can_slip(line) { @has_slip = true }
  refusal.reply()
}

fn Session.draft_name(self) -> Name { @open_draft else fail Refusal.no_draft }

fn Session.open(edit self, wanted: Name?, is_revising: Bool) -> Text {
  // If this is refused, commands that were sent behind it mustn't go to the previous draft.
  @open_draft = none
  @has_slip = false
  name = wanted else fail Refusal.bad_name
  is_new = database.change(rules.no_caller(), (state, _) => {
    if is_revising { state.revise(@writer, name) } else { state.open(@writer, name) }
  })

  @open_draft = name
  if is_new { "OK new" } else { "OK resumed" }
}

// After a slip, the open draft may not be what its writer meant, so a plain command fails.
fn Session.check_for_slip(self, command: Str, form: Form) {
  if form is :anyway or not @has_slip { return }

  // Another connection may have submitted or discarded the draft, and that's reported first.
  if not database.state().draft_names(@writer).has(@draft_name()) { fail Refusal.no_draft }
  fail Refusal.after_slip(command)
}

fn Session.submit(edit self) -> Text {
  name = @draft_name()
  was_revision = database.change(rules.no_caller(), (state, _) => state.submit(@writer, name))
  @open_draft = none
  if was_revision { "OK revised" } else { "OK accepted" }
}

fn Session.discard(edit self) -> Text {
  name = @draft_name()
  database.change(rules.no_caller(), (state, _) => state.discard(@writer, name))
  @open_draft = none
  "OK"
}

// A query reads the saved state at one moment, and other writers are served while it runs.
fn Session.ask(edit self, query: Query) -> Text {
  state = database.state()
  asker = Asker { writer: @writer, open_draft: @open_draft }
  answer = cores.compute(() => queries.answer(state, asker, query)) else fail Refusal.busy
  match take answer {
    :line(text) => "OK {text}"
    :rows(rows) => @cursors.start(rows).reply()
  }
}
