// The saved data, and the ways in which it can change.
import server/saved_state
import server/store
import ./names { Name }
import ./refusal { Refusal }
import ./statements { Statement }
import ./stories { Story }
import ./world { Entry, World }

const max_drafts_per_writer = 50

data DraftIndexes { writer: store.Index<Text> }

DraftIndexes is store.Indexes<Name, Story> {
  fn add_keys(edit self, _name: Name, draft: Story) { @writer.add(draft.writer) }
}

pub type State { drafts: store.Table<Name, Story, store.InMemory, DraftIndexes> = store.Table() }

pub State is store.Tables

pub const database = saved_state.Database<State>.new()

pub fn State.new() -> State { State {} }

pub State is saved_state.Stored {
  fn rules(_before: State, _after: State, edit _tx: saved_state.Tx) {}
}

// ## Reading

// Every use of a draft goes through here. A session can outlive its draft, and another writer may
// then take the name.
fn State.draft(self, writer: Str, name: Name) -> Story {
  claim if succeeds { result.writer == writer }

  draft = @drafts.get(name) else fail Refusal.no_draft
  if draft.writer != writer { fail Refusal.no_draft }
  draft
}

fn State.world_with(self, name: Name, draft: Story) -> World {
  World.of([Entry { name, story: draft }])
}

// ## Changing

// Starts a draft, unless the writer already has one of that name. Returns true if it's new.
pub fn State.open_draft(edit self, writer: Str, name: Name) -> Bool {
  if @drafts.get(name) is some(draft) {
    if draft.writer != writer { fail Refusal.story_name_taken(name) }
    return false
  }

  if @drafts.count_by(it => it.writer, writer) >= max_drafts_per_writer {
    fail Refusal.full("a writer may have {max_drafts_per_writer} drafts")
  }

  @drafts.insert(name, Story { writer })
  true
}

// Adds a statement to a draft, if everything can still be true. Returns its number.
pub fn State.add(edit self, writer: Str, name: Name, text: Str, statement: Statement) -> Int {
  var draft = @draft(writer, name)
  number = draft.add(text, statement)
  _ = @world_with(name, draft)
  @drafts.put(name, draft)
  number
}

pub fn State.retract(edit self, writer: Str, name: Name, number: Int) {
  var draft = @draft(writer, name)
  draft.retract(name, number)
  @drafts.put(name, draft)
}

pub fn State.discard(edit self, writer: Str, name: Name) {
  _ = @draft(writer, name)
  @drafts.remove(name)
}
