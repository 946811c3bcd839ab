// The saved data, and the ways in which it can change.
import server/saved_state
import server/store
import ./names { Name }
import ./refusal { Refusal }
import ./stories { Story }

const max_drafts_per_writer = 50

data DraftIndexes { writer: store.Index<Text> }

DraftIndexes is store.Indexes<Name, Story> {
  fn add_keys(edit self, _name: Name, draft: Story) { @writer.add(draft.writer) }
}

pub type State { drafts: store.Table<Name, Story, store.InMemory, DraftIndexes> = store.Table() }

pub State is store.Tables

pub const database = saved_state.Database<State>.new()

pub fn State.new() -> State { State {} }

pub State is saved_state.Stored {
  fn rules(_before: State, _after: State, edit _tx: saved_state.Tx) {}
}

// Starts a draft, unless the writer already has one of that name. Returns true if it's new.
pub fn State.open_draft(edit self, writer: Str, name: Name) -> Bool {
  if @drafts.get(name) is some(draft) {
    if draft.writer != writer { fail Refusal.story_name_taken(name) }
    return false
  }

  if @drafts.count_by(it => it.writer, writer) >= max_drafts_per_writer {
    fail Refusal.full("a writer may have {max_drafts_per_writer} drafts")
  }

  @drafts.insert(name, Story { writer })
  true
}
