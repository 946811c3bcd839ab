// The saved data, and the ways in which it can change.
part proofs/accepted, proofs/mentions, proofs/privacy, proofs/requests

import server/saved_state
import server/store
import ./mentions { Version }
import ./names { Kind, Name }
import ./protocol { Form, Query, Request }
import ./queries { Answer, Asker }
import ./refusal { Refusal }
import ./revisions
import ./statements { Sentence }
import ./stories { Story }
import ./timelines { Timeline }
import ./witnesses
import ./world { Entry, World }

const max_drafts_per_writer = 50
const max_accepted_statements = 50_000

data DraftIndexes { writer: store.Index<Text> }

DraftIndexes is store.Indexes<Name, Story> {
  fn add_keys(edit self, _name: Name, draft: Story) { @writer.add(draft.writer) }
}

// One possible day for each event that an accepted story declares. Together they show that the
// accepted stories can all be true, and they give the solver its start. Writers never see them.
data Witness { days: List<Int> }

pub type State {
  drafts: store.Table<Name, Story, store.InMemory, DraftIndexes> = store.Table(),
  accepted: store.Table<Name, Story> = store.Table(),
  witnesses: store.Table<Name, Witness> = store.Table(),
}

pub State is store.Tables

pub const database = saved_state.Database<State>.new()

pub fn State.new() -> State { State {} }

pub State is saved_state.Stored {
  // This runs after every change, and nothing is saved if a rule is broken.
  fn rules(before: State, after: State, edit tx: saved_state.Tx) {
    kept_accepted =
      tx.keeps_rule("an accepted story stays its writer's", keeps_accepted(before, after))
    proved require kept_accepted

    tx.guard_rule("the accepted stories can all be true", stays_consistent(before, after))

    // This proof doesn't rely on the check above, which also covers the witnesses.
    if not tx.skips_proof {
      proved require if before.is_consistent() { after.is_consistent() }
    }

    kept_writers = tx.keeps_rule("a draft stays its writer's", keeps_writers(before, after))
    proved require kept_writers

    kept_words =
      tx.keeps_rule("a story is accepted as it was drafted", accepts_drafts(before, after))
    proved require kept_words
  }
}

// Some timeline makes every statement of every accepted story true.
spec fn State.is_consistent(self) -> Bool {
  any timeline: Timeline { @is_borne_out_by(timeline) }
}

spec fn State.is_borne_out_by(self, timeline: Timeline) -> Bool {
  every name: Name {
    if @accepted.row(name) is some(story) { timeline.fits_story(name, story) }
  }
}

pub proof fn a_new_world_is_consistent() {
  claim State {}.is_consistent()

  prove State {}.is_borne_out_by(Timeline {
    positions: Map(),
    days: [],
    kinds: SpecMap<Text, Kind>(),
  })
}

// A story that's replaced keeps its writer. One that's removed is a draft again, or its revision
// is.
fn keeps_accepted(before: State, after: State) -> Bool {
  after.accepted.all_changes(before.accepted, (name, earlier, later) => {
    story = earlier else return true
    if later is some(revised) { return revised.writer == story.writer }
    after.drafts.get(name) == (before.drafts.get(name) else story)
  })
}

fn stays_consistent(before: State, after: State) -> Bool {
  is_untouched = after.accepted.all_changes(before.accepted, (_, _, _) => false)
    and after.witnesses.all_changes(before.witnesses, (_, _, _) => false)
  is_untouched or witnesses.fit_their_stories(after.accepted_entries())
}

fn keeps_writers(before: State, after: State) -> Bool {
  after.drafts.all_changes(before.drafts, (_, earlier, later) => {
    earlier is none or later is none or earlier?.writer == later?.writer
  })
}

fn accepts_drafts(before: State, after: State) -> Bool {
  after.accepted.all_changes(before.accepted, (name, _, story) => {
    story is none or story == before.drafts.get(name)
  })
}

// ## Reading

// Every use of a draft goes through here. A session can outlive its draft, and another writer may
// then take the name.
fn State.draft(self, writer: Str, name: Name) -> Story {
  claim if succeeds { result.writer == writer }

  draft = @drafts.get(name) else fail Refusal.no_draft
  if draft.writer != writer { fail Refusal.no_draft }
  draft
}

pub fn State.draft_names(self, writer: Str) -> List<Name> {
  claim every name: Name { result.has(name) == (@drafts.row(name)?.writer == writer) }
  claim result.strictly_sorted((a, b) => a < b)

  @drafts.all_with_key(it => it.writer, writer).keys()
}

// One of the writer's own accepted stories.
fn State.own_story(self, writer: Str, name: Name) -> Story {
  story = @accepted.get(name) else fail Refusal.not_accepted(name)
  if story.writer != writer { fail Refusal.not_yours(name) }
  story
}

// An accepted story, or one of the writer's own drafts. It's a revision only if that's open.
pub fn State.readable_story(self, writer: Str, name: Name, is_open: Bool) -> Story {
  if not is_open and @accepted.get(name) is some(story) { return story }
  @draft(writer, name) catch _ { @accepted.get(name) else fail Refusal.no_story(name) }
}

// The entries are just the accepted stories, in order of name, apart from one that's left out.
spec fn State.lists(self, entries: [Entry], left_out: Name?) -> Bool {
  rows = @accepted.entries().filter(row => row.0 != left_out)
  rows.size == entries.size and every at, row in rows {
    entries[at].name == row.0 and identical(entries[at].story, row.1)
  }
}

pub fn State.accepted_entries(self, left_out: Name? = none) -> List<Entry> {
  claim @lists(result, left_out)

  entries_of(@accepted, @witnesses, left_out)
}

// This and `record_days` aren't given the drafts, which is what lets proofs/privacy.stet be proved.
fn entries_of(
  accepted: store.Table<Name, Story>,
  saved: store.Table<Name, Witness>,
  left_out: Name?,
) -> List<Entry> {
  accepted.all()
    .to_list()
    .filter(row => row.0 != left_out)
    .map(((name, story)) => { Entry { name, story, days: days_of(saved, name) } })
}

fn days_of(saved: store.Table<Name, Witness>, name: Name) -> List<Int> {
  witness = saved.get(name) else panic("a story is accepted along with its witness")
  witness.days
}

// The rows of MENTIONS. Other writers' drafts are left out, since even one row would give them
// away.
pub fn State.mentions_of(self, writer: Str, story: Name) -> List<Text> {
  if not @accepted.has(story) { fail Refusal.not_accepted(story) }
  accepted =
    @accepted_entries().map(it => Version { name: it.name, stage: :accepted, story: it.story })
  mentions.rows(accepted + @own_drafts(writer), story)
}

fn State.own_drafts(self, writer: Str) -> List<Version> {
  @draft_names(writer).map(name => {
    Version { name, stage: :draft, story: @drafts.get(name) else panic("it has just been listed") }
  })
}

// The accepted stories, along with the writer's draft if one is named. A revision is there in place
// of its accepted version.
pub fn State.world(self, writer: Str, draft_name: Name?) -> World {
  claim if succeeds and draft_name is none { @lists(result.entries, none) }
  claim if succeeds and draft_name is some(name) {
    result.entries.last() is some(last)
      and last.name == name
      and @drafts.row(name) == last.story
      and @lists(result.entries[..result.entries.size - 1], name)
  }

  name = draft_name else return World.of(@accepted_entries())
  draft = @draft(writer, name)
  @world_with(name, draft, saved: draft)
}

// The draft is the last of the world's entries. It has the saved lines, and then any being stated.
fn State.world_with(self, name: Name, draft: Story, saved: Story) -> World {
  others = @accepted_entries(left_out: name)
  var days = List<Int>()
  if @accepted.get(name) is some(story) {
    revisions.check_can_go(others, name, revisions.dropped(story, draft))
    days = revisions.guess_days(story, days_of(@witnesses, name), draft)
  }

  World.of(others + [Entry { name, story: draft, days }]) catch refusal {
    fail saved.recast_missing_as_gone(name, refusal)
  }
}

// ## Changing

spec fn State.keeps_other_drafts(self, before: State, name: Name) -> Bool {
  every other: Name {
    other == name or identical(@drafts.row(other), before.drafts.row(other))
  }
}

// Starts a draft, unless the writer already has one of that name. Returns true if it's new.
pub fn State.open(edit self, writer: Str, name: Name) -> Bool {
  claim @keeps_other_drafts(old self, name)
  claim if succeeds { @drafts.row(name)?.writer == writer }
  claim if (old @drafts).row(name) is some(draft) { @drafts.row(name) == draft }
  claim if succeeds and (old @drafts).row(name) is none {
    @drafts.row(name) is some(draft) and draft.lines.is_empty()
  }

  // Only its own writer can tell whether an accepted story has a revision.
  if @accepted.has(name) and @drafts.get(name)?.writer != writer {
    fail Refusal.already_accepted(name)
  }

  @start_or_resume(name, Story { writer })
}

// Starts a revision, unless the story already has one. Returns true if it's new.
pub fn State.revise(edit self, writer: Str, name: Name) -> Bool {
  claim @keeps_other_drafts(old self, name)
  claim if succeeds {
    (old @accepted).row(name) is some(story)
      and story.writer == writer
      and @drafts.row(name) == ((old @drafts).row(name) else story)
  }

  @start_or_resume(name, @own_story(writer, name))
}

// Makes the story a draft, unless its writer already has one of that name. Returns true if it did.
fn State.start_or_resume(edit self, name: Name, story: Story) -> Bool {
  if @drafts.get(name) is some(draft) {
    if draft.writer != story.writer { fail Refusal.story_name_taken(name) }
    return false
  }

  @insert_draft(name, story)
  true
}

fn State.insert_draft(edit self, name: Name, story: Story) {
  if @drafts.count_by(it => it.writer, story.writer) >= max_drafts_per_writer {
    fail Refusal.full("a writer may have {max_drafts_per_writer} drafts")
  }

  @drafts.insert(name, story)
}

// Adds all of the sentences to a draft if everything can still be true, or else none. Returns their
// numbers.
pub fn State.add(edit self, writer: Str, name: Name, sentences: [Sentence]) -> List<Int> {
  claim @keeps_other_drafts(old self, name)
  claim if succeeds {
    (old @drafts).row(name) is some(earlier)
      and @drafts.row(name) is some(later)
      and later.extends(earlier, sentences, result)
  }

  saved = @draft(writer, name)
  var draft = saved
  numbers = draft.add_all(sentences)
  _ = @world_with(name, draft, saved)
  @drafts.put(name, draft)
  numbers
}

pub fn State.retract(edit self, writer: Str, name: Name, number: Int) {
  claim @keeps_other_drafts(old self, name)
  claim if succeeds {
    (old @drafts).row(name) is some(earlier)
      and @drafts.row(name) is some(later)
      and later.omits(earlier, number)
  }

  var draft = @draft(writer, name)
  if @accepted.get(name) is some(story)
      and draft.lines.first_where(it => it.number == number) is some(line) {
    revisions.check_can_retract(@accepted_entries(left_out: name), name, story, line)
  }

  draft.retract(name, number)
  @drafts.put(name, draft)
}

// The draft is solved again here, since the accepted stories may have changed after its last
// statement. Returns true if it was a revision.
pub fn State.submit(edit self, writer: Str, name: Name) -> Bool {
  claim @keeps_other_drafts(old self, name)
  claim if succeeds {
    @accepted.row(name) is some(story) and (old @drafts).row(name) == story
  }

  claim if succeeds { @is_consistent() and @drafts.row(name) is none }

  draft = @draft(writer, name)
  replaced = @accepted.get(name)
  if replaced is some(story) and story.writer != writer { panic("only its writer revises a story") }
  if draft.lines.is_empty() { fail Refusal.empty_draft }
  combined = @world_with(name, draft, saved: draft)
  if combined.entries.sum(entry => entry.story.lines.size) > max_accepted_statements {
    fail Refusal.full("the accepted stories may have {max_accepted_statements} statements in all")
  }

  record_days(edit @witnesses, combined)
  @accepted.put(name, draft)
  @drafts.remove(name)
  replaced is not none
}

fn record_days(edit saved: store.Table<Name, Witness>, combined: World) {
  for at, entry in combined.entries {
    witness = Witness { days: combined.days_of(at) }
    if saved.get(entry.name) != witness { saved.put(entry.name, witness) }
  }
}

pub fn State.discard(edit self, writer: Str, name: Name) {
  claim @keeps_other_drafts(old self, name)
  claim if succeeds { @drafts.row(name) is none }

  _ = @draft(writer, name)
  @drafts.remove(name)
}

// The other stories' witnesses still hold, since they have fewer statements to satisfy.
pub fn State.withdraw(edit self, writer: Str, name: Name, form: Form = :plain) {
  claim @keeps_other_drafts(old self, name)
  claim if succeeds {
    (old @accepted).row(name) is some(story)
      and @accepted.row(name) is none
      and @drafts.row(name) == ((old @drafts).row(name) else story)
  }

  story = @own_story(writer, name)
  revisions.check_can_go(@accepted_entries(left_out: name), name, story.declarations())
  if @drafts.has(name) {
    revision = @draft(writer, name)  // It's left as it is, and becomes an ordinary draft.
    if form is :plain { revisions.check_none_retracted(name, story, revision) }
  } else {
    @insert_draft(name, story)
  }

  @accepted.remove(name)
  @witnesses.remove(name)
}
