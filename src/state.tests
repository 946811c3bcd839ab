import ./samples { story }
import ./statements

fn State.accept(edit self, name: Name, sentences: Str) {
  @drafts.insert(name, story(name, sentences))
  _ = @submit("ann", name)
}

test "each writer has a quota of drafts" {
  var state = State()
  for number in 0..50 { expect state.open("ann", "draft-{number}") }
  expect state.open("ann", "one-more") fails :full(_)
  expect not state.open("ann", "draft-0")
  expect state.open("bo", "one-more")
}

test "a withdrawn story needs room among its writer's drafts" {
  var state = State()
  state.accept("old", "event a")
  state.accept("sequel", "old/a in 2241")
  for number in 0..50 { expect state.open("ann", "draft-{number}") }
  expect state.withdraw("ann", "old") fails :in_use("sequel#1 old/a in 2241")
  expect state.withdraw("ann", "sequel") fails :full(_)

  state.discard("ann", "draft-0")
  state.withdraw("ann", "sequel")
}

test "a revision is one of its writer's drafts, and needs no more room to be resumed or withdrawn" {
  var state = State()
  state.accept("first", "event a")
  state.accept("second", "event a")
  for number in 0..49 { expect state.open("ann", "draft-{number}") }
  expect state.revise("ann", "first")
  expect state.open("ann", "one-more") fails :full(_)
  expect state.revise("ann", "second") fails :full(_)
  expect state.revise("ann", "third") fails :not_accepted("third")

  expect not state.revise("ann", "first")
  state.withdraw("ann", "first")
}

test "the accepted stories have a quota of statements" {
  var state = State()
  sentences = List.filled_by(1_000, number => "event e{number}").join(";")
  for number in 0..49 {
    state.accepted.insert("s{number}", story("s{number}", sentences))
    state.witnesses.insert("s{number}", Witness { days: List.filled(1_000, 0) })
  }

  state.accept("last", sentences)
  expect state.accept("one-more", "event a") fails :full(_)

  // A revision counts in place of its story.
  expect state.revise("ann", "s0")
  state.retract("ann", "s0", 1)
  expect state.add("ann", "s0", statements.parse_all("e1 in 2241", "s0")) == [1_001]
  expect state.submit("ann", "s0")
  expect state.submit("ann", "one-more") fails :full(_)

  state.withdraw("ann", "s1")
  expect not state.submit("ann", "one-more")
  expect state.submit("ann", "s1") fails :full(_)
}

// ## The rules
// No command breaks a rule, so only these tests would notice if one were weakened or taken out.

// Ann has an accepted story and a draft. Returns the rule that stops an edit to that state.
fn broken_rule(make_edit: fn(edit State) fails Refusal) -> Text? {
  var before = State()
  before.accept("old", "event a; event b; a in 2241; a before b")
  before.drafts.insert("plan", story("plan", "old/b in 2250; event c; c after old/b"))

  var after = copy before, tx = saved_state.fake_tx("", Moment.epoch())
  make_edit(edit after) catch refusal { panic("the edit was refused: {refusal.reply()}") }
  saved_state.run_rules(before, after, edit tx)
  tx.broken_rule.map(it => "{it.text()}")
}

test "the rules pass a story that moves an older one's events" {
  expect broken_rule(state => { _ = state.submit("ann", "plan") }) is none
}

test "the rules stop a contradiction, and a wrong witness" {
  expect broken_rule(state => {
    state.accepted.insert("new", story("new", "old/a in 2242"))
    state.witnesses.insert("new", Witness { days: [] })
  }) == "the accepted stories can all be true"

  expect broken_rule(state => state.witnesses.put("old", Witness { days: [0, 1] }))
    == "the accepted stories can all be true"
}

test "the rules pass a withdrawal" {
  expect broken_rule(state => state.withdraw("ann", "old")) is none
}

test "the rules stop an accepted story from being edited, lost or taken" {
  rule = "an accepted story stays its writer's"
  expect broken_rule(state => state.accepted.remove("old")) == rule
  expect broken_rule(state => state.accepted.put("old", story("old", "event a; event b")))
    == "a story is accepted as it was drafted"
  expect broken_rule(state => { _ = state.accepted.update("old", it => it.writer = "bo") }) == rule
  expect broken_rule(state => {
    state.withdraw("ann", "old")
    state.drafts.put("old", story("old", "event a"))
  }) == rule
}

test "the rules stop a story from going while another mentions it" {
  expect broken_rule(state => {
    _ = state.submit("ann", "plan")
    state.drafts.insert("old", state.own_story("ann", "old"))
    state.accepted.remove("old")
    state.witnesses.remove("old")
  }) == "the accepted stories can all be true"
}

test "the rules stop a draft from changing hands, or being accepted with other words" {
  expect broken_rule(state => { _ = state.drafts.update("plan", it => it.writer = "bo") })
    == "a draft stays its writer's"

  expect broken_rule(state => {
    state.accepted.insert("plan", story("plan", "event c"))
    state.witnesses.insert("plan", Witness { days: [0] })
  }) == "a story is accepted as it was drafted"
}
