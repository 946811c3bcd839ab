import ./samples { story }

fn State.accept(edit self, name: Name, sentences: Str) {
  @drafts.insert(name, story(name, sentences))
  @submit("ann", name)
}

test "each writer has a quota of drafts" {
  var state = State()
  for number in 0..50 { expect state.open_draft("ann", "draft-{number}") }
  expect state.open_draft("ann", "one-more") fails :full(_)
  expect not state.open_draft("ann", "draft-0")
  expect state.open_draft("bo", "one-more")
}

test "the accepted stories have a quota of statements" {
  var state = State()
  sentences = List.filled_by(1_000, number => "event e{number}").join(";")
  for number in 0..49 {
    state.accepted.insert("s{number}", story("s{number}", sentences))
    state.witnesses.insert("s{number}", Witness { days: List.filled(1_000, 0) })
  }

  state.accept("last", sentences)
  expect state.accept("one-more", "event a") fails :full(_)
}

test "the rules pass a story that moves an older one's events" {
  var state = State()
  state.accept("old", "event a; event b; a 10 days before b")
  before = copy state
  state.accept("new", "old/a in 2241; event c; c after old/b")
  expect keeps_accepted(before, state) and stays_consistent(before, state)
}

test "the rules stop a contradiction, a wrong witness and an edit to an accepted story" {
  var before = State()
  before.accept("old", "event a; a in 2241")

  var contradicted = copy before
  contradicted.accepted.insert("new", story("new", "old/a in 2242"))
  contradicted.witnesses.insert("new", Witness { days: [] })
  expect not stays_consistent(before, contradicted)

  var moved = copy before
  moved.witnesses.put("old", Witness { days: [0] })
  expect not stays_consistent(before, moved)

  var edited = copy before
  edited.accepted.put("old", story("old", "event a"))
  expect not keeps_accepted(before, edited)
}
