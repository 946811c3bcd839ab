test "each writer has a quota of drafts" {
  var state = State()
  for number in 0..50 { expect state.open_draft("ann", "draft-{number}") }
  expect state.open_draft("ann", "one-more") fails :full(_)
  expect not state.open_draft("ann", "draft-0")
  expect state.open_draft("bo", "one-more")
}
