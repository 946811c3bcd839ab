// Proves who can change an accepted story, and when it can lose a statement. Nothing calls this
// code. In each proof, `watched` is the name of such a story.
part of state

// An accepted story changes only by its own writer's SUBMIT or WITHDRAW of it, which succeeds.
pub fn only_its_writer_changes_a_story(
  edit state: State,
  writer: Str,
  name: Name,
  request: Request,
  watched: Name,
) -> ProofOnly<Bool> fails nothing {
  claim result

  story = state.accepted.get(watched) else return proof_only(true)
  reply = reply_to(edit state, writer, name, request)
  may_change = story.writer == writer
    and name == watched
    and request is :submit(_) | :withdraw(_, _)
    and reply is :replied(_)
  proof_only(may_change or identical(state.accepted.row(watched), some(story)))
}

// Only SUBMIT or WITHDRAW anyway loses an accepted statement. After any other request, it's still
// in the story, or in the draft that the story has become.
pub fn no_accepted_line_is_lost(
  edit state: State,
  writer: Str,
  name: Name,
  request: Request,
  watched: Name,
) -> ProofOnly<Bool> fails nothing {
  claim result

  story = state.accepted.get(watched) else return proof_only(true)
  if request is :submit(_) | :withdraw(_, :anyway) { return proof_only(true) }

  _ = reply_to(edit state, writer, name, request)
  kept = state.accepted.get(watched) else state.drafts.get(watched) else return proof_only(false)
  proof_only(kept.writer == story.writer and every line in story.lines { kept.lines.has(line) })
}
