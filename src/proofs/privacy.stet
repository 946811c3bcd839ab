// Proves that a writer can't read, change or submit anyone else's draft. Nothing calls this code.
// In each proof, `secret` is the name of such a draft.
part of state

// This doesn't call `State.draft`, or a bug there would change the rule along with the code.
fn State.is_draft_of(self, writer: Str, name: Name) -> Bool {
  @drafts.get(name) is some(draft) and draft.writer == writer
}

// ## Questions

// Starting or rewriting someone else's draft makes no difference to any answer or refusal.
pub fn no_answer_shows_a_draft(
  edit state: State,
  asker: Asker,
  query: Query,
  secret: Name,
  rewritten: Story,
) -> ProofOnly<Bool> fails nothing {
  claim result

  if state.is_draft_of(asker.writer, secret) or rewritten.writer == asker.writer {
    return proof_only(true)
  }

  (before, names_before) = (answer_to(state, asker, query), state.draft_names(asker.writer))
  drafts_before = state.own_drafts(asker.writer)
  state.drafts.put(secret, rewritten)
  drafts_after = state.own_drafts(asker.writer)
  (after, names_after) = (answer_to(state, asker, query), state.draft_names(asker.writer))
  proof same_members_sorted(names_before, names_after, (a, b) => a < b)
  prove identical(drafts_before, drafts_after)
  prove identical(before, after) by { cases query }
  proof_only(identical(before, after))
}

// ## Changes

// No request edits, removes or submits someone else's draft.
pub fn no_change_touches_a_draft(
  edit state: State,
  writer: Str,
  name: Name,
  request: Request,
  secret: Name,
) -> ProofOnly<Bool> fails nothing {
  claim result

  draft = state.drafts.get(secret) else return proof_only(true)
  if draft.writer == writer { return proof_only(true) }

  was_accepted = state.accepted.has(secret)
  _ = reply_to(edit state, writer, name, request)
  proof_only(
    identical(state.drafts.row(secret), some(draft)) and state.accepted.has(secret) == was_accepted
  )
}

// What's in someone else's draft makes no difference to a change's reply, or to anything else that
// it saves. Only the draft's name gets out, since it's taken. A revision's name is taken anyway, so
// there it makes no difference whether it exists.
pub fn no_change_shows_a_draft(
  edit state: State,
  edit twin: State,
  writer: Str,
  name: Name,
  request: Request,
  secret: Name,
  rewritten: Story,
) -> ProofOnly<Bool> fails nothing {
  claim result

  owner = state.drafts.get(secret) else state.accepted.get(secret) else return proof_only(true)
  if owner.writer == writer or rewritten.writer == writer { return proof_only(true) }

  twin = copy state
  twin.drafts.put(secret, rewritten)
  reply = reply_to(edit state, writer, name, request)
  twin_reply = reply_to(edit twin, writer, name, request)
  prove identical(reply, twin_reply) by { cases request }
  prove identical(state.accepted, twin.accepted) by { cases request }
  prove identical(state.witnesses, twin.witnesses) by { cases request }
  prove every other: Name {
    other == secret or identical(state.drafts.row(other), twin.drafts.row(other))
  } by {
    cases request
  }

  proof_only(
    identical(reply, twin_reply)
      and identical(state.accepted, twin.accepted)
      and identical(state.witnesses, twin.witnesses)
      and every other: Name {
        other == secret or identical(state.drafts.row(other), twin.drafts.row(other))
      }
  )
}
