// Proves that a writer can't read, change or submit anyone else's draft, or change their story.
// Nothing calls this code. In each proof, `secret` is the name of such a draft.
part of state

type Outcome<T> = replied(T) | refused(Refusal)

// This doesn't call `State.draft`, or a slip there would change the rule along with the code.
fn State.is_draft_of(self, writer: Str, name: Name) -> Bool {
  @drafts.get(name) is some(draft) and draft.writer == writer
}

// ## Questions

fn answer_to(state: State, asker: Asker, query: Query) -> Outcome<Answer> {
  :replied(queries.answer(state, asker, query) catch refusal { return :refused(refusal) })
}

// Starting or rewriting someone else's draft makes no difference to any answer or refusal.
pub fn no_answer_shows_a_draft(
  edit state: State,
  asker: Asker,
  query: Query,
  secret: Name,
  rewritten: Story,
) -> ProofOnly<Bool> fails nothing {
  claim result

  if state.is_draft_of(asker.writer, secret) or rewritten.writer == asker.writer {
    return proof_only(true)
  }

  (before, names_before) = (answer_to(state, asker, query), state.draft_names(asker.writer))
  drafts_before = state.own_drafts(asker.writer)
  state.drafts.put(secret, rewritten)
  drafts_after = state.own_drafts(asker.writer)
  (after, names_after) = (answer_to(state, asker, query), state.draft_names(asker.writer))
  proof same_members_sorted(names_before, names_after, (a, b) => a < b)
  prove identical(drafts_before, drafts_after)
  prove identical(before, after) by { cases query }
  proof_only(identical(before, after))
}

// ## Changes

// All that a change gives back to its session.
type Receipt =
  | opened(is_new: Bool)
  | stated(numbers: List<Int>)
  | submitted(was_revision: Bool)
  | done

// Makes the call that a session does for each request. `name` is the story that it's about.
fn carry_out(edit state: State, writer: Str, name: Name, request: Request) -> Receipt {
  match request {
    :open(_) => return :opened(state.open(writer, name))
    :revise(_) => return :opened(state.revise(writer, name))
    :state(sentences) => return :stated(state.add(writer, name, sentences))
    :retract(number) => state.retract(writer, name, number)
    :submit(_) => return :submitted(state.submit(writer, name))
    :discard(_) => state.discard(writer, name)
    :withdraw(_, form) => state.withdraw(writer, name, form)
    :leave | :query(_) | :fetch(_, _) | :close(_) | :help | :quit => {}
  }

  :done
}

fn reply_to(edit state: State, writer: Str, name: Name, request: Request) -> Outcome<Receipt> {
  :replied(carry_out(edit state, writer, name, request) catch refusal { return :refused(refusal) })
}

// No request edits, removes or submits someone else's draft.
pub fn no_change_touches_a_draft(
  edit state: State,
  writer: Str,
  name: Name,
  request: Request,
  secret: Name,
) -> ProofOnly<Bool> fails nothing {
  claim result

  draft = state.drafts.get(secret) else return proof_only(true)
  if draft.writer == writer { return proof_only(true) }

  was_accepted = state.accepted.has(secret)
  _ = reply_to(edit state, writer, name, request)
  proof_only(
    identical(state.drafts.row(secret), some(draft)) and state.accepted.has(secret) == was_accepted
  )
}

// An accepted story changes only by its own writer's SUBMIT or WITHDRAW of it, which succeeds.
pub fn only_its_writer_changes_a_story(
  edit state: State,
  writer: Str,
  name: Name,
  request: Request,
  watched: Name,
) -> ProofOnly<Bool> fails nothing {
  claim result

  story = state.accepted.get(watched) else return proof_only(true)
  reply = reply_to(edit state, writer, name, request)
  may_change = story.writer == writer
    and name == watched
    and request is :submit(_) | :withdraw(_, _)
    and reply is :replied(_)
  proof_only(may_change or identical(state.accepted.row(watched), some(story)))
}

// Only SUBMIT or WITHDRAW anyway loses an accepted statement. After any other request, it's still
// in the story, or in the draft that the story has become.
pub fn no_accepted_line_is_lost(
  edit state: State,
  writer: Str,
  name: Name,
  request: Request,
  watched: Name,
) -> ProofOnly<Bool> fails nothing {
  claim result

  story = state.accepted.get(watched) else return proof_only(true)
  if request is :submit(_) | :withdraw(_, :anyway) { return proof_only(true) }

  _ = reply_to(edit state, writer, name, request)
  kept = state.accepted.get(watched) else state.drafts.get(watched) else return proof_only(false)
  proof_only(kept.writer == story.writer and every line in story.lines { kept.lines.has(line) })
}

// What's in someone else's draft makes no difference to a change's reply, or to anything else that
// it saves. Only the draft's name gets out, since it's taken. A revision's name is taken anyway, so
// there it makes no difference whether it exists.
pub fn no_change_shows_a_draft(
  edit state: State,
  edit twin: State,
  writer: Str,
  name: Name,
  request: Request,
  secret: Name,
  rewritten: Story,
) -> ProofOnly<Bool> fails nothing {
  claim result

  owner = state.drafts.get(secret) else state.accepted.get(secret) else return proof_only(true)
  if owner.writer == writer or rewritten.writer == writer { return proof_only(true) }

  twin = copy state
  twin.drafts.put(secret, rewritten)
  reply = reply_to(edit state, writer, name, request)
  twin_reply = reply_to(edit twin, writer, name, request)
  prove identical(reply, twin_reply) by { cases request }
  prove identical(state.accepted, twin.accepted) by { cases request }
  prove identical(state.witnesses, twin.witnesses) by { cases request }
  prove every other: Name {
    other == secret or identical(state.drafts.row(other), twin.drafts.row(other))
  } by {
    cases request
  }

  proof_only(
    identical(reply, twin_reply)
      and identical(state.accepted, twin.accepted)
      and identical(state.witnesses, twin.witnesses)
      and every other: Name {
        other == secret or identical(state.drafts.row(other), twin.drafts.row(other))
      }
  )
}
