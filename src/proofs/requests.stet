// Carries out any request on the state, for the proofs that are about all of them. Nothing else
// calls this code.
part of state

type Outcome<T> = replied(T) | refused(Refusal)

fn answer_to(state: State, asker: Asker, query: Query) -> Outcome<Answer> {
  :replied(queries.answer(state, asker, query) catch refusal { return :refused(refusal) })
}

// All that a change gives back to its session.
type Receipt =
  | opened(is_new: Bool)
  | stated(numbers: List<Int>)
  | submitted(was_revision: Bool)
  | done

// Makes the call that a session does for each request. `name` is the story that it's about.
fn carry_out(edit state: State, writer: Str, name: Name, request: Request) -> Receipt {
  match request {
    :open(_) => return :opened(state.open(writer, name))
    :revise(_) => return :opened(state.revise(writer, name))
    :state(sentences) => return :stated(state.add(writer, name, sentences))
    :retract(number) => state.retract(writer, name, number)
    :submit(_) => return :submitted(state.submit(writer, name))
    :discard(_) => state.discard(writer, name)
    :withdraw(_, form) => state.withdraw(writer, name, form)
    :leave | :query(_) | :fetch(_, _) | :close(_) | :help | :quit => {}
  }

  :done
}

fn reply_to(edit state: State, writer: Str, name: Name, request: Request) -> Outcome<Receipt> {
  :replied(carry_out(edit state, writer, name, request) catch refusal { return :refused(refusal) })
}
