import ./samples { story }

fn declaration(name: Name) -> Sentence {
  Sentence { text: "event {name}", statement: :declare(:event, name) }
}

test "saying the same words again adds nothing, and a retracted number isn't used again" {
  var draft = story("s", "event a; event b; a before b; a  before b")
  expect draft.lines.map(line => line.number) == [1, 2, 3]

  draft.retract("s", 3)
  expect draft.retract("s", 3) fails :no_statement(3)
  expect draft.add(declaration("c")) == 4
}

test "a declaration can't be retracted while a statement uses it" {
  use = each("ada lives 3 years", "ada.death in 2241", "a during ada", "a before ada.birth")
  var draft = story("s", "character ada; event a; event adam; adam in 2241; {use}")
  expect draft.retract("s", 1) fails :in_use("s#5 {use}")

  draft.retract("s", 5)
  draft.retract("s", 1)
}

test "a story has a quota of statements" {
  var draft = Story { writer: "ann" }
  for number in 0..1_000 { _ = draft.add(declaration("e{number}")) }
  expect draft.add(declaration("one-more")) fails :full(_)
}
