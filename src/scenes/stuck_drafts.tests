// What a writer is told once a change to the accepted stories has left their draft stuck.
import server/scenarios
import ./harness { gone, listing, publish, send, with_server, write_draft }

with scenarios

// The requests that need the open draft to fit the accepted stories. It has to declare `x`.
const needing_a_world: List<Text> = [
  "STATE event y", "SUBMIT anyway", "WHEN x", "DATES", "DATES *", "ORDER x x", "ALIVE x",
  "CONSTRAINS",
]

// ## Contradicted

test "a draft that an accepted story has overtaken gets the contradiction, and no dates" {
  with_server(() => {
    publish("ann", "founding", "event vote")
    write_draft("bo", "late", "founding/vote in 2250")
    publish("ann", "early", "founding/vote in 2241")
    expect send("bo", "DATES")
      == "CONFLICT 2\nearly#1 founding/vote in 2241\nlate#1 founding/vote in 2250"
  })
}

test "a long contradiction is cited in full, by each command that meets it" {
  size = each(9, 150, 499)
  events = List.filled_by(size + 1, at => "event e{at}")
  links = List.filled_by(size, at => "e{at} before e{at + 1}")
  chain = List.filled_by(size, at => "chain#{size + 2 + at} {links[at]}")
  (ends, back) = ("chain/e0 with base/first", "chain/e{size} before base/first")

  with_server(() => {
    publish("ann", "base", "event first")
    expect send("ann", "OPEN chain") == "OK new"
    expect send("ann", "STATE {(events + links).join(";")}").starts_with("OK 1 2 ")
    expect send("ann", "SUBMIT") == "OK accepted"
    write_draft("bo", "late", back)
    publish("ann", "tie", ends)

    cited = chain + ["tie#1 {ends}", "late#1 {back}"]
    for request in ["SUBMIT", "STATE event x", "SUBMIT anyway", "WHEN base/first"] {
      expect send("bo", request) == "CONFLICT {size + 2}\n{cited.join("\n")}"
    }
  })
}

// ## Mentioning what's gone

test "a draft that mentions what's gone is told where, before a contradiction, until it's mended" {
  (use, what) = each(
    ("old/a in 2241", "old/a"),
    ("x before old/p.end", "old/p.end"),
    ("old/a during own", "old/a"),
    ("x during old/p", "old/p"),
  )

  with_server(() => {
    publish("ann", "old", "event a; period p")
    publish("ann", "base", "event b")
    write_draft("bo", "new", "event x; period own; base/b in 2250; {use}; old/p lasts 1 day")
    publish("ann", "early", "base/b in 2241")
    shown = send("bo", "SHOW")
    expect send("ann", "WITHDRAW old") == "OK withdrawn"
    for request in needing_a_world { expect send("bo", request) == gone(what, "new#4 {use}") }

    expect send("bo", "SHOW") == shown and send("bo", "RETRACT 4") == "OK"
    expect send("bo", "DATES") == gone("old/p.start", "new#5 old/p lasts 1 day")
    expect send("bo", "RETRACT 5") == "OK" and send("bo", "DATES").starts_with("CONFLICT 2\n")
  })
}

test "a draft works again once what it mentions is back, and a mistake in a STATE isn't blamed on it" {
  with_server(() => {
    publish("ann", "old", "period p")
    write_draft("bo", "new", "event x; x during old/p; x after old/p.start")
    expect send("ann", "WITHDRAW old\nOPEN old\nSUBMIT") == "OK withdrawn\nOK resumed\nOK accepted"
    expect send("bo", "STATE old/p in 2241") == "ERR missing there is no event old/p"
    expect send("bo", "STATE x during x") == "ERR missing there is no period or character new/x"
    expect send("bo", "SUBMIT anyway") == "OK accepted"
  })
}

test "a new story of the same name brings back what's gone, if it's of a kind that the draft can use" {
  with_server(() => {
    publish("ann", "f", "period e")
    write_draft("bo", "lean", "event x; x during f/e")
    expect send("ann", "WITHDRAW f\nOPEN f\nDISCARD") == "OK withdrawn\nOK resumed\nOK"
    publish("ann", "f", "event e")
    expect send("bo", "WHEN x") == gone("f/e", "lean#2 x during f/e")
    expect send("bo", "STATE period x") == "ERR taken lean/x is already declared as something else"

    expect send("ann", "REVISE f\nRETRACT 1\nSTATE character e\nSUBMIT")
      == "OK new\nOK\nOK 2\nOK revised"
    expect send("bo", "ALIVE x") == listing(["f/e certainly"])
  })
}

// ## Dropping what's in use

test "a revision that has dropped what a later story mentions is stuck until it restores all of it" {
  with_server(() => {
    publish("bo", "base", "event b")
    publish("bo", "brief", "event b")
    publish("ann", "old", "event x; event a; character c")
    expect send("ann", "REVISE old\nRETRACT 2\nRETRACT 3") == "OK new\nOK\nOK"
    expect send("ann", "STATE period c; x after brief/b; base/b in 2250") == "OK 4 5 6"
    publish("bo", "late", "base/b in 2241; base/b during old/c; old/a in 2200")
    expect send("bo", "WITHDRAW brief") == "OK withdrawn"

    // The period doesn't stand in for the character, and can be retracted to make way for it.
    in_use = "ERR in-use it is needed by late#2 base/b during old/c"
    for request in needing_a_world { expect send("ann", request) == in_use }
    expect send("ann", "RETRACT 4") == "OK"
    expect send("ann", "STATE character c") == "ERR in-use it is needed by late#3 old/a in 2200"

    restore = "STATE event a; character c"
    expect send("ann", restore) == gone("brief/b", "old#5 x after brief/b")
    expect send("ann", "RETRACT 5") == "OK" and send("ann", restore).starts_with("CONFLICT 2\n")
    expect send("ann", "RETRACT 6\n{restore}\nSUBMIT anyway") == "OK\nOK 7 8\nOK revised"
  })
}
