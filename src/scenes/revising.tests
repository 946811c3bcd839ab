// REVISE, and SUBMIT for a revision.
import tasks
import server/scenarios
import ./harness {
  gone, listing, not_discarded, not_submitted, publish, restart, send, shown_numbers, sign_in,
  with_server, write_draft,
}

with scenarios

test "a revision stands in for its story only where it's open, until it's submitted" {
  with_server(() => {
    publish("ann", "founding", "event vote; vote in 2241")
    sign_in("laptop", "ann")
    expect send("ann", "REVISE founding\nRETRACT 2") == "OK new\nOK"
    expect send("ann", "STATE vote in 2250; vote before 2260") == "OK 3 4"
    questions = "SHOW founding\nDATES founding\nWHEN founding/vote"
    (before, after) = (send("bo", questions), send("ann", questions))
    expect before.contains("#2 vote in 2241") and before.ends_with("OK 2241-01-01 2241-12-31")
    expect after.contains("#3 vote in 2250") and after.ends_with("OK 2250-01-01 2250-12-31")
    expect send("laptop", questions) == before
      and send("ann", "STORIES") == listing(["founding 2 ann"])

    expect send("ann", "OPEN other") == "OK new" and send("ann", questions) == before
    expect send("ann", "OPEN founding\nSUBMIT") == "OK resumed\nOK revised"
    expect send("bo", questions) == after and send("ann", "DRAFTS") == listing(["other"])
  })
}

test "a statement that's reworded stays in the story, in its new words" {
  with_server(() => {
    publish("ann", "r", "event a; event b; a before b")
    expect send("ann", "REVISE r\nSTATE a   before b") == "OK new\nOK 3"
    expect send("ann", "STATE b after a; b after a") == "OK 4 4"
    expect send("ann", "RETRACT 3\nSUBMIT") == "OK\nOK revised"
    expect send("ann", "SHOW r") == listing(["r#1 event a", "r#2 event b", "r#4 b after a"])
    expect send("ann", "ORDER r/a r/b") == "OK certain before 1 open"
  })
}

test "numbers go on from one revision to the next, and only a discarded revision's are used again" {
  with_server(() => {
    publish("ann", "k", "event a; a in 2241")
    expect send("ann", "REVISE k\nRETRACT 2\nSTATE a in 2242\nSUBMIT")
      == "OK new\nOK\nOK 3\nOK revised"
    expect send("ann", "REVISE k\nRETRACT 3\nSTATE event b\nDISCARD") == "OK new\nOK\nOK 4\nOK"
    expect shown_numbers("ann", "k") == "1 3"
    expect send("ann", "REVISE k\nSTATE event c\nSUBMIT") == "OK new\nOK 4\nOK revised"

    restart()
    expect send("ann", "REVISE k\nRETRACT 3\nSTATE a in 2243") == "OK new\nOK\nOK 5"
  })
}

// ## When other stories rest on it

// Bo's story rests on Ann's.
fn publish_founding_and_exile() {
  publish(
    "ann",
    "founding",
    "character ada; ada.birth in 2200; ada lives 6 to 8 years; "
      + "event coronation; coronation between 2240 and 2245",
  )
  publish("bo", "exile", "event duel; duel before founding/coronation; duel after 2241")
}

test "a revision is kept through a power failure, and others see it only once it's submitted" {
  with_server(() => {
    publish_founding_and_exile()
    expect send("ann", "REVISE founding\nRETRACT 3") == "OK new\nOK"
    expect send("ann", "STATE ada lives 60 to 80 years") == "OK 6"
    expect send("ann", "WHEN ada.death") == "OK 2260-01-01 2280-12-31"
    expect send("bo", "WHEN founding/ada.death") == "OK 2206-01-01 2208-12-31"
    expect send("bo", "OPEN founding").starts_with("ERR accepted ")
    expect send("bo", "REVISE founding").starts_with("ERR not-yours ")

    restart()
    expect send("ann", "DRAFTS") == listing(["founding"])
    expect shown_numbers("ann", "founding") == "1 2 3 4 5"
    expect send("ann", "REVISE founding") == "OK resumed"
    expect shown_numbers("ann", "founding") == "1 2 4 5 6"
    expect send("ann", "SUBMIT") == "OK revised"
    expect send("bo", "WHEN founding/ada.death") == "OK 2260-01-01 2280-12-31"
    expect send("bo", "STORIES") == listing(["exile 3 bo", "founding 5 ann"])
  })
}

test "a revision has to fit the stories that rest on it, and may constrain them" {
  with_server(() => {
    publish_founding_and_exile()
    expect send("ann", "REVISE founding\nRETRACT 5") == "OK new\nOK"
    expect send("ann", "WHEN coronation") == "OK 2242-01-02 open"
    expect send("ann", "CONSTRAINS") == listing([])
    expect send("ann", "STATE coronation in 2241") == """
      CONFLICT 3
      exile#2 duel before founding/coronation
      exile#3 duel after 2241
      founding#6 coronation in 2241
      """
    expect send("ann", "STATE coronation in 2250") == "OK 6"
    expect send("ann", "CONSTRAINS") == listing(["exile bo dates founding/coronation"])
    expect send("ann", "SUBMIT") == not_submitted and send("ann", "SUBMIT anyway") == "OK revised"
    expect send("ann", "WHEN exile/duel") == "OK 2242-01-01 2250-12-30"
  })
}

test "a revision that a later story holds up can be discarded, which leaves its story as it was" {
  with_server(() => {
    publish_founding_and_exile()
    expect send("ann", "REVISE founding\nRETRACT 5") == "OK new\nOK"
    expect send("ann", "RETRACT 4")
      == "ERR in-use it is needed by exile#2 duel before founding/coronation"
    expect send("ann", "RETRACT 2\nRETRACT 3\nRETRACT 1") == "OK\nOK\nOK"
    publish("bo", "wake", "event toast; toast after founding/ada.death")
    for request in ["DATES", "STATE event y", "SUBMIT anyway"] {
      expect send("ann", request)
        == "ERR in-use it is needed by wake#2 toast after founding/ada.death"
    }

    expect send("ann", "STATE character ada") == "OK 6"
    expect send("ann", "DATES").starts_with("ROWS 3 END\n")
    expect send("ann", "DISCARD") == not_discarded
    expect send("ann", "DISCARD anyway") == "OK" and shown_numbers("ann", "founding") == "1 2 3 4 5"
  })
}

test "a revision can't retract what another story mentions, and is told that first" {
  with_server(() => {
    publish("ann", "old", "event a; event b; a before b")
    publish("ann", "sequel", "old/a in 2241")
    write_draft("bo", "plan", "old/b in 2250")
    expect send("ann", "REVISE old") == "OK new"
    expect send("ann", "RETRACT 1") == "ERR in-use it is needed by sequel#1 old/a in 2241"
    expect send("ann", "RETRACT 2") == "ERR in-use it is needed by old#3 a before b"
    expect send("ann", "RETRACT 3\nRETRACT 2\nSUBMIT anyway") == "OK\nOK\nOK revised"
    expect send("bo", "DATES") == gone("old/b", "plan#1 old/b in 2250")
  })
}

// ## Races and faults

test "of a revision and a draft that can't both be true and are submitted at once, one succeeds" {
  with_server(() => {
    publish("ann", "founding", "event coronation")
    expect send("ann", "REVISE founding\nSTATE coronation in 2243") == "OK new\nOK 2"
    write_draft("bo", "feast", "founding/coronation in 2250")
    replies = simulate(only: [], () => tasks.map(["ann", "bo"], it => send(it, "SUBMIT")))
    (revision, feast) = ("founding#2 coronation in 2243", "feast#1 founding/coronation in 2250")
    expect replies == ["OK revised", "CONFLICT 2\n{revision}\n{feast}"]
      or replies == ["CONFLICT 2\n{feast}\n{revision}", "OK accepted"]
  })
}

test "when a revision drops an event just as a story that mentions it is submitted, one is refused" {
  with_server(() => {
    publish("ann", "founding", "event x; event vote")
    expect send("ann", "REVISE founding\nRETRACT 2") == "OK new\nOK"
    write_draft("bo", "late", "founding/vote in 2250")
    replies = simulate(only: [], () => tasks.map(["ann", "bo"], it => send(it, "SUBMIT")))
    expect replies == ["ERR in-use it is needed by late#1 founding/vote in 2250", "OK accepted"]
      or replies == ["OK revised", gone("founding/vote", "late#1 founding/vote in 2250")]
  })
}

// This runs many times, with a crash, a power loss or a failing disk at each step in turn.
test "whatever fails, a revision replaces its story whole or stays a draft, and a confirmed one is kept" {
  with_server(() => {
    publish("ann", "founding", "event vote; vote in 2241")
    publish("bo", "exile", "event duel; duel with founding/vote")
    expect send("ann", "REVISE founding\nRETRACT 2\nSTATE vote in 2250") == "OK new\nOK\nOK 3"
    revised = send("ann", "SHOW")
    reply = simulate(() => send("ann", "SUBMIT"))
    restart()

    if send("ann", "DRAFTS") == listing([]) {
      expect reply is "OK revised" | "" | "ERR down it may have been saved"
    } else {
      expect reply == "" or reply.starts_with("ERR down ")
      expect send("ann", "WHEN exile/duel") == "OK 2241-01-01 2241-12-31"
      expect send("ann", "OPEN founding\nSUBMIT") == "OK resumed\nOK revised"
    }

    expect send("ann", "SHOW founding") == revised
    expect send("ann", "WHEN exile/duel") == "OK 2250-01-01 2250-12-31"
  })
}
