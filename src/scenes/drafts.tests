// OPEN, STATE, RETRACT and DISCARD.
import tasks
import server/scenarios { set_disk_fault }
import ./harness { listing, restart, send, shown_numbers, sign_in, with_server, write_draft }

with scenarios

test "a draft stays its writer's after a power failure" {
  with_server(() => {
    expect send("ann", "OPEN exile") == "OK new"
    restart()
    expect send("bo", "OPEN exile") == "ERR taken another story or draft is called exile"
    expect send("ann", "OPEN exile") == "OK resumed"
  })
}

test "when two writers want one name at once, one gets it" {
  with_server(() => {
    replies = simulate(only: [], () => tasks.map(["ann", "bo"], it => send(it, "OPEN exile")))
    expect replies.sorted() == ["ERR taken another story or draft is called exile", "OK new"]
  })
}

test "a statement that contradicts the draft is refused, until its opponent is retracted" {
  with_server(() => {
    write_draft("ann", "exile", "period voyage; voyage lasts 3 to 5 years")
    expect send("ann", "STATE voyage lasts 6 years")
      == "CONFLICT 2\nexile#2 voyage lasts 3 to 5 years\nexile#3 voyage lasts 6 years"
    expect send("ann", "RETRACT 3") == "ERR missing the draft has no statement 3"
    expect send("ann", "RETRACT 2") == "OK"
    expect send("ann", "STATE voyage lasts 6 years") == "OK 3"
  })
}

test "statements that reach one draft at once are checked against each other" {
  with_server(() => {
    write_draft("ann", "exile", "event a; event b")
    sign_in("laptop", "ann")
    expect send("laptop", "OPEN exile") == "OK resumed"
    requests = [("ann", "STATE a before b"), ("laptop", "STATE b before a")]
    replies = simulate(only: [], () => tasks.map(requests, it => send(it.0, it.1))).sorted()
    expect replies[0].starts_with("CONFLICT 2\n") and replies[1] == "OK 3"
    expect send("ann", "SHOW").starts_with("ROWS 3 END\n")
  })
}

test "a statement that can't be saved isn't confirmed or seen, and reads go on" {
  with_server(() => {
    write_draft("ann", "exile", "event a")
    set_disk_fault(:full)
    expect send("ann", "STATE a in 2241") == "ERR down nothing was saved"
    sign_in("later", "ann")
    expect send("later", "SHOW exile") == listing(["exile#1 event a"])

    set_disk_fault(:ok)
    expect send("later", "OPEN exile") == "OK resumed"
    expect send("later", "STATE a in 2250") == "OK 2"
    restart()
    expect send("ann", "SHOW exile") == listing(["exile#1 event a", "exile#2 a in 2250"])
  })
}

// This runs many times, with a crash, a power loss or a failing disk at each step in turn.
test "whatever fails, a change to a draft is made whole or not at all, and a confirmed one is kept" {
  (request, name, changed) = each(
    (
      "STATE event b; a before b",
      "exile",
      listing(["exile#1 event a", "exile#2 event b", "exile#3 a before b"]),
    ),
    ("RETRACT 1", "exile", listing([])),
    ("DISCARD", "exile", "ERR missing there is no story exile"),
    ("OPEN siege", "siege", listing([])),
  )

  with_server(() => {
    write_draft("ann", "exile", "event a")
    unchanged = send("ann", "SHOW {name}")
    reply = simulate(() => send("ann", request))
    restart()

    shown = send("ann", "SHOW {name}")
    if reply.starts_with("OK") {
      expect shown == changed
    } else if reply == "ERR down nothing was saved" {
      expect shown == unchanged
    } else {
      expect reply == "" or reply == "ERR down it may have been saved"
      expect shown == changed or shown == unchanged
    }
  })
}

test "several sentences in one STATE are added together or not at all" {
  with_server(() => {
    write_draft("ann", "exile", "event a")
    expect send("ann", "STATE event b; a before b; b before a")
      == "CONFLICT 2\nexile#3 a before b\nexile#4 b before a"
    expect send("ann", "SHOW") == listing(["exile#1 event a"])
    expect send("ann", "STATE a before b; event a; event b") == "OK 2 1 3"
  })
}

test "each wording has its own number, and sending them again adds nothing, even after a restart" {
  request = "STATE period p; p lasts 1 week; p lasts 7 days; w/p lasts 7 days"
  with_server(() => {
    expect send("ann", "OPEN w\n{request}") == "OK new\nOK 1 2 3 4"
    restart()
    expect send("ann", "OPEN w\n{request}") == "OK resumed\nOK 1 2 3 4"
    expect shown_numbers("ann", "w") == "1 2 3 4"
    expect send("ann", "RETRACT 2\nRETRACT 3\nORDER p.start p.end")
      == "OK\nOK\nOK certain before 7 7"
  })
}

test "a full draft takes only the words that it has, and says so before any contradiction" {
  events = List.filled_by(999, at => "event e{at + 1}")
  with_server(() => {
    expect send("ann", "OPEN big") == "OK new"
    expect send("ann", "STATE {events.join(";")}; e1 before e2").ends_with(" 999 1000")
    expect send("ann", "STATE e1 before e2") == "OK 1000"
    for request in ["STATE e2 after e1", "STATE e2 before e1"] {
      expect send("ann", request) == "ERR full a story may have 1000 statements"
    }

    expect send("ann", "RETRACT 1000\nSTATE e2 after e1") == "OK\nOK 1001"
  })
}
