// WITHDRAW.
import tasks
import server/scenarios
import ./harness {
  all_rows, gone, listing, not_discarded, not_submitted, publish, restart, send, sign_in,
  with_server, write_draft,
}

with scenarios

test "a withdrawn story is its writer's private draft again, and limits nobody" {
  with_server(() => {
    publish("ann", "founding", "event vote")
    write_draft(
      "bo",
      "wake",
      "event x; event toast; founding/vote in 2241; toast after founding/vote",
    )
    expect send("bo", "RETRACT 1\nSUBMIT") == "OK\nOK accepted"
    shown = send("bo", "SHOW wake")
    expect send("ann", "WITHDRAW wake") == "ERR not-yours wake is another writer's story"
    expect send("bo", "WITHDRAW wake") == "OK withdrawn"
    for writer in ["ann", "bo"] {
      expect send(writer, "WITHDRAW wake") == "ERR missing there is no accepted story wake"
      expect send(writer, "DATES *") == listing(["founding/vote open open"])
    }

    expect send("ann", "STORIES") == listing(["founding 1 ann"])
    expect send("ann", "SHOW wake") == "ERR missing there is no story wake"
    expect send("ann", "OPEN wake") == "ERR taken another story or draft is called wake"
    expect send("bo", "DRAFTS") == listing(["wake"]) and send("bo", "SHOW wake") == shown
    expect send("bo", "OPEN wake\nSTATE event y\nSUBMIT") == "OK resumed\nOK 5\nOK accepted"
  })
}

test "a story can't be withdrawn while another mentions it, even its own writer's" {
  use = each("old/a in 2241", "x before old/p.end", "x during old/p", "old/c lives 3 years")
  with_server(() => {
    publish("ann", "old", "event a; period p; character c; a during p")
    publish("ann", "older", "event a")
    publish("ann", "sequel", "event x; {use}")
    expect send("ann", "WITHDRAW old") == "ERR in-use it is needed by sequel#2 {use}"
    for name in ["older", "sequel", "old"] {
      expect send("ann", "WITHDRAW {name}") == "OK withdrawn"
    }
  })
}

test "two stories that have come to mention each other can't be withdrawn, even after a restart" {
  needed_by_founding = "ERR in-use it is needed by founding#3 ada.birth before exile/duel"
  with_server(() => {
    publish("ann", "founding", "character ada; event coronation")
    publish("bo", "exile", "event duel; duel before founding/coronation")
    expect send("ann", "REVISE founding\nSTATE ada.birth before exile/duel\nSUBMIT")
      == "OK new\nOK 3\nOK revised"
    expect send("bo", "WITHDRAW exile") == needed_by_founding

    restart()
    expect send("bo", "WITHDRAW exile") == needed_by_founding
    expect send("ann", "WITHDRAW founding").starts_with("ERR in-use ")
  })
}

test "another writer's draft doesn't hold up WITHDRAW, and has its dates once the story is back" {
  with_server(() => {
    publish("ann", "founding", "character ada; ada.birth in 2200; ada lives 60 to 80 years")
    publish("bo", "wake", "event toast; toast after founding/ada.death")
    expect send("bo", "WITHDRAW founding").starts_with("ERR not-yours ")
    expect send("ann", "WITHDRAW founding").starts_with("ERR in-use ")

    write_draft("ann", "sequel", "event x; x after wake/toast")
    expect send("bo", "WITHDRAW wake") == "OK withdrawn"
    expect send("bo", "WITHDRAW wake").starts_with("ERR missing ")
    expect send("bo", "STORIES") == listing(["founding 3 ann"])
    expect send("bo", "DRAFTS") == listing(["wake"])
    expect send("ann", "SHOW wake").starts_with("ERR missing ")
    expect send("ann", "WHEN x") == gone("wake/toast", "sequel#2 x after wake/toast")

    expect send("bo", "OPEN wake\nSUBMIT") == "OK resumed\nOK accepted"
    expect send("ann", "WHEN x") == "OK 2260-01-03 open"
  })
}

test "WITHDRAW leaves the open draft open, and a refused one is a slip" {
  (request, submitted) = each(
    ("WITHDRAW old", "OK accepted"),
    ("WITHDRAW odl", not_submitted),
    ("WITHDRAW", not_submitted),
  )

  with_server(() => {
    publish("ann", "old", "event a")
    write_draft("ann", "new", "event b")
    _ = send("ann", request)
    expect send("ann", "SHOW") == listing(["new#1 event b"]) and send("ann", "SUBMIT") == submitted
  })
}

test "when a story is withdrawn just as one that mentions it is submitted, one is refused" {
  with_server(() => {
    publish("ann", "founding", "event vote")
    write_draft("bo", "late", "founding/vote in 2250")
    requests = [("ann", "WITHDRAW founding"), ("bo", "SUBMIT")]
    replies = simulate(only: [], () => tasks.map(requests, it => send(it.0, it.1)))
    expect replies == ["ERR in-use it is needed by late#1 founding/vote in 2250", "OK accepted"]
      or replies == ["OK withdrawn", gone("founding/vote", "late#1 founding/vote in 2250")]
  })
}

// This runs many times, with a crash, a power loss or a failing disk at each step in turn.
test "whatever fails, a story is withdrawn whole or stays accepted, and a confirmed one stays out" {
  with_server(() => {
    publish("ann", "founding", "event vote; vote in 2241")
    shown = send("ann", "SHOW founding")
    reply = simulate(() => send("ann", "WITHDRAW founding"))
    restart()

    expect send("ann", "SHOW founding") == shown
    lists = ["STORIES", "DRAFTS", "DATES *"].map(request => all_rows("ann", request).join(","))
    if lists == ["", "founding", ""] {
      expect reply is "OK withdrawn" | "" | "ERR down it may have been saved"
    } else {
      expect lists == ["founding 2 ann", "", "founding/vote 2241-01-01 2241-12-31"]
      expect reply == "" or reply.starts_with("ERR down ")
    }
  })
}

// ## A story that has a revision

fn would_lose(story: Str, citation: Str) -> Text {
  "ERR incomplete write WITHDRAW {story} anyway to lose what its revision has retracted, "
    + "starting with {citation}"
}

test "a revision outlasts its story's withdrawal, as an ordinary draft" {
  with_server(() => {
    publish("ann", "founding", "event vote")
    expect send("ann", "REVISE founding\nSTATE event x") == "OK new\nOK 2"
    expect send("ann", "WITHDRAW founding") == "OK withdrawn"
    expect send("ann", "SHOW") == listing(["founding#1 event vote", "founding#2 event x"])
    expect send("ann", "SUBMIT") == "OK accepted"
  })
}

test "WITHDRAW doesn't lose what a forgotten revision has retracted, until its writer insists" {
  with_server(() => {
    publish("ann", "k", "event a; a in 2200; a after 2100")
    expect send("ann", "REVISE k\nRETRACT 3\nRETRACT 2\nLEAVE") == "OK new\nOK\nOK\nOK"
    expect send("ann", "WITHDRAW k") == would_lose("k", "k#2 a in 2200")
    expect send("ann", "STORIES") == listing(["k 3 ann"])

    publish("bo", "lean", "event x; x after k/a")
    for request in ["WITHDRAW k", "WITHDRAW k anyway"] {
      expect send("bo", request) == "ERR not-yours k is another writer's story"
      expect send("ann", request) == "ERR in-use it is needed by lean#2 x after k/a"
    }

    expect send("bo", "WITHDRAW lean") == "OK withdrawn"
    expect send("ann", "WITHDRAW k anyway") == "OK withdrawn"
    expect send("ann", "SHOW k") == listing(["k#1 event a"])
  })
}

test "a retracted statement holds up WITHDRAW even once it's stated again, and that's a slip" {
  with_server(() => {
    publish("ann", "k", "event a; a in 2200")
    expect send("ann", "REVISE k\nRETRACT 2\nSTATE a in 2200") == "OK new\nOK\nOK 3"
    expect send("ann", "WITHDRAW k") == would_lose("k", "k#2 a in 2200")
    expect send("ann", "DISCARD") == not_discarded
  })
}

test "a revision that has retracted only its own statement doesn't hold up WITHDRAW" {
  with_server(() => {
    publish("ann", "anyway", "event a")
    expect send("ann", "REVISE anyway\nSTATE a in 2200; a before 2300") == "OK new\nOK 2 3"
    expect send("ann", "RETRACT 3\nWITHDRAW anyway") == "OK\nOK withdrawn"
    expect send("ann", "SHOW") == listing(["anyway#1 event a", "anyway#2 a in 2200"])
  })
}

test "a RETRACT that races a plain WITHDRAW either holds it up, or changes the draft that it leaves" {
  with_server(() => {
    publish("ann", "k", "event a; a in 2200")
    sign_in("laptop", "ann")
    expect send("laptop", "REVISE k") == "OK new"
    requests = [("ann", "WITHDRAW k"), ("laptop", "RETRACT 2")]
    replies = simulate(only: [], () => tasks.map(requests, it => send(it.0, it.1)))
    stories = send("ann", "STORIES")
    expect (replies == [would_lose("k", "k#2 a in 2200"), "OK"] and stories == listing(["k 2 ann"]))
      or (replies == ["OK withdrawn", "OK"] and stories == listing([]))
  })
}
