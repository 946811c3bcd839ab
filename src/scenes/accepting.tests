// SUBMIT, for a new story.
import tasks
import server/scenarios
import ./harness { publish, send, sign_in, with_server, write_draft }

with scenarios

test "others can build on a story once it's accepted, and then it can't be opened" {
  with_server(() => {
    write_draft("ann", "founding", "event vote; vote in 2241")
    write_draft("bo", "exile", "event duel; duel in 2250")
    statement = "STATE duel before founding/vote"
    expect send("bo", statement) == "ERR missing there is no event founding/vote"

    expect send("ann", "SUBMIT") == "OK accepted"
    expect send("bo", statement)
      == "CONFLICT 3\nfounding#2 vote in 2241\nexile#2 duel in 2250\nexile#3 duel before founding/vote"
    expect send("ann", "RETRACT 2") == "ERR no-draft you have no draft open"
    expect send("ann", "OPEN founding")
      == "ERR accepted founding has been accepted, and only its writer can REVISE it"

    expect send("ann", "OPEN blank") == "OK new"
    expect send("ann", "SUBMIT") == "ERR empty the draft has no statements"
  })
}

test "of two drafts that can't both be true and are submitted at once, one is accepted" {
  with_server(() => {
    publish("ann", "founding", "event vote")
    write_draft("ann", "early", "founding/vote in 2241")
    write_draft("bo", "late", "founding/vote in 2250")
    replies = simulate(only: [], () => tasks.map(["ann", "bo"], it => send(it, "SUBMIT")))

    (early, late) = ("early#1 founding/vote in 2241", "late#1 founding/vote in 2250")
    expect replies == ["OK accepted", "CONFLICT 2\n{early}\n{late}"]
      or replies == ["CONFLICT 2\n{late}\n{early}", "OK accepted"]

    // The other writer can mend their draft.
    loser = if replies[0] == "OK accepted" { "bo" } else { "ann" }
    expect send(loser, "RETRACT 1") == "OK"
    expect send(loser, "STATE founding/vote after 2200") == "OK 2"
    expect send(loser, "SUBMIT") == "OK accepted"
  })
}

// This runs many times, with a crash, a power loss or a failing disk at each step in turn.
test "whatever fails, a story is accepted whole or stays a draft, and a confirmed one is kept" {
  with_server(() => {
    write_draft("ann", "founding", "event vote; vote in 2241")
    reply = simulate(() => send("ann", "SUBMIT"))

    sign_in("later", "ann")
    if send("later", "OPEN founding") == "OK resumed" {
      expect reply != "OK accepted"
      expect send("later", "SUBMIT") == "OK accepted"
    } else {
      expect reply != "ERR down nothing was saved"
    }

    expect send("later", "OPEN exile") == "OK new"
    expect send("later", "STATE founding/vote in 2250")
      == "CONFLICT 2\nfounding#2 vote in 2241\nexile#1 founding/vote in 2250"
  })
}
