// Nobody else can read, change or submit a draft, or tell that a revision exists.
import server/scenarios
import ./harness { listing, publish, send, sign_in, with_server, write_draft }

with scenarios

test "a writer can read the accepted stories and their own drafts, and no other draft" {
  with_server(() => {
    publish("ann", "founding", "event vote")
    write_draft("ann", "exile", "event duel; duel  after founding/vote")
    expect send("ann", "SHOW")
      == listing(["exile#1 event duel", "exile#2 duel after founding/vote"])
    expect send("ann", "DRAFTS") == listing(["exile"])
    expect send("ann", "LEAVE") == "OK"
    expect send("ann", "SHOW") == "ERR no-draft you have no draft open"

    expect send("bo", "STORIES") == listing(["founding 1 ann"])
    expect send("bo", "SHOW founding") == listing(["founding#1 event vote"])
    expect send("bo", "DRAFTS") == listing([])
    expect send("bo", "SHOW exile") == "ERR missing there is no story exile"
  })
}

test "a connection can't reach a draft whose name has passed to another writer" {
  with_server(() => {
    write_draft("ann", "exile", "event a")
    sign_in("laptop", "ann")
    expect send("laptop", "OPEN exile") == "OK resumed"
    expect send("laptop", "DISCARD") == "OK"
    write_draft("bo", "exile", "event secret")

    for request in [
      "SUBMIT", "STATE event b", "RETRACT 1", "DISCARD", "SUBMIT", "SUBMIT anyway", "DATES *",
      "WHEN secret", "CONSTRAINS", "DISCARD anyway",
    ] {
      expect send("ann", request) == "ERR no-draft you have no draft open"
    }
  })
}

test "another writer's drafts and revisions are never listed, though they mention my story" {
  with_server(() => {
    publish("ann", "founding", "event vote")
    publish("bo", "exile", "event duel")
    expect send("bo", "REVISE exile\nSTATE duel after founding/vote") == "OK new\nOK 2"
    write_draft("bo", "coup", "founding/vote in 2241")
    expect send("ann", "MENTIONS founding") == listing([])
    expect send("bo", "MENTIONS founding") == listing([
      "bo draft coup#1 founding/vote in 2241",
      "bo draft exile#2 duel after founding/vote",
    ])

    expect send("ann", "MENTIONS coup") == "ERR missing there is no accepted story coup"
  })
}

// ## Prying

// Every command, aimed at the draft `exile` and at the names in it.
fn prying() -> List<Text> {
  var questions: List<Text> = [
    "STORIES", "DRAFTS", "SHOW", "SHOW exile", "DATES", "DATES *", "DATES exile", "CONSTRAINS",
    "MENTIONS founding", "MENTIONS exile", "FETCH 1", "CLOSE 1", "HELP",
  ]

  var changes: List<Text> = ["RETRACT 4", "STATE event plot", "STATE founding/vote in 2250"]
  for name in ["exile/plot", "exile/spy", "exile/spy.birth", "plot", "founding/vote"] {
    questions.extend(["WHEN {name}", "ALIVE {name}", "ORDER founding/vote {name}"])
    for sentence in ["{name} in 2260", "plot before {name}", "plot during {name}"] {
      changes.push("STATE {sentence}")
    }
  }

  changes.extend(["STATE exile/spy lives 3 years", "WITHDRAW exile", "WITHDRAW exile anyway"])
  everything = questions
    + changes
    + questions
    + ["SUBMIT", "SUBMIT anyway", "DISCARD", "DISCARD anyway", "LEAVE"]
  everything
    + ["OPEN exile"]
    + everything
    + ["REVISE exile"]
    + everything
    + ["OPEN mine"]
    + everything
    + questions
}

// What Bo is told when he makes his own requests and then pries. He pries on a connection that had
// a draft called `exile` open before `set_up` gave Ann that name.
fn replies_to_bo(own_requests: [Str], set_up: fn()) -> List<Text> {
  var replies = List<Text>()
  with_server(() => {
    sign_in("stale", "bo")
    expect send("stale", "OPEN exile") == "OK new"
    expect send("bo", "OPEN exile\nDISCARD") == "OK resumed\nOK"
    set_up()

    shown = send("ann", "SHOW")
    for request in own_requests { replies.push("{request}: {send("bo", request)}") }
    for request in prying() { replies.push("{request}: {send("stale", request)}") }
    expect send("ann", "SHOW").lines()[1..] == shown.lines()[1..]
  })

  replies
}

test "nothing that a writer is told depends on what's in another's draft" {
  set_time_limit(120s)
  plot: List<Text> = ["event plot", "character spy", "founding/vote in 2241", "plot during spy"]
  filler = List.filled_by(each(0, 20, 996), at => "event e{at}")
  replies = [List<Text>(), plot + filler].map(secret => replies_to_bo([], () => {
    publish("ann", "founding", "event vote")
    expect send("ann", "OPEN exile") == "OK new"
    if not secret.is_empty() {
      expect send("ann", "STATE {secret.join(";")}").starts_with("OK 1")
    }
  }))

  (with_nothing, with_secret) = (replies[0], replies[1])
  expect with_nothing.has("SUBMIT anyway: OK accepted") and with_secret.size == with_nothing.size
  for at, reply in with_secret { expect reply == with_nothing[at] }
}

test "nothing that a writer is told depends on whether another's story has a revision" {
  set_time_limit(120s)
  revising = "REVISE exile\nRETRACT 3\nRETRACT 2\nSTATE plot in 2100; plot with founding/vote"
  resubmitting = ["WITHDRAW founding", "OPEN founding", "SUBMIT"]
  replies = ["LEAVE", revising].map(anns_lines => replies_to_bo(resubmitting, () => {
    publish("bo", "founding", "event vote")
    publish("ann", "exile", "event plot; character spy; plot during spy")
    expect send("ann", anns_lines).lines().all(reply => reply.starts_with("OK"))
  }))

  expect replies[0] == replies[1]
}
