// MENTIONS.
import tasks
import server/scenarios { set_disk_fault }
import ./harness { gone, listing, publish, restart, send, sign_in, with_server, write_draft }

with scenarios

test "a statement has one row, wherever in it the story is mentioned" {
  use = each(
    "old/a in 2241",
    "x before old/p.end",
    "x after old/c.birth",
    "x during old/p",
    "old/a during own",
    "old/a during old/c",
    "old/c lives 3 years",
  )

  with_server(() => {
    publish("ann", "old", "event a; period p; character c; a during p")
    publish("ann", "older", "event old")
    publish("bo", "new", "event x; period own; event old; old with older/old; {use}")
    expect send("ann", "MENTIONS old") == listing(["bo accepted new#5 {use}"])
  })
}

test "MENTIONS works while the open draft has a contradiction, and while nothing can be saved" {
  with_server(() => {
    publish("ann", "founding", "event vote")
    write_draft("bo", "late", "founding/vote in 2250")
    publish("ann", "timely", "founding/vote in 2241")
    set_disk_fault(:full, optional: true)  // Nothing should run into it.
    expect send("bo", "DATES").starts_with("CONFLICT 2\n")
    expect send("bo", "MENTIONS founding") == listing([
      "bo draft late#1 founding/vote in 2250",
      "ann accepted timely#1 founding/vote in 2241",
    ])
  })
}

test "each writer sees the accepted stories' mentions, in order of story and then of number" {
  with_server(() => {
    publish("ann", "founding", "character ada; event vote")
    publish(
      "bo",
      "exile",
      "event duel; duel before founding/vote; duel after 2241; founding/vote during founding/ada",
    )
    publish(
      "ann",
      "annals",
      "event census; census 20 years after founding/ada.birth; census before exile/duel",
    )
    publish("bo", "founding-two", "event fair; fair in 2250")
    publish("bo", "wake", "event toast; toast after founding-two/fair")
    for writer in ["ann", "bo"] {
      expect send(writer, "MENTIONS wake") == listing([])
      expect send(writer, "MENTIONS founding") == listing([
        "ann accepted annals#2 census 20 years after founding/ada.birth",
        "bo accepted exile#2 duel before founding/vote",
        "bo accepted exile#4 founding/vote during founding/ada",
      ])
    }
  })
}

test "a draft that's set aside is listed, even after a restart" {
  rows = listing([
    "bo accepted exile#1 founding/vote after 2241",
    "ann draft sequel#2 x after founding/vote",
  ])
  with_server(() => {
    publish("ann", "founding", "event vote")
    publish("bo", "exile", "founding/vote after 2241")
    write_draft("ann", "sequel", "event x; x after founding/vote; x before 2300")
    expect send("ann", "LEAVE") == "OK" and send("ann", "MENTIONS founding") == rows
    restart()
    expect send("ann", "MENTIONS founding") == rows
  })
}

test "a revision's rows follow its story's, and replace them once it's submitted" {
  with_server(() => {
    publish("ann", "founding", "event vote")
    publish("ann", "annals", "event census; census 20 years after founding/vote")
    publish("bo", "exile", "founding/vote after 2241")
    write_draft("ann", "sequel", "founding/vote before 2300")
    others: List<Text> = [
      "bo accepted exile#1 founding/vote after 2241",
      "ann draft sequel#1 founding/vote before 2300",
    ]

    expect send("ann", "REVISE annals\nRETRACT 2\nSTATE census after founding/vote")
      == "OK new\nOK\nOK 3"
    both: List<Text> = [
      "ann accepted annals#2 census 20 years after founding/vote",
      "ann draft annals#3 census after founding/vote",
    ]
    expect send("ann", "MENTIONS founding") == listing(both + others)

    expect send("ann", "SUBMIT") == "OK revised"
    expect send("ann", "MENTIONS founding")
      == listing(["ann accepted annals#3 census after founding/vote"] + others)
  })
}

test "a withdrawn story has no list, and a draft that still mentions it is in the others" {
  with_server(() => {
    publish("ann", "founding", "event vote")
    publish("bo", "wake", "event toast")
    write_draft("ann", "sequel", "event x; x after founding/vote; x after wake/toast")
    expect send("ann", "MENTIONS wake") == listing(["ann draft sequel#3 x after wake/toast"])

    expect send("bo", "WITHDRAW wake") == "OK withdrawn"
    expect send("ann", "MENTIONS wake") == "ERR missing there is no accepted story wake"
    expect send("ann", "WHEN x") == gone("wake/toast", "sequel#3 x after wake/toast")
    expect send("ann", "MENTIONS founding") == listing(["ann draft sequel#2 x after founding/vote"])
    expect send("ann", "RETRACT 3\nSUBMIT") == "OK\nOK accepted"
  })
}

test "a refused MENTIONS isn't a slip, and a draft's rows say accepted once it's submitted" {
  with_server(() => {
    publish("ann", "founding", "event vote")
    write_draft("ann", "sequel", "event x; x after founding/vote")
    expect send("ann", "MENTIONS sequel") == "ERR missing there is no accepted story sequel"
    expect send("ann", "MENTIONS") == "ERR syntax write MENTIONS story"
    expect send("ann", "SUBMIT") == "OK accepted"
    expect send("ann", "MENTIONS founding")
      == listing(["ann accepted sequel#2 x after founding/vote"])
  })
}

test "a mention of what a revision removes is still listed, and the revision's own lines aren't" {
  rows = listing([
    "ann draft notes#1 founding/fire in 2260",
    "ann accepted sequel#1 founding/vote after 2241",
  ])
  with_server(() => {
    publish("ann", "founding", "event vote")
    publish("ann", "sequel", "founding/vote after 2241")
    expect send("ann", "REVISE founding\nSTATE event fire\nSUBMIT") == "OK new\nOK 2\nOK revised"
    write_draft("ann", "notes", "founding/fire in 2260")

    expect send("ann", "REVISE founding\nRETRACT 2\nSTATE founding/vote after 2250")
      == "OK new\nOK\nOK 3"
    expect send("ann", "MENTIONS founding") == rows
    expect send("ann", "SUBMIT") == "OK revised" and send("ann", "MENTIONS founding") == rows
  })
}

test "a long list of mentions keeps its rows when their story is withdrawn" {
  sentences = List.filled_by(150, at => "founding/coronation after {at + 1}")
  rows = List.filled_by(150, at => "bo accepted many#{at + 1} {sentences[at]}")
  with_server(() => {
    publish("ann", "founding", "event coronation; coronation between 2240 and 2245")
    publish("bo", "many", sentences.join(";"))
    expect send("ann", "MENTIONS founding") == "ROWS 100 MORE 1\n{rows[..100].join("\n")}"
    expect send("bo", "WITHDRAW many") == "OK withdrawn"
    expect send("ann", "FETCH 1") == listing(rows[100..])
  })
}

test "a story that's submitted just as its mentions are listed is there once, as a draft or accepted" {
  with_server(() => {
    publish("ann", "founding", "event vote")
    write_draft("bo", "late", "founding/vote in 2250")
    sign_in("laptop", "bo")
    requests = [("bo", "SUBMIT"), ("laptop", "MENTIONS founding")]
    replies = simulate(only: [], () => tasks.map(requests, it => send(it.0, it.1)))
    expect replies == ["OK accepted", listing(["bo draft late#1 founding/vote in 2250"])]
      or replies == ["OK accepted", listing(["bo accepted late#1 founding/vote in 2250"])]
  })
}
