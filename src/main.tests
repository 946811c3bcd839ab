// These tests run the real main on a simulated network, disk and clock.
import tasks
import server/scenarios { checkpoint, send_sigterm, set_disk_fault, start }
import ./model { Model }
import ./scenes/harness {
  all_rows, gone, listing, publish, restart, send, sign_in, token_of, with_server, write_draft,
}

with scenarios

// ## Connections

test "the server doesn't start if a writer's name would break the replies" {
  with_server(() => {
    send_sigterm()
    since = checkpoint()
    start(["WRITERS=ann lee:{token_of("ann")}"])
    expect since.exit_codes() == [2]
  })
}

test "a shutdown doesn't wait for an idle writer" {
  with_server(() => {
    since = checkpoint()
    send_sigterm()
    expect since.exit_codes() == [0]
    expect checkpoint().at - since.at < 1000
  })
}

// ## What mentions a story

test "a statement has one row, wherever in it the story is mentioned" {
  use = each(
    "old/a in 2241",
    "x before old/p.end",
    "x after old/c.birth",
    "x during old/p",
    "old/a during own",
    "old/a during old/c",
    "old/c lives 3 years",
  )

  with_server(() => {
    publish("ann", "old", "event a; period p; character c; a during p")
    publish("ann", "older", "event old")
    publish("bo", "new", "event x; period own; event old; old with older/old; {use}")
    expect send("ann", "MENTIONS old") == listing(["bo accepted new#5 {use}"])
  })
}

test "MENTIONS works while the open draft has a contradiction, and while nothing can be saved" {
  with_server(() => {
    publish("ann", "founding", "event vote")
    write_draft("bo", "late", "founding/vote in 2250")
    publish("ann", "timely", "founding/vote in 2241")
    set_disk_fault(:full, optional: true)  // Nothing should run into it.
    expect send("bo", "DATES").starts_with("CONFLICT 2\n")
    expect send("bo", "MENTIONS founding") == listing([
      "bo draft late#1 founding/vote in 2250",
      "ann accepted timely#1 founding/vote in 2241",
    ])
  })
}

test "each writer sees the accepted stories' mentions, in order of story and then of number" {
  with_server(() => {
    publish("ann", "founding", "character ada; event vote")
    publish(
      "bo",
      "exile",
      "event duel; duel before founding/vote; duel after 2241; founding/vote during founding/ada",
    )
    publish(
      "ann",
      "annals",
      "event census; census 20 years after founding/ada.birth; census before exile/duel",
    )
    publish("bo", "founding-two", "event fair; fair in 2250")
    publish("bo", "wake", "event toast; toast after founding-two/fair")
    for writer in ["ann", "bo"] {
      expect send(writer, "MENTIONS wake") == listing([])
      expect send(writer, "MENTIONS founding") == listing([
        "ann accepted annals#2 census 20 years after founding/ada.birth",
        "bo accepted exile#2 duel before founding/vote",
        "bo accepted exile#4 founding/vote during founding/ada",
      ])
    }
  })
}

test "a draft that's set aside is listed, even after a restart" {
  rows = listing([
    "bo accepted exile#1 founding/vote after 2241",
    "ann draft sequel#2 x after founding/vote",
  ])
  with_server(() => {
    publish("ann", "founding", "event vote")
    publish("bo", "exile", "founding/vote after 2241")
    write_draft("ann", "sequel", "event x; x after founding/vote; x before 2300")
    expect send("ann", "LEAVE") == "OK" and send("ann", "MENTIONS founding") == rows
    restart()
    expect send("ann", "MENTIONS founding") == rows
  })
}

test "a revision's rows follow its story's, and replace them once it's submitted" {
  with_server(() => {
    publish("ann", "founding", "event vote")
    publish("ann", "annals", "event census; census 20 years after founding/vote")
    publish("bo", "exile", "founding/vote after 2241")
    write_draft("ann", "sequel", "founding/vote before 2300")
    others: List<Text> = [
      "bo accepted exile#1 founding/vote after 2241",
      "ann draft sequel#1 founding/vote before 2300",
    ]

    expect send("ann", "REVISE annals\nRETRACT 2\nSTATE census after founding/vote")
      == "OK new\nOK\nOK 3"
    both: List<Text> = [
      "ann accepted annals#2 census 20 years after founding/vote",
      "ann draft annals#3 census after founding/vote",
    ]
    expect send("ann", "MENTIONS founding") == listing(both + others)

    expect send("ann", "SUBMIT") == "OK revised"
    expect send("ann", "MENTIONS founding")
      == listing(["ann accepted annals#3 census after founding/vote"] + others)
  })
}

test "a withdrawn story has no list, and a draft that still mentions it is in the others" {
  with_server(() => {
    publish("ann", "founding", "event vote")
    publish("bo", "wake", "event toast")
    write_draft("ann", "sequel", "event x; x after founding/vote; x after wake/toast")
    expect send("ann", "MENTIONS wake") == listing(["ann draft sequel#3 x after wake/toast"])

    expect send("bo", "WITHDRAW wake") == "OK withdrawn"
    expect send("ann", "MENTIONS wake") == "ERR missing there is no accepted story wake"
    expect send("ann", "WHEN x") == gone("wake/toast", "sequel#3 x after wake/toast")
    expect send("ann", "MENTIONS founding") == listing(["ann draft sequel#2 x after founding/vote"])
    expect send("ann", "RETRACT 3\nSUBMIT") == "OK\nOK accepted"
  })
}

test "a refused MENTIONS isn't a slip, and a draft's rows say accepted once it's submitted" {
  with_server(() => {
    publish("ann", "founding", "event vote")
    write_draft("ann", "sequel", "event x; x after founding/vote")
    expect send("ann", "MENTIONS sequel") == "ERR missing there is no accepted story sequel"
    expect send("ann", "MENTIONS") == "ERR syntax write MENTIONS story"
    expect send("ann", "SUBMIT") == "OK accepted"
    expect send("ann", "MENTIONS founding")
      == listing(["ann accepted sequel#2 x after founding/vote"])
  })
}

test "a mention of what a revision removes is still listed, and the revision's own lines aren't" {
  rows = listing([
    "ann draft notes#1 founding/fire in 2260",
    "ann accepted sequel#1 founding/vote after 2241",
  ])
  with_server(() => {
    publish("ann", "founding", "event vote")
    publish("ann", "sequel", "founding/vote after 2241")
    expect send("ann", "REVISE founding\nSTATE event fire\nSUBMIT") == "OK new\nOK 2\nOK revised"
    write_draft("ann", "notes", "founding/fire in 2260")

    expect send("ann", "REVISE founding\nRETRACT 2\nSTATE founding/vote after 2250")
      == "OK new\nOK\nOK 3"
    expect send("ann", "MENTIONS founding") == rows
    expect send("ann", "SUBMIT") == "OK revised" and send("ann", "MENTIONS founding") == rows
  })
}

test "a long list of mentions keeps its rows when their story is withdrawn" {
  sentences = List.filled_by(150, at => "founding/coronation after {at + 1}")
  rows = List.filled_by(150, at => "bo accepted many#{at + 1} {sentences[at]}")
  with_server(() => {
    publish("ann", "founding", "event coronation; coronation between 2240 and 2245")
    publish("bo", "many", sentences.join(";"))
    expect send("ann", "MENTIONS founding") == "ROWS 100 MORE 1\n{rows[..100].join("\n")}"
    expect send("bo", "WITHDRAW many") == "OK withdrawn"
    expect send("ann", "FETCH 1") == listing(rows[100..])
  })
}

test "a story that's submitted just as its mentions are listed is there once, as a draft or accepted" {
  with_server(() => {
    publish("ann", "founding", "event vote")
    write_draft("bo", "late", "founding/vote in 2250")
    sign_in("laptop", "bo")
    requests = [("bo", "SUBMIT"), ("laptop", "MENTIONS founding")]
    replies = simulate(only: [], () => tasks.map(requests, it => send(it.0, it.1)))
    expect replies == ["OK accepted", listing(["bo draft late#1 founding/vote in 2250"])]
      or replies == ["OK accepted", listing(["bo accepted late#1 founding/vote in 2250"])]
  })
}

// ## Lists

test "SHOW can name a draft that isn't open, but a question about dates can't" {
  with_server(() => {
    write_draft("ann", "one", "event a")
    expect send("ann", "OPEN two") == "OK new"
    expect send("ann", "SHOW one") == listing(["one#1 event a"])
    expect send("ann", "DATES one") == "ERR missing there is no story one"
    expect send("ann", "WHEN one/a") == "ERR missing there is no event one/a"
    expect send("ann", "DATES two") == listing([])
  })
}

test "a cursor belongs to its connection, and keeps its rows while the story changes" {
  with_server(() => {
    write_draft("ann", "saga", List.filled_by(103, at => "event e{at + 1}").join(";"))
    expect send("ann", "SHOW").starts_with("ROWS 100 MORE 1\nsaga#1 event e1\n")
    expect send("bo", "FETCH 1") == "ERR missing cursor 1 isn't open"

    expect send("ann", "RETRACT 102") == "OK"
    expect send("ann", "FETCH 1 1") == "ROWS 1 MORE 1\nsaga#101 event e101"
    expect send("ann", "FETCH 1") == listing(["saga#102 event e102", "saga#103 event e103"])

    expect send("ann", "SHOW").starts_with("ROWS 100 MORE 2\n")
    expect send("ann", "CLOSE 2") == "OK"
    expect send("ann", "FETCH 2") == "ERR missing cursor 2 isn't open"
  })
}

// ## What remains possible

const founding = "character ada; ada.birth in 2200; ada lives 60 to 80 years; event coronation; "
  + "coronation between 2240 and 2245; coronation during ada"

const exile = "period voyage; voyage lasts 3 to 5 years; voyage.start after 2235; event meeting; "
  + "meeting after voyage.end; meeting before founding/coronation"

test "a draft's dates follow from the accepted stories, and it narrows theirs only for its writer" {
  with_server(() => {
    publish("ann", "founding", founding)
    write_draft("bo", "exile", exile)
    expect send("bo", "DATES") == listing([
      "exile/voyage.start 2236-01-01 2242-12-29",
      "exile/voyage.end 2239-01-01 2245-12-29",
      "exile/meeting 2239-01-02 2245-12-30",
      "founding/coronation 2240-01-01 2245-12-31",
    ])

    expect send("bo", "STATE meeting after 2243") == "OK 7"
    expect send("bo", "WHEN founding/coronation") == "OK 2244-01-02 2245-12-31"
    accepted = listing([
      "founding/ada.birth 2200-01-01 2200-12-31",
      "founding/coronation 2240-01-01 2245-12-31",
      "founding/ada.death 2260-01-01 2280-12-31",
    ])
    expect send("ann", "DATES *") == accepted and send("ann", "DATES founding") == accepted
    expect send("ann", "DATES exile") == "ERR missing there is no story exile"
    expect send("ann", "WHEN exile/meeting") == "ERR missing there is no event exile/meeting"
  })
}

test "a date that's worked out can be before the year 0, or later than any that can be stated" {
  sentences = "event a; event b; event c; a on 0-01-01; b 1 day before a; c 999999 years after a"
  with_server(() => {
    expect send("ann", "OPEN far\nSTATE {sentences}") == "OK new\nOK 1 2 3 4 5 6"
    expect send("ann", "WHEN b") == "OK -0001-12-31 -0001-12-31"
    expect send("ann", "STATE event d; d 1 year after c") == "OK 7 8"
    expect send("ann", "WHEN d") == "OK 1000000-01-01 1000000-01-01"
    expect send("ann", "STATE d in 1000000").starts_with("ERR syntax ")
  })
}

test "an order can be certain without any date, and isn't if the two could share a day" {
  with_server(() => {
    write_draft("ann", "s", "period trip; event a; event b; a before trip.start; b with trip.end")
    expect send("ann", "WHEN a") == "OK open open"
    expect send("ann", "ORDER a b") == "OK certain before 1 open"
    expect send("ann", "ORDER b a") == "OK certain after open -1"
    expect send("ann", "ORDER b trip.end") == "OK certain same-day 0 0"
    expect send("ann", "ORDER trip.start b") == "OK uncertain before,same-day 0 open"
  })
}

test "who could be alive at a scene depends on the draft too" {
  with_server(() => {
    publish("ann", "founding", founding)
    write_draft("bo", "exile", "character cy; event duel; duel after 2250")
    expect send("bo", "ALIVE duel") == listing(["exile/cy possibly", "founding/ada possibly"])
    expect send("bo", "STATE duel before 2260") == "OK 4"
    expect send("bo", "STATE cy.death before founding/coronation") == "OK 5"
    expect send("bo", "ALIVE duel") == listing(["founding/ada certainly"])
  })
}

test "a writer learns whose stories their draft would constrain" {
  with_server(() => {
    publish("ann", "founding", founding)
    publish("bo", "myths", "event flood; event comet")
    expect send("bo", "CONSTRAINS") == "ERR no-draft you have no draft open"

    write_draft("bo", "exile", exile)
    expect send("bo", "CONSTRAINS") == listing([])
    expect send("bo", "STATE meeting after 2243") == "OK 7"
    expect send("bo", "STATE myths/flood before myths/comet") == "OK 8"
    expect send("bo", "CONSTRAINS")
      == listing(["founding ann dates founding/coronation", "myths bo gap myths/flood myths/comet"])
  })
}

// ## Long replies

test "ALIVE and CONSTRAINS miss nobody when they take several pages" {
  stories = List.filled_by(120, at => "s{at.zero_pad(3)}")
  with_server(() => {
    for story in stories { publish("ann", story, "character c") }
    scenes = stories.map(story => "scene during {story}/c")
    write_draft("bo", "crowd", "event scene; scene in 2241; {scenes.join(";")}")
    expect all_rows("bo", "ALIVE scene") == stories.map(story => "{story}/c certainly")
    expect all_rows("bo", "CONSTRAINS") == stories.map(story => "{story} ann dates {story}/c.birth")
  })
}

// ## Against a model

test "two writers' random sessions get the replies that the model expects, across a power failure" {
  set_time_limit(120s)
  var seen = Set<Text>()
  for seed in 0..40 {
    var plain = Model(seed)
    with_server(() => {
      for turn in 0..300 {
        if turn == 100 {
          restart()
          plain.restart()
        }

        writer = if turn % 2 == 0 { "ann" } else { "bo" }
        plain.take_turn(writer, request => send(writer, request))
      }
    })

    seen.add_all(plain.seen)
  }

  // The sessions have to reach each of these, or the test says less than it seems to.
  expect seen == Set.of<Text>([
    "STATE conflicts",
    "STATE rewords",
    "SUBMIT conflicts",
    "SUBMIT follows a slip",
    "DISCARD follows a slip",
    "a question conflicts",
    "RETRACT mends a draft",
    "STATE names a hidden event",
    "dates fixed fixed",
    "dates fixed open",
    "dates open fixed",
    "dates open open",
    "certain before",
    "certain same-day",
    "certain after",
    "uncertain before,same-day",
    "uncertain same-day,after",
    "uncertain before,same-day,after",
    "certainly alive",
    "possibly alive",
    "not alive",
    "constrains dates",
    "constrains gap",
    "constrains nothing",
    "OK accepted",
    "OK revised",
    "a revision loosens",
    "a revision constrains",
    "WITHDRAW makes a draft",
    "WITHDRAW leaves a revision",
    "WITHDRAW gets in-use",
    "WITHDRAW gets incomplete",
    "WITHDRAW anyway loses a line",
    "RETRACT gets in-use",
    "STATE gets in-use",
    "SUBMIT gets in-use",
    "a question gets in-use",
    "STATE gets missing",
    "SUBMIT gets missing",
    "a question gets missing",
    "MENTIONS lists accepted rows",
    "MENTIONS lists draft rows",
    "MENTIONS lists revision rows",
    "MENTIONS lists what's gone",
    "MENTIONS hides a draft",
  ])
}
