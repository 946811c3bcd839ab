// What remains possible: WHEN, DATES, ORDER, ALIVE and CONSTRAINS.
import server/scenarios
import ./harness { listing, publish, send, with_server, write_draft }

with scenarios

const founding = "character ada; ada.birth in 2200; ada lives 60 to 80 years; event coronation; "
  + "coronation between 2240 and 2245; coronation during ada"

const exile = "period voyage; voyage lasts 3 to 5 years; voyage.start after 2235; event meeting; "
  + "meeting after voyage.end; meeting before founding/coronation"

test "a draft's dates follow from the accepted stories, and it narrows theirs only for its writer" {
  with_server(() => {
    publish("ann", "founding", founding)
    write_draft("bo", "exile", exile)
    expect send("bo", "DATES") == listing([
      "exile/voyage.start 2236-01-01 2242-12-29",
      "exile/voyage.end 2239-01-01 2245-12-29",
      "exile/meeting 2239-01-02 2245-12-30",
      "founding/coronation 2240-01-01 2245-12-31",
    ])

    expect send("bo", "STATE meeting after 2243") == "OK 7"
    expect send("bo", "WHEN founding/coronation") == "OK 2244-01-02 2245-12-31"
    accepted = listing([
      "founding/ada.birth 2200-01-01 2200-12-31",
      "founding/coronation 2240-01-01 2245-12-31",
      "founding/ada.death 2260-01-01 2280-12-31",
    ])
    expect send("ann", "DATES *") == accepted and send("ann", "DATES founding") == accepted
    expect send("ann", "DATES exile") == "ERR missing there is no story exile"
    expect send("ann", "WHEN exile/meeting") == "ERR missing there is no event exile/meeting"
  })
}

test "a date that's worked out can be before the year 0, or later than any that can be stated" {
  sentences = "event a; event b; event c; a on 0-01-01; b 1 day before a; c 999999 years after a"
  with_server(() => {
    expect send("ann", "OPEN far\nSTATE {sentences}") == "OK new\nOK 1 2 3 4 5 6"
    expect send("ann", "WHEN b") == "OK -0001-12-31 -0001-12-31"
    expect send("ann", "STATE event d; d 1 year after c") == "OK 7 8"
    expect send("ann", "WHEN d") == "OK 1000000-01-01 1000000-01-01"
    expect send("ann", "STATE d in 1000000").starts_with("ERR syntax ")
  })
}

test "an order can be certain without any date, and isn't if the two could share a day" {
  with_server(() => {
    write_draft("ann", "s", "period trip; event a; event b; a before trip.start; b with trip.end")
    expect send("ann", "WHEN a") == "OK open open"
    expect send("ann", "ORDER a b") == "OK certain before 1 open"
    expect send("ann", "ORDER b a") == "OK certain after open -1"
    expect send("ann", "ORDER b trip.end") == "OK certain same-day 0 0"
    expect send("ann", "ORDER trip.start b") == "OK uncertain before,same-day 0 open"
  })
}

test "who could be alive at a scene depends on the draft too" {
  with_server(() => {
    publish("ann", "founding", founding)
    write_draft("bo", "exile", "character cy; event duel; duel after 2250")
    expect send("bo", "ALIVE duel") == listing(["exile/cy possibly", "founding/ada possibly"])
    expect send("bo", "STATE duel before 2260") == "OK 4"
    expect send("bo", "STATE cy.death before founding/coronation") == "OK 5"
    expect send("bo", "ALIVE duel") == listing(["founding/ada certainly"])
  })
}

test "a writer learns whose stories their draft would constrain" {
  with_server(() => {
    publish("ann", "founding", founding)
    publish("bo", "myths", "event flood; event comet")
    expect send("bo", "CONSTRAINS") == "ERR no-draft you have no draft open"

    write_draft("bo", "exile", exile)
    expect send("bo", "CONSTRAINS") == listing([])
    expect send("bo", "STATE meeting after 2243") == "OK 7"
    expect send("bo", "STATE myths/flood before myths/comet") == "OK 8"
    expect send("bo", "CONSTRAINS")
      == listing(["founding ann dates founding/coronation", "myths bo gap myths/flood myths/comet"])
  })
}

test "SHOW can name a draft that isn't open, but a question about dates can't" {
  with_server(() => {
    write_draft("ann", "one", "event a")
    expect send("ann", "OPEN two") == "OK new"
    expect send("ann", "SHOW one") == listing(["one#1 event a"])
    expect send("ann", "DATES one") == "ERR missing there is no story one"
    expect send("ann", "WHEN one/a") == "ERR missing there is no event one/a"
    expect send("ann", "DATES two") == listing([])
  })
}
