// Lists that take more than one page.
import server/scenarios
import ./harness { all_rows, listing, publish, send, with_server, write_draft }

with scenarios

test "a cursor belongs to its connection, and keeps its rows while the story changes" {
  with_server(() => {
    write_draft("ann", "saga", List.filled_by(103, at => "event e{at + 1}").join(";"))
    expect send("ann", "SHOW").starts_with("ROWS 100 MORE 1\nsaga#1 event e1\n")
    expect send("bo", "FETCH 1") == "ERR missing cursor 1 isn't open"

    expect send("ann", "RETRACT 102") == "OK"
    expect send("ann", "FETCH 1 1") == "ROWS 1 MORE 1\nsaga#101 event e101"
    expect send("ann", "FETCH 1") == listing(["saga#102 event e102", "saga#103 event e103"])

    expect send("ann", "SHOW").starts_with("ROWS 100 MORE 2\n")
    expect send("ann", "CLOSE 2") == "OK"
    expect send("ann", "FETCH 2") == "ERR missing cursor 2 isn't open"
  })
}

test "ALIVE and CONSTRAINS miss nobody when they take several pages" {
  stories = List.filled_by(120, at => "s{at.zero_pad(3)}")
  with_server(() => {
    for story in stories { publish("ann", story, "character c") }
    scenes = stories.map(story => "scene during {story}/c")
    write_draft("bo", "crowd", "event scene; scene in 2241; {scenes.join(";")}")
    expect all_rows("bo", "ALIVE scene") == stories.map(story => "{story}/c certainly")
    expect all_rows("bo", "CONSTRAINS") == stories.map(story => "{story} ann dates {story}/c.birth")
  })
}
