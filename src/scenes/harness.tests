// What the scenes share. A scene runs the real main on a simulated network, disk and clock.
import server/scenarios { close, power_loss, start, write_bytes }
import ../main

// ## The server

pub fn token_of(writer: Str) -> Text { "{writer}-0123456789abcdef" }

// Starts the server, with a connection named after each writer, who has signed in on it.
pub fn with_server(scenario: fn()) {
  writers = "WRITERS=ann:{token_of("ann")},bo:{token_of("bo")}"
  scenarios.run(main.main, settings: ["--listen", "127.0.0.1:8090", writers], () => {
    for writer in ["ann", "bo"] { sign_in(writer, writer) }
    scenario()
  })
}

// Cuts the power, and starts the server again. Each writer has a new connection of the same name.
pub fn restart() {
  power_loss()
  start([])
  for writer in ["ann", "bo"] {
    close(writer)
    sign_in(writer, writer)
  }
}

// ## Requests

pub fn sign_in(connection: Str, writer: Str) {
  expect send(connection, "LOGIN {token_of(writer)}") == "OK {writer}"
}

// Sends a request on the named connection, which stays open. Returns the reply, which is empty if
// there wasn't one.
pub fn send(connection: Str, request: Str) -> Text {
  write_bytes(connection, "{request}\n", 10s).bytes().utf8_lossy().trim_end()
}

// Starts a draft, and states sentences that are separated by semicolons.
pub fn write_draft(connection: Str, name: Str, sentences: Str) {
  expect send(connection, "OPEN {name}") == "OK new"
  for at, sentence in sentences.split(';').list() {
    expect send(connection, "STATE {sentence}") == "OK {at + 1}"
  }
}

pub fn publish(connection: Str, name: Str, sentences: Str) {
  write_draft(connection, name, sentences)
  expect send(connection, "SUBMIT") == "OK accepted"
}

// The rows of all of a list's pages.
pub fn all_rows(connection: Str, request: Str) -> List<Text> {
  var reply = send(connection, request), rows = List<Text>()
  loop {
    lines = reply.lines()
    rows.extend(lines[1..].map(line => "{line}"))
    cursor = lines[0].cut_text(" MORE ").1 else return rows
    reply = send(connection, "FETCH {cursor}")
  }
}

pub fn shown_numbers(connection: Str, story: Str) -> Text {
  all_rows(connection, "SHOW {story}").map(row => row.cut(' ').0.trim_prefix("{story}#")).join(" ")
}

// ## Replies

// The reply for a list that fits on one page.
pub fn listing(rows: [Str]) -> Text { "ROWS {rows.size} END\n{rows.join("\n")}".trim_end() }

pub fn gone(what: Str, citation: Str) -> Text {
  "ERR missing {what} is gone, and is needed by {citation}"
}

// The replies to a plain SUBMIT and DISCARD after a slip.
pub const not_submitted =
  "ERR incomplete a line was refused, so check the draft with SHOW and then write SUBMIT anyway"

pub const not_discarded =
  "ERR incomplete a line was refused, so check the draft with SHOW and then write DISCARD anyway"
