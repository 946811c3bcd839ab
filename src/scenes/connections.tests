// Signing in, how lines arrive, and which draft a connection has open.
import server/scenarios { close, set_disk_fault, wait, write_bytes }
import ./harness {
  listing, not_submitted, publish, send, shown_numbers, sign_in, with_server, write_draft,
}

with scenarios

// ## Lines

test "a stranger gets one reply, and nothing that they send is run" {
  with_server(() => {
    first_line = each("OPEN exile", "LOGIN", "LOGIN wrong", "")
    reply = write_bytes("stranger", "{first_line}\nOPEN exile\n", 1s)
    lines = reply.bytes().utf8_lossy().lines().map(line => copy line)
    expect lines.size == 1 and lines[0].starts_with("ERR login ") and reply.is_closed()
    expect send("ann", "OPEN exile") == "OK new"
  })
}

test "a bad line keeps the connection open, and QUIT or an endless line closes it" {
  with_server(() => {
    expect send("ann", "RETRACT") == "ERR syntax write RETRACT number"
    goodbye = write_bytes("ann", "quit\r\n", 1s)
    expect goodbye.bytes() == "OK bye\n" and goodbye.is_closed()

    for (connection, size) in [("bo", 530_000), ("stranger", 2_000)] {
      cut_off = write_bytes(connection, "x".repeat(size), 1s)
      expect cut_off.bytes() == "ERR syntax that line is too long\n" and cut_off.is_closed()
    }
  })
}

test "a line that's cut off by a lost connection isn't run" {
  with_server(() => {
    write_draft("ann", "exile", "event a")
    _ = write_bytes("ann", "STATE a in 22", 1s)
    close("ann")
    wait(1s)
    sign_in("later", "ann")
    expect send("later", "SHOW exile") == listing(["exile#1 event a"])
  })
}

test "a line that takes over 30 s closes its connection and isn't run, but silence may last longer" {
  with_server(() => {
    expect send("ann", "OPEN slow") == "OK new"
    waiting = write_bytes("ann", "STATE event a", 29s)
    expect waiting.bytes().is_empty() and not waiting.is_closed()
    too_late = write_bytes("ann", "", 2s)
    expect too_late.bytes().is_empty() and too_late.is_closed()

    wait(10s)
    sign_in("later", "ann")
    expect send("later", "SHOW slow") == listing([])
    expect send("bo", "DRAFTS") == listing([])
  })
}

test "a reply doesn't wait for a slow command that was sent behind it" {
  with_server(() => {
    expect send("ann", "OPEN exile") == "OK new"
    set_disk_fault(:slow(2s))
    expect send("ann", "STATE event a\nSTATE event b") == "OK 1"
    expect write_bytes("ann", "", 10s).bytes() == "OK 2\n"
  })
}

test "HELP lists the commands, and sentences that can be read" {
  with_server(() => {
    help = send("ann", "HELP")
    expect help.contains("\nORDER event event\n") and help.contains("\nSUBMIT [anyway]\n")
    expect help.contains("\nREVISE story\n") and help.contains("\nWITHDRAW story [anyway]\n")
    expect help.contains("\nMENTIONS story\n") and help.contains("\nDISCARD [anyway]\n")
    examples = help.lines().filter(line => line.starts_with("STATE ") and not line.has('['))
    expect examples.size == 14

    expect send("ann", "OPEN s") == "OK new"
    for example in examples { expect not send("ann", example).starts_with("ERR syntax") }
  })
}

// ## The open draft

test "after an OPEN that's refused, statements don't go to the previous draft" {
  with_server(() => {
    write_draft("bo", "siege", "event a")
    write_draft("ann", "exile", "event a")
    expect send("ann", each("OPEN siege", "OPEN two words", "REVISE siege", "REVISE"))
      .starts_with("ERR ")
    expect send("ann", "STATE event b") == "ERR no-draft you have no draft open"
  })
}

test "the lines behind a misspelled REVISE change nothing" {
  with_server(() => {
    publish("ann", "founding", "event vote")
    write_draft("ann", "sequel", "event x; x after founding/vote")
    no_draft = "ERR no-draft you have no draft open"
    expect send("ann", "REVISE fonding\nSTATE event y\nSUBMIT")
      == "ERR missing there is no accepted story fonding\n{no_draft}\n{no_draft}"
    expect send("ann", "DRAFTS") == listing(["sequel"]) and shown_numbers("ann", "sequel") == "1 2"
  })
}

test "a connection whose draft was submitted elsewhere has none, until there's one of that name" {
  with_server(() => {
    write_draft("ann", "founding", "event vote")
    sign_in("laptop", "ann")
    expect send("laptop", "OPEN founding\nSUBMIT") == "OK resumed\nOK accepted"
    expect send("ann", "SHOW") == listing(["founding#1 event vote"])
    expect send("ann", "STATE event x") == "ERR no-draft you have no draft open"

    expect send("laptop", "REVISE founding") == "OK new"
    expect send("ann", "STATE event x\nSUBMIT") == "OK 2\n{not_submitted}"
  })
}
