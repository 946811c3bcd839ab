// Which refused lines are slips, and how those hold up a plain SUBMIT or DISCARD.
import random
import server/scenarios { set_disk_fault, write_bytes }
import ../slips
import ./harness {
  all_rows, listing, not_discarded, not_submitted, publish, send, sign_in, with_server, write_draft,
}

with scenarios

test "a story that's sent all at once with a slip isn't accepted, until its writer insists" {
  with_server(() => {
    story = """
      OPEN founding
      STATE character ada; ada.birth in 2200
      STATE ada lives 60 to 80 yeras
      SUBMIT
      """
    bad_length = "ERR syntax a length is like 3 to 5 years, at least 2 weeks or 10 days"
    expect send("ann", story) == "OK new\nOK 1 2\n{bad_length}\n{not_submitted}"
    expect send("ann", "STORIES") == listing([])

    expect send("ann", "STATE ada lives 60 to 80 years") == "OK 3"
    expect send("ann", "SUBMIT") == not_submitted
    expect send("ann", "submit ANYWAY") == "OK accepted"
    expect send("ann", "WHEN founding/ada.death") == "OK 2260-01-01 2280-12-31"
  })
}

test "a contradiction is a slip, until the draft is opened again" {
  with_server(() => {
    publish("ann", "founding", "character ada; ada.birth in 2200")
    write_draft("ann", "exile", "event duel; duel in 2241")
    expect send("ann", "STATE duel before founding/ada.birth").starts_with("CONFLICT 3\n")
    expect send("ann", "SUBMIT") == not_submitted
    expect send("ann", "OPEN exile") == "OK resumed"
    expect send("ann", "SUBMIT") == "OK accepted"
  })
}

test "REVISE clears a slip, and a revision with one needs SUBMIT anyway" {
  with_server(() => {
    publish("ann", "founding", "event vote")
    expect send("ann", "REVISE founding\nRETRACT 9\nSUBMIT").ends_with(not_submitted)
    expect send("ann", "REVISE founding\nSUBMIT") == "OK resumed\nOK revised"
  })
}

test "a misspelled OPEN doesn't publish the previous draft, and the slip is just that connection's" {
  with_server(() => {
    write_draft("ann", "old", "event secret")
    expect send("ann", "OPNE fresh") == "ERR syntax there is no such command, and HELP lists them"
    expect send("ann", "STATE event y") == "OK 2"
    expect send("ann", "SUBMIT") == not_submitted
    expect send("bo", "SHOW old") == "ERR missing there is no story old"

    sign_in("laptop", "ann")
    expect send("laptop", "OPEN old") == "OK resumed"
    expect send("laptop", "SUBMIT") == "OK accepted"
    expect send("ann", "SUBMIT") == "ERR no-draft you have no draft open"
  })
}

test "a blank line, or a refused question, FETCH or SUBMIT, isn't a slip" {
  with_server(() => {
    write_draft("ann", "asks", "event x")
    for line in ["", "WHEN nobody", "ORDER x", "FETCH 9", "SUBMIT now"] {
      expect send("ann", line).starts_with("ERR ")
    }

    expect send("ann", "SUBMIT") == "OK accepted"
  })
}

test "a refused RETRACT or DISCARD is a slip" {
  with_server(() => {
    write_draft("ann", "trim", "event x; x in 2241")
    expect send("ann", "RETRACT 1") == "ERR in-use it is needed by trim#2 x in 2241"
    expect send("ann", "SUBMIT") == not_submitted

    write_draft("ann", "kept", "event x")
    expect send("ann", "DISCARD kept") == "ERR syntax write DISCARD [anyway]"
    expect send("ann", "SUBMIT") == not_submitted
  })
}

test "a slip is reported before an empty draft" {
  with_server(() => {
    expect send("ann", "OPEN blank") == "OK new"
    expect send("ann", "STATE event X").starts_with("ERR syntax ")
    expect send("ann", "SUBMIT") == not_submitted
    expect send("ann", "SUBMIT anyway") == "ERR empty the draft has no statements"
  })
}

test "a slip is reported before a contradiction or a full disk" {
  with_server(() => {
    publish("ann", "founding", "event vote")
    write_draft("bo", "late", "founding/vote in 2250")
    expect send("bo", "STATE event").starts_with("ERR syntax ")
    publish("ann", "early", "founding/vote in 2241")
    set_disk_fault(:full)
    expect send("ann", "OPEN next") == "ERR down nothing was saved"
    expect send("bo", "SUBMIT") == not_submitted
  })
}

test "a line that's refused while the draft is gone is a slip, if the draft comes back" {
  with_server(() => {
    write_draft("ann", "exile", "event a")
    sign_in("laptop", "ann")
    expect send("laptop", "OPEN exile\nDISCARD") == "OK resumed\nOK"
    expect send("ann", "STATE event b") == "ERR no-draft you have no draft open"
    write_draft("laptop", "exile", "event a")
    expect send("ann", "SUBMIT") == not_submitted
  })
}

test "a misspelled OPEN doesn't get the previous draft discarded, until its writer insists" {
  with_server(() => {
    expect send("ann", "OPEN b\nSTATE event x\nOPN c\nDISCARD")
      == "OK new\nOK 1\nERR syntax there is no such command, and HELP lists them\n{not_discarded}"
    expect send("ann", "DISCARD") == not_discarded
    expect send("ann", "SHOW") == listing(["b#1 event x"])

    expect send("ann", "discard ANYWAY") == "OK" and send("ann", "DRAFTS") == listing([])
    for request in ["DISCARD", "DISCARD anyway"] {
      expect send("ann", request) == "ERR no-draft you have no draft open"
    }
  })
}

test "a slip holds up DISCARD only on its own connection, until the draft is opened again or gone" {
  with_server(() => {
    expect send("ann", "OPEN c\nSTATE event X").starts_with("OK new\nERR syntax ")
    expect send("ann", "OPEN c\nWHEN nobody\nDISCARD")
      == "OK resumed\nERR missing there is no event c/nobody\nOK"

    expect send("ann", "OPEN e\nOPN f").starts_with("OK new\nERR syntax ")
    sign_in("laptop", "ann")
    expect send("laptop", "OPEN e\nDISCARD") == "OK resumed\nOK"
    expect send("ann", "DISCARD") == "ERR no-draft you have no draft open"
  })
}

test "a plain SUBMIT or DISCARD is refused just when there was a slip, however the lines arrive" {
  set_time_limit(120s)
  var seen = Set<Text>()
  for seed in 0..40 {
    var rng = random.new(seed), output = List<u8>()
    lines = List.filled_by(300, at => slips.random_line(edit rng, at))
    input = concat([lines.join("\n"), "\n"])
    with_server(() => {
      // The pieces end anywhere in a line, and the largest has the whole session.
      for piece in input.chunks([7, 60, 900, input.size][seed % 4]) {
        output.extend(write_bytes("ann", piece, 1s).bytes())
      }

      text = output.utf8_lossy()
      replies = text.lines().filter(it => it.cut(' ').0 is "OK" | "ROWS" | "CONFLICT" | "ERR")
      seen.add_all(slips.judge(lines, replies))
      expect all_rows("bo", "STORIES").size
        == replies.count(it => it == "OK accepted") - replies.count(it => it == "OK withdrawn")
    })
  }

  expect seen == slips.all_there_is_to_see()
}
