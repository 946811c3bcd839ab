// Whole sessions of two writers, against the model in model.tests.
import server/scenarios
import ../model { Model }
import ./harness { restart, send, with_server }

with scenarios

test "two writers' random sessions get the replies that the model expects, across a power failure" {
  set_time_limit(120s)
  var seen = Set<Text>()
  for seed in 0..40 {
    var plain = Model(seed)
    with_server(() => {
      for turn in 0..300 {
        if turn == 100 {
          restart()
          plain.restart()
        }

        writer = if turn % 2 == 0 { "ann" } else { "bo" }
        plain.take_turn(writer, request => send(writer, request))
      }
    })

    seen.add_all(plain.seen)
  }

  // The sessions have to reach each of these, or the test says less than it seems to.
  expect seen == Set.of<Text>([
    "STATE conflicts",
    "STATE rewords",
    "SUBMIT conflicts",
    "SUBMIT follows a slip",
    "DISCARD follows a slip",
    "a question conflicts",
    "RETRACT mends a draft",
    "STATE names a hidden event",
    "dates fixed fixed",
    "dates fixed open",
    "dates open fixed",
    "dates open open",
    "certain before",
    "certain same-day",
    "certain after",
    "uncertain before,same-day",
    "uncertain same-day,after",
    "uncertain before,same-day,after",
    "certainly alive",
    "possibly alive",
    "not alive",
    "constrains dates",
    "constrains gap",
    "constrains nothing",
    "OK accepted",
    "OK revised",
    "a revision loosens",
    "a revision constrains",
    "WITHDRAW makes a draft",
    "WITHDRAW leaves a revision",
    "WITHDRAW gets in-use",
    "WITHDRAW gets incomplete",
    "WITHDRAW anyway loses a line",
    "RETRACT gets in-use",
    "STATE gets in-use",
    "SUBMIT gets in-use",
    "a question gets in-use",
    "STATE gets missing",
    "SUBMIT gets missing",
    "a question gets missing",
    "MENTIONS lists accepted rows",
    "MENTIONS lists draft rows",
    "MENTIONS lists revision rows",
    "MENTIONS lists what's gone",
    "MENTIONS hides a draft",
  ])
}
