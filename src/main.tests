// Starting and stopping the server. The tests of what it does in between are in scenes/, by
// subject.
import server/scenarios { checkpoint, send_sigterm, start }
import ./scenes/harness { token_of, with_server }

with scenarios

test "the server doesn't start if a writer's name would break the replies" {
  with_server(() => {
    send_sigterm()
    since = checkpoint()
    start(["WRITERS=ann lee:{token_of("ann")}"])
    expect since.exit_codes() == [2]
  })
}

test "a shutdown doesn't wait for an idle writer" {
  with_server(() => {
    since = checkpoint()
    send_sigterm()
    expect since.exit_codes() == [0]
    expect checkpoint().at - since.at < 1000
  })
}
