// Handles one connection: it signs the writer in, and then answers each line.
import error
import net
import server/auth_throttle
import server/config
import server/listener
import ./protocol
import ./refusal { Refusal }
import ./session { Session }
import ./state { State }

const max_login_size = 1_024
const max_line_size = 1 << 19  // A whole story fits in one STATE.

pub const options: listener.Options = listener.Options {
  idle_timeout: 1h,  // A writer may think for a long time between two statements.
  request_read_timeout: 30s,
  shutdown_timeout: 4s,
  files_per_connection: 0,
  // Cursors with all the rows that they may have take about this. It takes MENTIONS of nothing but
  // very long sentences to need more, and allowing for that would let far fewer writers connect.
  memory_per_connection: 16 << 20,
}

pub fn handle_connection(edit connection: listener.Connection, tokens: config.Tokens) {
  // After a slip, a plain SUBMIT never accepts a draft, and a plain DISCARD never deletes one.
  claim before Session.submit(_) {
    last protocol.parse returned :submit(:anyway) or has_no_slip()
  }

  claim before Session.discard(_) {
    last protocol.parse returned :discard(:anyway) or has_no_slip()
  }

  // No draft goes, and no refusal is worded, in a way that the claims above wouldn't see.
  claim never uses State.submit except [Session.submit]
  claim never uses State.discard except [Session.discard]
  claim never uses Refusal.reply except [Session.refuse]

  writer = sign_in(edit connection, tokens) else return
  var session = Session(writer)
  loop {
    invariant session.has_slip or has_no_slip()

    connection.mark_idle()  // A shutdown doesn't wait for a connection that is between requests.
    line = connection.read_line(max_line_size)
    request = protocol.parse(line, session.open_draft) catch refusal {
      connection.send("{session.refuse(line, refusal)}\n")
      continue
    }

    connection.flush()  // Earlier replies may have been held back, and this request may be slow.
    reply = session.respond(request) catch e {
      match e {
        Refusal(refusal) => session.refuse(line, refusal)
        error.Error(failure) => {
          Log.line("can't carry out a request: {failure}")
          outcome = if failure.had_no_effect() { "nothing was" } else { "it may have been" }
          return connection.send("ERR down {outcome} saved\n")
        }
      }
    }

    connection.send("{reply}\n")
    if request is :quit { return }
  }
}

// Each slip on this connection so far has been followed by an OPEN or a REVISE.
spec fn has_no_slip() -> Bool {
  after Session.refuse(_, line, _) returned _ { not protocol.can_slip(line) or Session.open called }
}

// Returns the writer's name. A stranger gets just one line, since they may be speaking some other
// protocol.
fn sign_in(edit connection: listener.Connection, tokens: config.Tokens) -> Text? {
  connection.mark_idle()
  line = connection.read_line(max_login_size).utf8_lossy()
  (command, rest) = line.trim().cut(' ')
  token = (rest else "").trim()
  if not command.equals_no_case_ascii("LOGIN") or token.is_empty() {
    connection.send("ERR login begin with LOGIN token\n")
    return none
  }

  match auth_throttle.verify_token_text(connection.socket, token, tokens) {
    :valid(writer) => {
      connection.send("OK {writer}\n")
      return writer
    }
    :invalid => connection.send("ERR login that token is wrong\n")
    :try_later => connection.send("ERR busy try again later\n")
  }

  none
}

// The listener calls this whenever a connection ends, unless handle_connection returned normally.
pub fn send_goodbye(socket: net.Conn, reason: listener.EndReason) {
  match reason {
    :full => _ = Net.write(socket, "ERR busy try again later\n")
    :too_long => _ = Net.write(socket, "ERR syntax that line is too long\n")
    :draining | :idle | :stopped(_) | :closed | :aborted => {}
  }
}
