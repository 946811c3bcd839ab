// continuity --listen HOST:PORT
//
// A timeline server for writers who share one invented world. README.md lists its commands.
// WRITERS holds each writer's name and token, and DATA names the folder that the world is saved in.
import cli
import net
import system
import tasks
import server/config
import server/listener
import server/saved_state
import ./names
import ./state { database }
import ./talk

data Options is cli.Cli {
  listen: net.Address,  // where writers connect
}

fn run_listener(address: net.Address, tokens: config.Tokens) {
  has_listened = listener.serve(
    address.host,
    address.port,
    talk.options,
    port => Console.line("listening on {address.line_with_port(port)}"),
    connection => talk.handle_connection(edit connection, tokens),
    talk.send_goodbye,
  )
  if not has_listened { tasks.quit(1) }
}

// The exit code is 2 for a bad setting, 3 if the data is in use, 4 if it's damaged, and 1 for any
// other failure.
pub fn main() {
  system.private_file_modes()  // so that this machine's other users can't read the drafts
  options = cli.read<Options>("continuity")
  tokens = config.tokens_from_env("WRITERS")
  if tokens.names().any(writer => names.parse_name(writer) is none) {
    // A writer's name is one field of a reply.
    fail config.exit_error(2, "each name in WRITERS has to be a lower-case word, such as ann-lee")
  }

  with saved_state.Store = database.open() {
    database.upkeep().run(() => run_listener(options.listen, tokens))
  }
}
