// server --listen HOST:PORT
//
// Keeps the team's firmware images, and serves updates to devices. TOKENS has the team's tokens, as
// name:token pairs, and DATA names the folder for the store.
import cli
import net
import system
import tasks
import server/config
import server/listener
import server/saved_state
import server/saved_state_disk
import /share/files
import ./state { database }
import ./talk

data Options is cli.Cli {
  listen: net.Address,  // where devices and the team connect
}

// A release is saved in one change, which has an image, a map and a field table.
const store_options = saved_state.Options { max_change_bytes: 4 * files.max_size }

fn run_listener(address: net.Address, tokens: config.Tokens) {
  has_listened = listener.serve(
    address.host,
    address.port,
    talk.options,
    port => Console.line("listening on {address.line_with_port(port)}"),
    connection => talk.handle_connection(edit connection, tokens),
    talk.send_goodbye,
  )
  if not has_listened { tasks.quit(1) }
}

fn main() {
  system.private_file_modes()  // so that this machine's other users can't read what it saves
  options = cli.read<Options>("server")
  tokens = config.tokens_from_env("TOKENS")
  with saved_state.Store = saved_state_disk.open(database, store_options) {
    database.upkeep().run(() => run_listener(options.listen, tokens))
  }
}
