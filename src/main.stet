// server --listen HOST:PORT
//
// Keeps the team's firmware images, and serves updates to devices. TOKENS has the team's tokens, as
// name:token pairs, and DATA names the folder for the store.
import cli
import net
import system
import tasks
import server/auth_throttle
import server/config
import server/listener
import server/saved_state
import server/saved_state_disk
import server/work_queue
import /share/files
import ./jobs
import ./making
import ./publishing
import ./soundness
import ./state { database }
import ./talk

// **Only the team can publish.** A request's token has been accepted before anything is published
// for it, and nothing else changes a release. Saving a comparison or a packed copy doesn't, as
// their claims say.
claim before publishing.publish(_, _, _, _) inside talk.answer {
  auth_throttle.verify_token_text returned :valid(_)
}

claim never uses state.State.publish except [publishing.publish]

claim never uses saved_state.Database.change except [
  publishing.publish,
  making.compare,
  making.pack,
]

data Options is cli.Cli {
  listen: net.Address,  // where devices and the team connect
}

// A release is saved in one change, which has an image, a map and a field table.
const store_options = saved_state.Options { max_change_bytes: 4 * files.max_size }

fn run_listener(address: net.Address, tokens: config.Tokens) {
  has_listened = listener.serve(
    address.host,
    address.port,
    talk.options,
    port => Console.line("listening on {address.line_with_port(port)}"),
    connection => talk.handle_connection(edit connection, tokens),
    talk.send_goodbye,
    background: jobs.run_workers,
  )
  if not has_listened { tasks.quit(1) }
}

fn main() {
  system.private_file_modes()  // so that this machine's other users can't read what it saves
  options = cli.read<Options>("server")
  tokens = config.tokens_from_env("TOKENS")
  with saved_state.Store = saved_state_disk.open(database, store_options),
      jobs.Comparisons = work_queue.new(system.no_limit),
      jobs.Packings = work_queue.new(system.no_limit),
      jobs.Readings = work_queue.new(system.no_limit),
      soundness.Sound = soundness.Record() {
    database.upkeep().run(() => run_listener(options.listen, tokens))
  }
}
