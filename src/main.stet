// [TOKENS=NAME:TOKEN,…] algebra-queue --listen HOST:PORT [--data DIR]
//
// A queue that hands algebra computations to workers. README.md describes its protocol.
import cli
import net
import semaphore
import system { Env }
import tasks
import server/config { Tokens }
import server/listener
import server/saved_state
import ./access
import ./shortage { QueueTurn }
import ./silence { CallLog, Calls }
import ./state { database }
import ./talk

data Options is cli.Cli {
  listen: net.Address,  // where clients connect
  data: cli.File?,      // the folder that holds the queue and its results (data by default)
}

// One result may rewrite every case in its family, and must never be refused for that. The limit on
// a family's size bounds it instead.
const store_options = saved_state.Options { max_change_bytes: system.no_limit }

fn serve(address: net.Address, tokens: Tokens?) {
  state.upgrade_old_data()
  has_listened = listener.serve(
    address.host,
    address.port,
    talk.options,
    port => Console.line("listening on {address.line_with_port(port)}"),
    connection => talk.handle_connection(edit connection, tokens),
    talk.send_goodbye,
    background: silence.watch,
  )
  if not has_listened { tasks.quit(1) }
}

// The exit code is 2 for a bad setting, 3 if the data is in use, 4 if it's damaged, and 1 for any
// other failure.
fn main() {
  system.private_file_modes()  // so that this machine's other users can't read what it saves
  options = cli.read<Options>("algebra-queue")
  tokens = access.tokens_for(options.listen.host)
  data: Path = options.data?.path() else "data"
  with saved_state.Store = database.open_in(data, store_options),
      Calls = CallLog.new(),
      QueueTurn = semaphore.Semaphore.new(1) {
    database.upkeep().run(() => serve(options.listen, tokens))
  }
}

// If TOKENS is in the environment at all, every connection is handled with tokens, wherever the
// server listens. A caller on the loopback address may have come through a tunnel.
claim before talk.handle_connection(_, tokens) {
  tokens is not none or any Env.names() returned names { not names.has("TOKENS") }
}
