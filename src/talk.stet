// Handles one connection. A write gets its reply only once it's safely on disk, and a read sees
// only what's on disk.
import error
import net
import server/config { Tokens }
import server/listener
import server/rules
import ./access
import ./commands
import ./leases { Calls }
import ./protocol { Command, Query, max_line_size, max_report_size }
import ./queries
import ./rejection { Rejection }
import ./state { database }

const batch_size = 16_384  // A listing is sent in pieces of about this many bytes.

pub const options: listener.Options = listener.Options {
  idle_timeout: 10m,
  request_read_timeout: 30s,
  shutdown_timeout: 4s,
  memory_per_connection: 160_000,  // The longest REPORT takes about 150,000 bytes while it arrives.

  // Writes already take turns. After a busy spell, this would also space new callers 5 ms apart.
  queues_new_callers: false,
}

pub fn handle_connection(edit connection: listener.Connection, tokens: Tokens?) {
  // If there are tokens, no request is run until the connection has been admitted.
  claim before respond(_, _) { tokens is none or access.admits returned true }

  if tokens is some(valid) {
    connection.mark_idle()
    first_line = connection.read_line(max_line_size)
    if not access.admits(valid, connection.socket, first_line) {
      return connection.send("{refusal(:denied)}\n")
    }

    connection.send("OK\n")
  }

  loop {
    connection.mark_idle()  // A shutdown doesn't wait for a connection that is between requests.
    line = read_request(edit connection)
    reply = respond(edit connection, line) catch e {
      match e {
        // The client may be speaking another protocol, so its later lines mustn't run as commands.
        Rejection(:unknown) => return connection.send("{refusal(:unknown)}\n")
        Rejection(reason) => refusal(reason)
        listener.EndReason(reason) => fail reason
        error.Error(failure) => {
          Log.line("can't save a change: {failure}")
          "ERR down the request may not have been saved, so send it again later"
        }
      }
    }

    connection.send("{reply}\n")
  }
}

fn read_request(edit connection: listener.Connection) -> List<u8> {
  connection.read_line(max_line_size) catch :too_long {
    report = protocol.shorten_report(connection.buffered()) else fail listener.EndReason.too_long
    _ = connection.read_line(max_report_size)  // It isn't run unless all of it arrives.
    report.into_bytes()
  }
}

// Returns the reply's last line.
fn respond(edit connection: listener.Connection, line: [u8]) -> Text {
  match protocol.parse(line) {
    :query(query) => "OK {send_rows(edit connection, query)}"
    :command(command) => run_command(command)
  }
}

fn run_command(command: Command) -> Text {
  reply = database.change(rules.no_caller(), (state, tx) => {
    now = tx.now
    commands.run(edit state, command, now, () => tx.new_id())
  }) catch error.Error(failure) {
    // The worker has called in, even though that couldn't be saved.
    if command is :alive(id) | :report(id, _, _) { Calls.hear(id) }
    fail failure
  }

  if reply.leased is some(id) { Calls.hear(id) }
  reply.line
}

// Returns the number of rows. They all come from one moment, though other clients carry on.
fn send_rows(edit connection: listener.Connection, query: Query) -> Int {
  var batch = "", count = 0
  queries.run(database.state(), query, row => {
    batch.add("{row}\n")
    count += 1
    if batch.size >= batch_size {
      connection.send(batch)
      batch.clear()
    }
  })

  connection.send(batch)
  count
}

fn refusal(reason: Rejection) -> Text { "ERR {reason.code()} {reason.explanation}" }

// The listener calls this when it's the one that ends a connection.
pub fn send_goodbye(socket: net.Conn, reason: listener.EndReason) {
  match reason {
    :full => _ = Net.write(socket, "ERR busy the server is overloaded, so try again later\n")
    :too_long => _ = Net.write(socket, "ERR too_long a line has at most {max_line_size} bytes\n")
    :draining | :idle | :stopped(_) | :closed | :aborted => {}
  }
}
