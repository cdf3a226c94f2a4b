// Handles one connection. A write gets its reply only once it's safely on disk, and a read sees
// only what's on disk.
import error
import net
import queue
import semaphore
import tasks
import server/config { Tokens }
import server/listener
import server/rules
import ./access
import ./commands
import ./silence { Calls }
import ./names { Name }
import ./protocol { Command, Query, max_line_size, max_report_size }
import ./queries
import ./rejection { Rejection }
import ./state { Family, database }

const batch_size = 16_384  // A listing is sent in pieces of about this many bytes.
const memory_is_full = "ERR down the server's memory is full, so send it again once there's more"

// QUEUEs go one at a time, so that two can't both count on the same free memory.
pub shared port QueueTurn = semaphore.Semaphore

pub const options: listener.Options = listener.Options {
  idle_timeout: 10m,
  request_read_timeout: 30s,
  shutdown_timeout: 4s,
  memory_per_connection: 160_000,  // The longest REPORT takes about 150,000 bytes while it arrives.

  // Writes already take turns. After a busy spell, this would also space new callers 5 ms apart.
  queues_new_callers: false,
}

pub fn handle_connection(edit connection: listener.Connection, tokens: Tokens?) {
  // If there are tokens, no request is run until the connection has been admitted.
  claim before respond(_, _) { tokens is none or access.admits returned true }

  if tokens is some(valid) {
    connection.mark_idle()
    first_line = connection.read_line(max_line_size)
    if not access.admits(valid, connection.socket, first_line) {
      return connection.send("{refusal(:denied)}\n")
    }

    connection.send("OK\n")
  }

  loop {
    connection.mark_idle()  // A shutdown doesn't wait for a connection that is between requests.
    line = read_request(edit connection)
    reply = respond(edit connection, line) catch e {
      match e {
        // The client may be speaking another protocol, so its later lines mustn't run as commands.
        Rejection(:unknown) => return connection.send("{refusal(:unknown)}\n")
        Rejection(reason) => refusal(reason)
        listener.EndReason(reason) => fail reason
      }
    }

    connection.send("{reply}\n")
  }
}

fn read_request(edit connection: listener.Connection) -> List<u8> {
  connection.read_line(max_line_size) catch :too_long {
    report = protocol.shorten_report(connection.buffered()) else fail listener.EndReason.too_long
    _ = connection.read_line(max_report_size)  // It isn't run unless all of it arrives.
    report.into_bytes()
  }
}

// Returns the reply's last line. The request runs in a task of its own, so that running out of
// memory stops just that, and the connection is left to say so.
fn respond(edit connection: listener.Connection, line: [u8]) -> Text {
  queue.Queue<Text>.new(1).with_handle(batches => {
    (_, reply) = tasks.all(
      () => {
        while queue.pop(batches) is :ok(batch) { connection.send(batch) }
      },
      () => {
        last_line = try_request(line, batch => {
          if not queue.put(batches, batch) { fail listener.EndReason.aborted }
        })

        queue.close(batches)
        last_line
      },
    )
    reply
  })
}

fn try_request(line: [u8], send: concurrent fn(Text) fails listener.EndReason) -> Text {
  tasks.isolated(() => match protocol.parse(line) {
    :query(query) => "OK {send_rows(query, send)}"
    :command(:queue(name, family)) => run_queue(name, family)
    :command(command) => run_command(command)
  }) catch e {
    match e {
      Rejection(reason) => fail reason
      listener.EndReason(reason) => fail reason
      tasks.CancelReason(_) => give_up(line, is_memory_full: false, had_no_effect: true)
      error.Error(failure) => {
        Log.line("can't save a change: {failure}")
        give_up(line, failure.cause is :no_memory, failure.had_no_effect())
      }
      tasks.StopReport(stop) => {
        if stop.reason is :panic | :cpu { fail listener.EndReason.aborted }
        Log.line("can't finish a request: {stop}")
        give_up(line, stop.reason is :memory, not stop.had_side_effect)
      }
    }
  }
}

// A change can't ask how much memory is free, so that's checked first.
fn run_queue(name: Name, family: Family) -> Text {
  semaphore.with_permit(QueueTurn, () => {
    if not database.state().has_family(name) and not has_memory_for(name, family) {
      fail Rejection.full
    }

    run_command(:queue(name, family))
  })
}

fn has_memory_for(name: Name, family: Family) -> Bool {
  database.state().has_memory_for(name, family, bytes => config.has_memory_for_growth(bytes))
}

fn run_command(command: Command) -> Text {
  reply = database.change(rules.no_caller(), (state, tx) => {
    now = tx.now
    commands.run(edit state, command, now, () => tx.new_id())
  })

  if reply.leased is some(id) { Calls.hear(id) }
  reply.line
}

// Returns the number of rows. They all come from one moment, though other clients carry on.
fn send_rows(query: Query, send: fn(Text) fails listener.EndReason) -> Int {
  var batch = "", count = 0
  queries.run(database.state(), query, row => {
    batch.add("{row}\n")
    count += 1
    if batch.size >= batch_size { send(replace(edit batch, "")) }
  })

  send(batch)
  count
}

// The reply to a request that the server couldn't carry out.
fn give_up(line: [u8], is_memory_full: Bool, had_no_effect: Bool) -> Text {
  text = line.utf8_lossy()
  command = text.words().first()

  // The worker has called in, even though that couldn't be saved.
  if command is some("ALIVE" | "REPORT") and text.words().get(1) is some(id) { Calls.hear(id) }

  if not is_memory_full {
    return "ERR down the request may not have been saved, so send it again later"
  }

  if command == "QUEUE" and had_no_effect { return refusal(:full) }
  memory_is_full
}

fn refusal(reason: Rejection) -> Text { "ERR {reason.code()} {reason.explanation}" }

// The listener calls this when it's the one that ends a connection.
pub fn send_goodbye(socket: net.Conn, reason: listener.EndReason) {
  match reason {
    :full => _ = Net.write(socket, "ERR busy the server is overloaded, so try again later\n")
    :too_long => _ = Net.write(socket, "ERR too_long a line has at most {max_line_size} bytes\n")
    :stopped(:memory) => _ = Net.write(socket, "{memory_is_full}\n")  // even for reading a line
    :draining | :idle | :stopped(_) | :closed | :aborted => {}
  }
}
