// Handles one connection. A write gets its reply only once it's safely on disk, and a read sees
// only what's on disk.
import error
import net
import queue
import tasks
import server/config { Tokens }
import server/listener
import server/rules
import ./access
import ./commands
import ./protocol { Command, Query, max_line_size, max_report_size }
import ./queries
import ./rejection { Rejection }
import ./shortage
import ./silence { Calls }
import ./state { database }

const batch_size = 16_384  // A listing is sent in pieces of about this many bytes.

pub const options: listener.Options = listener.Options {
  idle_timeout: 10m,
  request_read_timeout: 30s,
  shutdown_timeout: 4s,
  memory_per_connection: 160_000,  // The longest REPORT takes about 150,000 bytes while it arrives.

  // Writes already take turns. After a busy spell, this would also space new callers 5 ms apart.
  queues_new_callers: false,
}

// How a reply ends, after any rows.
type Ending = done(last_line: Text) | rejected(Rejection)

pub fn handle_connection(edit connection: listener.Connection, tokens: Tokens?) {
  // If there are tokens, no request is run until the connection has been admitted.
  claim before respond(_, _) { tokens is none or access.admits returned true }

  if tokens is some(valid) {
    connection.mark_idle()
    first_line = connection.read_line(max_line_size)
    if not access.admits(valid, connection.socket, first_line) {
      return connection.send(Rejection.denied.line())
    }

    connection.send("OK\n")
  }

  loop {
    connection.mark_idle()  // A shutdown doesn't wait for a connection that is between requests.
    line = read_request(edit connection)
    match respond(edit connection, line) {
      :done(last_line) => connection.send("{last_line}\n")

      // The client may be speaking another protocol, so its later lines mustn't run as commands.
      :rejected(:unknown) => return connection.send(Rejection.unknown.line())
      :rejected(reason) => connection.send(reason.line())
    }
  }
}

fn read_request(edit connection: listener.Connection) -> List<u8> {
  connection.read_line(max_line_size) catch :too_long {
    report = protocol.shorten_report(connection.buffered()) else fail listener.EndReason.too_long
    _ = connection.read_line(max_report_size)  // It isn't run unless all of it arrives.
    report.into_bytes()
  }
}

// Runs a request, and sends its rows. That takes two tasks. One runs the request in isolation, so
// that running out of memory stops just that, and the connection is left to say so. But isolated
// code can't use the connection, so the other task sends the rows that it's passed. The queue
// between them holds one batch, so a slow reader makes a listing wait and not pile up.
fn respond(edit connection: listener.Connection, line: [u8]) -> Ending {
  queue.Queue<Text>.new(1).with_handle(batches => {
    (_, ending) = tasks.all(
      () => {
        while queue.pop(batches) is :ok(batch) { connection.send(batch) }
      },
      () => {
        ending = try_request(line, batch => {
          if not queue.put(batches, batch) { fail listener.EndReason.aborted }
        })

        queue.close(batches)
        ending
      },
    )
    ending
  })
}

// A rejection is returned, since failing with it would cancel the sending of a batch partway.
fn try_request(line: [u8], send: concurrent fn(Text) fails listener.EndReason) -> Ending {
  tasks.isolated(() => Ending.done(run_request(line, send))) catch e {
    match e {
      Rejection(reason) => :rejected(reason)
      listener.EndReason(reason) => fail reason
      tasks.CancelReason(_) => give_up(line, :down)
      error.Error(failure) => {
        Log.line("can't save a change: {failure}")
        if failure.cause is not :no_memory { return give_up(line, :down) }
        give_up(line, shortage.rejection(line, failure.had_no_effect()))
      }
      tasks.StopReport(stop) => {
        if stop.reason is :panic | :cpu { fail listener.EndReason.aborted }
        Log.line("can't finish a request: {stop}")
        if stop.reason is not :memory { return give_up(line, :down) }
        give_up(line, shortage.rejection(line, not stop.had_side_effect))
      }
    }
  }
}

// Ends a request that the server couldn't carry out. A worker that sent it has still called in, so
// it keeps its lease. Only the raw line is left to say so, since it was parsed in isolation.
fn give_up(line: [u8], reason: Rejection) -> Ending {
  if protocol.calling_attempt(line) is some(id) { Calls.hear(id) }
  :rejected(reason)
}

// Returns the reply's last line.
fn run_request(line: [u8], send: fn(Text) fails listener.EndReason) -> Text {
  match protocol.parse(line) {
    :query(query) => "OK {send_rows(query, send)}"
    :command(command) => shortage.check_room_then(command, () => run_command(command))
  }
}

fn run_command(command: Command) -> Text {
  reply = database.change(rules.no_caller(), (state, tx) => {
    now = tx.now
    commands.run(edit state, command, now, () => tx.new_id())
  })

  if reply.leased is some(id) { Calls.hear(id) }
  reply.line
}

// Returns the number of rows. They all come from one moment, though other clients carry on.
fn send_rows(query: Query, send: fn(Text) fails listener.EndReason) -> Int {
  var batch = "", count = 0
  queries.run(database.state(), query, row => {
    batch.add("{row}\n")
    count += 1
    if batch.size >= batch_size { send(replace(edit batch, "")) }
  })

  send(batch)
  count
}

// The listener calls this when it's the one that ends a connection.
pub fn send_goodbye(socket: net.Conn, reason: listener.EndReason) {
  rejection: Rejection = match reason {
    :full => :busy
    :too_long => :too_long
    :stopped(:memory) => :no_memory  // even for reading a line
    :draining | :idle | :stopped(_) | :closed | :aborted => return
  }

  _ = Net.write(socket, rejection.line())
}
