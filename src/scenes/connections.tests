// How lines are read and answered, and what closes a connection.
import server/scenarios { close, wait, write_bytes }
import ./harness { send, with_server }

with scenarios

// An empty write only listens.
fn is_closed(connection: Str) -> Bool { write_bytes(connection, "", 1s).is_closed() }

test "a long listing arrives whole, and ends with its count" {
  with_server(() => {
    expect send("team", "QUEUE f monotone a 1s 1MB n=1..1000") == "OK 1000"
    rows = List.filled_by(1000, i => "case waiting unknown 0 n={i + 1}\n")
    expect send("team", "CASES f") == "{rows.join("")}OK 1000"
  })
}

test "a line that isn't a command closes the connection, and the lines after it aren't run" {
  with_server(() => {
    reply = write_bytes("stranger", "HELLO\nQUEUE f monotone a 1..4s 64MB n=1\n", 1s)
    expect reply.bytes() == "ERR unknown there is no such command\n"
    expect reply.is_closed()
    expect send("team", "QUEUE f monotone a 1..4s 64MB n=1") == "OK 1"
  })
}

test "a line that's too long is refused" {
  with_server(() => {
    expect send("team", "QUEUE {"f".repeat(9_000)}").starts_with("ERR too_long ")
  })
}

test "a line that's cut off by a disconnection isn't run" {
  with_server(() => {
    _ = write_bytes("team", "QUEUE f monotone a 9s 1MB n=1..1", 1s)
    close("team")
    wait(1s)
    expect send("team", "FAMILIES") == "OK 0"
  })
}

test "a caller that stops partway through a line is disconnected, and the line isn't run" {
  with_server(() => {
    expect not write_bytes("team", "QUEUE f monotone a 1s 1MB n=1", 1s).is_closed()
    wait(58s)
    expect is_closed("team")
    expect send("other", "FAMILIES") == "OK 0"
  })
}

test "a connection is closed after ten minutes of silence" {
  with_server(() => {
    for connection in ["busy", "idle"] { expect send(connection, "FAMILIES") == "OK 0" }
    wait(9m)
    expect send("busy", "FAMILIES") == "OK 0"
    expect not is_closed("idle")

    wait(2m)
    expect send("busy", "FAMILIES") == "OK 0"
    expect is_closed("idle") and not is_closed("busy")
  })
}
