// Tests the whole program's settings, and plays the model against it. Its other tests are in
// scenes/, by subject.
import sim
import server/scenarios { kill, power_loss, start, wait, write_bytes }
import ./queue_model { Server }
import ./scenes/harness { send, with_server }

with scenarios

// ## Tokens

fn with_tokens(address: Str, scenario: fn()) {
  scenarios.run(main, settings: ["--listen", address, "TOKENS=lab:0123456789abcdef"], scenario)
}

// A tunnel's callers arrive on the loopback address.
test "with tokens, nothing is run until a client has given one, wherever the server listens" {
  with_tokens(each("0.0.0.0:8090", "127.0.0.1:8090", "localhost:8090"), () => {
    first_line = each("FAMILIES", "AUTH", "AUTH lab", "AUTH 0123456789abcdeg")
    reply = write_bytes("stranger", "{first_line}\nQUEUE f monotone a 1s 1MB n=1\n", 10s)
    expect reply.bytes() == "ERR denied the first line has to be AUTH and a valid token\n"
    expect reply.is_closed()

    expect send("team", "AUTH 0123456789abcdef") == "OK"
    expect send("team", "FAMILIES") == "OK 0"
  })
}

test "with tokens, a first line that's too long is refused, even if it's a REPORT" {
  with_tokens("127.0.0.1:8090", () => {
    reply = write_bytes("stranger", "REPORT x success {"x".repeat(9_000)}\n", 10s)
    expect reply.bytes() == "ERR too_long a line has at most 8192 bytes\n"
    expect reply.is_closed()
  })
}

test "with no tokens, AUTH isn't a command" {
  with_server(() => {
    reply = write_bytes("team", "AUTH 0123456789abcdef\n", 10s)
    expect reply.bytes() == "ERR unknown there is no such command\n"
    expect reply.is_closed()
  })
}

// This is what `TOKENS=$(cat tokens)` gives when the file is missing.
test "an empty TOKENS is refused, wherever the server would listen" {
  address = each("127.0.0.1:8090", "localhost:8090", "0.0.0.0:8090")
  scenarios.run(main, autostart: false, () => {
    ended = scenarios.run_command("TOKENS= --listen {address}")
    expect ended.exit_code == 2 and ended.stderr.contains("TOKENS")
    expect ended.stdout.is_empty()
  })
}

// ## The data folder

fn expect_refusal_to_start(exit_code: Int) {
  ended = scenarios.run_command("--listen 127.0.0.1:8091")
  expect ended.exit_code == exit_code
  expect ended.stdout.is_empty()  // It would have said where it's listening.
}

test "a server doesn't start on data that's in use, or that was cut short after a clean stop" {
  with_server(() => {
    expect send("team", "QUEUE f independent a 1s 1MB n=1") == "OK 1"
    expect_refusal_to_start(exit_code: 3)
    expect send("team", "FAMILIES").starts_with("family f ")

    // The journal is padded with zeros.
    scenarios.send_sigterm()
    journal = scenarios.read_file_bytes("data/state.1") else panic("there's no journal")
    held = 1 + (journal.find_last_where(byte => byte != 0) else panic("the journal is empty"))
    scenarios.write_file("data/state.1", journal[..held * 2 / 3])
    expect_refusal_to_start(exit_code: 4)
  })
}

// ## The model

// Each start of the program needs a new connection.
type Program { starts: Int = 1 }

Program is Server {
  fn command(edit self, line: Str) -> Text { send("start {@starts}", line) }

  fn listing(edit self, line: Str) -> List<Text> {
    var rows = send("start {@starts}", line).lines().map(row => "{row}")
    last = rows.pop()
    expect last == "OK {rows.size}"
    rows
  }

  fn time(self) -> Moment { Clock.now() }

  fn pass(edit self, time: Duration) { wait(time) }

  fn restart(edit self) -> Bool {
    if Sim.below(2) == 0 { kill() } else { power_loss() }
    start([])
    @starts += 1
    true
  }
}

type Odds = Int where 2 <= it <= 20

// The model makes its own crashes, between requests, so that it knows what each reply has to be.
test "the whole program agrees with the model, through kills and power failures" (
  answer_odds: Odds,
) {
  set_time_limit(120s)
  with_server(() => {
    var program = Program {}
    queue_model.play(edit program, 60, answer_odds)
  })
}

type Steps = Int where 150 <= it <= 200

test "the whole program agrees with the model, where workers often go silent" (steps: Steps) {
  set_time_limit(120s)
  with_server(() => {
    var program = Program {}
    queue_model.play_silent_workers(edit program, steps)
  })
}
