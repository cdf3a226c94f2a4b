// These tests run the real main on a simulated network, disk and clock.
import runtime
import sim
import tasks
import server/scenarios { close, kill, power_loss, set_disk_fault, start, wait, write_bytes }
import ./attempts { Outcome }
import ./queue_model { Server }
import ./session { job_in }

with scenarios

const listen: List<Str> = ["--listen", "127.0.0.1:8090"]

fn with_server(scenario: fn()) { scenarios.run(main, settings: listen, scenario) }

// Sends a request on the named connection, which stays open. Returns the reply, which is empty if
// there wasn't one.
fn send(connection: Str, request: Str) -> Text {
  write_bytes(connection, "{request}\n", 10s).bytes().utf8_lossy().trim_end()
}

test "a queued family survives a power failure" {
  with_server(() => {
    expect send("before", "QUEUE f monotone a 1..4s 64MB n=1..4 p=2,3,5") == "OK 12"
    power_loss()
    start([])
    expect send("after", "QUEUE f monotone a 1..4s 64MB n=1").starts_with("ERR exists ")
  })
}

test "a line that isn't a command closes the connection, and the lines after it aren't run" {
  with_server(() => {
    reply = write_bytes("stranger", "HELLO\nQUEUE f monotone a 1..4s 64MB n=1\n", 1s)
    expect reply.bytes() == "ERR unknown there is no such command\n"
    expect reply.is_closed()
    expect send("team", "QUEUE f monotone a 1..4s 64MB n=1") == "OK 1"
  })
}

test "a line that's too long is refused" {
  with_server(() => {
    expect send("team", "QUEUE {"f".repeat(9_000)}").starts_with("ERR too_long ")
  })
}

test "workers that call at once get different cases" {
  with_server(() => {
    expect send("team", "QUEUE f monotone a 1..4s 64MB n=1..2") == "OK 2"
    replies = simulate(only: [], () => tasks.map_index(3, i => send("w{i}", "NEXT w{i}")))
    expect replies.map(reply => reply.cut_last(' ').1 else "").sorted() == ["n=1", "n=2", "none"]
  })
}

test "a long listing arrives whole, and ends with its count" {
  with_server(() => {
    expect send("team", "QUEUE f monotone a 1s 1MB n=1..1000") == "OK 1000"
    rows = List.filled_by(1000, i => "case waiting unknown 0 n={i + 1}\n")
    expect send("team", "CASES f") == "{rows.join("")}OK 1000"
  })
}

// Asks for a case, and returns the attempt's id.
fn take_job(worker: Str) -> Text {
  job_in(send(worker, "NEXT {worker}"))?.id else panic("no case is waiting")
}

// Checks that a NEXT's reply hands out this task, and returns the attempt's id.
fn expect_job(reply: Str, task: Str) -> Text {
  job = job_in(reply) else panic("no case is waiting")
  expect job.task == task
  job.id
}

test "a case comes back when its worker has been silent for five minutes" {
  with_server(() => {
    expect send("team", "QUEUE f monotone a 9999s 1MB n=1") == "OK 1"
    _ = take_job("first")
    wait(290s)
    expect send("second", "NEXT second") == "OK none"
    wait(20s)
    expect send("second", "NEXT second").ends_with(" f a 9999 1 n=1")
  })
}

test "a silent worker's case comes back even if the disk was full when its lease lapsed" {
  with_server(() => {
    expect send("team", "QUEUE f monotone a 9999s 1MB n=1") == "OK 1"
    _ = take_job("first")
    set_disk_fault(:full)
    wait(320s)
    expect send("team", "CASES f") == "case running unknown 1 n=1\nOK 1"
    set_disk_fault(:ok)
    wait(1m)
    expect send("second", "NEXT second").ends_with(" f a 9999 1 n=1")
  })
}

test "a worker that calls in while the disk is full keeps its case" {
  with_server(() => {
    expect send("team", "QUEUE f monotone a 9999s 1MB n=1") == "OK 1"
    id = take_job("first")
    set_disk_fault(:full)
    for _ in 0..6 {
      wait(1m)
      expect send("first", "ALIVE {id}").starts_with("ERR down ")
    }

    set_disk_fault(:ok)
    wait(30s)
    expect send("second", "NEXT second") == "OK none"
  })
}

test "a request that there's no memory for is told so, and changes nothing" {
  with_one_case(() => {
    id = take_job("first")
    expect send("w", "QUEUE g independent a 1s 1MB n=1") == "OK 1"
    families = send("w", "FAMILIES")
    runtime.simulate_memory_shortage(true)
    expect send("w", "QUEUE h independent a 1s 1MB n=1").starts_with("ERR full ")
    expect send("w", "QUEUE g independent a 1s 1MB n=1").starts_with("ERR exists ")
    expect send("w", "NEXT w").starts_with("ERR down the server's memory is full")

    // The worker keeps its case for as long as it keeps trying.
    for _ in 0..6 {
      expect send("w", "REPORT {id} success").starts_with("ERR down the server's memory is full")
      wait(1m)
    }

    runtime.simulate_memory_shortage(false)
    wait(1m)
    expect send("w", "FAMILIES") == families
    expect send("w", "REPORT {id} success") == "OK"
  })
}

test "a full disk isn't taken for full memory" {
  with_server(() => {
    set_disk_fault(:full)
    reply = send("team", "QUEUE f monotone a 1s 1MB n=1")
    expect reply.starts_with("ERR down ") and not reply.contains("memory")
  })
}

test "a worker whose report couldn't be saved has time to send it again" {
  with_server(() => {
    expect send("team", "QUEUE f monotone a 9999s 1MB n=1") == "OK 1"
    id = take_job("first")
    set_disk_fault(:full)
    wait(6m)
    expect send("first", "REPORT {id} success").starts_with("ERR down ")
    set_disk_fault(:ok)
    wait(1m)
    expect send("second", "NEXT second") == "OK none"
  })
}

test "an overdue worker loses its case, though it keeps calling" {
  with_server(() => {
    expect send("team", "QUEUE f monotone a 30s 1MB n=1") == "OK 1"
    id = take_job("first")
    for minute in 1..=10 {
      wait(1m)
      expect send("first", "ALIVE {id}")
        == if minute <= 5 { "OK continue" } else { "OK stop overdue" }
    }

    wait(10s)
    expect send("second", "NEXT second").ends_with(" f a 30 1 n=1")
  })
}

test "a setback and a larger plan that arrive at once both reach the case" {
  with_server(() => {
    expect send("team", "QUEUE f monotone a 3s 1MB n=1") == "OK 1"
    requests = ["REPORT {take_job("w0")} out_of_time", "PLAN f a 1..9s 1MB"]
    expect simulate(only: [], () => tasks.map_index(2, i => send("w{i}", requests[i])))
      == ["OK", "OK"]
    expect send("w0", "NEXT w0").ends_with(" f a 6 1 n=1")
  })
}

test "workers keep their cases while the server is down" {
  with_server(() => {
    expect send("team", "QUEUE f monotone a 9999s 1MB n=1") == "OK 1"
    id = take_job("first")
    kill()
    wait(1h)
    start([])
    wait(1m)
    expect send("second", "NEXT second") == "OK none"
    expect send("first again", "ALIVE {id}") == "OK continue"
  })
}

// Sends a request on a new connection, and waits for as long as the server holds it up.
fn call(request: Str) -> Text {
  reply = write_bytes("caller", "{request}\n", 1h).bytes().utf8_lossy().trim_end()
  close("caller")
  "{reply}"
}

// Things that go wrong at the server, through no fault of a worker's.
type Trouble = full_disk | failing_disk | stuck_disk | frozen | clock_forward | clock_back | down

// Returns once it's over. Meanwhile, the worker with this attempt calls in if it can.
fn Trouble.happen(self, length: Duration, id: Str) {
  match self {
    :full_disk => call_in_during(:full, length, id)
    :failing_disk => call_in_during(:error, length, id)
    :stuck_disk => call_in_during(:slow(length), length, id)
    :clock_forward => scenarios.move_clock(length)
    :clock_back => scenarios.move_clock(-length)
    :frozen => {
      scenarios.main_host().pause(length)
      wait(length)
    }
    :down => {
      kill()
      wait(length)
      start([])
    }
  }
}

fn call_in_during(fault: scenarios.DiskFault, length: Duration, id: Str) {
  set_disk_fault(fault)
  ends = Clock.monotonic() + length
  while Clock.monotonic() < ends {
    _ = call("ALIVE {id}")
    wait(40s)
  }

  set_disk_fault(:ok)
}

// The trouble is just under a lease, just over one, or over two. It comes soon after the server
// starts, before a worker's first ALIVE, or after several.
test "whatever goes wrong at the server, a worker loses its case only by going silent" {
  set_time_limit(120s)
  (trouble, length) = (each(Trouble.all), each(280s, 6m, 12m))
  (uptime, renewals) = each((0s, 0), (6m, 0), (0s, 6))
  with_server(() => {
    wait(uptime)
    expect call("QUEUE f monotone a 9999999s 1MB n=1") == "OK 1"
    id = take_job("first")
    for _ in 0..renewals {
      wait(1m)
      expect call("ALIVE {id}") == "OK continue"
    }

    wait(30s)
    trouble.happen(length, id)
    wait(20s)
    expect call("NEXT second") == "OK none"

    expect call("ALIVE {id}") == "OK continue"
    wait(290s)
    expect call("NEXT second") == "OK none"
    wait(20s)
    expect call("NEXT second").ends_with(" f a 9999999 1 n=1")
  })
}

// A tunnel's callers arrive on the loopback address.
test "with tokens, nothing is run until a client has given one, wherever the server listens" {
  address = each("0.0.0.0:8090", "127.0.0.1:8090", "localhost:8090")
  scenarios.run(main, settings: ["--listen", address, "TOKENS=lab:0123456789abcdef"], () => {
    first_line = each("FAMILIES", "AUTH", "AUTH lab", "AUTH 0123456789abcdeg")
    reply = write_bytes("stranger", "{first_line}\nQUEUE f monotone a 1s 1MB n=1\n", 10s)
    expect reply.bytes() == "ERR denied the first line has to be AUTH and a valid token\n"
    expect reply.is_closed()

    expect send("team", "AUTH 0123456789abcdef") == "OK"
    expect send("team", "FAMILIES") == "OK 0"
  })
}

// This is what `TOKENS=$(cat tokens)` gives when the file is missing.
test "an empty TOKENS is refused, wherever the server would listen" {
  address = each("127.0.0.1:8090", "localhost:8090", "0.0.0.0:8090")
  scenarios.run(main, autostart: false, () => {
    ended = scenarios.run_command("TOKENS= --listen {address}")
    expect ended.exit_code == 2 and ended.stderr.contains("TOKENS")
    expect ended.stdout.is_empty()
  })
}

// This runs many times, each with a different fault inside `simulate`: a crash, a power loss, a
// full disk or a failed sync, at each write and sync in turn.
test "whatever fails, a result and its skips are saved together, and a confirmed one is kept" {
  with_server(() => {
    expect send("team", "QUEUE f monotone a 9s 1MB n=1..2") == "OK 2"
    id = take_job("worker")
    reply = simulate(() => send("worker", "REPORT {id} success"))

    saved = "case skipped success 0 n=1\ncase computed success 1 n=2\nOK 2"
    dropped = "case waiting unknown 0 n=1\ncase running unknown 1 n=2\nOK 2"
    listing = send("reader", "CASES f")
    expect listing == saved or (listing == dropped and reply != "OK")

    expect send("worker again", "REPORT {id} success") == "OK"
    power_loss()
    start([])
    expect send("reader again", "CASES f") == saved
  })
}

test "a report that can't be saved isn't confirmed or shown" {
  with_server(() => {
    expect send("team", "QUEUE f monotone a 9s 1MB n=1") == "OK 1"
    id = take_job("worker")
    set_disk_fault(:error)
    expect send("worker", "REPORT {id} success").starts_with("ERR down ")
    expect send("team", "BOUNDARY f") == "OK 0"
  })
}

test "contradictory results that arrive at once are both kept and flagged" {
  with_server(() => {
    expect send("team", "QUEUE f monotone a 9s 1MB n=1..2") == "OK 2"
    (larger, smaller) = (take_job("w0"), take_job("w1"))
    reports = ["REPORT {larger} success", "REPORT {smaller} failure"]
    expect simulate(only: [], () => tasks.map_index(2, i => send("w{i}", reports[i])))
      == ["OK", "OK"]
    expect send("team", "CONFLICTS f").lines() == [
      "conflict failure {smaller} n=1 against success {larger} n=2",
      "conflict success {larger} n=2 against failure {smaller} n=1",
      "OK 2",
    ]
  })
}

test "a result is kept even if its note isn't UTF-8" {
  with_server(() => {
    expect send("team", "QUEUE f monotone a 9s 1MB n=1") == "OK 1"
    line = concat(["REPORT {take_job("worker")} success M", [u8(0xf6)], "bius\n"])
    expect write_bytes("worker", line, 10s).bytes() == "OK\n"
    expect send("team", "CASE f n=1").ends_with(" M\u{fffd}bius\nOK 3")
  })
}

fn with_one_case(scenario: fn()) {
  with_server(() => {
    expect call("QUEUE f independent a 9999..99999s 512..4096MB n=1") == "OK 1"
    scenario()
  })
}

// Checks that the one case has one attempt, whose only report has this outcome and note.
fn expect_report(outcome: Str, note: Str) {
  [case, _, report, "OK 3"] = call("CASE f n=1").lines()[..] else panic("there's no report")
  standing = if outcome is "success" | "failure" { "computed {outcome}" } else { "waiting unknown" }
  expect case == "case {standing} 1 n=1"
  words = report.split(' ').list()
  expect words[2] == outcome
  expect words[4..].join(" ") == note
}

test "a result is kept even if its note has color codes" {
  with_one_case(() => {
    expect send("w", "REPORT {take_job("w")} success \u{1b}[32mdone\u{1b}[0m") == "OK"
    expect_report("success", "\u{fffd}[32mdone\u{fffd}[0m")
  })
}

// The line has 48 bytes before its note.
test "a result is kept even if its note is long, and the connection stays open" {
  (note, kept) = each(
    ("x".repeat(8_144), "x".repeat(8_144)),
    ("x".repeat(8_145), "x".repeat(8_144) + " [cut]"),
    ("x".repeat(99_952), "x".repeat(8_144) + " [cut]"),
    ("x".repeat(8_143) + "é", "x".repeat(8_143) + " [cut]"),
  )
  ending = each("", "\r")
  with_one_case(() => {
    expect send("w", "REPORT {take_job("w")} success {note}{ending}") == "OK"
    expect send("w", "FAMILIES").ends_with("\nOK 1")
    expect_report("success", kept)
  })
}

// Something that an algebra system may print.
type Output = byte(u8) | char(Char) | broken(Char) | word(Outcome)

// Lists its characters, each as the bytes that are sent and the text that should be stored. A dot
// follows invalid UTF-8, so that what comes next can't complete it.
fn Output.chars(self) -> List<(List<u8>, Text)> {
  match self {
    :byte(byte) if byte < 0x80 => Output.char(Char(byte)).chars()
    :byte(byte) => [([byte], "\u{fffd}"), (['.'], ".")]
    :char('\n') => []  // This would end the line.
    :char(c) if c is ' ' | '\t' | '\r' | '\u{c}' => [(concat(["{c}"]), " ")]
    :char(c) => [(concat(["{c}"]), if c.is_unsafe_to_print() { "\u{fffd}" } else { "{c}" })]
    :broken(c) if c.utf8_size() == 1 => []
    :broken(c) => [(copy "{c}".bytes[..c.utf8_size() - 1], "\u{fffd}"), (['.'], ".")]
    :word(outcome) => " {outcome.name()} ".char_list().flat_map(c => Output.char(c).chars())
  }
}

// How many bytes there are from the end of the outcome to the end of the line's first 8,192.
type Room = Int where 0 <= it <= 40

test "whatever the note, the outcome is stored, with all of the note that fits" (
  outcome: Outcome,
  output: List<Output>,
  room: Room,
  is_longest: Bool,
) {
  set_time_limit(120s)
  with_one_case(() => {
    var line = "REPORT {take_job("w")} {outcome.name()}".pad_start(8_192 - room).into_bytes()
    var kept = ""
    line.push(' ')
    for (bytes, text) in output.flat_map(part => part.chars()) {
      line.extend(bytes)
      if line.size <= 8_192 { kept.add(text) }
    }

    if is_longest {
      kept.add("x".repeat(max(8_192 - line.size, 0)))
      line.grow_to(100_000, 'x')
    }

    if line.size > 8_192 { kept.add(" [cut]") }
    reply = write_bytes("w", concat([line, "\r\n"]), 10s)
    expect reply.bytes().utf8_lossy() == "OK\n"
    expect not reply.is_closed()
    expect_report(outcome.name(), kept.words().list().join(" "))
  })
}

test "only a note is ever shortened, and only in a line of up to 100,000 bytes" {
  with_one_case(() => {
    id = take_job("w")
    line = each(
      "REPORT {id} success {"x".repeat(99_953)}",
      "REPORT {id}{" ".repeat(8_146)}successful",
      "FAMILIES{" ".repeat(9_000)}",
      "QUEUE g independent a 1s 1MB n=1{" ".repeat(9_000)}d=1",
    )
    reply = write_bytes("w", "{line}\n", 10s)
    expect reply.bytes().starts_with("ERR too_long ")
    expect reply.is_closed()
    expect call("CASES f") == "case running unknown 1 n=1\nOK 1"
  })
}

test "a long report is rejected as a short one is, and the lines after it are read as usual" {
  with_one_case(() => {
    note = "x".repeat(9_000)
    lines = "REPORT {take_job("w")} done {note}\nREPORT 1 success {note}\nHELLO\n"
    reply = write_bytes("w", lines, 10s)
    expect reply.bytes().utf8_lossy().lines().map(line => line.words().list()[..2].join(" "))
      == ["ERR outcome", "ERR missing", "ERR unknown"]
    expect reply.is_closed()
  })
}

test "a long report that's cut off by a disconnection isn't run" {
  with_one_case(() => {
    _ = write_bytes("w", "REPORT {take_job("w")} success {"x".repeat(9_000)}", 1s)
    close("w")
    wait(1s)
    expect call("CASES f") == "case running unknown 1 n=1\nOK 1"
  })
}

test "a line that's cut off by a disconnection isn't run" {
  with_server(() => {
    _ = write_bytes("team", "QUEUE f monotone a 9s 1MB n=1..1", 1s)
    close("team")
    wait(1s)
    expect send("team", "FAMILIES") == "OK 0"
  })
}

// Takes the one case, which has to come with this step, and lets its lease lapse. Returns the
// attempt's id.
fn lapse(step: Str = "a 9999 512", request: Str = "NEXT w") -> Text {
  id = take_step(request, step)
  wait(310s)
  id
}

fn expect_case(row: Str) { expect call("CASES f") == "{row}\nOK 1" }

test "a case that kills its workers is given up, until it gets a new plan" {
  with_server(() => {
    expect call("QUEUE f independent a,b 9999..99999s 512..4096MB n=1") == "OK 1"
    for strategy in ["a", "b", "a", "b", "a", "b"] { _ = lapse("{strategy} 9999 512") }
    expect call("NEXT w") == "OK none"
    expect_case("case exhausted unknown 6 n=1")
    expect not call("CASE f n=1").contains("report")

    power_loss()
    start([])
    expect call("NEXT w") == "OK none"
    expect_case("case exhausted unknown 6 n=1")

    expect call("PLAN f a,b 9999..99999s 512..4096MB") == "OK"
    expect call("NEXT w").ends_with(" f a 9999 512 n=1")
  })
}

test "a lapse is taken back when its worker carries on or reports, even after a restart" {
  with_one_case(() => {
    (first, _, third) = (lapse(), lapse(), lapse())
    expect_case("case exhausted unknown 3 n=1")
    power_loss()
    start([])
    expect call("ALIVE {third}") == "OK continue"
    expect_case("case running unknown 3 n=1")

    expect call("REPORT {third} out_of_memory") == "OK"
    _ = lapse("a 9999 1024")
    expect_case("case exhausted unknown 4 n=1")
    expect call("REPORT {first} success") == "OK"
    expect_case("case computed success 4 n=1")
  })
}

test "a lapse and then a report of a crash are one crash" {
  with_one_case(() => {
    for id in [lapse(), lapse()] { expect call("REPORT {id} crashed") == "OK" }
    expect_case("case waiting unknown 2 n=1")
    expect call("REPORT {take_job("w")} crashed") == "OK"
    expect_case("case exhausted unknown 3 n=1")
  })
}

test "workers that come back at once each have their own lapse taken back" {
  with_one_case(() => {
    ids = [lapse(), lapse(), lapse()]
    requests = [
      "REPORT {ids[0]} crashed",
      "REPORT {ids[0]} crashed",
      "ALIVE {ids[1]}",
      "ALIVE {ids[1]}",
    ]
    expect simulate(only: [], () => tasks.map_index(4, i => send("w{i}", requests[i])))
      == ["OK", "OK", "OK continue", "OK continue"]
    expect call("REPORT {ids[1]} out_of_memory") == "OK"
    _ = lapse("a 9999 1024")
    expect_case("case exhausted unknown 4 n=1")
  })
}

test "a lapse that's been forgiven can't also be taken back" {
  with_one_case(() => {
    first = lapse()
    expect call("PLAN f a 9999..99999s 512..4096MB") == "OK"
    for _ in 0..3 { expect call("REPORT {take_job("w")} crashed") == "OK" }
    expect call("REPORT {first} out_of_time") == "OK"
    expect_case("case exhausted unknown 4 n=1")
  })
}

// Queues the family f, and returns the attempts that succeed at n=4 and at n=6.
fn two_successes() -> [Text; 2] {
  expect call("QUEUE f monotone a,b 1..8s 512..1024MB n=1..7") == "OK 7"
  first = take_job("w")
  expect call("REPORT {first} success") == "OK"
  second = take_job("w")
  expect call("REPORT {second} success") == "OK"
  [first, second]
}

test "a withdrawal is final, even if it or its report is repeated after a restart" {
  with_server(() => {
    [first, second] = two_successes()
    expect call("WITHDRAW {second} success wrong ring") == "OK"
    queries = ["CASES f", "BOUNDARY f", "CASE f n=6"]
    listings = queries.map(query => call(query))
    expect listings[1] == "boundary consistent success {first} n=4\nOK 1"
    expect listings[2].ends_with(" wrong ring\nOK 4")

    power_loss()
    start([])
    expect call("REPORT {second} success") == "OK"
    expect call("WITHDRAW {second} success another reason") == "OK"
    expect queries.map(query => call(query)) == listings
  })
}

test "a withdrawal's reason has to fit in an ordinary line" {
  with_server(() => {
    request = "WITHDRAW {two_successes()[1]} success "
    expect call(request.pad_end(8_193, 'x')).starts_with("ERR too_long ")
    expect call("CASES f").contains("case computed success 1 n=6")
    expect call(request.pad_end(8_192, 'x')) == "OK"
  })
}

test "whatever fails, a withdrawal and its effects are saved together, and a confirmed one is kept" {
  with_server(() => {
    expect send("team", "QUEUE f monotone a 9s 1MB n=1..2") == "OK 2"
    id = take_job("worker")
    expect send("worker", "REPORT {id} success") == "OK"
    reply = simulate(() => send("team", "WITHDRAW {id} success typo"))

    saved = "case waiting unknown 0 n=1\ncase waiting unknown 1 n=2\nOK 2"
    dropped = "case skipped success 0 n=1\ncase computed success 1 n=2\nOK 2"
    listing = send("reader", "CASES f")
    expect listing == saved or (listing == dropped and reply != "OK")
    expect send("reader", "CASE f n=2").contains("withdrawn") == (listing == saved)
  })
}

test "a recheck survives a restart, and its worker is stopped once it's cancelled" {
  with_server(() => {
    _ = two_successes()
    expect call("RECHECK f n=2") == "OK 1"
    id = expect_job(call("NEXT w"), "f a 1 512 n=2")
    power_loss()
    start([])
    expect call("ALIVE {id}") == "OK continue"
    expect call("CANCEL f n=3") == "OK 0"
    expect call("CANCEL f") == "OK 1"
    expect call("ALIVE {id}") == "OK stop settled"
    expect call("RECHECKS f") == "OK 0"
    expect call("CASES f").contains("case skipped success 1 n=2")
  })
}

test "a rejected withdrawal or recheck leaves the connection open" {
  with_server(() => {
    [first, _] = two_successes()
    cases = send("team", "CASES f")
    for (line, code) in [
      ("WITHDRAW {first} failure typo", "missing"),
      ("WITHDRAW nosuch success typo", "missing"),
      ("RECHECK f n=8", "missing"),
      ("CANCEL nosuch", "missing"),
      ("RECHECKS nosuch", "missing"),
      ("WITHDRAW {first} crashed typo", "outcome"),
      ("WITHDRAW {first} success", "arguments"),
    ] {
      reply = write_bytes("team", "{line}\n", 10s)
      expect reply.bytes().starts_with("ERR {code} ") and not reply.is_closed()
    }

    expect send("team", "CASES f") == cases
  })
}

test "rechecks, withdrawals and reports that arrive at once each count once" {
  with_server(() => {
    [first, second] = two_successes()
    third = take_job("w")
    requests = [
      "RECHECK f n=2",
      "RECHECK f n=2",
      "WITHDRAW {first} success typo",
      "WITHDRAW {second} success typo",
      "REPORT {third} success",
    ]
    expect simulate(only: [], () => tasks.map_index(5, i => send("w{i}", requests[i]))).sorted()
      == ["OK", "OK", "OK", "OK 0", "OK 1"]
    expect call("CASE f n=2") == "case skipped success 0 n=2\nimplied_by success {third} n=7\nOK 2"
    expect call("RECHECKS f") == "recheck waiting n=2\nOK 1"
  })
}

// Queues the family f, whose one case then runs out of 512 MB, and may be given 64 GB.
fn with_case_due_1024(seconds: Str, scenario: fn()) {
  rule = each("monotone", "independent")
  with_server(() => {
    expect call("QUEUE f {rule} a {seconds} 512..65536MB n=1") == "OK 1"
    expect call("REPORT {take_job("first")} out_of_memory") == "OK"
    scenario()
  })
}

test "a lowered budget survives a restart, and is the one that's doubled" {
  with_case_due_1024("1..8s", () => {
    id = take_step("NEXT w f memory=800MB", "a 1 800")
    power_loss()
    start([])
    expect call("CASE f n=1").contains("\nattempt {id} running w a 1 800 ")
    expect call("REPORT {id} out_of_memory") == "OK"
    expect call("NEXT v").ends_with(" f a 1 1600 n=1")
  })
}

test "a worker's memory isn't remembered for it or its connection" {
  with_case_due_1024("1..8s", () => {
    id = expect_job(send("w", "NEXT w memory=800MB"), "f a 1 800 n=1")
    expect send("w", "REPORT {id} out_of_time") == "OK"
    expect send("w", "NEXT w").ends_with(" f a 2 1024 n=1")
  })
}

test "workers that call at once are each held to their own memory" {
  with_case_due_1024("1..8s", () => {
    amounts = [512, 600, 700]
    replies = simulate(
      only: [],
      () => tasks.map_index(3, i => send("w{i}", "NEXT w{i} memory={amounts[i]}MB")),
    )
    expect replies[0] == "OK none" and replies.count(reply => reply == "OK none") == 2
    expect replies[1].ends_with(" f a 1 600 n=1") or replies[2].ends_with(" f a 1 700 n=1")
  })
}

test "a NEXT with a bad amount of memory changes nothing, and leaves the connection open" {
  with_server(() => {
    expect send("w", "QUEUE f monotone a 1..8s 512..8192MB n=1") == "OK 1"
    for (words, code) in [
      ("memory=0MB", "budget"),
      ("memory=8GB", "budget"),
      ("memory=512", "budget"),
      ("memory=512..1024MB", "budget"),
      ("memory=1000000001MB", "budget"),
      ("memory=", "budget"),
      ("nosuch memory=512MB", "missing"),
      ("f memory=512MB x", "arguments"),
    ] {
      reply = write_bytes("w", "NEXT w {words}\n", 10s)
      expect reply.bytes().starts_with("ERR {code} ") and not reply.is_closed()
    }

    expect send("w", "CASES f") == "case waiting unknown 0 n=1\nOK 1"
  })
}

// Takes the one case, which has to come with this step, and returns the attempt's id.
fn take_step(request: Str, step: Str) -> Text { expect_job(call(request), "f {step} n=1") }

fn crash(request: Str, step: Str) {
  expect call("REPORT {take_step(request, step)} crashed") == "OK"
}

const laptop = "NEXT laptop memory=600MB"

test "a case that crashes on a laptop waits for a worker with the memory that it's due" {
  with_case_due_1024("1s", () => {
    for _ in 0..3 { crash(laptop, "a 1 600") }
    power_loss()
    start([])
    expect_case("case waiting unknown 4 n=1")
    expect call("NEXT laptop memory=1023MB") == "OK none"

    for _ in 0..3 { crash("NEXT big memory=1024MB", "a 1 1024") }
    expect_case("case exhausted unknown 7 n=1")
    expect call("PLAN f a 1s 512..65536MB") == "OK"
    _ = take_step(laptop, "a 1 600")
  })
}

test "any three crashes end lowered budgets, and only three in full end the strategy" {
  with_case_due_1024("1s", () => {
    for _ in 0..2 { crash("NEXT big", "a 1 1024") }
    crash(laptop, "a 1 600")
    expect call(laptop) == "OK none"
    crash("NEXT big", "a 1 1024")
    expect_case("case exhausted unknown 5 n=1")
  })
}

test "a laptop's lapses count as its crashes do, and can be taken back" {
  with_case_due_1024("9999..99999s", () => {
    ids = List.filled_by(3, _ => lapse("a 9999 600", laptop))
    expect_case("case waiting unknown 4 n=1")
    expect call(laptop) == "OK none"
    expect call("REPORT {ids[2]} out_of_time") == "OK"
    _ = take_step(laptop, "a 19998 600")
  })
}

// Each start of the program needs a new connection.
type Program { starts: Int = 1 }

Program is Server {
  fn command(edit self, line: Str) -> Text { send("start {@starts}", line) }

  fn listing(edit self, line: Str) -> List<Text> {
    var rows = send("start {@starts}", line).lines().map(row => "{row}")
    last = rows.pop()
    expect last == "OK {rows.size}"
    rows
  }

  fn time(self) -> Moment { Clock.now() }

  fn pass(edit self, time: Duration) { wait(time) }

  fn restart(edit self) -> Bool {
    if Sim.below(2) == 0 { kill() } else { power_loss() }
    start([])
    @starts += 1
    true
  }
}

type Odds = Int where 2 <= it <= 20

// The model makes its own crashes, between requests, so that it knows what each reply has to be.
test "the whole program agrees with the model, through kills and power failures" (
  answer_odds: Odds,
) {
  set_time_limit(120s)
  with_server(() => {
    var program = Program {}
    queue_model.play(edit program, 60, answer_odds)
  })
}

type Steps = Int where 150 <= it <= 200

test "the whole program agrees with the model, where workers often go silent" (steps: Steps) {
  set_time_limit(120s)
  with_server(() => {
    var program = Program {}
    queue_model.play_silent_workers(edit program, steps)
  })
}
