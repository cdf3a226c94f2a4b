// How a case's budgets follow its plan and its workers' memory.
import tasks
import server/scenarios { power_loss, start, write_bytes }
import ./harness { call, expect_case, expect_job, lapse, send, take_job, take_step, with_server }

with scenarios

const laptop = "NEXT laptop memory=600MB"

// Queues the family f, whose one case then runs out of 512 MB, and may be given 64 GB.
fn with_case_due_1024(seconds: Str, scenario: fn()) {
  rule = each("monotone", "independent")
  with_server(() => {
    expect call("QUEUE f {rule} a {seconds} 512..65536MB n=1") == "OK 1"
    expect call("REPORT {take_job("first")} out_of_memory") == "OK"
    scenario()
  })
}

fn crash(request: Str, step: Str) {
  expect call("REPORT {take_step(request, step)} crashed") == "OK"
}

// ## Plans

test "a setback and a larger plan that arrive at once both reach the case" {
  with_server(() => {
    expect send("team", "QUEUE f monotone a 3s 1MB n=1") == "OK 1"
    requests = ["REPORT {take_job("w0")} out_of_time", "PLAN f a 1..9s 1MB"]
    expect simulate(only: [], () => tasks.map_index(2, i => send("w{i}", requests[i])))
      == ["OK", "OK"]
    expect send("w0", "NEXT w0").ends_with(" f a 6 1 n=1")
  })
}

test "a new plan leaves a running attempt alone, and remembers a strategy that it left out" {
  with_server(() => {
    expect call("QUEUE f independent a 1..8s 1MB n=1") == "OK 1"
    first = take_job("w")
    expect call("PLAN f b 1s 1MB") == "OK"
    expect call("ALIVE {first}") == "OK continue"
    expect call("REPORT {first} out_of_time") == "OK"
    expect call("REPORT {take_step("NEXT w", "b 1 1")} out_of_time") == "OK"
    expect call("NEXT w") == "OK none"

    expect call("PLAN f b,a 1..8s 1MB") == "OK"
    crash("NEXT w", "b 2 1")
    _ = take_step("NEXT w", "a 2 1")
  })
}

// ## A worker's memory

test "a lowered budget survives a restart, and is the one that's doubled" {
  with_case_due_1024("1..8s", () => {
    id = take_step("NEXT w f memory=800MB", "a 1 800")
    power_loss()
    start([])
    expect call("CASE f n=1").contains("\nattempt {id} running w a 1 800 ")
    expect call("REPORT {id} out_of_memory") == "OK"
    expect call("NEXT v").ends_with(" f a 1 1600 n=1")
  })
}

test "a worker's memory isn't remembered for it or its connection" {
  with_case_due_1024("1..8s", () => {
    id = expect_job(send("w", "NEXT w memory=800MB"), "f a 1 800 n=1")
    expect send("w", "REPORT {id} out_of_time") == "OK"
    expect send("w", "NEXT w").ends_with(" f a 2 1024 n=1")
  })
}

test "workers that call at once are each held to their own memory" {
  with_case_due_1024("1..8s", () => {
    amounts = [512, 600, 700]
    replies = simulate(
      only: [],
      () => tasks.map_index(3, i => send("w{i}", "NEXT w{i} memory={amounts[i]}MB")),
    )
    expect replies[0] == "OK none" and replies.count(reply => reply == "OK none") == 2
    expect replies[1].ends_with(" f a 1 600 n=1") or replies[2].ends_with(" f a 1 700 n=1")
  })
}

test "a NEXT with a bad amount of memory changes nothing, and leaves the connection open" {
  with_server(() => {
    expect send("w", "QUEUE f monotone a 1..8s 512..8192MB n=1") == "OK 1"
    for (words, code) in [
      ("memory=0MB", "budget"),
      ("memory=8GB", "budget"),
      ("memory=512", "budget"),
      ("memory=512..1024MB", "budget"),
      ("memory=1000000001MB", "budget"),
      ("memory=", "budget"),
      ("nosuch memory=512MB", "missing"),
      ("f memory=512MB x", "arguments"),
    ] {
      reply = write_bytes("w", "NEXT w {words}\n", 10s)
      expect reply.bytes().starts_with("ERR {code} ") and not reply.is_closed()
    }

    expect send("w", "CASES f") == "case waiting unknown 0 n=1\nOK 1"
  })
}

// ## Crashes on lowered budgets

test "a case that crashes on a laptop waits for a worker with the memory that it's due" {
  with_case_due_1024("1s", () => {
    for _ in 0..3 { crash(laptop, "a 1 600") }
    power_loss()
    start([])
    expect_case("case waiting unknown 4 n=1")
    expect call("NEXT laptop memory=1023MB") == "OK none"

    for _ in 0..3 { crash("NEXT big memory=1024MB", "a 1 1024") }
    expect_case("case exhausted unknown 7 n=1")
    expect call("PLAN f a 1s 512..65536MB") == "OK"
    _ = take_step(laptop, "a 1 600")
  })
}

test "any three crashes end lowered budgets, and only three in full end the strategy" {
  with_case_due_1024("1s", () => {
    for _ in 0..2 { crash("NEXT big", "a 1 1024") }
    crash(laptop, "a 1 600")
    expect call(laptop) == "OK none"
    crash("NEXT big", "a 1 1024")
    expect_case("case exhausted unknown 5 n=1")
  })
}

test "a laptop's lapses count as its crashes do, and can be taken back" {
  with_case_due_1024("9999..99999s", () => {
    ids = List.filled_by(3, _ => lapse("a 9999 600", laptop))
    expect_case("case waiting unknown 4 n=1")
    expect call(laptop) == "OK none"
    expect call("REPORT {ids[2]} out_of_time") == "OK"
    _ = take_step(laptop, "a 19998 600")
  })
}

test "an attempt still counts as lowered after a plan has made its budget all that's due" {
  with_case_due_1024("1s", () => {
    id = take_step(laptop, "a 1 600")
    expect call("PLAN f a 1s 512..600MB") == "OK"
    expect call("REPORT {id} crashed") == "OK"
    for _ in 0..3 { crash(laptop, "a 1 600") }
    expect_case("case exhausted unknown 5 n=1")
  })
}
