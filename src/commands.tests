import ./session { session_after }

test "a rejected request is told why" {
  var server = session_after(["QUEUE f monotone a 1s 1MB n=1"])
  for (line, rejection) in [
    ("", "unknown"),
    ("next w", "unknown"),
    ("NEXT", "arguments"),
    ("NEXT w/1", "bad_name"),
    ("NEXT w g", "missing"),
    ("QUEUE f monotone a 1s 1MB n=1", "exists"),
    ("QUEUE g monotone a 1s 1MB", "arguments"),
    ("QUEUE g rising a 1s 1MB n=1", "rule"),
    ("PLAN g a 1s 1MB", "missing"),
    ("ALIVE 1", "missing"),
    ("REPORT 1", "arguments"),
    ("REPORT 1 crashed", "missing"),
    ("REPORT 1 timeout", "outcome"),
    ("REPORT 1 crashed \u{1b}[2J", "missing"),
  ] {
    expect server.send(line) == "ERR {rejection}"
  }
}

test "each case is handed out once, with the first strategy and budgets" {
  var server = session_after(["QUEUE f monotone a,b 2..9s 64..99MB n=0..1 p=2,7"])
  tasks = List.filled_by(4, _ => server.next().task)
  expect tasks.sorted()
    == ["f a 2 64 n=0 p=2", "f a 2 64 n=0 p=7", "f a 2 64 n=1 p=2", "f a 2 64 n=1 p=7"]
  expect server.send("NEXT w") == "OK none"
}

test "a worker can ask for just one family" {
  var server = session_after(["QUEUE f monotone a 1s 1MB n=1", "QUEUE ff monotone a 1s 1MB n=2"])
  expect server.try_next("NEXT w ff")?.task == "ff a 1 1 n=2"
  expect server.try_next("NEXT w ff") is none
  expect server.next().task == "f a 1 1 n=1"
}

const one_case = "QUEUE f monotone a 1..8s 512..8192MB n=1"

test "a worker with memory to spare gets the usual budgets" {
  var server = session_after([one_case])
  expect server.task_for("NEXT w memory=4096MB") == "f a 1 512 n=1"
  expect server.send("REPORT 1 out_of_memory") == "OK"
  expect server.task_for("NEXT w f memory=1024MB") == "f a 1 1024 n=1"
}

test "a worker with less than a family's first amount gets none of its cases" {
  var server = session_after(["QUEUE big independent a 1s 4096..8192MB n=1"])
  expect server.send("NEXT w memory=4095MB") == "OK none"
  expect server.send("NEXT w big memory=4095MB") == "OK none"
  expect server.rows("CASES big") == ["case waiting unknown 0 n=1"]

  expect server.send("QUEUE small independent a 1s 512MB n=1") == "OK 1"
  expect server.task_for("NEXT w memory=4095MB") == "small a 1 512 n=1"
  expect server.task_for("NEXT v memory=4096MB") == "big a 1 4096 n=1"
}

test "a case waits for a larger worker once it has run out of this one's memory" {
  var server = session_after([one_case])
  server.report(server.next(), "out_of_memory")
  expect server.task_for("NEXT w memory=800MB") == "f a 1 800 n=1"
  expect server.send("REPORT 2 out_of_memory") == "OK"

  expect server.send("NEXT w {each("", "f")} memory={each(512, 799, 800)}MB") == "OK none"
  expect server.rows("CASES f") == ["case waiting unknown 2 n=1"]
  expect server.task_for("NEXT v memory=801MB") == "f a 1 801 n=1"
}

test "the cases that a worker has the memory for come in the usual order" {
  lines = [
    "QUEUE ff independent a 1..4s 1MB n=1..5",
    "QUEUE f independent a 1..2s 1MB n=1..6",
    "QUEUE g independent a 1..2s 2MB n=1..3",
    "RECHECK g n=1",
    "RECHECK ff n=5",
  ]
  var usual = session_after(lines)
  var server = session_after(lines + ["QUEUE big independent a 1s 3MB n=1..9", "RECHECK big n=5"])
  while usual.try_next() is some(job) {
    expect server.try_next("NEXT w memory=2MB") == job
    usual.report(job, "out_of_time")
    server.report(job, "out_of_time")
  }

  expect server.send("NEXT w memory=2MB") == "OK none"
}

type SmallMemory = Int where 8 <= it <= 16

test "whatever memory they've run out of, the cases that fit a worker keep their order" (
  history: [(SmallMemory, Bool); 24],
  memory: SmallMemory,
) {
  set_time_limit(120s)
  var server = session_after(["QUEUE f independent a 1..999999999s 8..99MB n=1..9"])
  var ran_out_of = Map<Text, Int>()
  for (amount, needs_more) in history {
    job = server.try_next("NEXT w memory={amount}MB") else continue
    server.report(job, if needs_more { "out_of_memory" } else { "out_of_time" })
    if needs_more {
      ran_out_of[job.point()] = job.task.words().get(3)?.to_int() else panic("it has no budget")
    }
  }

  var usual = copy server
  fitting = usual.take_all().keys().filter(point => (ran_out_of.get(point) else 0) < memory)
  request = "NEXT w {each("", "f")} memory={memory}MB"
  for point in fitting { expect server.try_next(request)?.point() == point }
  expect server.try_next(request) is none
}

test "every case gets a small budget before any gets a large one" {
  var server =
    session_after(["QUEUE f monotone a,b 1..2s 1MB n=1", "QUEUE g monotone a 5..99s 1..2MB n=1"])
  tasks = server.drain(task => if task.starts_with("f") { "out_of_time" } else { "out_of_memory" })
  expect tasks
    == ["f a 1 1 n=1", "g a 5 1 n=1", "f b 1 1 n=1", "g a 5 2 n=1", "f a 2 1 n=1", "f b 2 1 n=1"]
}

test "a repeated report counts once, and doesn't end the next worker's attempt" {
  var server = session_after(["QUEUE f monotone a 1s 1MB n=1"])
  first = server.next()
  server.report(first, "crashed")
  second = server.next()
  for _ in 0..3 { server.report(first, "crashed") }
  expect server.try_next() is none

  server.report(second, "crashed")
  expect server.try_next() is not none
}

// Gives some of a family's cases an answer, lets the rest run out of time, and returns the points
// that are handed out again.
fn retried_after(rule: Str, parameters: Str, answers: [(Str, Str)]) -> List<Text> {
  var server = session_after(["QUEUE f {rule} a 1..2s 1MB {parameters}"])
  jobs = server.take_all()
  for (point, outcome) in answers { server.report(jobs[point], outcome) }
  for _, job in jobs { server.report(job, "out_of_time") }
  server.take_all().keys().sorted()
}

test "a success settles the smaller cases, and a failure the larger ones" {
  expect retried_after("monotone", "n=1..7", [("n=3", "success"), ("n=6", "failure")])
    == ["n=4", "n=5"]
  expect retried_after("monotone", "n=1..2 d=1..3", [("n=1 d=2", "success")])
    == ["n=1 d=3", "n=2 d=1", "n=2 d=2", "n=2 d=3"]
}

test "without the rule, a result settles only its own case" {
  expect retried_after("independent", "n=1..3", [("n=2", each("success", "failure"))])
    == ["n=1", "n=3"]
}

test "running out of budget settles nothing" {
  expect retried_after("monotone", "n=1..3", []) == ["n=1", "n=2", "n=3"]
}

test "the cases between two contradictory results are computed after all" {
  expect retried_after("monotone", "n=1..6", [("n=5", "success"), ("n=2", "failure")])
    == ["n=3", "n=4"]
}

test "a result says nothing about another family" {
  var server = session_after(["QUEUE f monotone a 1s 1MB n=9", "QUEUE ff monotone a 1s 1MB n=1"])
  server.report(server.next(), "success")
  expect server.next().task == "ff a 1 1 n=1"
}

test "a worker that stays in touch keeps its case, until it's well past its budget" {
  var server = session_after(["QUEUE f monotone a 3600s 1MB n=1"])
  job = server.next()
  for _ in 0..13 {
    server.wait(5m)
    expect server.try_next() is none
    expect server.send("ALIVE {job.id}") == "OK continue"
  }

  server.wait(1m)
  expect server.send("ALIVE {job.id}") == "OK stop overdue"
  server.wait(5m)
  expect server.try_next() is not none
}

test "a silent worker's case comes back with the same budget, and its late answer is kept" {
  var server = session_after(["QUEUE f monotone a 9..99s 1..9MB n=1"])
  first = server.next()
  server.wait(6m)
  expect server.rows("CASES f") == ["case waiting unknown 1 n=1"]
  second = server.next()
  expect second.task == first.task

  server.report(first, "success")
  expect server.send("ALIVE {first.id}") == "OK stop reported"
  expect server.send("ALIVE {second.id}") == "OK stop settled"
  server.report(second, "failure")
  expect server.rows("CONFLICTS f").size == 2
}

test "a worker that comes back after an outage takes its case out of the queue again" {
  var server = session_after(["QUEUE f monotone a 99999s 1MB n=1"])
  job = server.next()
  server.wait(1h)
  expect server.send("ALIVE {job.id}") == "OK continue"
  expect server.try_next() is none
}

test "a worker is told to stop once another's result settles its case" {
  var server = session_after(["QUEUE f monotone a 99s 1MB n=1..3"])
  jobs = server.take_all()
  server.report(jobs["n=2"], "success")
  expect server.send("ALIVE {jobs["n=1"].id}") == "OK stop settled"
  expect server.send("ALIVE {jobs["n=3"].id}") == "OK continue"
}

test "a clock that's set back doesn't strand a case" {
  var server = session_after(["QUEUE f monotone a 1s 1MB n=1"])
  server.wait(9_000h)
  _ = server.next()
  server.wait(-9_000h)
  expect server.try_next() is not none
}

test "a larger plan revives an exhausted case from where it stopped" {
  var server = session_after(["QUEUE f monotone a 1..2s 1MB n=1"])
  expect server.drain(_ => "out_of_time") == ["f a 1 1 n=1", "f a 2 1 n=1"]
  expect server.send("PLAN f a,b 1..4s 1MB") == "OK"
  expect server.drain(_ => "out_of_time")
    == ["f b 1 1 n=1", "f b 2 1 n=1", "f a 4 1 n=1", "f b 4 1 n=1"]
}

test "a smaller plan can exhaust a waiting case" {
  var server = session_after(["QUEUE f monotone a 2..9s 1MB n=1"])
  server.report(server.next(), "out_of_time")
  expect server.send("PLAN f a 1..2s 1MB") == "OK"
  expect server.rows("CASES f") == ["case exhausted unknown 1 n=1"]
}

test "giving a plan again forgives crashes" {
  var server = session_after(["QUEUE f monotone a 1s 1MB n=1"])
  expect server.drain(_ => "crashed").size == 3
  expect server.send("PLAN f a 1s 1MB") == "OK"
  expect server.drain(_ => "crashed").size == 3
}

// The ways in which a case can take a worker down.
type Death = crashes | vanishes | vanishes_twice | crashes_unheard | hangs

test "however a case kills its workers, it gets just three for each strategy" (deaths: [Death; 6]) {
  var server = session_after(["QUEUE f monotone a,b 600..9999s 1..9MB n=1"])
  for death in deaths {
    job = server.next()
    expect job.task.ends_with(" 600 1 n=1")
    if death is not :crashes {
      server.wait(if death is :hangs { 1h } else { 6m })
    }

    match death {
      :crashes | :crashes_unheard => server.report(job, "crashed")
      :vanishes => {}
      :vanishes_twice => expect server.send("ALIVE {job.id}") == "OK continue"
      :hangs => expect server.send("ALIVE {job.id}") == "OK stop overdue"
    }

    server.wait(6m)
  }

  expect server.rows("CASES f") == ["case exhausted unknown 6 n=1"]
}

type Memory = Int where 500 <= it <= 1_100

test "only workers with all that's due can use up a case, and smaller ones get just three tries" (
  workers: List<(Memory, Bool)>,
) {
  set_time_limit(120s)
  var server = session_after(["QUEUE f monotone a 9999s 512..65536MB n=1"])
  server.report(server.next(), "out_of_memory")
  var in_full = 0, lowered = 0
  for (memory, goes_silent) in workers {
    job = server.try_next("NEXT w memory={memory}MB") else continue
    if memory >= 1_024 { in_full += 1 } else { lowered += 1 }
    if goes_silent { server.wait(6m) } else { server.report(job, "crashed") }
  }

  expect lowered <= 3
  expect in_full + server.drain(_ => "crashed").size == 3
}

test "no number of network outages condemns a case whose workers come back" {
  var server = session_after(["QUEUE f monotone a 9999s 1..64MB n=1"])
  for megabytes in [1, 2, 4, 8, 16, 32, 64] {
    job = server.next()
    expect job.task == "f a 9999 {megabytes} n=1"
    for _ in 0..4 {
      server.wait(6m)
      expect server.send("ALIVE {job.id}") == "OK continue"
    }

    server.wait(6m)
    server.report(job, "out_of_memory")
  }
}

// A contradiction puts the settled case back in question, which shows what it has counted.
test "being told that a case is settled isn't a lapse, and doesn't take one back" {
  has_lapsed = each(false, true)
  var server = session_after(["QUEUE f monotone a 9999s 1MB n=1..3"])
  jobs = server.take_all()
  server.report(jobs["n=2"], "crashed")
  server.report(server.next(), "crashed")
  third = server.next()
  server.report(jobs["n=3"], "success")
  if has_lapsed { server.wait(6m) }
  expect server.send("ALIVE {third.id}") == "OK stop settled"
  server.wait(6m)

  server.report(jobs["n=1"], "failure")
  status = if has_lapsed { "exhausted" } else { "waiting" }
  expect server.rows("CASES f")[1] == "case {status} conflict 3 n=2"
}

fn value_in(task: Str, parameter: Str) -> Int {
  task.words().filter_map(word => word.strip_prefix("{parameter}=")?.to_int())[0]
}

test "a boundary in one parameter is found by binary search" {
  last_success = each(0, 1, 377, 1_000)
  var server = session_after(["QUEUE f monotone a 1s 1MB n=1..1000"])
  tasks =
    server.drain(task => if value_in(task, "n") <= last_success { "success" } else { "failure" })
  expect tasks.size <= 10
  expect server.rows("CASES f").count(row => row.contains(" success ")) == last_success
  expect server.rows("CASES f").count(row => row.contains(" failure ")) == 1_000 - last_success
}

test "a boundary in two parameters is found from a small part of the cases" {
  var server = session_after(["QUEUE f monotone a 1s 1MB n=1..40 d=1..40"])
  tasks = server.drain(task => if value_in(task, "n") * value_in(task, "d") <= 200 {
    "success"
  } else {
    "failure"
  })

  expect tasks.size <= 160
}
