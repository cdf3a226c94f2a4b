import ./session { session_after, two_successes }

test "a recheck of a skipped case exposes a wrong result, which can then be withdrawn" {
  var server = two_successes()
  expect server.send("RECHECK f n=5") == "OK 1"
  expect server.send("RECHECK f n=5") == "OK 0"
  expect server.rows("RECHECKS f") == ["recheck waiting n=5"]

  job = server.next()
  expect job.task == "f a 1 512 n=5"
  expect server.send("ALIVE 3") == "OK continue"
  expect server.rows("RECHECKS f") == ["recheck running n=5"]
  expect server.rows("CASES f")[4] == "case skipped success 1 n=5"

  server.report(job, "failure")
  expect server.rows("RECHECKS f").is_empty()
  expect server.rows("CONFLICTS f") == [
    "conflict failure 3 n=5 against success 2 n=6",
    "conflict success 2 n=6 against failure 3 n=5",
  ]

  expect server.send("WITHDRAW 2 success overflow") == "OK"
  expect server.rows("CONFLICTS f").is_empty()
  expect server.rows("CASES f")[5] == "case skipped failure 1 n=6"
  expect server.rows("BOUNDARY f")
    == ["boundary consistent success 1 n=4", "boundary consistent failure 3 n=5"]
}

test "a recheck needs a known family and point" {
  var server = two_successes()
  cases = server.rows("CASES f")
  for line in [
    "RECHECK f n=8", "RECHECK nosuch", "RECHECK nosuch n=1", "CANCEL f n=8", "CANCEL nosuch",
    "RECHECKS nosuch", "RECHECK f n=1..2",
  ] {
    expect server.send(line) == "ERR missing"
  }

  for line in ["RECHECK", "CANCEL", "RECHECKS", "RECHECKS f n=1"] {
    expect server.send(line) == "ERR arguments"
  }

  expect server.rows("CASES f") == cases
  expect server.rows("RECHECKS f").is_empty()
}

test "an exhausted recheck stays open through a withdrawal, and a larger plan revives it" {
  var server = session_after(["QUEUE g independent a 1s 512MB n=1"])
  server.report(server.next(), "success")
  expect server.send("RECHECK g n=1") == "OK 1"
  job = server.next()
  expect job.task == "g a 1 512 n=1"
  expect server.try_next() is none

  server.report(job, "out_of_time")
  expect server.rows("RECHECKS g") == ["recheck exhausted n=1"]
  expect server.try_next() is none
  expect server.rows("CASES g") == ["case computed success 2 n=1"]

  expect server.send("WITHDRAW 1 success typo") == "OK"
  expect server.rows("CASES g") == ["case exhausted unknown 2 n=1"]
  expect server.send("PLAN g a 1..4s 512MB") == "OK"
  expect server.rows("RECHECKS g") == ["recheck waiting n=1"]
  expect server.next().task == "g a 2 512 n=1"
}

test "rechecks go ahead of the other cases that were asked for, and in the usual order" {
  var server = two_successes()
  expect server.send("QUEUE e independent a 1s 1MB n=1..2").starts_with("OK")
  for n in [1, 2, 4] { expect server.send("RECHECK f n={n}") == "OK 1" }
  expect server.try_next("NEXT w e")?.point() == "n=2"
  expect List.filled_by(4, _ => server.next().task)
    == ["f a 1 512 n=2", "f a 1 512 n=1", "f b 1 512 n=4", "e a 1 1 n=1"]
}

test "only a new answer at that very case ends a recheck" {
  var server = session_after(["QUEUE f monotone a 99s 1MB n=1..2"])
  jobs = server.take_all()
  server.report(jobs["n=1"], "success")
  expect server.send("RECHECK f n=1") == "OK 1"
  server.report(jobs["n=2"], "success")
  server.report(jobs["n=1"], "success")
  server.withdraw(jobs["n=1"], "success")
  server.report(jobs["n=1"], "success")
  job = server.next()

  server.report(jobs["n=1"], "failure")
  expect server.rows("RECHECKS f").is_empty()
  expect server.send("ALIVE {job.id}") == "OK stop settled"
}

test "a recheck that gets no answer changes no verdict" {
  var server = two_successes()
  listings = [server.rows("FAMILIES"), server.rows("BOUNDARY f")]
  ending = each("out_of_time", "out_of_memory", "crashed", "silent")
  expect server.send("RECHECK f n=2") == "OK 1"
  while server.rows("RECHECKS f") != ["recheck exhausted n=2"] {
    job = server.next()
    expect job.point() == "n=2"
    if ending == "silent" { server.wait(6m) } else { server.report(job, ending) }
    expect [server.rows("FAMILIES"), server.rows("BOUNDARY f")] == listings
  }

  expect server.send("CANCEL f n=2") == "OK 1"
  expect [server.rows("FAMILIES"), server.rows("BOUNDARY f")] == listings
}

test "only a recheck holds back a strategy that has answered, even if that was withdrawn" {
  var server = session_after(["QUEUE f monotone a,b,c 1..2s 1MB n=1"])
  job = server.next()
  verdict = each("success", "failure")
  server.report(job, verdict)
  server.withdraw(job, verdict)

  has_recheck = each(true, false)
  if has_recheck { expect server.send("RECHECK f n=1") == "OK 1" }
  strategies = server.drain(_ => "out_of_time").map(task => task[2..3]).join("")
  expect strategies == if has_recheck { "bcbcaa" } else { "bcabca" }
}

test "a boundary is confirmed by another strategy if it can be, and otherwise by the same one" {
  var server = two_successes()
  expect server.send("RECHECK f") == "OK 1"
  for seconds in [1, 2, 4, 8] {
    job = server.next()
    expect job.task == "f b {seconds} 512 n=6"
    server.report(job, "out_of_time")
  }

  job = server.next()
  expect job.task == "f a 1 512 n=6"
  server.report(job, "success")
  expect server.rows("CASES f")[5] == "case computed success 6 n=6"
  expect server.rows("RECHECKS f").is_empty()
  expect server.next().task == "f a 1 512 n=7"

  expect server.send("WITHDRAW 2 success typo") == "OK"
  expect server.rows("CASES f")[5] == "case computed success 6 n=6"
  expect server.rows("BOUNDARY f") == ["boundary consistent success 7 n=6"]
}

test "rechecking a boundary counts each case once, and leaves out those already open" {
  var server = session_after(["QUEUE f independent a 1s 1MB n=1..3"])
  expect server.send("RECHECK f") == "OK 0"
  jobs = server.take_all()
  for _, job in jobs { server.report(job, "success") }
  server.report(jobs["n=2"], "failure")
  server.report(jobs["n=1"], "failure")
  expect server.rows("BOUNDARY f").size == 5

  expect server.send("RECHECK f n=3") == "OK 1"
  expect server.send("RECHECK f") == "OK 2"
  expect server.rows("RECHECKS f")
    == ["recheck waiting n=1", "recheck waiting n=2", "recheck waiting n=3"]
}

test "a recheck's memory is lowered too, and a small worker gets no strategy that's held back" {
  var server = session_after(["QUEUE f monotone a,b 1..8s 512..8192MB n=1..7"])
  server.report(server.next(), "success")
  expect server.send("RECHECK f n=4") == "OK 1"
  expect server.task_for("NEXT w memory=600MB") == "f b 1 512 n=4"
  expect server.send("REPORT 2 out_of_memory") == "OK"

  var other = copy server
  expect other.task_for("NEXT w memory=512MB") == "f a 1 512 n=6"
  expect other.rows("RECHECKS f") == ["recheck waiting n=4"]

  expect server.task_for("NEXT w memory=700MB") == "f b 1 700 n=4"
  expect server.send("REPORT 3 success") == "OK"
  expect server.rows("RECHECKS f").is_empty()
}
