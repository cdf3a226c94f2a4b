import ./session { session_after, two_successes }

test "a withdrawn result is kept on record, and the cases that it settled come back" {
  var server = two_successes()
  server.now += 1m
  expect server.send("WITHDRAW 2 success wrong ring") == "OK"
  expect server.rows("CASES f") == [
    "case skipped success 0 n=1",
    "case skipped success 0 n=2",
    "case skipped success 0 n=3",
    "case computed success 1 n=4",
    "case waiting unknown 0 n=5",
    "case waiting unknown 1 n=6",
    "case waiting unknown 0 n=7",
  ]
  expect server.rows("BOUNDARY f") == ["boundary consistent success 1 n=4"]
  expect server.rows("CASE f n=6")[2..] == [
    "report 2 success 1970-01-01T00:00:00.000Z",
    "withdrawn 2 success 1970-01-01T00:01:00.000Z wrong ring",
  ]
}

test "a case stays skipped for as long as a standing result implies it" {
  var server = two_successes()
  expect server.send("WITHDRAW 1 success typo") == "OK"
  expect server.rows("CASES f")[3] == "case skipped success 1 n=4"
  expect server.rows("CASE f n=1")[1] == "implied_by success 2 n=6"

  expect server.send("WITHDRAW 2 success typo") == "OK"
  expect server.rows("CASES f").count(row => row.starts_with("case waiting unknown ")) == 7
  expect server.rows("BOUNDARY f").is_empty()
}

test "a withdrawal has to name a verdict that was reported, and give a reason" {
  var server = two_successes()
  cases = server.rows("CASES f")
  expect server.send("WITHDRAW 1 failure typo") == "ERR missing"
  expect server.send("WITHDRAW nosuch success typo") == "ERR missing"
  expect server.send("WITHDRAW 1 {each("crashed", "wrong")} typo") == "ERR outcome"
  expect server.send("WITHDRAW 1 success") == "ERR arguments"
  expect server.rows("CASES f") == cases
}

test "withdrawing one of an attempt's two answers leaves the other, and clears their conflict" {
  var server = session_after(["QUEUE g independent a 1s 512MB n=1"])
  job = server.next()
  for outcome in ["success", "failure", "crashed"] { server.report(job, outcome) }
  expect server.rows("CASES g") == ["case computed conflict 1 n=1"]

  expect server.send("WITHDRAW 1 failure sent  by \u{1b}mistake") == "OK"
  expect server.rows("FAMILIES")[0].ends_with(" contradicted=0")
  expect server.rows("CASE g n=1") == [
    "case computed success 1 n=1",
    "attempt 1 ended w a 1 512 1970-01-01T00:00:00.000Z",
    "report 1 success 1970-01-01T00:00:00.000Z",
    "report 1 failure 1970-01-01T00:00:00.000Z",
    "withdrawn 1 failure 1970-01-01T00:00:00.000Z sent by \u{fffd}mistake",
    "report 1 crashed 1970-01-01T00:00:00.000Z",
  ]
}

test "a reopened case carries on from its budgets and crashes, and a withdrawal is neither" {
  var server = session_after(["QUEUE f monotone a 1..9s 1MB n=1"])
  for outcome in ["out_of_time", "crashed", "crashed"] { server.report(server.next(), outcome) }
  for _ in 0..4 {
    job = server.next()
    expect job.task == "f a 2 1 n=1"
    server.report(job, "success")
    expect server.try_next() is none
    server.withdraw(job, "success")
  }

  expect server.drain(_ => "crashed").size == 1
  expect server.rows("CASES f") == ["case exhausted unknown 8 n=1"]
}

test "the first result that arrived takes a withdrawn one's place, whatever the clock said" {
  var server = session_after(["QUEUE f monotone a 1s 1MB n=1..4"])
  jobs = server.take_all()
  (second, third) = each(("n=2", "n=3"), ("n=3", "n=2"))
  tick = each(1s, 0s, -1s)
  for point in ["n=4", second, third] {
    server.now += tick
    server.report(jobs[point], "success")
  }

  server.withdraw(jobs["n=4"], "success")
  expect server.rows("CASE f n=1")[1] == "implied_by success {jobs[second].id} {second}"
}

test "of a case's own results, the first that arrived takes a withdrawn one's place" {
  var server = session_after(["QUEUE f {each("monotone", "independent")} a,b 1s 1MB n=1"])
  jobs = List.filled_by(4, _ => {
    server.wait(6m)
    server.next()
  })

  for i in [1, 3, 0, 2] {
    server.now -= 1s
    server.report(jobs[i], "success")
  }

  server.report(jobs[0], "failure")
  for (withdrawn, next) in [(1, 3), (0, 3), (3, 2)] {
    server.withdraw(jobs[withdrawn], "success")
    expect server.rows("CONFLICTS f")
      .has("conflict failure {jobs[0].id} n=1 against success {jobs[next].id} n=1")
  }
}

test "results from an older server come before new ones, in the order of their times" {
  var server = session_after(["QUEUE f monotone a 1s 1MB n=1..5"])
  jobs = server.take_all()
  (second, third) = each(("n=2", "n=3"), ("n=3", "n=2"))
  for i, point in ["n=5", second, third] {
    unranked = Report {
      outcome: :answered(:success),
      note: "",
      received: server.now + 1s * (i + 1),
    }

    server.state.report(jobs[point].id, unranked)
  }

  server.report(jobs["n=4"], "success")
  server.withdraw(jobs["n=5"], "success")
  expect server.rows("CASE f n=1")[1] == "implied_by success {jobs[second].id} {second}"
}
