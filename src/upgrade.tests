// These tests edit the state into what an older server would have saved.
import ./session { session_after }

test "a lapse in old data doesn't count, and can't be taken back" {
  var server = session_after(["QUEUE f monotone a 9999..99999s 1MB n=1"])
  job = server.next()

  // This is all that was saved of a lapse, before they were counted.
  var attempt = server.state.attempt(job.id)
  attempt.end_lease()
  server.state.put_attempt(job.id, attempt)

  server.wait(6m)
  expect server.drain(_ => "crashed").size == 3
  server.report(job, "out_of_time")
  expect server.rows("CASES f") == ["case exhausted unknown 4 n=1"]
}

test "cases in old data go to the right workers, before and after they're assessed" {
  var server = session_after(["QUEUE f independent a 1..8s 512..8192MB n=1..4"])
  for point, job in server.take_all() {
    server.report(job, if point == "n=2" { "out_of_time" } else { "out_of_memory" })
  }

  // A strategy that hasn't been tried leaves Case.too_little as an older server did.
  current = server.state.cases_of("f").values()
  untried = Plan { ..server.state.family("f").plan, strategies: ["b"] }
  for position in 0..4 {
    server.state.update_case(("f", position), case => case.assess(untried))
  }

  expect server.state.unassessed_cases(none, 2) == [("f", 0), ("f", 2)]
  expect server.state.unassessed_cases(("f", 2), 2) == [("f", 3)]

  if each(false, true) {
    server.state.assess_cases(server.state.unassessed_cases(none, 4))
    expect server.state.cases_of("f").values() == current
  }

  expect server.task_for("NEXT w memory=512MB") == "f a 2 512 n=2"
  expect server.task_for("NEXT w memory=512MB") == "none"
  expect server.task_for("NEXT w memory=513MB") == "f a 1 513 n=3"
}
