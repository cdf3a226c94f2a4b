// These tests edit the state as the commands never do, mostly to break each rule in `State.rules`.
import ./session { session_after, two_successes }

// Returns whether the rules allow an edit. Before it, attempt 1 has succeeded at n=2 in the family
// f, and attempt 2 has run out of time at n=2 in g.
fn is_allowed(make_edit: fn(edit State) fails Rejection) -> Bool {
  var server = session_after(["QUEUE f monotone a 1s 1MB n=2", "QUEUE g monotone a 1s 1MB n=2"])
  server.report(server.next(), "success")
  server.report(server.next(), "out_of_time")

  var after = copy server.state, tx = saved_state.fake_tx("", server.now)
  make_edit(edit after)
  saved_state.run_rules(server.state, after, edit tx)
  tx.broken_rule is none
}

// Whether a new case at `n` may hold a verdict, if it's told that the attempt reached it at
// `source`.
fn may_believe(
  family: Name,
  n: grid.Whole,
  attempt: Str,
  source: grid.Whole,
  verdict: Verdict,
) -> Bool {
  var case = Case([n])
  expect case.learn(:monotone, Result { attempt, point: [source], verdict })
  is_allowed(state => state.cases.insert((family, 1), case))
}

test "a verdict needs a stored result in the same family that implies it" {
  expect may_believe("f", 1, "1", 2, :success)
  expect not may_believe("f", 3, "1", 4, :success)
  expect not may_believe("f", 1, "1", 1, :success)
  expect not may_believe("f", 3, "1", 2, :failure)
  expect not may_believe("f", 1, "9", 2, :success)
  expect not may_believe("g", 1, "1", 2, :success)
}

test "running out of time isn't evidence of failure" {
  expect not may_believe("g", each(2, 3), "2", 2, :failure)
}

test "a report can't be erased" {
  expect not is_allowed(state => state.attempts.remove("1"))
  expect not is_allowed(state => {
    attempt = state.attempt("1")
    state.attempts.put("1", Attempt(attempt.case, attempt.worker, attempt.step, attempt.started))
  })
}

test "a report can't be moved to another budget" {
  seconds = each(1, 2)
  expect (seconds == 1) == is_allowed(state => {
    stored = state.attempt("2")
    step = escalation.Step { ..stored.step, seconds }
    var attempt = Attempt(stored.case, stored.worker, step, stored.started)
    expect attempt.add_report(stored.reports[0])
    state.attempts.put("2", attempt)
  })
}

test "a case can't be removed, moved or made to forget" {
  expect not is_allowed(state => state.cases.remove(("g", 0)))
  expect not is_allowed(state => state.cases.put(("g", 0), Case([3])))
  expect not is_allowed(state => state.cases.put(("f", 0), Case([2])))
}

test "a withdrawn result is no evidence, and a withdrawal can't be undone" {
  withdrawal = Withdrawal { verdict: :success, reason: "typo", received: Moment.epoch() }
  var case = Case([1])
  expect case.learn(:monotone, Result { attempt: "1", point: [2], verdict: :success })
  expect is_allowed(state => state.withdraw("1", withdrawal))
  expect not is_allowed(state => {
    state.withdraw("1", withdrawal)
    state.cases.insert(("f", 1), case)
  })

  var server = two_successes()
  standing = copy server.state
  server.state.withdraw("2", withdrawal)
  var after = copy server.state, tx = saved_state.fake_tx("", server.now)
  after.attempts.put("2", standing.attempt("2"))
  saved_state.run_rules(server.state, after, edit tx)
  expect tx.broken_rule is not none
}

test "a family's rule can't be changed" {
  expect not is_allowed(state => state.families.put("f", Family {
    ..state.family("f"),
    rule: :independent,
  }))
}

test "a case's count of workers has to follow its leases" {
  expect not is_allowed(state => state.update_case(("g", 0), case => case.add_worker()))
  is_counted = each(true, false)
  expect is_counted == is_allowed(state => {
    ended = state.attempt("2")
    state.attempts.insert("3", Attempt(ended.case, ended.worker, ended.step, ended.started))
    if is_counted { state.update_case(ended.case, case => case.add_worker()) }
  })
}

test "a lapse in old data doesn't count, and can't be taken back" {
  var server = session_after(["QUEUE f monotone a 9999..99999s 1MB n=1"])
  job = server.next()

  // This is all that was saved of a lapse, before they were counted.
  var attempt = server.state.attempt(job.id)
  attempt.end_lease()
  server.state.put_attempt(job.id, attempt)

  server.wait(6m)
  expect server.drain(_ => "crashed").size == 3
  server.report(job, "out_of_time")
  expect server.rows("CASES f") == ["case exhausted unknown 4 n=1"]
}

test "cases in old data go to the right workers, before and after they're assessed" {
  var server = session_after(["QUEUE f independent a 1..8s 512..8192MB n=1..4"])
  for point, job in server.take_all() {
    server.report(job, if point == "n=2" { "out_of_time" } else { "out_of_memory" })
  }

  // A strategy that hasn't been tried leaves Case.too_little as an older server did.
  current = server.state.cases_of("f").values()
  untried = Plan { ..server.state.family("f").plan, strategies: ["b"] }
  for position in 0..4 {
    server.state.update_case(("f", position), case => case.assess(untried))
  }

  expect server.state.unassessed_cases(none, 2) == [("f", 0), ("f", 2)]
  expect server.state.unassessed_cases(("f", 2), 2) == [("f", 3)]

  if each(false, true) {
    server.state.assess_cases(server.state.unassessed_cases(none, 4))
    expect server.state.cases_of("f").values() == current
  }

  expect server.task_for("NEXT w memory=512MB") == "f a 2 512 n=2"
  expect server.task_for("NEXT w memory=512MB") == "none"
  expect server.task_for("NEXT w memory=513MB") == "f a 1 513 n=3"
}
