// These tests edit the state as the commands never do, to break each rule in `State.rules`.
import ./session { session_after, two_successes }

// Returns whether the rules allow an edit. Before it, attempt 1 has succeeded at n=2 in the family
// f, and attempt 2 has run out of time at n=2 in g.
fn is_allowed(make_edit: fn(edit State) fails Rejection) -> Bool {
  var server = session_after(["QUEUE f monotone a 1s 1MB n=2", "QUEUE g monotone a 1s 1MB n=2"])
  server.report(server.next(), "success")
  server.report(server.next(), "out_of_time")

  var after = copy server.state, tx = saved_state.fake_tx("", server.now)
  make_edit(edit after)
  saved_state.run_rules(server.state, after, edit tx)
  tx.broken_rule is none
}

// Whether a new case at `n` may hold a verdict, if it's told that the attempt reached it at
// `source`.
fn may_believe(
  family: Name,
  n: grid.Whole,
  attempt: Str,
  source: grid.Whole,
  verdict: Verdict,
) -> Bool {
  var case = Case([n])
  expect case.learn(:monotone, Result { attempt, point: [source], verdict })
  is_allowed(state => state.cases.insert((family, 1), case))
}

test "a verdict needs a stored result in the same family that implies it" {
  expect may_believe("f", 1, "1", 2, :success)
  expect not may_believe("f", 3, "1", 4, :success)
  expect not may_believe("f", 1, "1", 1, :success)
  expect not may_believe("f", 3, "1", 2, :failure)
  expect not may_believe("f", 1, "9", 2, :success)
  expect not may_believe("g", 1, "1", 2, :success)
}

test "running out of time isn't evidence of failure" {
  expect not may_believe("g", each(2, 3), "2", 2, :failure)
}

test "a report can't be erased" {
  expect not is_allowed(state => state.attempts.remove("1"))
  expect not is_allowed(state => {
    attempt = state.attempt("1")
    state.attempts.put("1", Attempt(attempt.case, attempt.worker, attempt.step, attempt.started))
  })
}

test "a report can't be moved to another budget" {
  seconds = each(1, 2)
  expect (seconds == 1) == is_allowed(state => {
    stored = state.attempt("2")
    step = escalation.Step { ..stored.step, seconds }
    var attempt = Attempt(stored.case, stored.worker, step, stored.started)
    expect attempt.add_report(stored.reports[0])
    state.attempts.put("2", attempt)
  })
}

test "a case can't be removed, moved or made to forget" {
  expect not is_allowed(state => state.cases.remove(("g", 0)))
  expect not is_allowed(state => state.cases.put(("g", 0), Case([3])))
  expect not is_allowed(state => state.cases.put(("f", 0), Case([2])))
}

test "a withdrawn result is no evidence, and a withdrawal can't be undone" {
  withdrawal = Withdrawal { verdict: :success, reason: "typo", received: Moment.epoch() }
  var case = Case([1])
  expect case.learn(:monotone, Result { attempt: "1", point: [2], verdict: :success })
  expect is_allowed(state => state.withdraw("1", withdrawal))
  expect not is_allowed(state => {
    state.withdraw("1", withdrawal)
    state.cases.insert(("f", 1), case)
  })

  var server = two_successes()
  standing = copy server.state
  server.state.withdraw("2", withdrawal)
  var after = copy server.state, tx = saved_state.fake_tx("", server.now)
  after.attempts.put("2", standing.attempt("2"))
  saved_state.run_rules(server.state, after, edit tx)
  expect tx.broken_rule is not none
}

test "a family's rule can't be changed" {
  expect not is_allowed(state => state.families.put("f", Family {
    ..state.family("f"),
    rule: :independent,
  }))
}

test "a case's count of workers has to follow its leases" {
  expect not is_allowed(state => state.update_case(("g", 0), case => case.add_worker()))
  is_counted = each(true, false)
  expect is_counted == is_allowed(state => {
    ended = state.attempt("2")
    state.attempts.insert("3", Attempt(ended.case, ended.worker, ended.step, ended.started))
    if is_counted { state.update_case(ended.case, case => case.add_worker()) }
  })
}
