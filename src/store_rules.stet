// The rules that every change to the stored data has to follow.
part of state

pub State is saved_state.Stored {
  // This runs after every change, and nothing is saved if a rule is broken. Each `proved require`
  // has the prover show that no change can break that rule.
  fn rules(before: State, after: State, edit tx: saved_state.Tx) {
    reports_are_final =
      tx.keeps_rule("a report or a withdrawal is final", after.keeps_reports(before))
    proved require reports_are_final

    rules_are_fixed =
      tx.keeps_rule("a family's rule never changes", after.keeps_family_rules(before))
    proved require rules_are_fixed

    cases_are_kept =
      tx.keeps_rule("a case keeps its point and standing evidence", after.keeps_evidence(before))
    proved require cases_are_kept

    evidence_is_real = after.cases.all_changes(before.cases, (key, _, later) => {
      case = later else return true
      after.supports(key, case, :success) and after.supports(key, case, :failure)
    })

    tx.guard_rule("a case's verdict follows from a standing result", evidence_is_real)

    workers_match = after.attempts.totals_match(
      before.attempts,
      key: attempt => attempt.case,
      amount: attempt => if attempt.is_running() { 1 } else { 0 },
      totals: after.cases,
      totals_before: before.cases,
      total: case => case.workers,
    )
    tx.guard_rule("a case counts the attempts that hold a lease on it", workers_match)

    // Only the tests that break a rule on purpose skip these proofs. See package.stet.
    if not tx.skips_proof {
      proved require if before.is_valid() { after.is_valid() }
      proved require if before.is_valid() { evidence_is_real }
    }
  }
}

fn State.keeps_reports(self, before: State) -> Bool {
  @attempts.all_changes(before.attempts, (_, earlier, later) => {
    stored = earlier else return true
    later is some(attempt) and attempt.continues(stored)
  })
}

fn State.keeps_family_rules(self, before: State) -> Bool {
  @families.all_changes(
    before.families,
    (_, earlier, later) => earlier is none or later?.rule == earlier?.rule,
  )
}

fn State.keeps_evidence(self, before: State) -> Bool {
  @cases.all_changes(before.cases, (_, earlier, later) => {
    stored = earlier else return true
    later is some(case)
      and case.point == stored.point
      and @keeps_standing(:success, case.success, stored.success)
      and @keeps_standing(:failure, case.failure, stored.failure)
  })
}

// Whether the evidence has all that `earlier` had, apart from results that have been withdrawn.
fn State.keeps_standing(self, verdict: Verdict, evidence: Evidence, earlier: Evidence) -> Bool {
  @may_replace(verdict, earlier.computed, evidence.computed)
    and @may_replace(verdict, earlier.implied, evidence.implied)
}

fn State.may_replace(self, verdict: Verdict, earlier: AttemptId?, later: AttemptId?) -> Bool {
  id = earlier else return true
  later == id or @attempts.read(id, attempt => attempt.is_withdrawn(verdict)) == true
}

// Whether standing results bear out the case's evidence for a verdict.
fn State.supports(self, key: CaseKey, case: Case, verdict: Verdict) -> Bool {
  claim if @bears_out(key.0, case.point, verdict, case.evidence(verdict)) { result }

  evidence = case.evidence(verdict)
  if evidence.computed is some(id) {
    if @standing_result(id, key.0, verdict)?.point != case.point { return false }
  }

  id = evidence.implied else return true
  known = @standing_result(id, key.0, verdict) else return false
  rule = @families.read(key.0, family => family.rule) else return false
  rule.implies(known, case.point)
}
