// The terms in which claims compare a state with an earlier one. None of this runs.
part of state

// Every case of the earlier state is still there, with its point and all of its evidence.
pub spec fn State.keeps_cases(self, earlier: State) -> Bool {
  every key: CaseKey {
    if earlier.cases.row(key) is some(stored) {
      @cases.row(key) is some(case) and case.continues(stored)
    }
  }
}

// Every case has just the evidence that it had in the earlier state, and every attempt just the
// answers and withdrawals. A new one has none.
pub spec fn State.knows_same_as(self, earlier: State) -> Bool {
  has_same_evidence = every key: CaseKey {
    evidence_in(@cases.row(key)) == evidence_in(earlier.cases.row(key))
  }

  has_same_evidence and @has_same_withdrawals(earlier) and every id: AttemptId {
    every verdict: Verdict {
      @has_report(id, :answered(verdict)) == earlier.has_report(id, :answered(verdict))
    }
  }
}

spec fn evidence_in(row: Case?) -> (Evidence, Evidence) {
  case = row else return (Evidence {}, Evidence {})
  (case.success, case.failure)
}

pub spec fn State.has_report(self, id: AttemptId, outcome: Outcome) -> Bool {
  @attempts.row(id) is some(attempt) and attempt.has_reported(outcome)
}

// This outcome is stored for this attempt, and no other has been added anywhere.
pub spec fn State.adds_report(self, earlier: State, id: AttemptId, outcome: Outcome) -> Bool {
  every other: AttemptId {
    every said: Outcome {
      @has_report(other, said)
        == (earlier.has_report(other, said) or (other == id and said == outcome))
    }
  }
}

pub spec fn State.is_withdrawn(self, id: AttemptId, verdict: Verdict) -> Bool {
  @attempts.row(id) is some(attempt) and attempt.is_withdrawn(verdict)
}

pub spec fn State.has_same_withdrawals(self, earlier: State) -> Bool {
  every id: AttemptId {
    every verdict: Verdict {
      @is_withdrawn(id, verdict) == earlier.is_withdrawn(id, verdict)
    }
  }
}

// This result is withdrawn, and every other is as it was.
pub spec fn State.adds_withdrawal(self, earlier: State, id: AttemptId, verdict: Verdict) -> Bool {
  every other: AttemptId {
    every said: Verdict {
      @is_withdrawn(other, said)
        == (earlier.is_withdrawn(other, said) or (other == id and said == verdict))
    }
  }
}

// Each case is as it was, apart from any evidence that named this result. So it has the same point,
// tries, budgets, crashes, workers and recheck.
pub spec fn State.only_replaces(self, earlier: State, id: AttemptId, verdict: Verdict) -> Bool {
  every key: CaseKey {
    has_replaced(@cases.row(key), earlier.cases.row(key), id, verdict)
  }
}

spec fn has_replaced(row: Case?, earlier: Case?, id: AttemptId, verdict: Verdict) -> Bool {
  stored = earlier else return row is none
  row is some(case) and case.only_replaces(stored, id, verdict)
}

spec fn State.has_recheck(self, key: CaseKey) -> Bool { @cases.row(key)?.has_recheck == true }

spec fn with_recheck(row: Case?, is_open: Bool) -> Case? { (try row).with_recheck(is_open) }

// The cases that a result at `source` can concern have been told of it, and the rest are unchanged.
spec fn State.has_spread(self, earlier: State, source: CaseKey, known: Result) -> Bool {
  rule = earlier.families.row(source.0)?.rule else return false
  every key: CaseKey {
    if key == source or (rule is :monotone and key.0 == source.0) {
      identical(@cases.row(key), told(earlier.cases.row(key), rule, known))
    } else {
      identical(@cases.row(key), earlier.cases.row(key))
    }
  }
}

spec fn told(row: Case?, rule: Rule, known: Result) -> Case? { (try row).told(rule, known) }

spec fn has_followed(row: Case?, earlier: Case?, plan: Plan) -> Bool {
  stored = earlier else return row is none
  row is some(case) and case.has_followed(stored, plan)
}

spec fn State.progress_at(self, key: CaseKey) -> Progress {
  @cases.row(key)?.progress else Progress.new()
}

// Among the cases, only this one's progress has changed, and it still agrees with its plan.
spec fn State.changes_only_progress(self, earlier: State, key: CaseKey) -> Bool {
  @cases.differs_only_at(earlier.cases, key)
    and @cases.row(key) is some(case)
    and earlier.cases.row(key) is some(stored)
    and @families.row(key.0) is some(family)
    and case.differs_only_in_progress(stored)
    and case.agrees_with(family.plan)
}

// Whether this attempt's silence counts as a crash.
spec fn State.counts_lapse(self, id: AttemptId) -> Bool {
  @attempts.row(id) is some(attempt)
    and @progress_at(attempt.case).has_lapse(attempt.step.strategy, attempt.step.is_lowered, id)
}

// Every case has the tries, spent budgets and reported crashes that it had in the earlier state.
spec fn State.has_same_setbacks(self, earlier: State) -> Bool {
  every key: CaseKey {
    @progress_at(key).differs_only_in_lapses(earlier.progress_at(key))
  }
}

spec fn State.holds_lease(self, id: AttemptId) -> Bool {
  @attempts.row(id) is some(attempt) and attempt.is_running()
}
