// The promises in SPEC.md and NOTES.md that follow from a state's being valid. None of this runs.
part of state

// ## Skipping

// Whether this attempt's standing result is in the case's family, and implies the verdict for it.
pub spec fn State.shows(self, id: AttemptId, verdict: Verdict, key: CaseKey) -> Bool {
  family = @families.row(key.0) else return false
  case = @cases.row(key) else return false
  point = @answer_point(id, key.0, verdict) else return false
  family.rule.implies(Result { attempt: id, point, verdict }, case.point)
}

pub spec fn State.witness(self, verdict: Verdict, key: CaseKey) -> AttemptId? {
  (try @cases.row(key)).evidence(verdict).witness()
}

// Whatever attempt a case names as its reason for a verdict, that attempt's result implies it.
pub proof fn witness_is_real(state: State, key: CaseKey, verdict: Verdict) {
  claim if state.is_valid() and state.witness(verdict, key) is some(id) {
    state.shows(id, verdict, key)
  }
}

// A case is skipped only when a standing result implies its outcome under the declared rule.
pub proof fn skip_is_justified(state: State, key: CaseKey) {
  require state.is_valid()

  claim if state.cases.row(key) is some(case) and case.status() is :skipped {
    state.is_monotone(key.0)
      and case.has_evidence(:success) != case.has_evidence(:failure)
      and every verdict: Verdict {
        if case.evidence(verdict).witness() is some(id) { state.shows(id, verdict, key) }
      }
  }
}

// ## Contradictions

// Whether this attempt was at this case, and stands by this verdict.
pub spec fn State.has_answered(self, id: AttemptId, verdict: Verdict, key: CaseKey) -> Bool {
  @attempts.row(id) is some(attempt) and attempt.case == key and attempt.stands_by(verdict)
}

pub spec fn State.is_flagged(self, key: CaseKey) -> Bool {
  @cases.row(key) is some(case) and case.is_contradicted()
}

// If one standing result implies the opposite of another, both of their cases are flagged.
pub proof fn contradiction_is_flagged(
  state: State,
  verdict: Verdict,
  id: AttemptId,
  key: CaseKey,
  rival: AttemptId,
  rival_key: CaseKey,
) {
  require state.is_valid()
  require state.has_answered(id, verdict, key)
  require state.has_answered(rival, verdict.opposite(), rival_key)
  require key == rival_key
    or (state.is_monotone(key.0) and state.shows(rival, verdict.opposite(), key))

  claim state.is_flagged(key) and state.is_flagged(rival_key)

  prove state.has_reached(id, verdict, key) and state.has_reached(id, verdict, rival_key)
  prove state.has_reached(rival, verdict.opposite(), key)
    and state.has_reached(rival, verdict.opposite(), rival_key)
}

// A case is flagged only if standing results imply both verdicts for it.
pub proof fn flag_is_justified(state: State, key: CaseKey, verdict: Verdict) {
  require state.is_valid(), state.is_flagged(key)

  claim state.cases.row(key) is some(case)
    and case.evidence(verdict).witness() is some(id)
    and state.shows(id, verdict, key)
}

// ## Withdrawals

// No case names a withdrawn result, so it settles, skips and contradicts nothing.
pub proof fn withdrawn_result_is_ignored(
  state: State,
  id: AttemptId,
  verdict: Verdict,
  key: CaseKey,
) {
  require state.is_valid(), state.is_withdrawn(id, verdict)

  claim if state.cases.row(key) is some(case) { not case.evidence(verdict).cites(id) }
}

// A result that was reported and not withdrawn counts at its own case, and wherever the rule takes
// it.
pub proof fn standing_result_counts(state: State, id: AttemptId, verdict: Verdict, key: CaseKey) {
  require state.is_valid()
  require state.has_report(id, :answered(verdict)), not state.is_withdrawn(id, verdict)

  claim if state.cases.row(key) is some(case) and state.attempts.row(id)?.case == key {
    case.status() is :computed and case.has_evidence(verdict)
  }

  claim if state.cases.row(key) is some(case)
      and state.is_monotone(key.0)
      and state.shows(id, verdict, key) {
    case.has_evidence(verdict)
  }
}

// ## Unfinished cases

pub spec fn State.is_unleased(self, key: CaseKey) -> Bool {
  every id: AttemptId {
    if @attempts.row(id) is some(attempt) { attempt.case != key or not attempt.is_running() }
  }
}

proof fn no_leases_means_unleased(state: State, key: CaseKey) {
  claim (state.leases_on(key) == 0) == state.is_unleased(key)

  rows = state.attempts.contents().entry_list()
  prove state.leases_on(key) == rows.sum(row => lease_count(row.value, key))
  if rows.first_where(row => lease_count(row.value, key) != 0) is some(holder) {
    prove state.attempts.contents().get(holder.key) is some(found)
      and identical(found, holder.value)
    prove identical(state.attempts.row(holder.key), some(holder.value))
  }
}

// The case is waiting, or its recheck is. So this may be true of one that's settled.
pub spec fn State.is_queued(self, key: CaseKey) -> Bool {
  @cases.row(key) is some(case) and case.is_queued()
}

// An unsettled case that nobody holds is waiting, unless its plan is spent. Only then is it
// exhausted.
pub proof fn unfinished_case_comes_back(state: State, key: CaseKey) {
  require state.is_valid()

  claim if state.cases.row(key) is some(case) and not case.is_settled() {
    state.families.row(key.0) is some(family)
      and case.status()
        == if not state.is_unleased(key) {
          Status.running
        } else if case.progress.is_spent(family.plan) {
          Status.exhausted
        } else {
          Status.waiting
        }
  }

  no_leases_means_unleased(state, key)
}

// A recheck comes back in the same way, even if its case is settled.
pub proof fn recheck_comes_back(state: State, key: CaseKey) {
  require state.is_valid()

  claim if state.cases.row(key) is some(case) and case.has_recheck {
    state.families.row(key.0) is some(family)
      and state.is_queued(key)
        == (state.is_unleased(key) and not case.progress.is_spent(family.plan))
  }

  no_leases_means_unleased(state, key)
}

// Whether the attempt gets more than any that ran out with the same strategy on the same case.
pub spec fn State.is_escalation(self, next: Attempt) -> Bool {
  every id: AttemptId {
    if @attempts.row(id) is some(earlier)
        and earlier.case == next.case
        and earlier.step.strategy == next.step.strategy {
      (if earlier.has_reported(:unfinished(:out_of_time)) {
        next.step.seconds > earlier.step.seconds
      })
        and if earlier.has_reported(:unfinished(:out_of_memory)) {
          next.step.megabytes > earlier.step.megabytes
        }
    }
  }
}

pub spec fn State.gives_at_most(self, id: AttemptId, megabytes: Int) -> Bool {
  @attempts.row(id) is some(attempt) and attempt.step.megabytes <= megabytes
}

// ## The boundary

// A standing result at the case's point has this verdict, and none at another point implies that.
// So under the monotone rule it's a largest success, or a smallest failure.
pub spec fn State.is_extreme(self, verdict: Verdict, key: CaseKey) -> Bool {
  case = @cases.row(key) else return false
  has_result = any id: AttemptId { @answer_point(id, key.0, verdict) == case.point }
  has_result and every id: AttemptId {
    if @answer_point(id, key.0, verdict) is some(source) {
      not @reaches(key.0, verdict, source, case.point)
    }
  }
}

// The case's evidence for this verdict is a result of its own, and nothing else.
pub spec fn State.stands_alone(self, verdict: Verdict, key: CaseKey) -> Bool {
  case = @cases.row(key) else return false
  case.evidence(verdict).computed is not none and case.evidence(verdict).implied is none
}

// So BOUNDARY needn't compare the results with each other.
pub proof fn evidence_shows_extremes(state: State, verdict: Verdict, key: CaseKey) {
  require state.is_valid(), state.is_monotone(key.0)

  claim state.is_extreme(verdict, key) == state.stands_alone(verdict, key)
}
