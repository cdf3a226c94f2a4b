// The terms in which state.stet's claims are written. None of this runs.
part of state

// Every case of the earlier state is still there, with its point and all of its evidence.
pub spec fn State.keeps_cases(self, earlier: State) -> Bool {
  every key: CaseKey {
    if earlier.cases.row(key) is some(stored) {
      @cases.row(key) is some(case) and case.continues(stored)
    }
  }
}

// Every case has just the evidence that it had in the earlier state, and every attempt just the
// answers. A new one has none.
pub spec fn State.knows_same_as(self, earlier: State) -> Bool {
  has_same_evidence = every key: CaseKey {
    evidence_in(@cases.row(key)) == evidence_in(earlier.cases.row(key))
  }

  has_same_evidence and every id: AttemptId {
    every verdict: Verdict {
      @has_report(id, :answered(verdict)) == earlier.has_report(id, :answered(verdict))
    }
  }
}

pub spec fn State.has_report(self, id: AttemptId, outcome: Outcome) -> Bool {
  @attempts.row(id) is some(attempt) and attempt.has_reported(outcome)
}

// This outcome is stored for this attempt, and no other has been added anywhere.
pub spec fn State.adds_report(self, earlier: State, id: AttemptId, outcome: Outcome) -> Bool {
  every other: AttemptId {
    every said: Outcome {
      @has_report(other, said)
        == (earlier.has_report(other, said) or (other == id and said == outcome))
    }
  }
}

spec fn evidence_in(row: Case?) -> (Evidence, Evidence) {
  case = row else return (Evidence {}, Evidence {})
  (case.success, case.failure)
}

// The cases that a result at `source` can concern have been told of it, and the rest are unchanged.
spec fn State.has_spread(self, earlier: State, source: CaseKey, known: Result) -> Bool {
  rule = earlier.families.row(source.0)?.rule else return false
  every key: CaseKey {
    if key == source or (rule is :monotone and key.0 == source.0) {
      identical(@cases.row(key), told(earlier.cases.row(key), rule, known))
    } else {
      identical(@cases.row(key), earlier.cases.row(key))
    }
  }
}

spec fn told(row: Case?, rule: Rule, known: Result) -> Case? { (try row).told(rule, known) }

spec fn has_followed(row: Case?, earlier: Case?, plan: Plan) -> Bool {
  stored = earlier else return row is none
  row is some(case) and case.has_followed(stored, plan)
}

// ## What's true of every saved state

// A new server starts out valid, and `State.rules` has every change prove that it stays so.
pub spec fn State.is_valid(self) -> Bool {
  @is_linked()
    and @is_sound()
    and @is_complete()
    and @follows_plans()
    and @remembers_setbacks()
    and @counts_workers()
}

pub proof fn new_state_is_valid() { claim State.new().is_valid() }

// Each attempt is at a stored case, and each case is in a stored family.
spec fn State.is_linked(self) -> Bool {
  (every id: AttemptId {
    if @attempts.row(id) is some(attempt) { @cases.row(attempt.case) is not none }
  })
    and every key: CaseKey {
      if @cases.row(key) is not none { @families.row(key.0) is not none }
    }
}

// The point at which this attempt reported this verdict, if it did so in this family.
spec fn State.answer_point(self, id: AttemptId, family: Name, verdict: Verdict) -> grid.Point? {
  attempt = try @attempts.row(id)
  if attempt.case.0 != family or not attempt.has_reported(:answered(verdict)) { return none }
  @cases.row(attempt.case)?.point
}

pub spec fn State.is_monotone(self, family: Name) -> Bool {
  @families.row(family)?.rule == :monotone
}

// Whether a verdict at one point carries over to another, by the family's declared rule.
spec fn State.carries(
  self,
  family: Name,
  verdict: Verdict,
  source: grid.Point,
  target: grid.Point,
) -> Bool {
  @is_monotone(family)
    and source != target
    and if verdict is :success { is_below(target, source) } else { is_below(source, target) }
}

// Whether the evidence names only stored results, at this point or at one that implies it.
spec fn State.bears_out(
  self,
  family: Name,
  point: grid.Point,
  verdict: Verdict,
  evidence: Evidence,
) -> Bool {
  (if evidence.computed is some(id) { @answer_point(id, family, verdict) == point })
    and if evidence.implied is some(other) {
      @answer_point(other, family, verdict) is some(source)
        and @carries(family, verdict, source, point)
    }
}

// No case holds a verdict that doesn't follow from a stored result.
spec fn State.is_sound(self) -> Bool {
  every key: CaseKey {
    if @cases.row(key) is some(case) {
      every verdict: Verdict {
        @bears_out(key.0, case.point, verdict, case.evidence(verdict))
      }
    }
  }
}

// Each stored result has reached its own case, and every case that the rule carries it to.
spec fn State.is_complete(self) -> Bool {
  every id: AttemptId {
    every key: CaseKey {
      every verdict: Verdict { @has_reached(id, verdict, key) }
    }
  }
}

spec fn State.has_reached(self, id: AttemptId, verdict: Verdict, key: CaseKey) -> Bool {
  source = @answer_point(id, key.0, verdict) else return true
  case = @cases.row(key) else return true
  evidence = case.evidence(verdict)
  is_here = @attempts.row(id)?.case == key or (@is_monotone(key.0) and source == case.point)
  (if is_here { evidence.computed is not none })
    and if @carries(key.0, verdict, source, case.point) { evidence.implied is not none }
}

// A case is marked as exhausted exactly when its family's current plan has no step left for it.
spec fn State.follows_plans(self) -> Bool {
  every key: CaseKey {
    if @cases.row(key) is some(case) and @families.row(key.0) is some(family) {
      case.agrees_with(family.plan)
    }
  }
}

// Each budget that was reported to have run out is known to its case.
spec fn State.remembers_setbacks(self) -> Bool {
  every id: AttemptId {
    if @attempts.row(id) is some(attempt) and @cases.row(attempt.case) is some(case) {
      every setback: Setback {
        if attempt.has_reported(:unfinished(setback)) {
          case.progress.remembers(attempt.step, setback)
        }
      }
    }
  }
}

// A case's count of workers is the number of attempts that hold a lease on it.
spec fn State.counts_workers(self) -> Bool {
  every key: CaseKey { (@cases.row(key)?.workers else 0) == @leases_on(key) }
}

spec fn State.leases_on(self, key: CaseKey) -> Int {
  @attempts.sum(attempt => lease_count(attempt, key))
}

spec fn lease_count(attempt: Attempt, key: CaseKey) -> Int {
  if attempt.case == key and attempt.is_running() { 1 } else { 0 }
}

// ## What follows from that

// Whether this attempt's stored result is in the case's family, and implies the verdict for it.
pub spec fn State.shows(self, id: AttemptId, verdict: Verdict, key: CaseKey) -> Bool {
  family = @families.row(key.0) else return false
  case = @cases.row(key) else return false
  point = @answer_point(id, key.0, verdict) else return false
  family.rule.implies(Result { attempt: id, point, verdict }, case.point)
}

// Whatever attempt a case names as its reason for a verdict, that attempt's result implies it.
pub proof fn witness_is_real(state: State, key: CaseKey, verdict: Verdict) {
  claim if state.is_valid() and state.witness(verdict, key) is some(id) {
    state.shows(id, verdict, key)
  }
}

pub spec fn State.witness(self, verdict: Verdict, key: CaseKey) -> AttemptId? {
  (try @cases.row(key)).evidence(verdict).witness()
}

// A case is skipped only when a stored result implies its outcome under the declared rule.
pub proof fn skip_is_justified(state: State, key: CaseKey) {
  require state.is_valid()

  claim if state.cases.row(key) is some(case) and case.status() is :skipped {
    state.is_monotone(key.0)
      and case.has_evidence(:success) != case.has_evidence(:failure)
      and every verdict: Verdict {
        if case.evidence(verdict).witness() is some(id) { state.shows(id, verdict, key) }
      }
  }
}

// Whether this attempt was at this case, and reported this verdict.
pub spec fn State.has_answered(self, id: AttemptId, verdict: Verdict, key: CaseKey) -> Bool {
  @attempts.row(id) is some(attempt)
    and attempt.case == key
    and attempt.has_reported(:answered(verdict))
}

pub spec fn State.is_flagged(self, key: CaseKey) -> Bool {
  @cases.row(key) is some(case) and case.is_contradicted()
}

// If one stored result implies the opposite of another, both of their cases are flagged.
pub proof fn contradiction_is_flagged(
  state: State,
  verdict: Verdict,
  id: AttemptId,
  key: CaseKey,
  rival: AttemptId,
  rival_key: CaseKey,
) {
  require state.is_valid()
  require state.has_answered(id, verdict, key)
  require state.has_answered(rival, verdict.opposite(), rival_key)
  require key == rival_key
    or (state.is_monotone(key.0) and state.shows(rival, verdict.opposite(), key))

  claim state.is_flagged(key) and state.is_flagged(rival_key)

  prove state.has_reached(id, verdict, key) and state.has_reached(id, verdict, rival_key)
  prove state.has_reached(rival, verdict.opposite(), key)
    and state.has_reached(rival, verdict.opposite(), rival_key)
}

// A case is flagged only if stored results imply both verdicts for it.
pub proof fn flag_is_justified(state: State, key: CaseKey, verdict: Verdict) {
  require state.is_valid(), state.is_flagged(key)

  claim state.cases.row(key) is some(case)
    and case.evidence(verdict).witness() is some(id)
    and state.shows(id, verdict, key)
}

pub spec fn State.is_unleased(self, key: CaseKey) -> Bool {
  every id: AttemptId {
    if @attempts.row(id) is some(attempt) { attempt.case != key or not attempt.is_running() }
  }
}

proof fn no_leases_means_unleased(state: State, key: CaseKey) {
  claim (state.leases_on(key) == 0) == state.is_unleased(key)

  rows = state.attempts.contents().entry_list()
  prove state.leases_on(key) == rows.sum(row => lease_count(row.value, key))
  if rows.first_where(row => lease_count(row.value, key) != 0) is some(holder) {
    prove state.attempts.contents().get(holder.key) is some(found)
      and identical(found, holder.value)
    prove identical(state.attempts.row(holder.key), some(holder.value))
  }
}

pub spec fn State.is_waiting(self, key: CaseKey) -> Bool {
  @cases.row(key) is some(case) and case.status() is :waiting
}

// An unsettled case that nobody holds is waiting, unless its plan is spent. Only then is it
// exhausted.
pub proof fn unfinished_case_comes_back(state: State, key: CaseKey) {
  require state.is_valid()

  claim if state.cases.row(key) is some(case) and not case.is_settled() {
    state.families.row(key.0) is some(family)
      and case.status()
        == if not state.is_unleased(key) {
          Status.running
        } else if case.progress.is_spent(family.plan) {
          Status.exhausted
        } else {
          Status.waiting
        }
  }

  no_leases_means_unleased(state, key)
}

// Whether the attempt gets more than any that ran out with the same strategy on the same case.
pub spec fn State.is_escalation(self, next: Attempt) -> Bool {
  every id: AttemptId {
    if @attempts.row(id) is some(earlier)
        and earlier.case == next.case
        and earlier.step.strategy == next.step.strategy {
      (if earlier.has_reported(:unfinished(:out_of_time)) {
        next.step.seconds > earlier.step.seconds
      })
        and if earlier.has_reported(:unfinished(:out_of_memory)) {
          next.step.megabytes > earlier.step.megabytes
        }
    }
  }
}

// A stored result at the case's point has this verdict, and none at another point implies that. So
// under the monotone rule it's a largest success, or a smallest failure.
pub spec fn State.is_extreme(self, verdict: Verdict, key: CaseKey) -> Bool {
  case = @cases.row(key) else return false
  has_result = any id: AttemptId { @answer_point(id, key.0, verdict) == case.point }
  has_result and every id: AttemptId {
    if @answer_point(id, key.0, verdict) is some(source) {
      not @carries(key.0, verdict, source, case.point)
    }
  }
}

// The case's evidence for this verdict is a result of its own, and nothing else.
pub spec fn State.stands_alone(self, verdict: Verdict, key: CaseKey) -> Bool {
  case = @cases.row(key) else return false
  case.evidence(verdict).computed is not none and case.evidence(verdict).implied is none
}

// So BOUNDARY needn't compare the results with each other.
pub proof fn evidence_shows_extremes(state: State, verdict: Verdict, key: CaseKey) {
  require state.is_valid(), state.is_monotone(key.0)

  claim state.is_extreme(verdict, key) == state.stands_alone(verdict, key)

  if state.cases.row(key) is some(case) {
    prove state.bears_out(key.0, case.point, verdict, case.evidence(verdict))
    prove every id: AttemptId { state.has_reached(id, verdict, key) }
    if case.evidence(verdict).computed is some(id) {
      prove state.answer_point(id, key.0, verdict) == case.point
    }
  }
}
