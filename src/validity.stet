// The terms in which state.stet's claims are written. None of this runs.
part of state

// Every case of the earlier state is still there, with its point and all of its evidence.
pub spec fn State.keeps_cases(self, earlier: State) -> Bool {
  every key: CaseKey {
    if earlier.cases.row(key) is some(stored) {
      @cases.row(key) is some(case) and case.continues(stored)
    }
  }
}

// Every case has just the evidence that it had in the earlier state, and a new case has none.
pub spec fn State.knows_same_as(self, earlier: State) -> Bool {
  every key: CaseKey {
    evidence_in(@cases.row(key)) == evidence_in(earlier.cases.row(key))
  }
}

spec fn evidence_in(row: Case?) -> (Evidence, Evidence) {
  case = row else return (Evidence {}, Evidence {})
  (case.success, case.failure)
}

// The cases that a result at `source` can concern have been told of it, and the rest are unchanged.
spec fn State.has_spread(self, earlier: State, source: CaseKey, known: Result) -> Bool {
  rule = earlier.families.row(source.0)?.rule else return false
  every key: CaseKey {
    if key == source or (rule is :monotone and key.0 == source.0) {
      identical(@cases.row(key), told(earlier.cases.row(key), rule, known))
    } else {
      identical(@cases.row(key), earlier.cases.row(key))
    }
  }
}

spec fn told(row: Case?, rule: Rule, known: Result) -> Case? { (try row).told(rule, known) }

// ## What's true of every saved state

// A new server starts out valid, and `State.rules` has every change prove that it stays so.
pub spec fn State.is_valid(self) -> Bool { @is_linked() and @is_sound() }

pub proof fn new_state_is_valid() { claim State.new().is_valid() }

// Each attempt is at a stored case, and each case is in a stored family.
spec fn State.is_linked(self) -> Bool {
  (every id: AttemptId {
    if @attempts.row(id) is some(attempt) { @cases.row(attempt.case) is not none }
  })
    and every key: CaseKey {
      if @cases.row(key) is not none { @families.row(key.0) is not none }
    }
}

// The point at which this attempt reported this verdict, if it did so in this family.
spec fn State.answer_point(self, id: AttemptId, family: Name, verdict: Verdict) -> grid.Point? {
  attempt = try @attempts.row(id)
  if attempt.case.0 != family or not attempt.has_reported(:answered(verdict)) { return none }
  @cases.row(attempt.case)?.point
}

// Whether a verdict at one point carries over to another, by the family's declared rule.
spec fn State.carries(
  self,
  family: Name,
  verdict: Verdict,
  source: grid.Point,
  target: grid.Point,
) -> Bool {
  @families.row(family)?.rule == :monotone
    and source != target
    and if verdict is :success { is_below(target, source) } else { is_below(source, target) }
}

// Whether the evidence names only stored results, at this point or at one that implies it.
spec fn State.bears_out(
  self,
  family: Name,
  point: grid.Point,
  verdict: Verdict,
  evidence: Evidence,
) -> Bool {
  (if evidence.computed is some(id) { @answer_point(id, family, verdict) == point })
    and if evidence.implied is some(other) {
      @answer_point(other, family, verdict) is some(source)
        and @carries(family, verdict, source, point)
    }
}

// No case holds a verdict that doesn't follow from a stored result.
spec fn State.is_sound(self) -> Bool {
  every key: CaseKey {
    if @cases.row(key) is some(case) {
      every verdict: Verdict {
        @bears_out(key.0, case.point, verdict, case.evidence(verdict))
      }
    }
  }
}

// Whether this attempt's stored result is in the case's family, and implies the verdict for it.
pub spec fn State.shows(self, id: AttemptId, verdict: Verdict, key: CaseKey) -> Bool {
  family = @families.row(key.0) else return false
  case = @cases.row(key) else return false
  point = @answer_point(id, key.0, verdict) else return false
  family.rule.implies(Result { attempt: id, point, verdict }, case.point)
}

// A case is skipped only when a stored result implies its outcome under the declared rule.
pub proof fn skip_is_justified(state: State, key: CaseKey) {
  require state.is_valid()

  claim if state.cases.row(key) is some(case) and case.status() is :skipped {
    state.families.row(key.0)?.rule == :monotone
      and case.has_evidence(:success) != case.has_evidence(:failure)
      and every verdict: Verdict {
        if case.evidence(verdict).witness() is some(id) { state.shows(id, verdict, key) }
      }
  }
}
