// What's true of every saved state. None of this runs.
part of state

// A new server starts out valid, and `State.rules` has every change prove that it stays so.
pub spec fn State.is_valid(self) -> Bool {
  @is_linked()
    and @is_sound()
    and @is_complete()
    and @keeps_results_apart()
    and @follows_plans()
    and @remembers_setbacks()
    and @counts_workers()
    and @counts_crashes_once()
    and @withdraws_only_results()
}

pub proof fn new_state_is_valid() { claim State.new().is_valid() }

// Each attempt is at a stored case, and each case is in a stored family.
spec fn State.is_linked(self) -> Bool {
  (every id: AttemptId {
    if @attempts.row(id) is some(attempt) { @cases.row(attempt.case) is not none }
  })
    and every key: CaseKey {
      if @cases.row(key) is not none { @families.row(key.0) is not none }
    }
}

// Nothing is withdrawn before it's reported, so a new result is always standing.
spec fn State.withdraws_only_results(self) -> Bool {
  every id: AttemptId {
    every verdict: Verdict {
      if @is_withdrawn(id, verdict) { @has_report(id, :answered(verdict)) }
    }
  }
}

// The point at which this attempt reported this verdict, if it did so in this family and that's
// still standing.
spec fn State.answer_point(self, id: AttemptId, family: Name, verdict: Verdict) -> Point? {
  attempt = try @attempts.row(id)
  if attempt.case.0 != family or not attempt.stands_by(verdict) { return none }
  @cases.row(attempt.case)?.point
}

pub spec fn State.is_monotone(self, family: Name) -> Bool {
  @families.row(family)?.rule == :monotone
}

// Whether a verdict at one point carries over to another, by the family's declared rule.
spec fn State.reaches(self, family: Name, verdict: Verdict, source: Point, target: Point) -> Bool {
  @is_monotone(family)
    and source != target
    and if verdict is :success { is_below(target, source) } else { is_below(source, target) }
}

// Whether the evidence names only standing results, at this point or at one that implies it.
spec fn State.bears_out(
  self,
  family: Name,
  point: Point,
  verdict: Verdict,
  evidence: Evidence,
) -> Bool {
  (if evidence.computed is some(id) { @answer_point(id, family, verdict) == point })
    and if evidence.implied is some(other) {
      @answer_point(other, family, verdict) is some(source)
        and @reaches(family, verdict, source, point)
    }
}

// No case holds a verdict that doesn't follow from a standing result.
spec fn State.is_sound(self) -> Bool {
  every key: CaseKey {
    if @cases.row(key) is some(case) {
      every verdict: Verdict {
        @bears_out(key.0, case.point, verdict, case.evidence(verdict))
      }
    }
  }
}

// In an independent family, a case only names the results of its own attempts.
spec fn State.keeps_results_apart(self) -> Bool {
  every key: CaseKey {
    every verdict: Verdict {
      if not @is_monotone(key.0) and @cases.row(key)?.evidence(verdict).computed is some(id) {
        @attempts.row(id)?.case == key
      }
    }
  }
}

// Each standing result has reached its own case, and every case that the rule carries it to.
spec fn State.is_complete(self) -> Bool {
  every id: AttemptId {
    every key: CaseKey {
      every verdict: Verdict { @has_reached(id, verdict, key) }
    }
  }
}

spec fn State.has_reached(self, id: AttemptId, verdict: Verdict, key: CaseKey) -> Bool {
  source = @answer_point(id, key.0, verdict) else return true
  case = @cases.row(key) else return true
  evidence = case.evidence(verdict)
  is_here = @attempts.row(id)?.case == key or (@is_monotone(key.0) and source == case.point)
  (if is_here { evidence.computed is not none })
    and if @reaches(key.0, verdict, source, case.point) { evidence.implied is not none }
}

// A case is marked as exhausted exactly when its family's current plan has no step left for it, and
// asks for no more memory than it needs.
spec fn State.follows_plans(self) -> Bool {
  every key: CaseKey {
    if @cases.row(key) is some(case) and @families.row(key.0) is some(family) {
      case.agrees_with(family.plan)
    }
  }
}

// Each budget that was reported to have run out is known to its case.
spec fn State.remembers_setbacks(self) -> Bool {
  every id: AttemptId {
    if @attempts.row(id) is some(attempt) and @cases.row(attempt.case) is some(case) {
      every setback: Setback {
        if attempt.has_reported(:unfinished(setback)) {
          case.progress.remembers(attempt.step, setback)
        }
      }
    }
  }
}

// A lapse only counts on its attempt's own case and strategy, as lowered only if that attempt was,
// and while it has no lease and no report. So it's never counted beside a reported crash, or
// against a worker that has come back.
spec fn State.counts_crashes_once(self) -> Bool {
  reports_end_leases = every id: AttemptId {
    if @attempts.row(id) is some(attempt) and attempt.is_running() { attempt.reports.is_empty() }
  }

  reports_end_leases and every key: CaseKey {
    every strategy: Name {
      every is_lowered: Bool {
        every id: AttemptId {
          if @cases.row(key) is some(case) and case.progress.has_lapse(strategy, is_lowered, id) {
            @is_missing(id, key, strategy, is_lowered)
          }
        }
      }
    }
  }
}

spec fn State.is_missing(
  self,
  id: AttemptId,
  key: CaseKey,
  strategy: Name,
  is_lowered: Bool,
) -> Bool {
  @attempts.row(id) is some(attempt)
    and attempt.case == key
    and attempt.step.strategy == strategy
    and attempt.step.is_lowered == is_lowered
    and not attempt.is_running()
    and attempt.reports.is_empty()
}

// A case's count of workers is the number of attempts that hold a lease on it.
spec fn State.counts_workers(self) -> Bool {
  every key: CaseKey { (@cases.row(key)?.workers else 0) == @leases_on(key) }
}

spec fn State.leases_on(self, key: CaseKey) -> Int {
  @attempts.sum(attempt => lease_count(attempt, key))
}

spec fn lease_count(attempt: Attempt, key: CaseKey) -> Int {
  if attempt.case == key and attempt.is_running() { 1 } else { 0 }
}
