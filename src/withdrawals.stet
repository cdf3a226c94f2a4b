// Strikes out a result, and has the standing ones take its place.
part of state

pub fn State.withdraw(edit self, id: AttemptId, withdrawal: Withdrawal) {
  claim if succeeds and (old self).is_valid() { @is_valid() }

  // Any verdict that was reported can be withdrawn, and that withdraws no other.
  claim if succeeds {
    (old self).has_report(id, :answered(withdrawal.verdict))
      and @adds_withdrawal(old self, id, withdrawal.verdict)
  }

  claim if fails and (old self).is_valid() {
    not (old self).has_report(id, :answered(withdrawal.verdict))
  }

  // It's no crash, uses no budget, and neither opens nor ends a recheck.
  claim @only_replaces(old self, id, withdrawal.verdict)

  // A repeat changes nothing.
  claim if (old self).is_withdrawn(id, withdrawal.verdict) { identical(self, old self) }

  var attempt = @attempt(id)
  if not attempt.has_reported(:answered(withdrawal.verdict)) { fail Rejection.unreported }
  if not attempt.withdraw(withdrawal) { return }
  @attempts.put(id, attempt)
  match @families.read(attempt.case.0, family => family.rule) else fail Rejection.missing {
    :monotone => @replace_evidence(attempt.case.0, id, withdrawal.verdict)
    :independent => @replace_own_result(attempt.case, id, withdrawal.verdict)
  }
}

// In an independent family, no other case can name the result.
fn State.replace_own_result(edit self, key: CaseKey, withdrawn: AttemptId, verdict: Verdict) {
  claim @only_replaces(old self, withdrawn, verdict)
  claim @cases.differs_only_at(old @cases, key)
  claim (old @cases).row(key) is some(stored)
    and @cases.row(key) is some(case)
    and case.evidence(verdict).implied == stored.evidence(verdict).implied
    and if stored.evidence(verdict).computed == withdrawn {
      (old self).is_own_answer(case.evidence(verdict).computed, key, verdict)
    }

  var case = @case(key)
  var evidence = case.evidence(verdict)
  if evidence.computed != withdrawn { return }
  standing = @attempts_at(key).filter(row => row.1.stands_by(verdict))
  evidence.computed = standing.min_by(row => @arrival(row.0, verdict))?.0
  case.set_evidence(verdict, evidence)
  @cases.put(key, case)
}

// `found` is an attempt at this case that stands by the verdict, if there's one.
spec fn State.is_own_answer(self, found: AttemptId?, key: CaseKey, verdict: Verdict) -> Bool {
  if found is some(id) { return @has_answered(id, verdict, key) }
  every id: AttemptId { not @has_answered(id, verdict, key) }
}

// A case names the first result that gave it a reason, so only those that name this one change.
fn State.replace_evidence(edit self, family: Name, withdrawn: AttemptId, verdict: Verdict) {
  claim fails == not (old @families).has(family)
  claim @only_replaces(old self, withdrawn, verdict)
  claim if succeeds {
    every key: CaseKey {
      if key.0 == family {
        (old self).is_replacement(@cases.row(key), key, withdrawn, verdict)
      } else {
        identical(@cases.row(key), (old @cases).row(key))
      }
    }
  }

  grid = @family(family).grid
  var search = Search(verdict, @standing_results(family, verdict))
  var keys = @cases_of(family).keys()
  if verdict is :failure { keys.reverse() }  // This only makes the search faster.
  for done, key in keys {
    invariant search.verdict == verdict
      and (old self).lists_standing(search.results, family, verdict)
    invariant @only_replaces(old self, withdrawn, verdict)
    invariant every other: CaseKey {
      if keys[..done].has(other) {
        (old self).is_replacement(@cases.row(other), other, withdrawn, verdict)
      } else {
        identical(@cases.row(other), (old @cases).row(other))
      }
    }

    var case = @case(key)
    var evidence = case.evidence(verdict)
    if not evidence.cites(withdrawn) { continue }
    if evidence.computed == withdrawn {
      evidence.computed = search.results.first_where(known => known.point == case.point)?.attempt
    }

    if evidence.implied == withdrawn {
      evidence.implied = search.first_reason(key.1, case.point, grid.neighbors(key.1))?.attempt
    }

    case.set_evidence(verdict, evidence)
    @cases.put(key, case)
  }
}

// Wherever the case named the withdrawn result, `row` names a standing one if any would do.
spec fn State.is_replacement(
  self,
  row: Case?,
  key: CaseKey,
  withdrawn: AttemptId,
  verdict: Verdict,
) -> Bool {
  stored = @cases.row(key) else return true
  case = row else return false
  (was, now) = (stored.evidence(verdict), case.evidence(verdict))
  (if was.computed == withdrawn { @is_own_result(now.computed, key.0, verdict, stored.point) })
    and if was.implied == withdrawn { @is_reason(now.implied, key.0, verdict, stored.point) }
}

spec fn State.is_own_result(
  self,
  found: AttemptId?,
  family: Name,
  verdict: Verdict,
  point: Point,
) -> Bool {
  if found is some(id) { return @answer_point(id, family, verdict) == point }
  every id: AttemptId { @answer_point(id, family, verdict) != point }
}

spec fn State.is_reason(
  self,
  found: AttemptId?,
  family: Name,
  verdict: Verdict,
  point: Point,
) -> Bool {
  if found is some(id) {
    return @answer_point(id, family, verdict) is some(source) and verdict.reaches(source, point)
  }

  every id: AttemptId {
    if @answer_point(id, family, verdict) is some(source) { not verdict.reaches(source, point) }
  }
}

spec fn State.lists_standing(self, results: [Result], family: Name, verdict: Verdict) -> Bool {
  (every known in results { @answer_point(known.attempt, family, verdict) == known.point })
    and every id: AttemptId {
      if @answer_point(id, family, verdict) is some(point) {
        results.any(known => known.attempt == id and known.point == point)
      }
    }
}

fn State.standing_results(self, family: Name, verdict: Verdict) -> List<Result> {
  claim @lists_standing(result, family, verdict)

  ids = @answers_in_order(family, verdict)
  var results = List<Result>()
  for done, id in ids {
    // Only standing results have been listed.
    invariant every known in results {
      @answer_point(known.attempt, family, verdict) == known.point
    }

    // No standing result has been left out so far.
    invariant every other: AttemptId {
      if ids[..done].has(other) and @answer_point(other, family, verdict) is some(point) {
        results.any(known => known.attempt == other and known.point == point)
      }
    }

    if @standing_result(id, family, verdict) is some(known) { results.push(known) }
  }

  results
}

// The attempts that reported this verdict, in the order that those reports arrived.
fn State.answers_in_order(self, family: Name, verdict: Verdict) -> List<AttemptId> {
  claim every id: AttemptId {
    if @answer_point(id, family, verdict) is not none { result.has(id) }
  }

  ids = @attempts.all_with_key(it => it.answers, (family, verdict.name)).keys()
  arrivals = Map.of(ids, id => (id, @arrival(id, verdict)))
  ids.sorted_by(id => arrivals[id])
}

fn State.arrival(self, id: AttemptId, verdict: Verdict) -> (Int, Moment) {
  @attempts.get(id)?.arrival(verdict) else panic("the attempt has reported this verdict")
}
