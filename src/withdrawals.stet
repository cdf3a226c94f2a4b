// Strikes out a result, and has the standing ones take its place.
part of state

pub fn State.withdraw(edit self, id: AttemptId, withdrawal: Withdrawal) {
  var attempt = @attempt(id)
  if not attempt.has_reported(:answered(withdrawal.verdict)) { fail Rejection.unreported }
  if not attempt.withdraw(withdrawal) { return }
  @attempts.put(id, attempt)
  @replace_evidence(attempt.case.0, id, withdrawal.verdict)
}

// A case names the first result that gave it a reason, so only those that name this one change.
fn State.replace_evidence(edit self, family: Name, withdrawn: AttemptId, verdict: Verdict) {
  grid = @family(family).grid
  var search = Search(verdict, @standing_results(family, verdict))
  var keys = @cases_of(family).keys()
  if verdict is :failure { keys.reverse() }  // This only makes the search faster.
  for key in keys {
    var case = @case(key)
    var evidence = case.evidence(verdict)
    if not evidence.cites(withdrawn) { continue }
    if evidence.computed == withdrawn {
      evidence.computed = search.results.first_where(known => known.point == case.point)?.attempt
    }

    if evidence.implied == withdrawn {
      evidence.implied = search.first_reason(key.1, case.point, grid.neighbors(key.1))?.attempt
    }

    case.set_evidence(verdict, evidence)
    @cases.put(key, case)
  }
}

// In the order that they arrived.
fn State.standing_results(self, family: Name, verdict: Verdict) -> List<Result> {
  ids = @attempts.all_with_key(it => it.answers, (family, verdict.name)).keys()
  results = ids.filter_map(id => @standing_result(id, family, verdict))
  results.map(known => (@arrival(known), known)).sorted_by(pair => pair.0).map(pair => pair.1)
}

fn State.arrival(self, known: Result) -> (Int, Moment) {
  @attempts.get(known.attempt)?.arrival(known.verdict) else panic("a result has a report")
}
