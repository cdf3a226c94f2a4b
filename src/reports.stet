// Stores a report, and works out what follows from it.
part of state

// See Report.rank.
pub fn State.next_rank(self, id: AttemptId, outcome: Outcome) -> Int {
  @attempts.count_by(it => it.answers, (@attempt(id).case.0, outcome.name()))
}

pub fn State.report(edit self, id: AttemptId, report: Report) {
  claim if succeeds and (old self).is_valid() { @is_valid() }
  claim @keeps_cases(old self)

  claim @has_same_withdrawals(old self)

  // A new answer ends the recheck of its own case. No other report ends one, and none opens one.
  claim if succeeds and (old @attempts).row(id) is some(attempt) {
    is_new_answer = report.outcome is :answered(_) and not attempt.has_reported(report.outcome)
    every key: CaseKey {
      @has_recheck(key)
        == ((old self).has_recheck(key) and not (is_new_answer and key == attempt.case))
    }
  }

  // An attempt that ends with no answer adds nothing to what's known about any case.
  claim if report.outcome is :unfinished(_) { @knows_same_as(old self) }

  // A new setback is recorded on its own case, and changes no other.
  claim if succeeds
      and report.outcome is :unfinished(setback)
      and (old @attempts).row(id) is some(attempt)
      and not attempt.has_reported(report.outcome)
      and (old @cases).row(attempt.case) is some(earlier) {
    @cases.row(attempt.case) is some(case)
      and case.progress.adds(earlier.progress, attempt.step, setback)
      and @cases.differs_only_at(old @cases, attempt.case)
  }

  // A new report takes back its own attempt's lapse, and no other's.
  claim if succeeds and not (old self).has_report(id, report.outcome) {
    every other: AttemptId {
      @counts_lapse(other) == (other != id and (old self).counts_lapse(other))
    }
  }

  // A repeat changes nothing, so a crash is only counted once.
  claim if (old @attempts).row(id) is some(attempt) and attempt.has_reported(report.outcome) {
    identical(self, old self)
  }

  // Under the monotone rule, a new answer reaches every case that it implies, including any that
  // already has the opposite result.
  claim if succeeds
      and report.outcome is :answered(verdict)
      and (old @attempts).row(id) is some(attempt)
      and not attempt.has_reported(report.outcome)
      and (old @families).row(attempt.case.0)?.rule == :monotone
      and (old @cases).row(attempt.case) is some(source) {
    every position: Int {
      has_heard(@cases.row((attempt.case.0, position)), :monotone, Result {
        attempt: id,
        point: source.point,
        verdict,
      })
    }
  }

  // A report on a known attempt is stored, even if it's late or contradicts another.
  claim if succeeds { @adds_report(old self, id, report.outcome) }

  claim if fails {
    not (old @attempts.row(id) is some(stored) and (old @families).has(stored.case.0))
  }

  var attempt = @attempt(id)
  if not attempt.add_report(report) { return }
  @put_attempt(id, attempt)
  @set_lapsed(id, attempt, false)

  // The attempt now has a report, so this only holds again once its lapse has been taken back.
  prove if (old self).is_valid() { @counts_crashes_once() }

  match report.outcome {
    :answered(verdict) => {
      @spread(attempt.case, Result { attempt: id, point: @case(attempt.case).point, verdict })

      // The state isn't valid while a result is stored but hasn't reached its cases. Now it has.
      prove if (old self).is_valid() { @is_valid() } by {
        prove @is_sound()
        prove @is_complete()
      }

      _ = @set_recheck(attempt.case, false)
    }
    :unfinished(setback) => @record_setback(attempt, setback)
  }
}

fn State.record_setback(edit self, attempt: Attempt, setback: Setback) {
  claim @changes_only_progress(old self, attempt.case)
  claim @progress_at(attempt.case).adds((old self).progress_at(attempt.case), attempt.step, setback)
  claim @progress_at(attempt.case).has_same_lapses((old self).progress_at(attempt.case))
  claim if (old self).counts_crashes_once() { @counts_crashes_once() }
  claim every id: AttemptId { @counts_lapse(id) == (old self).counts_lapse(id) }

  plan = @plan_of(attempt.case.0)
  @update_case(attempt.case, case => case.record_setback(plan, attempt.step, setback))
}

// The case holds the verdict, if the result implies it.
spec fn has_heard(case: Case?, rule: Rule, known: Result) -> Bool {
  told = case else return true
  told.has_evidence(known.verdict) or not rule.implies(known, told.point)
}

// Tells every case that the result at `source` says something about.
fn State.spread(edit self, source: CaseKey, known: Result) {
  claim fails == not (old @families).has(source.0)
  claim if succeeds { @has_spread(old self, source, known) }
  claim @keeps_cases(old self)
  claim every id: AttemptId { @counts_lapse(id) == (old self).counts_lapse(id) }

  // No case that the result settles or contradicts is missed.
  claim if succeeds and @families.row(source.0)?.rule == :monotone {
    every position: Int {
      has_heard(@cases.row((source.0, position)), :monotone, known)
    }
  }

  claim if succeeds { has_heard(@cases.row(source), :independent, known) }

  rule = @family(source.0).rule
  keys: List<CaseKey> = match rule {
    :monotone => @cases.all().under(source.0).keys()
    :independent => [source]
  }

  for done, key in keys {
    invariant every other: CaseKey {
      identical(
        @cases.row(other),
        if keys[..done].has(other) {
          told((old @cases).row(other), rule, known)
        } else {
          (old @cases).row(other)
        },
      )
    }

    var case = @case(key)
    if case.learn(rule, known) { @cases.put(key, case) }
  }
}
