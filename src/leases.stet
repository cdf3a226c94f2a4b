// Gives a worker a lease on a case, renews it, and ends it once it has lapsed. silence.stet decides
// which workers have gone silent.
part of state

const max_lapses_per_change = 5_000

// Gives a worker the next case, from one family or from any. Returns none if no case is waiting
// that it has the memory for.
pub fn State.start_attempt(
  edit self,
  id: AttemptId,
  worker: Name,
  family: Name?,
  memory: Amount?,
  now: Moment,
) -> Attempt? {
  claim if succeeds and (old self).is_valid() { @is_valid() }
  claim @knows_same_as(old self)
  claim @keeps_cases(old self)

  // The case was waiting, and gets the next step of its family's current plan.
  claim if succeeds and result is some(attempt) {
    (family is none or family == attempt.case.0)
      and identical(@attempts.row(id), some(attempt))
      and attempt.is_running()
      and (old @cases).row(attempt.case) is some(case)
      and case.is_queued()
      and (old @families).row(attempt.case.0) is some(stored)
      and case.progress.next_step(stored.plan, (old self).held_back(attempt.case), memory)
        == attempt.step
  }

  // The worker gets no more memory than it has, and no less than the family's first amount.
  claim if succeeds and result is some(attempt) {
    (if memory is some(amount) { attempt.step.megabytes <= amount })
      and (old @families).row(attempt.case.0) is some(stored)
      and attempt.step.megabytes >= stored.plan.megabytes.first
  }

  // Turning a worker away changes nothing.
  claim if succeeds and result is none { identical(self, old self) }

  // A settled case is only handed out for a recheck.
  claim if succeeds and result is some(attempt) and (old @cases).row(attempt.case) is some(case) {
    case.has_recheck or case.status() is :waiting
  }

  // Rechecks go first.
  claim if succeeds and result is some(attempt) and not (old self).has_recheck(attempt.case) {
    every key: CaseKey {
      if (family is none or family == key.0) and (old self).has_recheck(key) {
        not (old self).is_queued_for(key, memory)
      }
    }
  }

  // Nobody else holds the case, and no budget that has already run out on it is tried again.
  claim if succeeds and result is some(attempt) and (old self).is_valid() {
    (old self).is_unleased(attempt.case) and (old self).is_escalation(attempt)
  }

  // A worker is only turned away if it names an unknown family, or no case is waiting for it.
  claim if fails and (old self).is_valid() {
    family is some(name) and not (old @families).has(name)
  }

  claim if succeeds and result is none and (old self).is_valid() {
    every key: CaseKey {
      if family is none or family == key.0 { not (old self).is_queued_for(key, memory) }
    }
  }

  key = try @next_case(family, memory)
  proof no_leases_means_unleased(self, key)
  var case = @case(key)

  // allow(slow-guard): checking that the case is waiting only loops over the two verdicts.
  attempt = Attempt(key, worker, case.start(@family(key.0).plan, @held_back(key), memory), now)
  @cases.put(key, case)
  @attempts.insert(id, attempt)

  // Counting a try spends no strategy. This is the slowest part of `is_valid` to prove.
  prove if (old self).is_valid() { @follows_plans() }
  attempt
}

pub fn State.renew_lease(edit self, id: AttemptId, now: Moment) -> Advice {
  claim if succeeds and (old self).is_valid() { @is_valid() }
  claim @knows_same_as(old self)
  claim @keeps_cases(old self)

  // A worker is told to drop its case exactly when it hasn't reported, and the case is settled
  // and has no recheck.
  claim succeeds == (old @attempts).has(id)
  claim if succeeds
      and (old @attempts).row(id) is some(stored)
      and (old @cases).row(stored.case) is some(case) {
    (result is :settled)
      == (stored.reports.is_empty()
        and case.status() is :computed | :skipped
        and not case.has_recheck)
  }

  // One that's told to carry on holds a lease for five more minutes.
  claim if succeeds and result is :carry_on { @attempts.row(id)?.lease_ends == now + 5m }

  // That takes back its own lapse, and no other advice counts one or takes one back.
  claim @has_same_setbacks(old self)
  claim if succeeds {
    every other: AttemptId {
      @counts_lapse(other)
        == ((old self).counts_lapse(other) and not (other == id and result is :carry_on))
    }
  }

  var attempt = @attempt(id)
  advice = attempt.renew_lease(@case(attempt.case).needs_answer(), now)
  @put_attempt(id, attempt)
  if advice is :carry_on { @set_lapsed(id, attempt, false) }
  advice
}

// ## Lapses

// Includes any lease that ends impossibly late, which means that the clock has been set back.
pub fn State.lapsed_leases(self, now: Moment) -> List<AttemptId> {
  claim every id in result { @holds_lease(id) }

  @attempts.all_by(it => it.lease_ends).before(now).keys()
    + @attempts.all_by(it => it.lease_ends).after(now + lease_period * 2).keys()
}

// Ends the leases that have run out, among those of the `silent` attempts. Each counts as a crash
// until its worker comes back. Silence says nothing about a budget.
pub fn State.end_lapsed_leases(edit self, silent: Set<AttemptId>, now: Moment) {
  claim if succeeds and (old self).is_valid() { @is_valid() }
  claim @knows_same_as(old self)
  claim @keeps_cases(old self)

  // No other attempt is touched.
  claim every id: AttemptId {
    silent.has(id) or identical(@attempts.row(id), (old @attempts).row(id))
  }

  // No budget is used up, and a lapse is counted for just the attempts that lose their leases.
  claim @has_same_setbacks(old self)
  claim every id: AttemptId {
    @counts_lapse(id)
      == ((old self).counts_lapse(id) or ((old self).holds_lease(id) and not @holds_lease(id)))
  }

  for id in @lapsed_leases(now).filter(id => silent.has(id)).first_items(max_lapses_per_change) {
    @lapse(id)
  }
}

fn State.lapse(edit self, id: AttemptId) {
  claim if succeeds
      and (old self).is_valid()
      and ((old self).holds_lease(id) or (old self).counts_lapse(id)) {
    @is_valid()
  }

  claim @knows_same_as(old self) and @keeps_cases(old self) and @has_same_setbacks(old self)
  claim @attempts.differs_only_at(old @attempts, id)
  claim if fails { identical(self, old self) } else { not @holds_lease(id) }
  claim if succeeds {
    every other: AttemptId {
      @counts_lapse(other) == (other == id or (old self).counts_lapse(other))
    }
  }

  var attempt = @attempt(id)
  attempt.end_lease()
  @put_attempt(id, attempt)
  @set_lapsed(id, attempt, true)
}

// ## Keeping a case in step with its attempts

// Saves an edited attempt, and keeps its case's count of workers in step.
fn State.put_attempt(edit self, id: AttemptId, attempt: Attempt) {
  claim if (old self).counts_workers() and (old @attempts).row(id)?.case == attempt.case {
    @counts_workers()
  }

  claim identical(@attempts.row(id), some(attempt)) and @attempts.differs_only_at(old @attempts, id)
  claim @cases.differs_only_at(old @cases, attempt.case)
  claim if (old @cases).row(attempt.case) is some(earlier) {
    @cases.row(attempt.case) is some(case) and case.differs_only_in_workers(earlier)
  } else {
    @cases.row(attempt.case) is none
  }

  claim @keeps_cases(old self)

  was_running = @attempts.read(id, stored => stored.is_running()) == true
  match (was_running, attempt.is_running()) {
    (false, true) => @update_case(attempt.case, case => case.add_worker())
    (true, false) => @update_case(attempt.case, case => case.remove_worker())
    else => {}
  }

  @attempts.put(id, attempt)
}

// Has the attempt's case count its silence as a crash, or stop doing so.
fn State.set_lapsed(edit self, id: AttemptId, attempt: Attempt, is_lapsed: Bool) {
  claim @changes_only_progress(old self, attempt.case)
  claim @progress_at(attempt.case)
    .sets_lapse((old self).progress_at(attempt.case), attempt.step, id, is_lapsed)

  plan = @plan_of(attempt.case.0)
  @update_case(attempt.case, case => case.set_lapsed(plan, attempt.step, id, is_lapsed))
}
