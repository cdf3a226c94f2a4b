// Finds the case that a worker gets next: the first in the queue that fits its memory.
//
// The queue is a view of the cases that need a worker, so it can't disagree with them. It's in the
// order of Case.place, and ties go by key. A worker may be too small for nearly all of it, so there
// are three indexes, and the search only moves on to the next when the last one's head won't do:
// - `queue` has every family's cases. Its head is the usual answer.
// - `family_queue` has each family's cases, lane by lane. It passes over a whole family at once.
// - `retries_by_memory` has each family's retries, grouped by Case.too_little. It passes over all
//   the cases that have outgrown the worker at once.
part of state

fn State.next_case(self, family: Name?, memory: Amount?) -> CaseKey? {
  claim fails == (family is some(name) and not @families.has(name))
  claim if succeeds { @may_go_next(result, family, memory) }

  name = family else return @next_in_any_family(memory)
  if not @families.has(name) { fail Rejection.missing }
  @next_in_family(name, memory)
}

fn State.next_in_any_family(self, memory: Amount?) -> CaseKey? {
  claim @may_go_next(result, none, memory)

  head = try @cases.all_by(it => it.queue).limit(1).keys().first()
  if @fits(head, @case(head), @plan_of(head.0), memory) { return head }

  names = @families.all().keys()
  var first: CaseKey? = none
  for done, name in names {
    invariant if first is some(key) { @is_queued_for(key, memory) }
    invariant every key: CaseKey {
      if names[..done].has(key.0) and @is_queued_for(key, memory) { @stands_in_for(first, key) }
    }

    key = @next_in_family(name, memory) else continue
    if first is some(found) and not @is_ahead(key, found) { continue }
    first = key
  }

  first
}

fn State.next_in_family(self, name: Name, memory: Amount?) -> CaseKey? {
  claim @may_go_next(result, name, memory)

  plan = @plan_of(name)
  if not plan.starts_within(memory) { return none }

  // No index covers what a recheck holds back, so rechecks are read one by one. The scan of first
  // tries stops at its first case, since an untried case only needs the plan's first amount.
  @scan_lane(name, :recheck, plan, memory)
    else @scan_lane(name, :first_try, plan, memory)
    else @next_retry(name, plan, memory)
}

// Reads the lane's cases in order, until one fits.
fn State.scan_lane(self, name: Name, lane: Lane, plan: Plan, memory: Amount?) -> CaseKey? {
  proved require @families.row(name) is some(family) and identical(family.plan, plan)

  claim if result is some(key) { @is_in_lane(key, name, lane) and @is_queued_for(key, memory) }
  claim if result is none {
    every key: CaseKey {
      if @is_in_lane(key, name, lane) { not @is_queued_for(key, memory) }
    }
  }

  for row in @cases.all_by(it => it.family_queue).under((name, Int(lane))) {
    invariant every key: CaseKey {
      if @is_in_lane(key, name, lane) and @is_queued_for(key, memory) { _rest.rows_left().has(key) }
    }

    // The prover needs these steps to get from the index's entry to its case.
    key = row.key()
    prove key.0 == name
    prove @is_queued(key)
    prove @is_in_lane(key, name, lane)
    prove identical(@cases.row(key), some(row.value()))
    if row.read(case => @fits(key, case, plan, memory)) { return key }
  }

  none
}

// ## Retries

// Any number of a family's retries may be too large for the worker, so a scan is the last resort.
fn State.next_retry(self, name: Name, plan: Plan, memory: Amount?) -> CaseKey? {
  proved require @families.row(name) is some(family) and identical(family.plan, plan)

  claim if result is some(key) {
    @is_in_lane(key, name, :retry) and @is_queued_for(key, memory)
  }

  claim if result is none and @follows_plans() {
    every key: CaseKey {
      if @is_in_lane(key, name, :retry) { not @is_queued_for(key, memory) }
    }
  }

  retries = @cases.all_by(it => it.family_queue).under((name, Int(Lane.retry)))
  head = try retries.limit(1).keys().first()

  // As in scan_lane, these get from the index's entry to its case.
  prove head.0 == name
  prove @is_in_lane(head, name, :retry)
  prove @is_queued(head)

  amount = memory else return head
  if @fits(head, @case(head), plan, amount) { return head }

  first = try @next_retry_by_memory(name, amount)
  if @fits(first, @case(first), plan, amount) { return first }

  // It needs more than its Case.too_little says, so an older server saved it. See upgrade.stet.
  @scan_lane(name, :retry, plan, amount)
}

// The family's first retry whose Case.too_little is less than the worker's memory.
fn State.next_retry_by_memory(self, name: Name, memory: Amount) -> CaseKey? {
  claim if result is some(key) { @is_in_lane(key, name, :retry) and @is_queued(key) }
  claim if result is none {
    every key: CaseKey {
      if @is_in_lane(key, name, :retry) and @cases.row(key) is some(case) and case.is_queued() {
        case.too_little >= memory
      }
    }
  }

  var first = try @retry_needing_least_memory(name)
  var group = @case(first).too_little
  if group >= memory { return none }

  // Each group is in the queue's order, so only their first cases have to be compared.
  while @cases.all_by(it => it.retries_by_memory).after((name, group)).limit(1).keys().first()
      is some(key) {
    invariant @is_in_lane(first, name, :retry) and @is_queued(first)

    group = @case(key).too_little
    if key.0 != name or group >= memory { break }
    if @is_ahead(key, first) { first = key }
  }

  first
}

fn State.retry_needing_least_memory(self, name: Name) -> CaseKey? {
  claim if result is some(key) { @is_in_lane(key, name, :retry) and @is_queued(key) }
  claim every key: CaseKey {
    if key.0 == name
        and @cases.row(key) is some(case)
        and case.is_queued()
        and case.lane() is :retry {
      result is some(first)
        and @cases.row(first) is some(least)
        and least.too_little <= case.too_little
    }
  }

  @cases.all_by(it => it.retries_by_memory).under(name).limit(1).keys().first()
}

// ## What the searches share

fn State.is_ahead(self, key: CaseKey, other: CaseKey) -> Bool {
  (@case(key).place(), key) < (@case(other).place(), other)
}

// Whether a worker with this much memory can be given a case that's in the queue.
fn State.fits(self, key: CaseKey, case: Case, plan: Plan, memory: Amount?) -> Bool {
  claim if identical(@cases.row(key), some(case))
      and case.is_queued()
      and @families.row(key.0) is some(family)
      and identical(family.plan, plan) {
    result == @is_queued_for(key, memory)
  }

  if memory is none { return true }
  held_back: List<Name> = if case.has_recheck { @held_back(key) } else { [] }
  case.progress.next_step(plan, held_back, memory) is not none
}

// ## The terms of the claims

// The case is in the queue, and a worker with this much memory can be given it.
spec fn State.is_queued_for(self, key: CaseKey, memory: Amount?) -> Bool {
  amount = memory else return @is_queued(key)
  @is_queued(key)
    and @families.row(key.0) is some(family)
    and @progress_at(key).has_step_within(family.plan, @held_back(key), amount)
}

// A case is found if any is queued for this worker, and none goes ahead of a recheck that is. For
// the cases that aren't rechecks, that relies on their Case.too_little.
spec fn State.may_go_next(self, found: CaseKey?, family: Name?, memory: Amount?) -> Bool {
  (if found is some(first) {
    @is_queued_for(first, memory) and (family is none or family == first.0)
  })
    and every key: CaseKey {
      if (family is none or family == key.0) and @is_queued_for(key, memory) {
        @stands_in_for(found, key)
      }
    }
}

spec fn State.stands_in_for(self, found: CaseKey?, key: CaseKey) -> Bool {
  if @has_recheck(key) { return found is some(first) and @has_recheck(first) }
  found is not none or not @follows_plans()
}

spec fn State.is_in_lane(self, key: CaseKey, family: Name, lane: Lane) -> Bool {
  key.0 == family and @cases.row(key)?.lane() == lane
}
