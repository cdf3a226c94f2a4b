// Finds the case that a worker gets next.
part of state

// The case is waiting, and a worker with this much memory can be given it.
spec fn State.is_waiting_for(self, key: CaseKey, memory: Amount?) -> Bool {
  amount = memory else return @is_waiting(key)
  @is_waiting(key)
    and @families.row(key.0) is some(family)
    and @progress_at(key).has_step_within(family.plan, @held_back(key), amount)
}

// A case is found if any is waiting for this worker, and none goes ahead of a recheck that is.
spec fn State.is_first(self, found: CaseKey?, family: Name?, memory: Amount?) -> Bool {
  (if found is some(first) {
    @is_waiting_for(first, memory) and (family is none or family == first.0)
  })
    and every key: CaseKey {
      if (family is none or family == key.0) and @is_waiting_for(key, memory) {
        found is some(first) and (@has_recheck(first) or not @has_recheck(key))
      }
    }
}

// Passes over the cases that need more than the worker's memory.
fn State.first_in_queue(self, family: Name?, memory: Amount?) -> CaseKey? {
  claim fails == (family is some(name) and not @families.has(name))
  claim if succeeds { @is_first(result, family, memory) }

  if family is some(name) {
    if not @families.has(name) { fail Rejection.missing }
    return @first_in_family(name, memory)
  }

  head = try @cases.all_by(it => it.queue).limit(1).keys().first()
  if @fits(head, @case(head), @plan_for(head), memory) { return head }

  // Going by family passes over all the cases of one that's too large at once.
  names = @families.all().keys()
  var first: CaseKey? = none
  for done, name in names {
    invariant if first is some(key) { @is_waiting_for(key, memory) }
    invariant every key: CaseKey {
      if names[..done].has(key.0) and @is_waiting_for(key, memory) {
        first is some(found) and (@has_recheck(found) or not @has_recheck(key))
      }
    }

    key = @first_in_family(name, memory) else continue
    if first is some(found) and @place_in_queue(found) <= @place_in_queue(key) { continue }
    first = key
  }

  first
}

fn State.first_in_family(self, name: Name, memory: Amount?) -> CaseKey? {
  claim @is_first(result, name, memory)

  plan = @families.read(name, family => family.plan) else panic("a family is never removed")
  if not plan.starts_within(memory) { return none }
  @first_in_lane(name, 0, plan, memory)
    else @first_in_lane(name, 1, plan, memory)
    else @first_tried(name, plan, memory)
}

// Finds the first that fits in lane 2, where any number of cases may be too large for the worker.
fn State.first_tried(self, name: Name, plan: Plan, memory: Amount?) -> CaseKey? {
  head = try @cases.all_by(it => it.family_queue).under((name, 2)).limit(1).keys().first()
  amount = memory else return head
  if @fits(head, @case(head), plan, amount) { return head }

  // Each group that the worker has enough for is in the queue's order, so compare their firsts.
  var first = try @first_needing(name, 0, plan, amount)
  var latest = copy first
  while @first_needing(name, @case(latest).too_little + 1, plan, amount) is some(key) {
    if (@place_in_queue(key), key) < (@place_in_queue(first), first) { first = key }
    latest = key
  }

  first
}

// The first case in `by_memory` that fits the worker, from the group `least` on.
fn State.first_needing(self, name: Name, least: Int, plan: Plan, memory: Amount) -> CaseKey? {
  for row in @cases.all_by(it => it.by_memory).from((name, least)).before((name, memory)) {
    key = row.key()
    if row.read(case => @fits(key, case, plan, memory)) { return key }
  }

  none
}

// See Case.lane.
fn State.first_in_lane(self, name: Name, lane: Int, plan: Plan, memory: Amount?) -> CaseKey? {
  proved require @families.row(name) is some(family) and identical(family.plan, plan)
  proved require 0 <= lane <= 1

  claim if result is some(key) {
    key.0 == name and @is_waiting_for(key, memory) and @has_recheck(key) == (lane == 0)
  }

  claim if result is none {
    every key: CaseKey {
      if key.0 == name and @has_recheck(key) == (lane == 0) { not @is_waiting_for(key, memory) }
    }
  }

  for row in @cases.all_by(it => it.family_queue).under((name, lane)) {
    invariant every key: CaseKey {
      if key.0 == name and @has_recheck(key) == (lane == 0) and @is_waiting_for(key, memory) {
        _rest.rows_left().has(key)
      }
    }

    key = row.key()
    prove key.0 == name
    prove @is_waiting(key)
    prove @has_recheck(key) == (lane == 0)
    prove identical(@cases.row(key), some(row.value()))
    if row.read(case => @fits(key, case, plan, memory)) { return key }
  }

  none
}

// Whether a worker with this much memory can be given the waiting case.
fn State.fits(self, key: CaseKey, case: Case, plan: Plan, memory: Amount?) -> Bool {
  claim if identical(@cases.row(key), some(case))
      and case.is_queued()
      and @families.row(key.0) is some(family)
      and identical(family.plan, plan) {
    result == @is_waiting_for(key, memory)
  }

  if memory is none { return true }
  held_back: List<Name> = if case.has_recheck { @held_back(key) } else { [] }
  case.progress.next_step(plan, held_back, memory) is not none
}

// Sorts cases as CaseIndexes.queue does.
fn State.place_in_queue(self, key: CaseKey) -> (Int, Int, Int) {
  case = @case(key)
  (case.lane(), case.tries, case.depth)
}
