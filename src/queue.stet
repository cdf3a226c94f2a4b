// Finds the case that a worker gets next.
part of state

// The case is in the queue, and a worker with this much memory can be given it.
spec fn State.is_queued_for(self, key: CaseKey, memory: Amount?) -> Bool {
  amount = memory else return @is_queued(key)
  @is_queued(key)
    and @families.row(key.0) is some(family)
    and @progress_at(key).has_step_within(family.plan, @held_back(key), amount)
}

// A case is found if any is waiting for this worker, and none goes ahead of a recheck that is. For
// the cases that aren't rechecks, that relies on their Case.too_little.
spec fn State.is_first(self, found: CaseKey?, family: Name?, memory: Amount?) -> Bool {
  (if found is some(first) {
    @is_queued_for(first, memory) and (family is none or family == first.0)
  })
    and every key: CaseKey {
      if (family is none or family == key.0) and @is_queued_for(key, memory) {
        @stands_in_for(found, key)
      }
    }
}

spec fn State.stands_in_for(self, found: CaseKey?, key: CaseKey) -> Bool {
  if @has_recheck(key) { return found is some(first) and @has_recheck(first) }
  found is not none or not @follows_plans()
}

// See Case.lane.
spec fn State.is_in_lane(self, key: CaseKey, family: Name, lane: Int) -> Bool {
  key.0 == family and @cases.row(key)?.lane() == lane
}

// Passes over the cases that need more than the worker's memory.
fn State.first_in_queue(self, family: Name?, memory: Amount?) -> CaseKey? {
  claim fails == (family is some(name) and not @families.has(name))
  claim if succeeds { @is_first(result, family, memory) }

  if family is some(name) {
    if not @families.has(name) { fail Rejection.missing }
    return @first_in_family(name, memory)
  }

  head = try @cases.all_by(it => it.queue).limit(1).keys().first()
  if @fits(head, @case(head), @plan_for(head), memory) { return head }

  // Going by family passes over all the cases of one that's too large at once.
  names = @families.all().keys()
  var first: CaseKey? = none
  for done, name in names {
    invariant if first is some(key) { @is_queued_for(key, memory) }
    invariant every key: CaseKey {
      if names[..done].has(key.0) and @is_queued_for(key, memory) { @stands_in_for(first, key) }
    }

    key = @first_in_family(name, memory) else continue
    if first is some(found) and @place_in_queue(found) <= @place_in_queue(key) { continue }
    first = key
  }

  first
}

fn State.first_in_family(self, name: Name, memory: Amount?) -> CaseKey? {
  claim @is_first(result, name, memory)

  plan = @families.read(name, family => family.plan) else panic("a family is never removed")
  if not plan.starts_within(memory) { return none }
  @first_in_lane(name, 0, plan, memory)
    else @first_in_lane(name, 1, plan, memory)
    else @first_tried(name, plan, memory)
}

// Finds the first that fits in lane 2, where any number of cases may be too large for the worker.
fn State.first_tried(self, name: Name, plan: Plan, memory: Amount?) -> CaseKey? {
  proved require @families.row(name) is some(family) and identical(family.plan, plan)

  claim if result is some(key) { @is_in_lane(key, name, 2) and @is_queued_for(key, memory) }
  claim if result is none and @follows_plans() {
    every key: CaseKey {
      if @is_in_lane(key, name, 2) { not @is_queued_for(key, memory) }
    }
  }

  head = try @cases.all_by(it => it.family_queue).under((name, 2)).limit(1).keys().first()
  prove head.0 == name
  prove @is_in_lane(head, name, 2)
  prove @is_queued(head)
  amount = memory else return head
  if @fits(head, @case(head), plan, amount) { return head }

  // One that an older server saved may need more than it says.
  first = try @first_by_memory(name, amount)
  if @fits(first, @case(first), plan, amount) { return first }
  @first_in_lane(name, 2, plan, amount)
}

// The first case in lane 2 whose Case.too_little is less than the worker's memory.
fn State.first_by_memory(self, name: Name, memory: Amount) -> CaseKey? {
  claim if result is some(key) { @is_in_lane(key, name, 2) and @is_queued(key) }
  claim if result is none {
    every key: CaseKey {
      if @is_in_lane(key, name, 2) and @cases.row(key) is some(case) and case.is_queued() {
        case.too_little >= memory
      }
    }
  }

  var first = try @least_demanding(name)
  var group = @case(first).too_little
  if group >= memory { return none }

  // Each group is in the queue's order, so only their first cases have to be compared.
  while @cases.all_by(it => it.by_memory).after((name, group)).limit(1).keys().first()
      is some(key) {
    invariant @is_in_lane(first, name, 2) and @is_queued(first)

    group = @case(key).too_little
    if key.0 != name or group >= memory { break }
    if (@place_in_queue(key), key) < (@place_in_queue(first), first) { first = key }
  }

  first
}

fn State.least_demanding(self, name: Name) -> CaseKey? {
  claim if result is some(key) { @is_in_lane(key, name, 2) and @is_queued(key) }
  claim every key: CaseKey {
    if key.0 == name and @cases.row(key) is some(case) and case.is_queued() and case.lane() == 2 {
      result is some(first)
        and @cases.row(first) is some(least)
        and least.too_little <= case.too_little
    }
  }

  @cases.all_by(it => it.by_memory).under(name).limit(1).keys().first()
}

fn State.first_in_lane(self, name: Name, lane: Int, plan: Plan, memory: Amount?) -> CaseKey? {
  proved require @families.row(name) is some(family) and identical(family.plan, plan)

  claim if result is some(key) { @is_in_lane(key, name, lane) and @is_queued_for(key, memory) }

  claim if result is none {
    every key: CaseKey {
      if @is_in_lane(key, name, lane) { not @is_queued_for(key, memory) }
    }
  }

  for row in @cases.all_by(it => it.family_queue).under((name, lane)) {
    invariant every key: CaseKey {
      if @is_in_lane(key, name, lane) and @is_queued_for(key, memory) { _rest.rows_left().has(key) }
    }

    key = row.key()
    prove key.0 == name
    prove @is_queued(key)
    prove @is_in_lane(key, name, lane)
    prove identical(@cases.row(key), some(row.value()))
    if row.read(case => @fits(key, case, plan, memory)) { return key }
  }

  none
}

// Whether a worker with this much memory can be given the waiting case.
fn State.fits(self, key: CaseKey, case: Case, plan: Plan, memory: Amount?) -> Bool {
  claim if identical(@cases.row(key), some(case))
      and case.is_queued()
      and @families.row(key.0) is some(family)
      and identical(family.plan, plan) {
    result == @is_queued_for(key, memory)
  }

  if memory is none { return true }
  held_back: List<Name> = if case.has_recheck { @held_back(key) } else { [] }
  case.progress.next_step(plan, held_back, memory) is not none
}

// Sorts cases as CaseIndexes.queue does.
fn State.place_in_queue(self, key: CaseKey) -> (Int, Int, Int) {
  case = @case(key)
  (case.lane(), case.tries, case.depth)
}
