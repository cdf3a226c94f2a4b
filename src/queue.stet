// Finds the case that a worker gets next.
part of state

// Passes over the cases that need more than the worker's memory.
fn State.first_in_queue(self, family: Name?, memory: Amount?) -> CaseKey? {
  claim fails == (family is some(name) and not @families.has(name))
  claim if succeeds and result is some(key) {
    @is_waiting(key) and (family is none or family == key.0)
  }

  claim if succeeds and result is none {
    every key: CaseKey {
      if family is none or family == key.0 { not @is_waiting(key) }
    }
  }

  // No case goes ahead of a recheck that's waiting.
  claim if succeeds and result is some(first) and not @has_recheck(first) {
    every key: CaseKey {
      if (family is none or family == key.0) and @has_recheck(key) { not @is_waiting(key) }
    }
  }

  if family is some(name) {
    if not @families.has(name) { fail Rejection.missing }
    return @first_in_family(name, memory)
  }

  head = try @cases.all_by(it => it.queue).limit(1).keys().first()
  if @fits(head, @case(head), @plan_for(head), memory) { return head }

  // Going by family passes over all the cases of one that's too large at once.
  firsts = @families.all().keys().filter_map(name => @first_in_family(name, memory))
  firsts.min_by(key => @place_in_queue(key))
}

fn State.first_in_family(self, name: Name, memory: Amount?) -> CaseKey? {
  plan = @families.read(name, family => family.plan) else panic("a family is never removed")
  if not plan.starts_within(memory) { return none }
  for row in @cases.all_by(it => it.family_queue).under(name) {
    key = row.key()
    if row.read(case => @fits(key, case, plan, memory)) { return key }
  }

  none
}

// Whether a worker with this much memory can be given the waiting case.
fn State.fits(self, key: CaseKey, case: Case, plan: Plan, memory: Amount?) -> Bool {
  if memory is none { return true }
  held_back: List<Name> = if case.has_recheck { @held_back(key) } else { [] }
  case.progress.next_step(plan, held_back, memory) is not none
}

// Sorts cases as CaseIndexes.queue does.
fn State.place_in_queue(self, key: CaseKey) -> (Bool, Int, Int) {
  case = @case(key)
  (not case.has_recheck, case.tries, case.depth)
}
