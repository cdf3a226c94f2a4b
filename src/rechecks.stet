// Opens and ends rechecks. A recheck is only a mark on its case, which keeps that in the queue.
part of state

// In the order of their cases.
pub fn State.open_rechecks(self, family: Name) -> List<CaseKey> {
  if not @families.has(family) { fail Rejection.missing }
  @cases.all_with_key(it => it.rechecks, family).keys()
}

// Returns how many of them that changed.
pub fn State.set_rechecks(edit self, keys: [CaseKey], is_open: Bool) -> Int {
  var count = 0
  for key in keys {
    if @set_recheck(key, is_open) { count += 1 }
  }

  count
}

fn State.set_recheck(edit self, key: CaseKey, is_open: Bool) -> Bool {
  var case = @case(key)
  if case.has_recheck == is_open { return false }
  case.set_recheck(is_open)
  @cases.put(key, case)
  true
}

// A recheck is for a second opinion, so it holds back each strategy that has answered its case.
fn State.held_back(self, key: CaseKey) -> List<Name> {
  if not @case(key).has_recheck { return [] }
  @attempts_at(key).filter(row => row.1.has_any_answer()).map(row => row.1.step.strategy)
}
