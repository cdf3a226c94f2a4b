// Opens and ends rechecks. A recheck is only a mark on its case, which keeps that in the queue.
part of state

// In the order of their cases.
pub fn State.open_rechecks(self, family: Name) -> List<CaseKey> {
  claim if succeeds {
    every key: CaseKey { result.has(key) == (key.0 == family and @has_recheck(key)) }
  }

  if not @families.has(family) { fail Rejection.missing }
  @cases.all_with_key(it => it.rechecks, family).keys()
}

// Returns how many of them that changed.
pub fn State.set_rechecks(edit self, keys: [CaseKey], is_open: Bool) -> Int {
  claim if (old self).is_valid() { @is_valid() }
  claim @knows_same_as(old self)
  claim @keeps_cases(old self)
  claim @marks(old self, keys, is_open)

  var count = 0
  for done, key in keys {
    invariant @marks(old self, keys[..done], is_open)

    if @set_recheck(key, is_open) { count += 1 }
  }

  count
}

// These cases' rechecks are open, or aren't, and nothing else about any case has changed.
spec fn State.marks(self, earlier: State, keys: [CaseKey], is_open: Bool) -> Bool {
  every key: CaseKey {
    stored = earlier.cases.row(key)
    identical(@cases.row(key), if keys.has(key) { with_recheck(stored, is_open) } else { stored })
  }
}

fn State.set_recheck(edit self, key: CaseKey, is_open: Bool) -> Bool {
  claim if (old self).is_valid() { @is_valid() }
  claim every id: AttemptId { @counts_lapse(id) == (old self).counts_lapse(id) }
  claim @cases.differs_only_at(old @cases, key)
  claim identical(@cases.row(key), with_recheck((old @cases).row(key), is_open))

  var case = @case(key)
  if case.has_recheck == is_open { return false }
  case.set_recheck(is_open)
  @cases.put(key, case)
  true
}

// A recheck is for a second opinion, so it holds back each strategy that has answered its case.
fn State.held_back(self, key: CaseKey) -> List<Name> {
  claim if not @has_recheck(key) { result.is_empty() }
  claim every name in result {
    any id: AttemptId { @answering_strategy(id, key) == name }
  }

  claim every id: AttemptId {
    if @has_recheck(key) and @answering_strategy(id, key) is some(name) { result.has(name) }
  }

  if not @case(key).has_recheck { return [] }
  @attempts_at(key).filter(row => row.1.has_any_answer()).map(row => row.1.step.strategy)
}

// The attempt's strategy, if it has answered this case, whether or not that was withdrawn.
spec fn State.answering_strategy(self, id: AttemptId, key: CaseKey) -> Name? {
  attempt = try @attempts.row(id)
  has_answer = @has_report(id, :answered(:success)) or @has_report(id, :answered(:failure))
  if attempt.case == key and has_answer { attempt.step.strategy } else { none }
}
