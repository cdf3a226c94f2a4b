// The stored data: its tables, their indexes, and the lookups that the parts below share.
part families, queue, leases, reports, withdrawals, rechecks  // what the commands do
part room, store_rules                                        // what's checked before a save
part upgrade                                                  // what's done to older servers' data
part changes, validity, promises                              // what's only there for the proofs

import tasks
import server/rules
import server/saved_state
import server/store
import ./attempts { Advice, Attempt, CaseKey, Outcome, Report, Withdrawal, lease_period }
import ./cases { Case, Evidence, Lane, Place, Status }
import ./escalation { Amount, Plan, Progress, Setback }
import ./grid { Grid, Parameter, Point }
import ./inference { Result, Rule, Verdict, is_below }
import ./names { AttemptId, Name }
import ./reasons { Search }
import ./rejection { Rejection }

pub data Family { rule: Rule, plan: Plan, grid: Grid }

// Only in a monotone family can one report or withdrawal change every case.
data FamilyIndexes {
  monotone: store.Index<Int>,  // by the memory that such a change takes
}

FamilyIndexes is store.Indexes<Name, Family> {
  fn add_keys(edit self, name: Name, family: Family) {
    if family.rule is :monotone { @monotone.add(family.change_bytes(name)) }
  }
}

data CaseIndexes {
  // These three are the queue, which queue.stet explains.
  queue: store.Index<Place>,
  family_queue: store.Index<(Name, Int, Int, Int)>,
  retries_by_memory: store.Index<(Name, Int, Int, Int)>,

  status: store.Index<(Name, Text)>,
  contradicted: store.Index<Name>,
  rechecks: store.Index<Name>,
}

CaseIndexes is store.Indexes<CaseKey, Case> {
  fn add_keys(edit self, key: CaseKey, case: Case) {
    @status.add((key.0, case.status().name))
    if case.is_contradicted() { @contradicted.add(key.0) }
    if case.has_recheck { @rechecks.add(key.0) }
    if case.is_queued() {
      (lane, tries, depth) = case.place()
      @queue.add((lane, tries, depth))
      @family_queue.add((key.0, lane, tries, depth))
      if case.lane() is :retry {
        @retries_by_memory.add((key.0, case.too_little, tries, depth))
      }
    }
  }
}

data AttemptIndexes {
  case: store.Index<CaseKey>,
  lease_ends: store.Index<Moment>,
  answers: store.Index<(Name, Text)>,  // by family and verdict, whether withdrawn or not
}

AttemptIndexes is store.Indexes<AttemptId, Attempt> {
  fn add_keys(edit self, _id: AttemptId, attempt: Attempt) {
    @case.add(attempt.case)
    if attempt.lease_ends is some(end) { @lease_ends.add(end) }
    if attempt.has_reported(:answered(:success)) { @answers.add((attempt.case.0, "success")) }
    if attempt.has_reported(:answered(:failure)) { @answers.add((attempt.case.0, "failure")) }
  }
}

pub type State {
  families: store.Table<Name, Family, store.InMemory, FamilyIndexes> = store.Table(),
  cases: store.Table<CaseKey, Case, store.InMemory, CaseIndexes> = store.Table(),
  attempts: store.Table<AttemptId, Attempt, store.InMemory, AttemptIndexes> = store.Table(),
}

pub State is store.Tables

pub const database = saved_state.Database<State>.new()

pub fn State.new() -> State { State {} }

// ## Families

pub fn State.family(self, name: Name) -> Family { @families.get(name) else fail Rejection.missing }

pub fn State.has_family(self, name: Name) -> Bool { @families.has(name) }

pub fn State.all_families(self) -> store.Iter<Name, Family> { @families.all() }

fn State.plan_of(self, name: Name) -> Plan {
  @families.read(name, family => family.plan) else panic("a family is never removed")
}

// ## Cases

pub fn State.case(self, key: CaseKey) -> Case {
  @cases.get(key) else panic("a case is never removed")
}

pub fn State.key_at(self, family: Name, point: [Parameter]) -> CaseKey {
  (family, @family(family).grid.position_of(point) else fail Rejection.missing)
}

pub fn State.cases_of(self, family: Name) -> store.Iter<CaseKey, Case> {
  @cases.all().under(family)
}

pub fn State.count_cases(self, family: Name, status: Status) -> Int {
  @cases.count_by(it => it.status, (family, status.name))
}

pub fn State.contradicted_cases(self, family: Name) -> List<CaseKey> {
  claim every key: CaseKey { result.has(key) == (key.0 == family and @is_flagged(key)) }

  @cases.all_with_key(it => it.contradicted, family).keys()
}

fn State.update_case(edit self, key: CaseKey, make_edit: fn(edit Case)) {
  stored = @case(key)
  var case = copy stored
  make_edit(edit case)
  if case != stored { @cases.put(key, case) }
}

// ## Attempts

pub fn State.attempt(self, id: AttemptId) -> Attempt {
  @attempts.get(id) else fail Rejection.missing
}

// The oldest comes first.
pub fn State.attempts_at(self, key: CaseKey) -> List<(AttemptId, Attempt)> {
  claim every (id, attempt) in result {
    attempt.case == key and identical(@attempts.row(id), some(attempt))
  }

  claim every id: AttemptId {
    if @attempts.row(id)?.case == key { result.any(row => row.0 == id) }
  }

  @attempts.all_with_key(it => it.case, key).to_list()
}

// Returns none unless the attempt was in this family, and stands by this verdict.
fn State.standing_result(self, id: AttemptId, family: Name, verdict: Verdict) -> Result? {
  attempt = try @attempts.get(id)
  if attempt.case.0 != family or not attempt.stands_by(verdict) { return none }
  Result { attempt: id, point: (try @cases.get(attempt.case)).point, verdict }
}
