// The stored data, and the rules that every change to it has to follow.
import server/saved_state
import server/store
import ./attempts { Attempt, CaseKey, Report }
import ./cases { Case }
import ./escalation { Plan }
import ./grid { Grid }
import ./inference { Result, Rule }
import ./names { AttemptId, Name }
import ./rejection { Rejection }

const max_families = 10_000
const max_total_cases = 1_000_000

pub data Family { rule: Rule, plan: Plan, grid: Grid }

// The queue is a view of the cases that are waiting, so it can't disagree with them. Those with the
// fewest tries go first, so that the easy cases finish before the hard ones get large budgets.
data CaseIndexes { queue: store.Index<Int>, family_queue: store.Index<(Name, Int)> }

CaseIndexes is store.Indexes<CaseKey, Case> {
  fn add_keys(edit self, key: CaseKey, case: Case) {
    if case.status() is :waiting {
      @queue.add(case.tries)
      @family_queue.add((key.0, case.tries))
    }
  }
}

pub type State {
  families: store.Table<Name, Family> = store.Table(),
  cases: store.Table<CaseKey, Case, store.InMemory, CaseIndexes> = store.Table(),
  attempts: store.Table<AttemptId, Attempt> = store.Table(),
}

pub State is store.Tables

pub const database = saved_state.Database<State>.new()

pub fn State.new() -> State { State {} }

pub State is saved_state.Stored {
  // This runs after every change, and nothing is saved if a rule is broken.
  fn rules(before: State, after: State, edit tx: saved_state.Tx) {
    reports_are_kept = after.attempts.all_changes(before.attempts, (_, earlier, later) => {
      stored = earlier else return true
      later is some(attempt) and attempt.continues(stored)
    })

    tx.guard_rule("a report is never changed or removed", reports_are_kept)
  }
}

// ## Families

pub fn State.family(self, name: Name) -> Family { @families.get(name) else fail Rejection.missing }

pub fn State.add_family(edit self, name: Name, family: Family) {
  if @families.has(name) { fail Rejection.exists }
  size = family.grid.size()
  if @families.size() >= max_families or @cases.size() + size > max_total_cases {
    fail Rejection.full
  }

  @families.insert(name, family)
  for position in 0..size {
    @cases.insert((name, position), Case(family.grid.point_at(position)))
  }
}

// ## Cases

pub fn State.case(self, key: CaseKey) -> Case {
  @cases.get(key) else panic("a case is never removed")
}

fn State.update_case(edit self, key: CaseKey, make_edit: fn(edit Case)) {
  var case = @case(key)
  make_edit(edit case)
  @cases.put(key, case)
}

fn State.first_in_queue(self, family: Name?) -> CaseKey? {
  name = family else return @cases.all_by(it => it.queue).limit(1).keys().first()
  if not @families.has(name) { fail Rejection.missing }
  @cases.all_by(it => it.family_queue).under(name).limit(1).keys().first()
}

// Tells every case that the result at `source` says something about.
fn State.spread(edit self, source: CaseKey, known: Result) {
  rule = @family(source.0).rule
  keys: List<CaseKey> = match rule {
    :monotone => @cases.all().under(source.0).keys()
    :independent => [source]
  }

  for key in keys {
    var case = @case(key)
    if case.learn(rule, known) { @cases.put(key, case) }
  }
}

// ## Attempts

pub fn State.attempt(self, id: AttemptId) -> Attempt {
  @attempts.get(id) else fail Rejection.missing
}

// Gives a worker the next case, from one family or from any. Returns none if no case is waiting.
pub fn State.start_attempt(
  edit self,
  id: AttemptId,
  worker: Name,
  family: Name?,
  now: Moment,
) -> Attempt? {
  key = try @first_in_queue(family)
  var case = @case(key)
  attempt = Attempt(key, worker, case.start(@family(key.0).plan), now)
  @cases.put(key, case)
  @attempts.insert(id, attempt)
  attempt
}

pub fn State.report(edit self, id: AttemptId, report: Report) {
  var attempt = @attempt(id)
  was_running = attempt.is_running()
  if not attempt.add_report(report) { return }
  @attempts.put(id, attempt)
  if was_running { @update_case(attempt.case, case => case.remove_worker()) }

  match report.outcome {
    :answered(verdict) => {
      known = Result { attempt: id, point: @case(attempt.case).point, verdict }
      @spread(attempt.case, known)
    }
    :unfinished(setback) => {
      plan = @family(attempt.case.0).plan
      @update_case(attempt.case, case => case.record_setback(plan, attempt.step, setback))
    }
  }
}
