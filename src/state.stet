// The stored data, and the rules that every change to it has to follow.
part queue, room, withdrawals, rechecks, changes, validity, promises

import server/saved_state
import server/store
import ./attempts { Advice, Attempt, CaseKey, Outcome, Report, Withdrawal, lease_period }
import ./cases { Case, Evidence, Status }
import ./escalation { Amount, Plan, Progress, Setback }
import ./grid { Grid, Parameter, Point }
import ./inference { Result, Rule, Verdict, is_below }
import ./names { AttemptId, Name }
import ./reasons { Search }
import ./rejection { Rejection }

const max_families = 10_000
const max_total_cases = 1_000_000
const max_lapses_per_change = 5_000

pub data Family { rule: Rule, plan: Plan, grid: Grid }

// Only in a monotone family can one report or withdrawal change every case.
data FamilyIndexes {
  monotone: store.Index<Int>,  // by the memory that such a change takes
}

FamilyIndexes is store.Indexes<Name, Family> {
  fn add_keys(edit self, name: Name, family: Family) {
    if family.rule is :monotone { @monotone.add(family.change_bytes(name)) }
  }
}

data CaseIndexes {
  // The queue is a view of the cases that are waiting, so it can't disagree with them. Rechecks go
  // first. After that it's ordered by tries, so that the easy cases finish before the hard ones get
  // large budgets, and then by depth, which makes each round a binary search.
  queue: store.Index<(Int, Int, Int)>,
  family_queue: store.Index<(Name, Int, Int, Int)>,

  // The last lane of a family's queue again, grouped by Case.too_little, so that a small worker can
  // pass over the cases that are too large for it without reading them.
  by_memory: store.Index<(Name, Int, Int, Int)>,
  status: store.Index<(Name, Text)>,
  contradicted: store.Index<Name>,
  rechecks: store.Index<Name>,
}

CaseIndexes is store.Indexes<CaseKey, Case> {
  fn add_keys(edit self, key: CaseKey, case: Case) {
    @status.add((key.0, case.status().name))
    if case.is_contradicted() { @contradicted.add(key.0) }
    if case.has_recheck { @rechecks.add(key.0) }
    if case.is_queued() {
      lane = case.lane()
      @queue.add((lane, case.tries, case.depth))
      @family_queue.add((key.0, lane, case.tries, case.depth))
      if lane == 2 {
        @by_memory.add((key.0, case.too_little, case.tries, case.depth))
      }
    }
  }
}

data AttemptIndexes {
  case: store.Index<CaseKey>,
  lease_ends: store.Index<Moment>,
  answers: store.Index<(Name, Text)>,  // by family and verdict, whether withdrawn or not
}

AttemptIndexes is store.Indexes<AttemptId, Attempt> {
  fn add_keys(edit self, _id: AttemptId, attempt: Attempt) {
    @case.add(attempt.case)
    if attempt.lease_ends is some(end) { @lease_ends.add(end) }
    if attempt.has_reported(:answered(:success)) { @answers.add((attempt.case.0, "success")) }
    if attempt.has_reported(:answered(:failure)) { @answers.add((attempt.case.0, "failure")) }
  }
}

pub type State {
  families: store.Table<Name, Family, store.InMemory, FamilyIndexes> = store.Table(),
  cases: store.Table<CaseKey, Case, store.InMemory, CaseIndexes> = store.Table(),
  attempts: store.Table<AttemptId, Attempt, store.InMemory, AttemptIndexes> = store.Table(),
}

pub State is store.Tables

pub const database = saved_state.Database<State>.new()

pub fn State.new() -> State { State {} }

pub State is saved_state.Stored {
  // This runs after every change, and nothing is saved if a rule is broken.
  fn rules(before: State, after: State, edit tx: saved_state.Tx) {
    reports_are_kept = after.attempts.all_changes(before.attempts, (_, earlier, later) => {
      stored = earlier else return true
      later is some(attempt) and attempt.continues(stored)
    })

    kept_reports_are_kept = tx.keeps_rule("a report or a withdrawal is final", reports_are_kept)
    proved require kept_reports_are_kept

    rules_are_fixed = after.families.all_changes(
      before.families,
      (_, earlier, later) => earlier is none or later?.rule == earlier?.rule,
    )
    kept_rules_are_fixed = tx.keeps_rule("a family's rule never changes", rules_are_fixed)
    proved require kept_rules_are_fixed

    cases_are_kept = after.cases.all_changes(before.cases, (_, earlier, later) => {
      stored = earlier else return true
      later is some(case)
        and case.point == stored.point
        and after.keeps_standing(:success, case.success, stored.success)
        and after.keeps_standing(:failure, case.failure, stored.failure)
    })

    kept_cases_are_kept =
      tx.keeps_rule("a case keeps its point and standing evidence", cases_are_kept)
    proved require kept_cases_are_kept

    evidence_is_real = after.cases.all_changes(before.cases, (key, _, later) => {
      case = later else return true
      after.supports(key, case, :success) and after.supports(key, case, :failure)
    })

    tx.guard_rule("a case's verdict follows from a standing result", evidence_is_real)

    workers_match = after.attempts.totals_match(
      before.attempts,
      key: attempt => attempt.case,
      amount: attempt => if attempt.is_running() { 1 } else { 0 },
      totals: after.cases,
      totals_before: before.cases,
      total: case => case.workers,
    )
    tx.guard_rule("a case counts the attempts that hold a lease on it", workers_match)

    // Only the tests that break a rule on purpose skip these proofs. See package.stet.
    if not tx.skips_proof {
      proved require if before.is_valid() { after.is_valid() }
      proved require if before.is_valid() { evidence_is_real }
    }
  }
}

// Whether the evidence has all that `earlier` had, apart from results that have been withdrawn.
fn State.keeps_standing(self, verdict: Verdict, evidence: Evidence, earlier: Evidence) -> Bool {
  @may_replace(verdict, earlier.computed, evidence.computed)
    and @may_replace(verdict, earlier.implied, evidence.implied)
}

fn State.may_replace(self, verdict: Verdict, earlier: AttemptId?, later: AttemptId?) -> Bool {
  id = earlier else return true
  later == id or @attempts.read(id, attempt => attempt.is_withdrawn(verdict)) == true
}

// Whether standing results bear out the case's evidence for a verdict.
fn State.supports(self, key: CaseKey, case: Case, verdict: Verdict) -> Bool {
  claim if @bears_out(key.0, case.point, verdict, case.evidence(verdict)) { result }

  evidence = case.evidence(verdict)
  if evidence.computed is some(id) {
    if @standing_result(id, key.0, verdict)?.point != case.point { return false }
  }

  id = evidence.implied else return true
  known = @standing_result(id, key.0, verdict) else return false
  rule = @families.read(key.0, family => family.rule) else return false
  rule.implies(known, case.point)
}

// Returns none unless the attempt was in this family, and stands by this verdict.
fn State.standing_result(self, id: AttemptId, family: Name, verdict: Verdict) -> Result? {
  attempt = try @attempts.get(id)
  if attempt.case.0 != family or not attempt.stands_by(verdict) { return none }
  Result { attempt: id, point: (try @cases.get(attempt.case)).point, verdict }
}

// ## Families

pub fn State.family(self, name: Name) -> Family { @families.get(name) else fail Rejection.missing }

pub fn State.has_family(self, name: Name) -> Bool { @families.has(name) }

pub fn State.all_families(self) -> store.Iter<Name, Family> { @families.all() }

pub fn State.add_family(edit self, name: Name, family: Family) {
  // With no strategy, a new case would be at the head of the queue with nothing to try.
  require not family.plan.strategies.is_empty()

  claim if succeeds and (old self).is_valid() { @is_valid() }
  claim @knows_same_as(old self)
  claim @keeps_cases(old self)

  if @families.has(name) { fail Rejection.exists }
  size = family.grid.size()
  if @families.size() >= max_families or @cases.size() + size > max_total_cases {
    fail Rejection.full
  }

  @families.insert(name, family)
  for position in 0..size {
    case = Case(family.grid.point_at(position), family.grid.depth_at(position))
    @cases.insert((name, position), case)
  }
}

// Each case carries on from the budgets that it has already run out of.
pub fn State.set_plan(edit self, name: Name, plan: Plan) {
  claim if succeeds and (old self).is_valid() { @is_valid() }
  claim @knows_same_as(old self)
  claim @keeps_cases(old self)

  // The plan is stored, and reaches each of the family's cases and no others.
  claim succeeds == (old @families).has(name)
  claim if succeeds {
    @families.row(name)?.plan == plan and every key: CaseKey {
      if key.0 == name {
        has_followed(@cases.row(key), (old @cases).row(key), plan)
      } else {
        identical(@cases.row(key), (old @cases).row(key))
      }
    }
  }

  if not @families.update(name, family => { family.plan = plan }) { fail Rejection.missing }
  keys = @cases_of(name).keys()
  for done, key in keys {
    invariant every other: CaseKey {
      if keys[..done].has(other) {
        has_followed(@cases.row(other), (old @cases).row(other), plan)
      } else {
        identical(@cases.row(other), (old @cases).row(other))
      }
    }

    @follow_plan(key, plan)
  }
}

fn State.follow_plan(edit self, key: CaseKey, plan: Plan) {
  claim @cases.differs_only_at(old @cases, key)
  claim has_followed(@cases.row(key), (old @cases).row(key), plan)

  @update_case(key, case => case.follow(plan))
}

// ## Cases

pub fn State.case(self, key: CaseKey) -> Case {
  @cases.get(key) else panic("a case is never removed")
}

pub fn State.key_at(self, family: Name, point: [Parameter]) -> CaseKey {
  (family, @family(family).grid.position_of(point) else fail Rejection.missing)
}

pub fn State.cases_of(self, family: Name) -> store.Iter<CaseKey, Case> {
  @cases.all().under(family)
}

pub fn State.count_cases(self, family: Name, status: Status) -> Int {
  @cases.count_by(it => it.status, (family, status.name))
}

pub fn State.contradicted_cases(self, family: Name) -> List<CaseKey> {
  claim every key: CaseKey { result.has(key) == (key.0 == family and @is_flagged(key)) }

  @cases.all_with_key(it => it.contradicted, family).keys()
}

// Up to `count` of the cases that an older server saved without Case.too_little, and that need it.
pub fn State.unassessed_cases(self, after: CaseKey?, count: Int) -> List<CaseKey> {
  var keys = List<CaseKey>()
  for row in @cases.all().after(after) {
    if keys.size == count { break }
    key = row.key()
    if row.read(
      case => case.tries > 0 and case.too_little != case.progress.too_little(@plan_for(key))
    ) {
      keys.push(key)
    }
  }

  keys
}

pub fn State.assess_cases(edit self, keys: [CaseKey]) {
  claim if (old self).is_valid() { @is_valid() }
  claim @knows_same_as(old self)
  claim @keeps_cases(old self)

  for key in keys {
    plan = @plan_for(key)
    @update_case(key, case => case.assess(plan))
  }
}

fn State.plan_for(self, key: CaseKey) -> Plan {
  @families.read(key.0, family => family.plan) else panic("a family is never removed")
}

fn State.update_case(edit self, key: CaseKey, make_edit: fn(edit Case)) {
  stored = @case(key)
  var case = copy stored
  make_edit(edit case)
  if case != stored { @cases.put(key, case) }
}

// The case holds the verdict, if the result implies it.
spec fn has_heard(case: Case?, rule: Rule, known: Result) -> Bool {
  told = case else return true
  told.has_evidence(known.verdict) or not rule.implies(known, told.point)
}

// Tells every case that the result at `source` says something about.
fn State.spread(edit self, source: CaseKey, known: Result) {
  claim fails == not (old @families).has(source.0)
  claim if succeeds { @has_spread(old self, source, known) }
  claim @keeps_cases(old self)

  // No case that the result settles or contradicts is missed.
  claim if succeeds and @families.row(source.0)?.rule == :monotone {
    every position: Int {
      has_heard(@cases.row((source.0, position)), :monotone, known)
    }
  }

  claim if succeeds { has_heard(@cases.row(source), :independent, known) }

  rule = @family(source.0).rule
  keys: List<CaseKey> = match rule {
    :monotone => @cases.all().under(source.0).keys()
    :independent => [source]
  }

  for done, key in keys {
    invariant every other: CaseKey {
      identical(
        @cases.row(other),
        if keys[..done].has(other) {
          told((old @cases).row(other), rule, known)
        } else {
          (old @cases).row(other)
        },
      )
    }

    var case = @case(key)
    if case.learn(rule, known) { @cases.put(key, case) }
  }
}

// ## Attempts

pub fn State.attempt(self, id: AttemptId) -> Attempt {
  @attempts.get(id) else fail Rejection.missing
}

// The oldest comes first.
pub fn State.attempts_at(self, key: CaseKey) -> List<(AttemptId, Attempt)> {
  claim every (id, attempt) in result {
    attempt.case == key and identical(@attempts.row(id), some(attempt))
  }

  claim every id: AttemptId {
    if @attempts.row(id)?.case == key { result.any(row => row.0 == id) }
  }

  @attempts.all_with_key(it => it.case, key).to_list()
}

// Saves an edited attempt, and keeps its case's count of workers in step.
fn State.put_attempt(edit self, id: AttemptId, attempt: Attempt) {
  claim if (old self).counts_workers() and (old @attempts).row(id)?.case == attempt.case {
    @counts_workers()
  }

  claim identical(@attempts.row(id), some(attempt)) and @attempts.differs_only_at(old @attempts, id)
  claim @cases.differs_only_at(old @cases, attempt.case)
  claim if (old @cases).row(attempt.case) is some(earlier) {
    @cases.row(attempt.case) is some(case) and case.differs_only_in_workers(earlier)
  } else {
    @cases.row(attempt.case) is none
  }

  claim @keeps_cases(old self)

  was_running = @attempts.read(id, stored => stored.is_running()) == true
  match (was_running, attempt.is_running()) {
    (false, true) => @update_case(attempt.case, case => case.add_worker())
    (true, false) => @update_case(attempt.case, case => case.remove_worker())
    else => {}
  }

  @attempts.put(id, attempt)
}

// Gives a worker the next case, from one family or from any. Returns none if no case is waiting
// that it has the memory for.
pub fn State.start_attempt(
  edit self,
  id: AttemptId,
  worker: Name,
  family: Name?,
  memory: Amount?,
  now: Moment,
) -> Attempt? {
  claim if succeeds and (old self).is_valid() { @is_valid() }
  claim @knows_same_as(old self)
  claim @keeps_cases(old self)

  // The case was waiting, and gets the next step of its family's current plan.
  claim if succeeds and result is some(attempt) {
    (family is none or family == attempt.case.0)
      and identical(@attempts.row(id), some(attempt))
      and attempt.is_running()
      and (old @cases).row(attempt.case) is some(case)
      and case.is_queued()
      and (old @families).row(attempt.case.0) is some(stored)
      and case.progress.next_step(stored.plan, (old self).held_back(attempt.case), memory)
        == attempt.step
  }

  // The worker gets no more memory than it has, and no less than the family's first amount.
  claim if succeeds and result is some(attempt) {
    (if memory is some(amount) { attempt.step.megabytes <= amount })
      and (old @families).row(attempt.case.0) is some(stored)
      and attempt.step.megabytes >= stored.plan.megabytes.first
  }

  // Turning a worker away changes nothing.
  claim if succeeds and result is none { identical(self, old self) }

  // A settled case is only handed out for a recheck.
  claim if succeeds and result is some(attempt) and (old @cases).row(attempt.case) is some(case) {
    case.has_recheck or case.status() is :waiting
  }

  // Rechecks go first.
  claim if succeeds and result is some(attempt) and not (old self).has_recheck(attempt.case) {
    every key: CaseKey {
      if (family is none or family == key.0) and (old self).has_recheck(key) {
        not (old self).is_queued_for(key, memory)
      }
    }
  }

  // Nobody else holds the case, and no budget that has already run out on it is tried again.
  claim if succeeds and result is some(attempt) and (old self).is_valid() {
    (old self).is_unleased(attempt.case) and (old self).is_escalation(attempt)
  }

  // A worker is only turned away if it names an unknown family, or no case is waiting for it.
  claim if fails and (old self).is_valid() {
    family is some(name) and not (old @families).has(name)
  }

  claim if succeeds and result is none and (old self).is_valid() {
    every key: CaseKey {
      if family is none or family == key.0 { not (old self).is_queued_for(key, memory) }
    }
  }

  key = try @first_in_queue(family, memory)
  proof no_leases_means_unleased(self, key)
  var case = @case(key)

  // allow(slow-guard): checking that the case is waiting only loops over the two verdicts.
  attempt = Attempt(key, worker, case.start(@family(key.0).plan, @held_back(key), memory), now)
  @cases.put(key, case)
  @attempts.insert(id, attempt)
  attempt
}

// See Report.rank.
pub fn State.next_rank(self, id: AttemptId, outcome: Outcome) -> Int {
  @attempts.count_by(it => it.answers, (@attempt(id).case.0, outcome.name()))
}

pub fn State.report(edit self, id: AttemptId, report: Report) {
  claim if succeeds and (old self).is_valid() { @is_valid() }
  claim @keeps_cases(old self)

  claim @has_same_withdrawals(old self)

  // A new answer ends the recheck of its own case. No other report ends one, and none opens one.
  claim if succeeds and (old @attempts).row(id) is some(attempt) {
    is_new_answer = report.outcome is :answered(_) and not attempt.has_reported(report.outcome)
    every key: CaseKey {
      @has_recheck(key)
        == ((old self).has_recheck(key) and not (is_new_answer and key == attempt.case))
    }
  }

  // An attempt that ends with no answer adds nothing to what's known about any case.
  claim if report.outcome is :unfinished(_) { @knows_same_as(old self) }

  // A new setback is recorded on its own case, and changes no other.
  claim if succeeds
      and report.outcome is :unfinished(setback)
      and (old @attempts).row(id) is some(attempt)
      and not attempt.has_reported(report.outcome)
      and (old @cases).row(attempt.case) is some(earlier) {
    @cases.row(attempt.case) is some(case)
      and case.progress.adds(earlier.progress, attempt.step, setback)
      and @cases.differs_only_at(old @cases, attempt.case)
  }

  // A new report takes back its own attempt's lapse, and no other's.
  claim if succeeds and not (old self).has_report(id, report.outcome) {
    every other: AttemptId {
      @counts_lapse(other) == (other != id and (old self).counts_lapse(other))
    }
  }

  // A repeat changes nothing, so a crash is only counted once.
  claim if (old @attempts).row(id) is some(attempt) and attempt.has_reported(report.outcome) {
    identical(self, old self)
  }

  // Under the monotone rule, a new answer reaches every case that it implies, including any that
  // already has the opposite result.
  claim if succeeds
      and report.outcome is :answered(verdict)
      and (old @attempts).row(id) is some(attempt)
      and not attempt.has_reported(report.outcome)
      and (old @families).row(attempt.case.0)?.rule == :monotone
      and (old @cases).row(attempt.case) is some(source) {
    every position: Int {
      has_heard(@cases.row((attempt.case.0, position)), :monotone, Result {
        attempt: id,
        point: source.point,
        verdict,
      })
    }
  }

  // A report on a known attempt is stored, even if it's late or contradicts another.
  claim if succeeds { @adds_report(old self, id, report.outcome) }

  claim if fails {
    not (old @attempts.row(id) is some(stored) and (old @families).has(stored.case.0))
  }

  var attempt = @attempt(id)
  if not attempt.add_report(report) { return }
  @put_attempt(id, attempt)
  @set_lapsed(id, attempt, false)
  prove if (old self).is_valid() { @counts_crashes_once() }
  prove every other: AttemptId {
    @counts_lapse(other) == (other != id and (old self).counts_lapse(other))
  }

  match report.outcome {
    :answered(verdict) => {
      known = Result { attempt: id, point: @case(attempt.case).point, verdict }
      @spread(attempt.case, known)
      prove if (old self).is_valid() { @is_sound() }
      prove if (old self).is_valid() { @is_complete() }
      prove if (old self).is_valid() { @is_valid() }
      prove every other: AttemptId {
        @counts_lapse(other) == (other != id and (old self).counts_lapse(other))
      }

      _ = @set_recheck(attempt.case, false)
    }
    :unfinished(setback) => @record_setback(attempt, setback)
  }
}

fn State.record_setback(edit self, attempt: Attempt, setback: Setback) {
  claim @changes_only_progress(old self, attempt.case)
  claim @progress_at(attempt.case).adds((old self).progress_at(attempt.case), attempt.step, setback)
  claim @progress_at(attempt.case).has_same_lapses((old self).progress_at(attempt.case))
  claim if (old self).counts_crashes_once() { @counts_crashes_once() }
  claim every id: AttemptId { @counts_lapse(id) == (old self).counts_lapse(id) }

  plan = @plan_for(attempt.case)
  @update_case(attempt.case, case => case.record_setback(plan, attempt.step, setback))
}

// ## Leases

// Has the attempt's case count its silence as a crash, or stop doing so.
fn State.set_lapsed(edit self, id: AttemptId, attempt: Attempt, is_lapsed: Bool) {
  claim @changes_only_progress(old self, attempt.case)
  claim @progress_at(attempt.case)
    .sets_lapse((old self).progress_at(attempt.case), attempt.step, id, is_lapsed)

  plan = @plan_for(attempt.case)
  @update_case(attempt.case, case => case.set_lapsed(plan, attempt.step, id, is_lapsed))
}

pub fn State.renew_lease(edit self, id: AttemptId, now: Moment) -> Advice {
  claim if succeeds and (old self).is_valid() { @is_valid() }
  claim @knows_same_as(old self)
  claim @keeps_cases(old self)

  // A worker is told to drop its case exactly when it hasn't reported, and the case is settled
  // and has no recheck.
  claim succeeds == (old @attempts).has(id)
  claim if succeeds
      and (old @attempts).row(id) is some(stored)
      and (old @cases).row(stored.case) is some(case) {
    (result is :settled)
      == (stored.reports.is_empty()
        and case.status() is :computed | :skipped
        and not case.has_recheck)
  }

  // One that's told to carry on holds a lease for five more minutes.
  claim if succeeds and result is :carry_on { @attempts.row(id)?.lease_ends == now + 5m }

  // That takes back its own lapse, and no other advice counts one or takes one back.
  claim @has_same_setbacks(old self)
  claim if succeeds {
    every other: AttemptId {
      @counts_lapse(other)
        == ((old self).counts_lapse(other) and not (other == id and result is :carry_on))
    }
  }

  var attempt = @attempt(id)
  advice = attempt.renew_lease(@case(attempt.case).needs_answer(), now)
  @put_attempt(id, attempt)
  if advice is :carry_on { @set_lapsed(id, attempt, false) }
  advice
}

// Includes any lease that ends impossibly late, which means that the clock has been set back.
pub fn State.lapsed_leases(self, now: Moment) -> List<AttemptId> {
  claim every id in result { @holds_lease(id) }

  @attempts.all_by(it => it.lease_ends).before(now).keys()
    + @attempts.all_by(it => it.lease_ends).after(now + lease_period * 2).keys()
}

// Ends the leases that have run out, among those of the `silent` attempts. Each counts as a crash
// until its worker comes back. Silence says nothing about a budget.
pub fn State.end_lapsed_leases(edit self, silent: Set<AttemptId>, now: Moment) {
  claim if succeeds and (old self).is_valid() { @is_valid() }
  claim @knows_same_as(old self)
  claim @keeps_cases(old self)

  // No other attempt is touched.
  claim every id: AttemptId {
    silent.has(id) or identical(@attempts.row(id), (old @attempts).row(id))
  }

  // No budget is used up, and a lapse is counted for just the attempts that lose their leases.
  claim @has_same_setbacks(old self)
  claim every id: AttemptId {
    @counts_lapse(id)
      == ((old self).counts_lapse(id) or ((old self).holds_lease(id) and not @holds_lease(id)))
  }

  for id in @lapsed_leases(now).filter(id => silent.has(id)).first_items(max_lapses_per_change) {
    @lapse(id)
  }
}

fn State.lapse(edit self, id: AttemptId) {
  claim if succeeds
      and (old self).is_valid()
      and ((old self).holds_lease(id) or (old self).counts_lapse(id)) {
    @is_valid()
  }

  claim @knows_same_as(old self) and @keeps_cases(old self) and @has_same_setbacks(old self)
  claim @attempts.differs_only_at(old @attempts, id)
  claim if fails { identical(self, old self) } else { not @holds_lease(id) }
  claim if succeeds {
    every other: AttemptId {
      @counts_lapse(other) == (other == id or (old self).counts_lapse(other))
    }
  }

  var attempt = @attempt(id)
  attempt.end_lease()
  @put_attempt(id, attempt)
  @set_lapsed(id, attempt, true)
}
