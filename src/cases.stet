// One case: what's known about it, and whether it needs a worker.
import server/store
import ./escalation { Amount, Exceeded, Plan, Progress, Setback, Step }
import ./grid { Point }
import ./inference { Result, Rule, Verdict }
import ./names { AttemptId, Name }

pub type Status =
  | computed   // It has a result of its own.
  | skipped    // Results at other points imply one verdict for it, and not the other.
  | waiting    // It's unsettled, and in the queue.
  | running    // A worker has it.
  | exhausted  // It has used all that its family's plan allows, and has no answer.

// The parts of the queue, in the order that they're served.
pub type Lane = recheck | first_try | retry

// Sorts the cases in the queue. See Case.place.
pub type Place = (Int, Int, Int)

// The reasons to believe one verdict about a case. Each is the first standing result that gave one.
pub data Evidence {
  computed: AttemptId? = none,  // an attempt at this case
  implied: AttemptId? = none,   // an attempt at another case, by the family's rule
}

pub fn Evidence.witness(self) -> AttemptId? { @computed else @implied }

pub fn Evidence.cites(self, id: AttemptId) -> Bool { @computed == id or @implied == id }

fn Evidence.includes(self, earlier: Evidence) -> Bool {
  (earlier.computed is none or @computed == earlier.computed)
    and (earlier.implied is none or @implied == earlier.implied)
}

pub type Case {
  pub readonly point: Point,
  pub readonly depth: Int,  // See Grid.depth_at.
  pub readonly success: Evidence = Evidence {},
  pub readonly failure: Evidence = Evidence {},
  pub readonly progress: Progress = Progress.new(),
  pub readonly tries: Size = 0,
  pub readonly workers: Size = 0,  // How many attempts at it are running.
  is_exhausted: Bool = false,
  pub readonly has_recheck: Bool = false,  // The team wants a new answer, even if it's settled.

  // Only a worker with more memory than this can be given it. Older servers didn't save it.
  pub readonly too_little: Exceeded = 0,
}

pub Case is store.Row, Equal

pub fn Case.new(point: Point, depth: Int = 0) -> Case { Case { point, depth } }

pub fn Case.status(self) -> Status {
  claim (result is :computed) == (@success.computed is not none or @failure.computed is not none)

  // A case is skipped exactly when it has no result, and others imply just one verdict for it.
  claim (result is :skipped)
    == (result is not :computed and (@success.implied is none) != (@failure.implied is none))

  // Only a case that nobody is running is in the queue.
  claim if result is :waiting { @workers == 0 }

  if Verdict.all.any(verdict => @evidence(verdict).computed is not none) { return :computed }
  if Verdict.all.count(verdict => @has_evidence(verdict)) == 1 { return :skipped }
  @stage()
}

// How the work on it stands, whether or not it's settled. This is an open recheck's state.
pub fn Case.stage(self) -> Status {
  if @workers > 0 { return :running }
  if @is_exhausted { :exhausted } else { :waiting }
}

pub fn Case.is_settled(self) -> Bool { @status() is :computed | :skipped }

pub fn Case.needs_answer(self) -> Bool { @has_recheck or not @is_settled() }

pub fn Case.is_queued(self) -> Bool {
  claim result == (@status() is :waiting or (@has_recheck and @workers == 0 and not @is_exhausted))

  @needs_answer() and @stage() is :waiting
}

pub fn Case.lane(self) -> Lane {
  if @has_recheck { :recheck } else if @tries == 0 { :first_try } else { :retry }
}

// Within a lane, the queue goes by tries, so that the easy cases finish before the hard ones get
// large budgets, and then by depth, which makes each round a binary search.
pub fn Case.place(self) -> Place { (Int(@lane()), @tries, @depth) }

pub spec fn Case.with_recheck(self, is_open: Bool) -> Case { Case { ..self, has_recheck: is_open } }

pub fn Case.set_recheck(edit self, is_open: Bool) {
  claim @status() == (old self).status()

  @has_recheck = is_open
}

// ## Results

pub fn Case.evidence(self, verdict: Verdict) -> Evidence {
  if verdict is :success { @success } else { @failure }
}

pub fn Case.has_evidence(self, verdict: Verdict) -> Bool {
  @evidence(verdict).witness() is not none
}

// A case with evidence of both verdicts isn't known to have either.
pub fn Case.is_known(self, verdict: Verdict) -> Bool {
  @has_evidence(verdict) and not @has_evidence(verdict.opposite())
}

// Whether this case has a result that another result, here or elsewhere, contradicts.
pub fn Case.is_contradicted(self) -> Bool {
  claim result == Verdict.all.any(
    verdict => @evidence(verdict).computed is not none and @has_evidence(verdict.opposite())
  )

  @status() is :computed and @has_evidence(:success) and @has_evidence(:failure)
}

// Whether this is the same case as `earlier`, with all of its evidence.
pub fn Case.continues(self, earlier: Case) -> Bool {
  @point == earlier.point
    and @success.includes(earlier.success)
    and @failure.includes(earlier.failure)
}

// The case once it has been told of a result. That fills at most one gap in its evidence.
pub spec fn Case.told(self, rule: Rule, known: Result) -> Case {
  if not rule.implies(known, @point) { return self }
  held = @evidence(known.verdict)
  evidence = if known.point == @point {
    Evidence { ..held, computed: held.computed else known.attempt }
  } else {
    Evidence { ..held, implied: held.implied else known.attempt }
  }

  if known.verdict is :success {
    Case { ..self, success: evidence }
  } else {
    Case { ..self, failure: evidence }
  }
}

// Takes note of a result in this case's family, and returns whether that changed anything.
pub fn Case.learn(edit self, rule: Rule, known: Result) -> Bool {
  // The case gains a verdict exactly when the result implies it.
  claim @has_evidence(known.verdict)
    == ((old self).has_evidence(known.verdict) or rule.implies(known, @point))

  // Evidence for the opposite verdict is kept.
  claim @evidence(known.verdict.opposite()) == (old self).evidence(known.verdict.opposite())

  claim identical(self, (old self).told(rule, known))
  claim result or identical(self, old self)

  if not rule.implies(known, @point) { return false }
  is_here = known.point == @point
  edit evidence = if known.verdict is :success { @success } else { @failure }
  edit reason = if is_here { evidence.computed } else { evidence.implied }
  if reason is not none { return false }
  reason = known.attempt
  true
}

// Whether this is `earlier`, apart from any evidence that named this result.
pub spec fn Case.only_replaces(self, earlier: Case, id: AttemptId, verdict: Verdict) -> Bool {
  (was, now) = (earlier.evidence(verdict), @evidence(verdict))
  identical(self, Case { ..earlier, success: @success, failure: @failure })
    and @evidence(verdict.opposite()) == earlier.evidence(verdict.opposite())
    and (was.computed == id or now.computed == was.computed)
    and (was.implied == id or now.implied == was.implied)
}

pub fn Case.set_evidence(edit self, verdict: Verdict, take evidence: Evidence) {
  if verdict is :success { @success = evidence } else { @failure = evidence }
}

// ## Attempts

// Whether it's marked as exhausted exactly when this plan has no step left for it, and asks for no
// more memory than it needs.
pub spec fn Case.agrees_with(self, plan: Plan) -> Bool {
  @is_exhausted == @progress.is_spent(plan) and @progress.needs_more_than(plan, @too_little)
}

// Works out what the indexes need to know about its progress, since they can't see the plan.
pub fn Case.assess(edit self, plan: Plan) {
  claim @agrees_with(plan) and @differs_only_in_progress(old self)
  claim identical(@progress, old @progress)

  @is_exhausted = @progress.next_step(plan) is none
  @too_little = @progress.too_little(plan)
}

// Whether the two are the same, apart from how many workers they have.
pub spec fn Case.differs_only_in_workers(self, other: Case) -> Bool {
  identical(self, Case { ..other, workers: @workers })
}

// Counts a new attempt, and returns what it should try.
pub fn Case.start(edit self, plan: Plan, held_back: [Name], memory: Amount?) -> Step {
  require @is_queued()

  step =
    @progress.next_step(plan, held_back, memory) else panic("the case has a step for this worker")
  @progress.count_try(step.strategy)
  @tries += 1
  @add_worker()
  step
}

pub fn Case.add_worker(edit self) { @workers += 1 }

pub fn Case.remove_worker(edit self) { @workers -= 1 }

pub fn Case.record_setback(edit self, plan: Plan, step: Step, setback: Setback) {
  @progress.record(step, setback)
  @assess(plan)
}

// Whether the two are the same, apart from their progress and what follows from it.
pub spec fn Case.differs_only_in_progress(self, other: Case) -> Bool {
  identical(self, Case {
    ..other,
    progress: @progress,
    is_exhausted: @is_exhausted,
    too_little: @too_little,
  })
}

pub fn Case.set_lapsed(edit self, plan: Plan, step: Step, id: AttemptId, is_lapsed: Bool) {
  @progress.set_lapsed(step, id, is_lapsed)
  @assess(plan)
}

// Whether this is `earlier` under a new plan, which changes only its crashes and what it
// still needs.
pub spec fn Case.has_followed(self, earlier: Case, plan: Plan) -> Bool {
  @differs_only_in_progress(earlier) and @progress.forgives(earlier.progress) and @agrees_with(plan)
}

// A new plan is also how the team says that a crash has been mended.
pub fn Case.follow(edit self, plan: Plan) {
  claim @has_followed(old self, plan)

  @progress.forgive_crashes()
  @assess(plan)
}
