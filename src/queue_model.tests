// Compares the server's replies with a plain model, which remembers only what workers were told and
// what they said. It's written from SPEC.md, README.md and NOTES.md, and calls none of the server's
// code.
import sim
import ./session { Session }

// What the model plays against. main.tests has one that's the whole program.
pub trait Server {
  // Returns the reply to a command.
  command(edit self, line: Str) -> Text

  // Returns the rows of a query.
  listing(edit self, line: Str) -> List<Text>
  time(self) -> Moment
  pass(edit self, time: Duration)

  // Returns false if it has no disk to start again from.
  restart(edit self) -> Bool
}

Session is Server {
  fn command(edit self, line: Str) -> Text {
    if not line.starts_with("NEXT ") { return @send(line) }
    job = @try_next(line) else return "OK none"
    "OK {job.id} {job.task}"
  }

  fn listing(edit self, line: Str) -> List<Text> { @rows(line) }

  fn time(self) -> Moment { @now }

  fn pass(edit self, time: Duration) { expect @wait(time) succeeds }

  fn restart(edit self) -> Bool { false }
}

const verdicts = ["success", "failure"]
const setbacks = ["out_of_time", "out_of_memory", "crashed"]
const statuses = ["computed", "skipped", "waiting", "running", "exhausted"]

// Each budget is the first amount and the largest.
type Plan { strategies: List<Text>, seconds: (Int, Int), megabytes: (Int, Int) }

// In the first two, doubling differs from adding and overshoots the limit. The last is soon spent.
const plans: List<Plan> = [
  Plan { strategies: ["a", "b"], seconds: (3, 13), megabytes: (5, 11) },
  Plan { strategies: ["c", "b", "a"], seconds: (205, 850), megabytes: (3, 14) },
  Plan { strategies: ["b"], seconds: (1, 3), megabytes: (1, 2) },
]

fn Plan.words(self) -> Text {
  "{@strategies.join(",")} {@seconds.0}..{@seconds.1}s {@megabytes.0}..{@megabytes.1}MB"
}

type Cell = (Int, Int)

fn point_of(cell: Cell) -> Text { "x={cell.0} y={cell.1}" }

type Given {
  id: Text,
  strategy: Text,
  seconds: Int,
  megabytes: Int,
  is_lowered: Bool,  // Its worker's memory made its budget less than was due.
  started: Moment,
  last_heard: Moment?,  // This is none once it no longer holds its case.
  outcomes: List<Text> = [],
  is_forgiven: Bool = false,  // A PLAN has followed its crash.
  is_missing: Bool = false,   // Its lease has lapsed, and that hasn't been taken back or forgiven.
}

type Case { cell: Cell, jobs: List<Given> = [], has_recheck: Bool = false }

type Answer { id: Text, cell: Cell, is_success: Bool }

fn Answer.verdict(self) -> Str {
  if @is_success { "success" } else { "failure" }
}

fn Answer.words(self) -> Text { "{@verdict()} {@id} {point_of(@cell)}" }

type Family {
  name: Text,
  is_monotone: Bool,
  plan: Plan,
  cases: List<Case>,
  answers: List<Answer> = [],  // the standing ones, in the order that they arrived
}

fn Family.rule(self) -> Str {
  if @is_monotone { "monotone" } else { "independent" }
}

// ## What the results say

fn Family.result_at(self, cell: Cell, is_success: Bool) -> read Answer? {
  @answers.first_where(answer => answer.is_success == is_success and answer.cell == cell)
}

fn Family.implied_by(self, cell: Cell, is_success: Bool) -> read Answer? {
  if not @is_monotone { return none }
  @answers.first_where(answer => {
    (small, large) = if is_success { (cell, answer.cell) } else { (answer.cell, cell) }
    answer.is_success == is_success and small != large and small.0 <= large.0 and small.1 <= large.1
  })
}

fn Family.reason(self, cell: Cell, is_success: Bool) -> read Answer? {
  @result_at(cell, is_success) else @implied_by(cell, is_success)
}

fn Family.verdict(self, cell: Cell) -> Str {
  match (@reason(cell, true) is not none, @reason(cell, false) is not none) {
    (true, true) => "conflict"
    (true, false) => "success"
    (false, true) => "failure"
    (false, false) => "unknown"
  }
}

fn Family.is_on_boundary(self, answer: Answer) -> Bool {
  if @is_monotone { return @implied_by(answer.cell, answer.is_success) is none }
  @cases.any(other => {
    distance = (other.cell.0 - answer.cell.0).abs() + (other.cell.1 - answer.cell.1).abs()
    distance == 1 and @verdict(other.cell) != answer.verdict()
  })
}

// ## What still needs a worker

fn Case.crashes(self, strategy: Str) -> List<Given> {
  @jobs.filter(job => {
    has_crashed = job.is_missing or (job.outcomes.has("crashed") and not job.is_forgiven)
    job.strategy == strategy and has_crashed
  })
}

// Returns none if the strategy is spent.
fn Case.next_budget(self, plan: Plan, strategy: Str) -> (Int, Int)? {
  var seconds = plan.seconds.0, megabytes = plan.megabytes.0
  for job in @jobs {
    if job.strategy != strategy { continue }
    if job.outcomes.has("out_of_time") {
      if job.seconds >= plan.seconds.1 { return none }
      seconds = max(seconds, job.seconds * 2)
    }

    if job.outcomes.has("out_of_memory") {
      if job.megabytes >= plan.megabytes.1 { return none }
      megabytes = max(megabytes, job.megabytes * 2)
    }
  }

  if @crashes(strategy).count(job => not job.is_lowered) >= 3 { return none }
  (min(seconds, plan.seconds.1), min(megabytes, plan.megabytes.1))
}

// Returns the strategy whose turn it is, and its budgets, for a worker with this much memory.
fn Case.next_turn(self, plan: Plan, memory: Int?) -> (Text, Int, Int)? {
  if @has_recheck {
    fresh = plan.strategies.filter(
      name => not @jobs.any(
        job => job.strategy == name and job.outcomes.any(outcome => verdicts.has(outcome))
      )
    )
    if fresh.any(name => @next_budget(plan, name) is not none) {
      return @turn_among(plan, fresh, memory)
    }
  }

  @turn_among(plan, plan.strategies, memory)
}

fn Case.turn_among(self, plan: Plan, strategies: [Text], memory: Int?) -> (Text, Int, Int)? {
  var turn: (Text, Int, Int)? = none, fewest = Int.max_value()
  for strategy in strategies {
    tries = @jobs.count(job => job.strategy == strategy)
    if tries >= fewest { continue }
    (seconds, due) = @next_budget(plan, strategy) else continue
    megabytes = min(due, memory else due)
    is_repeat = @jobs.any(job => {
      job.strategy == strategy and job.outcomes.has("out_of_memory") and job.megabytes >= megabytes
    })

    if megabytes < plan.megabytes.0 or is_repeat { continue }
    if megabytes < due and @crashes(strategy).size >= 3 { continue }
    turn = (strategy, seconds, megabytes)
    fewest = tries
  }

  turn
}

fn Family.status(self, case: Case) -> Str {
  if @answers.any(answer => answer.cell == case.cell) { return "computed" }
  if @verdict(case.cell) is "success" | "failure" { return "skipped" }
  @work_on(case)
}

fn Family.work_on(self, case: Case) -> Str {
  if case.jobs.any(job => job.last_heard is not none) { return "running" }
  is_spent = @plan.strategies.all(name => case.next_budget(@plan, name) is none)
  if is_spent { "exhausted" } else { "waiting" }
}

// ## Listings

fn Family.family_row(self) -> Text {
  found = @cases.map(case => "{@status(case)}")
  counts = statuses.map(status => "{status}={found.count(other => other == status)}").join(" ")
  contradicted =
    @cases.count(case => @verdict(case.cell) == "conflict" and @status(case) == "computed")
  "family {@name} {@rule()} {@plan.words()} {counts} contradicted={contradicted}"
}

fn Family.case_row(self, case: Case) -> Text {
  "case {@status(case)} {@verdict(case.cell)} {case.jobs.size} {point_of(case.cell)}"
}

fn Family.boundary_rows(self) -> List<Text> {
  var rows = List<Text>()
  for is_success in [true, false] {
    for case in @cases {
      answer = @result_at(case.cell, is_success) else continue
      flag = if @verdict(case.cell) == "conflict" { "contradicted" } else { "consistent" }
      if @is_on_boundary(answer) { rows.push("boundary {flag} {answer.words()}") }
    }
  }

  rows
}

fn Family.conflict_rows(self) -> List<Text> {
  @answers.filter_map(answer => {
    rival = try @reason(answer.cell, not answer.is_success)
    "conflict {answer.words()} against {rival.words()}"
  })
}

fn Family.compare_cases(self, edit server: any Server) {
  expect server.listing("CASES {@name}") == @cases.map(case => @case_row(case))
}

fn Family.compare_rechecks(self, edit server: any Server) {
  open = @cases.filter(case => case.has_recheck)
  expect server.listing("RECHECKS {@name}")
    == open.map(case => "recheck {@work_on(case)} {point_of(case.cell)}")
}

fn Family.compare_reasons(self, edit server: any Server, cell: Cell) {
  reasons = [true, false].filter_map(is_success => {
    "implied_by {(try @implied_by(cell, is_success)).words()}"
  })

  rows = server.listing("CASE {@name} {point_of(cell)}")
  expect rows.filter(row => row.starts_with("implied_by ")) == reasons
}

fn Family.compare_results(self, edit server: any Server) {
  expect server.listing("BOUNDARY {@name}") == @boundary_rows()
  expect server.listing("CONFLICTS {@name}").sorted() == @conflict_rows().sorted()
}

// ## Steps

// Where the model keeps a job.
type Place { family: Int, case: Int, job: Int }

type Model { restarted: Moment? = none, families: List<Family> = [], places: List<Place> = [] }

fn Model.compare(self, edit server: any Server) {
  expect server.listing("FAMILIES") == @families.map(family => family.family_row())
  for family in @families {
    family.compare_cases(edit server)
    family.compare_results(edit server)
    family.compare_rechecks(edit server)
  }
}

fn Model.queue(edit self, edit server: any Server, name: Str, width: Int, height: Int) {
  family = Family {
    name,
    is_monotone: Sim.below(2) == 0,
    plan: sim.one_of(plans),
    cases: List.filled_by(width * height, i => Case { cell: (i / height, i % height) }),
  }

  parameters = "x=0..{width - 1} y=0..{height - 1}"
  expect server.command("QUEUE {name} {family.rule()} {family.plan.words()} {parameters}")
    == "OK {family.cases.size}"
  @families.push(family)
}

fn Model.replan(edit self, edit server: any Server, index: Int, plan: Plan) {
  edit family = @families[index]
  expect server.command("PLAN {family.name} {plan.words()}") == "OK"
  family.plan = plan
  for edit case in family.cases {
    for edit job in case.jobs {
      job.is_forgiven = job.outcomes.has("crashed")
      job.is_missing = false
    }
  }
}

// Opens or cancels the recheck of one case, or with none, those of the boundary or the whole
// family.
fn Model.recheck(edit self, edit server: any Server, index: Int, cell: Cell?, is_open: Bool) {
  edit family = @families[index]
  boundary =
    family.answers.filter(answer => family.is_on_boundary(answer)).map(answer => answer.cell)
  var count = 0
  for edit case in family.cases {
    is_named = if cell is none { not is_open or boundary.has(case.cell) } else { cell == case.cell }
    if is_named and case.has_recheck != is_open {
      case.has_recheck = is_open
      count += 1
    }
  }

  command = if is_open { "RECHECK" } else { "CANCEL" }
  point = cell.map(given => point_of(given)) else ""
  expect server.command("{command} {family.name} {point}") == "OK {count}"
  family.compare_rechecks(edit server)
}

// Returns the place that each waiting case's next job would have, if the worker has the memory for
// it. If any of those are rechecks, it has only them.
fn Model.waiting(self, only: Int?, memory: Int?) -> List<Place> {
  var places = List<Place>(), rechecks = List<Place>()
  for i, family in @families {
    if only is not none and only != i { continue }
    for j, case in family.cases {
      if memory is not none and case.next_turn(family.plan, memory) is none { continue }
      place = Place { family: i, case: j, job: case.jobs.size }
      if family.status(case) == "waiting" { places.push(place) }
      if case.has_recheck and family.work_on(case) == "waiting" { rechecks.push(place) }
    }
  }

  if rechecks.is_empty() { places } else { rechecks }
}

fn Model.ask(edit self, edit server: any Server, only: Int?, memory: Int? = none) {
  waiting = @waiting(only, memory)
  now = server.time()
  var request = "NEXT w"
  if only is some(index) { request.add(" {@families[index].name}") }
  if memory is some(amount) { request.add(" memory={amount}MB") }
  reply = server.command(request)
  ["OK", id, name, _, _, _, x, y] = reply.words().list()[..] else {
    expect reply == "OK none" and waiting.is_empty()
    return
  }

  point = "{x} {y}"
  place = waiting.first_where(place => {
    family = @families[place.family]
    family.name == name and point_of(family.cases[place.case].cell) == point
  }) else panic("it wasn't waiting")

  expect waiting.all(other => other.job >= place.job)

  edit family = @families[place.family]
  edit case = family.cases[place.case]
  (strategy, seconds, megabytes) =
    case.next_turn(family.plan, memory) else panic("the plan was spent")
  expect reply == "OK {id} {name} {strategy} {seconds} {megabytes} {point}"
  is_lowered = case.next_budget(family.plan, strategy)?.1 != megabytes
  case.jobs.push(Given {
    id,
    strategy,
    seconds,
    megabytes,
    is_lowered,
    started: now,
    last_heard: now,
  })

  @places.push(place)
}

fn Model.report(edit self, edit server: any Server, place: Place, outcome: Str) {
  edit family = @families[place.family]
  edit case = family.cases[place.case]
  edit job = case.jobs[place.job]
  expect server.command("REPORT {job.id} {outcome}") == "OK"
  if job.outcomes.has(outcome) { return }
  job.outcomes.push(outcome)
  job.last_heard = none
  job.is_missing = false
  if verdicts.has(outcome) {
    case.has_recheck = false
    family.answers.push(Answer { id: job.id, cell: case.cell, is_success: outcome == "success" })
    family.compare_results(edit server)
  }
}

fn Model.withdraw(edit self, edit server: any Server, place: Place, verdict: Str) {
  edit family = @families[place.family]
  job = family.cases[place.case].jobs[place.job]
  reply = server.command("WITHDRAW {job.id} {verdict} a bug")
  expect if job.outcomes.has(verdict) { reply == "OK" } else { reply.starts_with("ERR missing") }
  family.answers.retain(answer => answer.id != job.id or answer.verdict() != verdict)
  family.compare_results(edit server)
  family.compare_reasons(edit server, sim.one_of(family.cases).cell)
}

// Usually picks an answer that was given, which may have been withdrawn already.
fn Model.some_answer(self) -> (Place, Text) {
  var given = List<(Place, Text)>()
  for place in @places {
    for outcome in @families[place.family].cases[place.case].jobs[place.job].outcomes {
      if verdicts.has(outcome) { given.push((place, outcome)) }
    }
  }

  if given.is_empty() or Sim.below(8) == 0 { return (@some_job(), sim.one_of(verdicts)) }
  sim.one_of(given)
}

fn Model.call_in(edit self, edit server: any Server, place: Place) {
  edit family = @families[place.family]
  is_settled = family.status(family.cases[place.case]) is "computed" | "skipped"
  has_recheck = family.cases[place.case].has_recheck
  edit job = family.cases[place.case].jobs[place.job]
  now = server.time()
  reply = server.command("ALIVE {job.id}")
  if not job.outcomes.is_empty() {
    expect reply == "OK stop reported"
  } else if is_settled and not has_recheck {
    expect reply == "OK stop settled"
    job.last_heard = none
  } else if now - job.started > 1s * job.seconds + 5m {
    expect reply == "OK stop overdue"
  } else {
    expect reply == "OK continue"
    job.last_heard = now
    job.is_missing = false
  }
}

// One wait is well short of a lease and two are well past it, so it doesn't matter just when the
// server looks for the leases that have lapsed.
fn Model.wait(edit self, edit server: any Server) {
  server.pass(160s)
  if @restarted is some(time) and server.time() - time < 5m { return }
  for place in @places {
    edit job = @families[place.family].cases[place.case].jobs[place.job]
    if job.last_heard is some(time) and server.time() - time > 5m {
      job.last_heard = none
      job.is_missing = true
    }
  }
}

fn Model.restart(edit self, edit server: any Server) {
  if server.restart() { @restarted = server.time() }
}

// Usually picks one of the latest jobs, which are likely to be running.
fn Model.some_job(self) -> Place {
  recent = if Sim.below(4) == 0 { @places.size } else { min(@places.size, 3) }
  @places[@places.size - 1 - Sim.below(recent)]
}

// ## Games

// What `play` may do at each step, and how often.
table Action | weight: Size {
  ask_any    | 5
  ask_family | 5
  replan     | 1
  wait       | 2
  call_in    | 2
  restart    | 1
  report     | 10
  withdraw   | 2
  recheck    | 2
  cancel     | 1
}

const weighted_actions: List<Action> =
  Action.all.flat_map(action => List.filled(action.weight, action))

// One report in `answer_odds` is a success or a failure.
pub fn play(edit server: any Server, steps: Int, answer_odds: Int) {
  // One name begins with the other, so that a walk that runs past a family's rows is caught.
  var model = Model {}
  model.queue(edit server, "f", 3, 3)
  model.queue(edit server, "ff", 1, 2)

  for _ in 0..steps {
    action = sim.one_of(weighted_actions)
    if action is :ask_any | :ask_family or model.places.is_empty() {
      memory: Int? = if Sim.below(2) == 0 { none } else { 1 + Sim.below(12) }
      model.ask(edit server, if action is :ask_any { none } else { min(Sim.below(4), 1) }, memory)
      continue
    }

    (place, verdict) = if action is :withdraw {
      model.some_answer()
    } else {
      (model.some_job(), "")
    }

    outcome = if Sim.below(answer_odds) == 0 { sim.one_of(verdicts) } else { sim.one_of(setbacks) }
    match action {
      :ask_any | :ask_family => panic("these were played above")
      :replan => model.replan(edit server, place.family, sim.one_of(plans))
      :wait => model.wait(edit server)
      :call_in => model.call_in(edit server, place)
      :restart => model.restart(edit server)
      :report => model.report(edit server, place, outcome)
      :withdraw => model.withdraw(edit server, place, verdict)
      :recheck | :cancel => {
        cell = sim.one_of(model.families[place.family].cases).cell
        model.recheck(
          edit server,
          place.family,
          if Sim.below(3) == 0 { none } else { cell },
          is_open: action is :recheck,
        )
      }
    }

    // A simulation's runs share a limit on their work, so most steps only get one listing.
    model.families[place.family].compare_cases(edit server)
    if action is :restart or Sim.below(8) == 0 { model.compare(edit server) }
  }

  model.compare(edit server)
}

// Under the first two, a worker that comes back may carry on. Under the last, it's overdue.
const plans_for_silence: List<Plan> = [
  Plan { strategies: ["a"], seconds: (9_999, 9_999_999), megabytes: (1, 999) },
  Plan { strategies: ["a", "b"], seconds: (9_999, 99_999), megabytes: (1, 4) },
  Plan { strategies: ["b"], seconds: (1, 16), megabytes: (1, 999) },
]

// Plays one case that nobody answers, and whose workers often go silent and come back.
pub fn play_silent_workers(edit server: any Server, steps: Int) {
  var model = Model {}
  model.queue(edit server, "f", 1, 1)
  model.replan(edit server, 0, sim.one_of(plans_for_silence))
  model.ask(edit server, none)

  for _ in 0..steps {
    match Sim.below(24) {
      0..=6 => model.ask(edit server, none)
      7..=15 => model.wait(edit server)
      16..=18 => model.call_in(edit server, model.some_job())
      19..=21 => model.report(edit server, model.some_job(), sim.one_of(setbacks))
      22 => model.replan(edit server, 0, sim.one_of(plans_for_silence))
      else => model.restart(edit server)
    }

    model.families[0].compare_cases(edit server)
  }
}

// Plays a few cases that mostly run out of memory, with workers that seldom have all that's due.
fn play_small_workers(edit server: any Server, steps: Int) {
  var model = Model {}
  model.queue(edit server, "f", 1, 2)
  model.queue(edit server, "ff", 1, 1)
  model.ask(edit server, none)

  for _ in 0..steps {
    place = model.some_job()
    match Sim.below(20) {
      0..=7 => model.ask(edit server, none, 1 + Sim.below(12))
      8 => model.ask(edit server, place.family, 1 + Sim.below(12))
      9..=13 => model.report(edit server, place, "out_of_memory")
      14 | 15 => model.report(edit server, place, sim.one_of(setbacks))
      16 => model.report(edit server, place, sim.one_of(verdicts))
      17 | 18 => model.recheck(edit server, place.family, none, is_open: true)
      else => model.replan(edit server, place.family, sim.one_of(plans))
    }
  }

  model.compare(edit server)
}

// Doubling soon takes these past what most workers have, and seldom to their largest amounts.
const plans_for_crashes: List<Plan> = [
  Plan { strategies: ["a"], seconds: (9_999, 9_999_999), megabytes: (4, 999) },
  Plan { strategies: ["a", "b"], seconds: (9_999, 9_999_999), megabytes: (4, 14) },
]

// Plays a few cases whose workers mostly crash or go silent, and seldom have all that's due.
pub fn play_crashing_workers(edit server: any Server, steps: Int) {
  var model = Model {}
  model.queue(edit server, "f", 1, 2)
  model.replan(edit server, 0, sim.one_of(plans_for_crashes))
  for _ in 0..4 {
    model.ask(edit server, none)
    model.report(edit server, model.places[model.places.size - 1], "out_of_memory")
  }

  for _ in 0..steps {
    place = model.some_job()
    match Sim.below(40) {
      0..=15 => model.ask(edit server, none, 4 + Sim.below(14))
      16..=25 => model.report(edit server, place, "crashed")
      26..=32 => model.wait(edit server)
      33 | 34 => model.call_in(edit server, place)
      35 => model.report(edit server, place, sim.one_of(setbacks))
      36 => model.report(edit server, place, sim.one_of(verdicts))
      37 => model.recheck(edit server, 0, sim.one_of(model.families[0].cases).cell, is_open: true)
      38 => model.replan(edit server, 0, sim.one_of(plans_for_crashes))
      else => model.restart(edit server)
    }

    model.families[0].compare_cases(edit server)
  }

  model.compare(edit server)
}

fn play_in_memory(answer_odds: Int) {
  var server = Session {}
  simulate(() => play(edit server, 120, answer_odds))
}

test "the server agrees with the model, where results often contradict each other" {
  set_time_limit(120s)
  play_in_memory(answer_odds: 2)
}

test "the server agrees with the model, where results and setbacks are mixed" {
  set_time_limit(120s)
  play_in_memory(answer_odds: 8)
}

test "the server agrees with the model, where cases last until their budgets are spent" {
  set_time_limit(120s)
  play_in_memory(answer_odds: 40)
}

test "the server agrees with the model, where workers often go silent" {
  set_time_limit(120s)
  var server = Session {}
  simulate(() => play_silent_workers(edit server, 200))
}

test "the server agrees with the model, where workers are short of memory" {
  set_time_limit(120s)
  var server = Session {}
  simulate(() => play_small_workers(edit server, 120))
}

test "the server agrees with the model, where workers that are short of memory crash" {
  set_time_limit(120s)
  var server = Session {}
  simulate(() => play_crashing_workers(edit server, 120))
}
