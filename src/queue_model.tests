// Compares the server's replies with a plain model, which remembers only what workers were told and
// what they said. It's written from SPEC.md and README.md, and calls none of the server's code.
import sim
import ./session { Session, session_after }

const cells = List.filled_by(9, i => (i / 3, i % 3))
const strategies = ["a", "b"]
const outcomes = ["success", "failure", "out_of_time", "out_of_memory", "crashed"]

type Cell = (Int, Int)

fn point_of(cell: Cell) -> Text { "x={cell.0} y={cell.1}" }

type Given {
  id: Text,
  cell: Cell,
  strategy: Text,
  seconds: Int,
  megabytes: Int,
  started: Moment,
  last_heard: Moment?,  // This is none once it no longer holds its case.
  outcomes: Set<Text> = Set(),
}

type Model { is_monotone: Bool, jobs: List<Given> = [] }

// ## What the results say

fn Model.has_result(self, cell: Cell, verdict: Str) -> Bool {
  @jobs.any(job => job.cell == cell and job.outcomes.has(verdict))
}

fn Model.is_implied(self, cell: Cell, verdict: Str) -> Bool {
  @is_monotone and cells.any(other => {
    (small, large) = if verdict == "success" { (cell, other) } else { (other, cell) }
    other != cell and small.0 <= large.0 and small.1 <= large.1 and @has_result(other, verdict)
  })
}

fn Model.knows(self, cell: Cell, verdict: Str) -> Bool {
  @has_result(cell, verdict) or @is_implied(cell, verdict)
}

fn Model.verdict(self, cell: Cell) -> Str {
  match (@knows(cell, "success"), @knows(cell, "failure")) {
    (true, true) => "conflict"
    (true, false) => "success"
    (false, true) => "failure"
    (false, false) => "unknown"
  }
}

fn Model.is_on_boundary(self, cell: Cell, verdict: Str) -> Bool {
  if not @has_result(cell, verdict) { return false }
  if @is_monotone { return not @is_implied(cell, verdict) }
  cells.any(
    other => (other.0 - cell.0).abs() + (other.1 - cell.1).abs() == 1 and not @knows(other, verdict)
  )
}

// ## What still needs a worker

// The plan is 1..3s and 1..2MB. Returns none if the strategy is spent.
fn Model.next_budget(self, cell: Cell, strategy: Str) -> (Int, Int)? {
  var seconds = 1, megabytes = 1, crashes = 0
  for job in @jobs {
    if job.cell != cell or job.strategy != strategy { continue }
    if job.outcomes.has("crashed") { crashes += 1 }
    if job.outcomes.has("out_of_time") { seconds = max(seconds, job.seconds + 1) }
    if job.outcomes.has("out_of_memory") { megabytes = max(megabytes, job.megabytes + 1) }
  }

  if seconds <= 3 and megabytes <= 2 and crashes < 3 { (seconds, megabytes) } else { none }
}

fn Model.tries(self, cell: Cell) -> Int { @jobs.count(job => job.cell == cell) }

fn Model.status(self, cell: Cell) -> Str {
  if @has_result(cell, "success") or @has_result(cell, "failure") { return "computed" }
  if @verdict(cell) is "success" | "failure" { return "skipped" }
  if @jobs.any(job => job.cell == cell and job.last_heard is not none) { return "running" }
  if strategies.all(name => @next_budget(cell, name) is none) { "exhausted" } else { "waiting" }
}

// ## Steps

fn Model.ask(edit self, edit server: Session) {
  waiting = cells.filter(cell => @status(cell) == "waiting")
  job = server.try_next() else {
    expect waiting.is_empty()
    return
  }

  cell = waiting.first_where(cell => point_of(cell) == job.point()) else panic("it wasn't waiting")
  expect waiting.all(other => @tries(other) >= @tries(cell))
  strategy = job.task.words().list()[1]
  (seconds, megabytes) = @next_budget(cell, strategy) else panic("the strategy was spent")
  expect job.task == "f {strategy} {seconds} {megabytes} {point_of(cell)}"
  @jobs.push(Given {
    id: job.id,
    cell,
    strategy,
    seconds,
    megabytes,
    started: server.now,
    last_heard: server.now,
  })
}

fn Model.report(edit self, edit server: Session, index: Int, outcome: Str) {
  edit job = @jobs[index]
  expect server.send("REPORT {job.id} {outcome}") == "OK"
  job.outcomes.add(outcome)
  job.last_heard = none
}

fn Model.call_in(edit self, edit server: Session, index: Int) {
  is_settled = @status(@jobs[index].cell) is "computed" | "skipped"
  edit job = @jobs[index]
  reply = server.send("ALIVE {job.id}")
  if not job.outcomes.is_empty() {
    expect reply == "OK stop reported"
  } else if is_settled {
    expect reply == "OK stop settled"
    job.last_heard = none
  } else if server.now - job.started > 1s * job.seconds + 5m {
    expect reply == "OK stop overdue"
  } else {
    expect reply == "OK continue"
    job.last_heard = server.now
  }
}

fn Model.wait(edit self, edit server: Session) {
  server.wait(151s)
  for edit job in @jobs {
    if job.last_heard is some(time) and server.now - time > 5m { job.last_heard = none }
  }
}

fn Model.compare(self, edit server: Session) {
  expect server.rows("CASES f")
    == cells.map(cell => "case {@status(cell)} {@verdict(cell)} {@tries(cell)} {point_of(cell)}")

  var boundary = List<Text>(), conflicts = List<Text>()
  for verdict in ["success", "failure"] {
    for cell in cells {
      results = @jobs.filter(job => job.cell == cell and job.outcomes.has(verdict))
      is_contradicted = @verdict(cell) == "conflict"
      if is_contradicted {
        for job in results {
          conflicts.push("conflict {verdict} {job.id} {point_of(cell)}")
        }
      }

      flag = if is_contradicted { "contradicted" } else { "consistent" }
      if @is_on_boundary(cell, verdict) { boundary.push("{flag} {verdict} {point_of(cell)}") }
    }
  }

  expect server.rows("CONFLICTS f").map(row => "{row.cut_text(" against ").0}").sorted()
    == conflicts.sorted()
  listed = server.rows("BOUNDARY f").map(row => {
    ["boundary", flag, verdict, _, x, y] = row.words().list()[..] else panic("a malformed row")
    "{flag} {verdict} {x} {y}"
  })

  expect listed == boundary
}

test "the server agrees with the model, whatever workers do" {
  set_time_limit(120s)
  simulate(() => {
    rule = ["monotone", "independent"][Sim.below(2)]
    var server = session_after(["QUEUE f {rule} a,b 1..3s 1..2MB x=0..2 y=0..2"])
    var model = Model { is_monotone: rule == "monotone" }

    // Answers are rare in some runs, so that cases last long enough to use up their budgets.
    answer_odds = [2, 8, 40][Sim.below(3)]
    for _ in 0..120 {
      action = Sim.below(10)
      if action < 4 or model.jobs.is_empty() {
        model.ask(edit server)
        continue
      }

      recent = if Sim.below(4) == 0 { model.jobs.size } else { min(model.jobs.size, 3) }
      index = model.jobs.size - 1 - Sim.below(recent)
      outcome = outcomes[if Sim.below(answer_odds) == 0 { Sim.below(2) } else { 2 + Sim.below(3) }]
      match action {
        4 => model.wait(edit server)
        5 => model.call_in(edit server, index)
        else => model.report(edit server, index, outcome)
      }

      model.compare(edit server)
    }
  })
}
