// A server with no network and no disk, for tests of its commands.
import server/saved_state
import ./commands
import ./protocol { Command, Query }
import ./queries
import ./state { State }

// Its attempts' ids count from 1.
pub type Session {
  pub state: State = State.new(),
  pub now: Moment = Moment.epoch(),
  pub attempts: Int = 0,
}

// A job as a worker sees it. `task` is all that follows the attempt's id.
pub data Job { id: Text, task: Text }

// Takes a NEXT's reply apart. Returns none for "OK none".
pub fn job_in(reply: Str) -> Job? {
  expect reply.starts_with("OK ")
  (id, task) = reply[3..].cut(' ')
  Job { id, task: try task }
}

pub fn Job.point(self) -> Text { @task.words().list()[4..].join(" ") }

pub fn session_after(lines: [Str]) -> Session {
  var session = Session {}
  for line in lines { expect session.send(line).starts_with("OK") }
  session
}

// Parses a request and runs it. Unlike talk.stet, it never checks whether a QUEUE fits in memory,
// and it leaves out a listing's count and a rejection's explanation.
pub fn Session.send(edit self, line: Str) -> Text {
  @respond(line) catch e { "ERR {e.code}" }
}

fn Session.respond(edit self, line: Str) -> Text {
  match protocol.parse(line) {
    :query(query) => @list(query)
    :command(command) => @change(command)
  }
}

fn Session.list(self, query: Query) -> Text {
  var rows = ""
  queries.run(@state, query, row => rows.add("{row}\n"))
  "{rows}OK"
}

// A rejected command's draft is discarded.
fn Session.change(edit self, command: Command) -> Text {
  var draft = copy @state, tx = saved_state.fake_tx("", @now)
  reply = commands.run(edit draft, command, @now, () => "{@attempts + 1}")
  saved_state.run_rules(@state, draft, edit tx)
  expect tx.broken_rule is none
  @state = draft
  reply.line
}

pub fn Session.rows(edit self, query: Str) -> List<Text> {
  var rows = @send(query).lines().map(line => "{line}")
  expect rows.pop() == "OK"
  rows
}

pub fn Session.try_next(edit self, request: Str = "NEXT w") -> Job? {
  job = try job_in(@send(request))
  @attempts += 1
  job
}

pub fn Session.next(edit self) -> Job { @try_next() else panic("no case is waiting") }

// Returns what the request's worker is given, or "none".
pub fn Session.task_for(edit self, request: Str) -> Text { @try_next(request)?.task else "none" }

pub fn Session.report(edit self, job: Job, outcome: Str) {
  expect @send("REPORT {job.id} {outcome}") == "OK"
}

// Plays one worker until no case is waiting, and returns the tasks that it was given.
pub fn Session.drain(edit self, outcome: fn(Str) -> Text) -> List<Text> {
  var tasks = List<Text>()
  while @try_next() is some(job) {
    @report(job, outcome(job.task))
    tasks.push(job.task)
  }

  tasks
}

// Takes every waiting case, and returns the jobs by their points, such as "n=1 d=2".
pub fn Session.take_all(edit self) -> Map<Text, Job> {
  var jobs = Map<Text, Job>()
  while @try_next() is some(job) { jobs[job.point()] = job }
  jobs
}

// Lets time pass, and does what silence.watch would do at the end of it, with no calls meanwhile.
pub fn Session.wait(edit self, time: Duration) {
  @now += time
  @state.end_lapsed_leases(Set.of(@state.lapsed_leases(@now)), @now)
}

pub fn Session.withdraw(edit self, job: Job, verdict: Str) {
  expect @send("WITHDRAW {job.id} {verdict} typo") == "OK"
}

// In the family f, attempt 1 has succeeded at n=4, and attempt 2 at n=6.
pub fn two_successes() -> Session {
  var session = session_after(["QUEUE f monotone a,b 1..8s 512..1024MB n=1..7"])
  for n in [4, 6] {
    job = session.next()
    expect job.task == "f a 1 512 n={n}"
    session.report(job, "success")
  }

  session
}
