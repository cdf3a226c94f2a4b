// One worker's attempt at one case.
import server/store
import ./escalation { Setback, Step }
import ./grid { Position }
import ./inference { Verdict }
import ./names { Name, Note }

// How long a worker may be silent before its lease lapses. A lease belongs to an attempt and
// not to a connection, since no connection can be expected to last a month.
pub const lease_period = 5m

// A family's name, and the case's position in it.
pub type CaseKey = (Name, Position)

pub type Outcome = answered(Verdict) | unfinished(Setback)

pub fn Outcome.name(self) -> Str {
  match self {
    :answered(verdict) => verdict.name
    :unfinished(setback) => setback.name
  }
}

pub data Report {
  outcome: Outcome,
  note: Note,
  received: Moment,

  // For an answer, how many in its family had the same verdict before it. Unlike the clock, this
  // never goes back or ties. It's 0 in the reports that older servers saved.
  rank: Int = 0,
}

// Strikes out the attempt's report of this verdict, which stays on record.
pub data Withdrawal { verdict: Verdict, reason: Note, received: Moment }

pub type Attempt {
  pub readonly case: CaseKey,
  pub readonly worker: Name,
  pub readonly step: Step,
  pub readonly started: Moment,
  pub readonly lease_ends: Moment?,
  pub readonly reports: List<Report> = [],
  pub readonly withdrawals: List<Withdrawal> = [],
}

pub Attempt is store.Row, Equal

pub fn Attempt.new(case: CaseKey, worker: Name, step: Step, now: Moment) -> Attempt {
  Attempt { case, worker, step, started: now, lease_ends: now + lease_period }
}

// ## Leases

// What a worker is told when it says that it's still at work.
pub type Advice =
  | carry_on
  | reported  // This attempt has already reported.
  | settled   // The case no longer needs an answer.
  | overdue   // The time budget ran out a lease period ago, so the computation may have hung.

pub fn Attempt.is_running(self) -> Bool { @lease_ends is not none }

pub fn Attempt.end_lease(edit self) { @lease_ends = none }

// A lease that has ended can be renewed too, so that a network outage doesn't waste weeks of work.
pub fn Attempt.renew_lease(edit self, needs_answer: Bool, now: Moment) -> Advice {
  if not @reports.is_empty() { return :reported }
  if not needs_answer {
    @end_lease()
    return :settled
  }

  // The lease is left to run out, which gives the worker time to report.
  if now - @started > Duration.from_seconds(@step.seconds) + lease_period { return :overdue }
  @lease_ends = now + lease_period
  :carry_on
}

// ## Reports

pub fn Attempt.has_reported(self, outcome: Outcome) -> Bool {
  @reports.any(report => report.outcome == outcome)
}

// A withdrawn answer counts too.
pub fn Attempt.has_any_answer(self) -> Bool {
  @has_reported(:answered(:success)) or @has_reported(:answered(:failure))
}

// Sorts reports of one verdict in one family into the order that they arrived.
pub fn Attempt.arrival(self, verdict: Verdict) -> (Int, Moment)? {
  report = try @reports.first_where(report => report.outcome == :answered(verdict))
  (report.rank, report.received)
}

// Returns false for a repeat, which a worker sends if it missed the reply. A report of another
// outcome is kept beside the first, since the server can't tell which is right.
pub fn Attempt.add_report(edit self, report: Report) -> Bool {
  claim result == not (old self).has_reported(report.outcome)
  claim @reports == if result { old @reports + [report] } else { old @reports }

  if @has_reported(report.outcome) { return false }
  @reports.push(report)
  @end_lease()
  true
}

pub fn Attempt.is_withdrawn(self, verdict: Verdict) -> Bool {
  @withdrawals.any(withdrawal => withdrawal.verdict == verdict)
}

// Whether it has a result with this verdict that still counts.
pub fn Attempt.stands_by(self, verdict: Verdict) -> Bool {
  @has_reported(:answered(verdict)) and not @is_withdrawn(verdict)
}

// Returns false if the result isn't standing, so a repeat keeps the first reason.
pub fn Attempt.withdraw(edit self, withdrawal: Withdrawal) -> Bool {
  claim result == (old self).stands_by(withdrawal.verdict)
  claim @withdrawals == if result { old @withdrawals + [withdrawal] } else { old @withdrawals }
  claim every verdict: Verdict {
    @is_withdrawn(verdict)
      == ((old self).is_withdrawn(verdict) or (result and verdict == withdrawal.verdict))
  }

  if not @stands_by(withdrawal.verdict) { return false }
  @withdrawals.push(withdrawal)
  true
}

// Whether this is the same attempt as `earlier`, with all of its reports and withdrawals.
pub fn Attempt.continues(self, earlier: Attempt) -> Bool {
  @case == earlier.case
    and @step == earlier.step
    and @reports.first_items(earlier.reports.size) == earlier.reports
    and @withdrawals.first_items(earlier.withdrawals.size) == earlier.withdrawals
}
