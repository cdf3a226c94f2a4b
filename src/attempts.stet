// One worker's attempt at one case.
import server/store
import ./escalation { Setback, Step }
import ./grid { Position }
import ./inference { Verdict }
import ./names { Name, Note }

// A family's name, and the case's position in it.
pub type CaseKey = (Name, Position)

pub type Outcome = answered(Verdict) | unfinished(Setback)

pub fn Outcome.name(self) -> Str {
  match self {
    :answered(verdict) => verdict.name
    :unfinished(setback) => setback.name
  }
}

pub data Report { outcome: Outcome, note: Note, received: Moment }

pub type Attempt {
  pub readonly case: CaseKey,
  pub readonly worker: Name,
  pub readonly step: Step,
  pub readonly started: Moment,
  pub readonly reports: List<Report> = [],
}

pub Attempt is store.Row, Equal

pub fn Attempt.new(case: CaseKey, worker: Name, step: Step, now: Moment) -> Attempt {
  Attempt { case, worker, step, started: now }
}

pub fn Attempt.is_running(self) -> Bool { @reports.is_empty() }

pub fn Attempt.has_reported(self, outcome: Outcome) -> Bool {
  @reports.any(report => report.outcome == outcome)
}

// Returns false for a repeat, which a worker sends if it missed the reply. A report of another
// outcome is kept beside the first, since the server can't tell which is right.
pub fn Attempt.add_report(edit self, report: Report) -> Bool {
  claim result == not (old self).has_reported(report.outcome)
  claim @reports == if result { old @reports + [report] } else { old @reports }

  if @has_reported(report.outcome) { return false }
  @reports.push(report)
  true
}

// Whether this is the same attempt as `earlier`, with all of its reports.
pub fn Attempt.continues(self, earlier: Attempt) -> Bool {
  @case == earlier.case and @reports.first_items(earlier.reports.size) == earlier.reports
}
