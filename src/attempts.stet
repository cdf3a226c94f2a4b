// One worker's attempt at one case.
import server/store
import ./escalation { Step }
import ./grid { Position }
import ./names { Name }

// A family's name, and the case's position in it.
pub type CaseKey = (Name, Position)

pub type Attempt {
  pub readonly case: CaseKey,
  pub readonly worker: Name,
  pub readonly step: Step,
  pub readonly started: Moment,
}

pub Attempt is store.Row, Equal

pub fn Attempt.new(case: CaseKey, worker: Name, step: Step, now: Moment) -> Attempt {
  Attempt { case, worker, step, started: now }
}
