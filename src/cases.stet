// One case: what's known about it, and whether it needs a worker.
import server/store
import ./escalation { Plan, Progress, Step }
import ./grid { Point }

pub type Status = waiting | running

pub type Case {
  pub readonly point: Point,
  pub readonly progress: Progress = Progress.new(),
  pub readonly tries: Size = 0,
  pub readonly workers: Size = 0,  // How many attempts hold a lease on it.
}

pub Case is store.Row, Equal

pub fn Case.new(point: Point) -> Case { Case { point } }

pub fn Case.status(self) -> Status {
  if @workers > 0 { :running } else { :waiting }
}

// ## Attempts

// Returns what the worker should try.
pub fn Case.start(edit self, plan: Plan) -> Step {
  require @status() is :waiting

  step = @progress.next_step(plan) else panic("a waiting case has a step left")
  @progress.count_try(step.strategy)
  @tries += 1
  @workers += 1
  step
}
