// One case: what's known about it, and whether it needs a worker.
import server/store
import ./escalation { Plan, Progress, Setback, Step }
import ./grid { Point }

pub type Status =
  | waiting    // It's in the queue.
  | running    // A worker has it.
  | exhausted  // It has used all that its family's plan allows, and has no answer.

pub type Case {
  pub readonly point: Point,
  pub readonly progress: Progress = Progress.new(),
  pub readonly tries: Size = 0,
  pub readonly workers: Size = 0,  // How many attempts at it are running.
  is_exhausted: Bool = false,
}

pub Case is store.Row, Equal

pub fn Case.new(point: Point) -> Case { Case { point } }

pub fn Case.status(self) -> Status {
  if @workers > 0 { :running } else if @is_exhausted { :exhausted } else { :waiting }
}

// ## Attempts

// Returns what the worker should try.
pub fn Case.start(edit self, plan: Plan) -> Step {
  require @status() is :waiting

  step = @progress.next_step(plan) else panic("a waiting case has a step left")
  @progress.count_try(step.strategy)
  @tries += 1
  @workers += 1
  step
}

pub fn Case.remove_worker(edit self) { @workers -= 1 }

pub fn Case.record_setback(edit self, plan: Plan, step: Step, setback: Setback) {
  @progress.record(step, setback)
  @is_exhausted = @progress.next_step(plan) is none
}
