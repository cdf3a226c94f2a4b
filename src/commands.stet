// The commands that write. Each edits a draft of the State, which is discarded if it's rejected.
import ./attempts { CaseKey, Report, Withdrawal }
import ./names { AttemptId }
import ./protocol { Command }
import ./queries
import ./state { State }

pub data Reply {
  line: Text,
  leased: AttemptId? = none,  // the attempt that was given a lease, or had its lease renewed
}

pub fn run(edit state: State, command: Command, now: Moment, new_id: fn() -> AttemptId) -> Reply {
  // Only a report of a success or a failure, or a withdrawal, changes what's known about any case.
  claim command is :report(_, :answered(_), _) | :withdraw(_, _, _)
    or state.knows_same_as(old state)

  // What's stored is the outcome that the worker sent.
  claim if succeeds and command is :report(id, outcome, _) {
    state.adds_report(old state, id, outcome)
  }

  // Only WITHDRAW stops a result from counting, and only the result that it names.
  claim if command is :withdraw(id, verdict, _) {
    state.only_replaces(old state, id, verdict)
      and if succeeds { state.adds_withdrawal(old state, id, verdict) }
  } else {
    state.keeps_cases(old state) and state.has_same_withdrawals(old state)
  }

  // The attempt that a NEXT stores has no more memory than the worker named.
  claim if succeeds and command is :next(_, _, some(memory)) and result.leased is some(id) {
    state.gives_at_most(id, memory)
  }

  claim if succeeds and (old state).is_valid() { state.is_valid() }

  match command {
    :queue(name, family) => {
      state.add_family(name, family)
      Reply { line: "OK {family.grid.size()}" }
    }
    :plan(family, plan) => {
      state.set_plan(family, plan)
      Reply { line: "OK" }
    }
    :next(worker, family, memory) => {
      id = new_id()
      attempt = state.start_attempt(id, worker, family, memory, now)
        else return Reply { line: "OK none" }
      name = attempt.case.0
      point = state.family(name).grid.describe(state.case(attempt.case).point)
      Reply { line: "OK {id} {name} {attempt.step.describe()} {point}", leased: id }
    }
    :alive(id) => match state.renew_lease(id, now) {
      :carry_on => Reply { line: "OK continue", leased: id }
      reason => Reply { line: "OK stop {reason.name}" }
    }
    :report(id, outcome, note) => {
      state.report(id, Report { outcome, note, received: now, rank: state.next_rank(id, outcome) })
      Reply { line: "OK" }
    }
    :withdraw(id, verdict, reason) => {
      state.withdraw(id, Withdrawal { verdict, reason, received: now })
      Reply { line: "OK" }
    }
    :recheck(family, point) => {
      keys: List<CaseKey> = if point is some(given) {
        [state.key_at(family, given)]
      } else {
        queries.boundary_cases(state, family)
      }

      Reply { line: "OK {state.set_rechecks(keys, true)}" }
    }
    :cancel(family, point) => {
      keys: List<CaseKey> = if point is some(given) {
        [state.key_at(family, given)]
      } else {
        state.open_rechecks(family)
      }

      Reply { line: "OK {state.set_rechecks(keys, false)}" }
    }
  }
}
