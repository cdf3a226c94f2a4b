// The commands that only read. Each passes its rows to `emit` as it goes, since a listing may be
// too long to hold in memory.
import ./attempts { Attempt, CaseKey }
import ./cases { Case, Status }
import ./grid { Grid, Parameter, Position }
import ./inference { Verdict }
import ./names { AttemptId, Name }
import ./protocol { Query }
import ./state { Family, State, evidence_shows_extremes }

// A query is only ever rejected before its first row.
pub fn run<E: Copy>(state: State, query: Query, emit: fn(Str) fails E) {
  match query {
    :families => for row in state.all_families() { emit(family_row(state, row.key(), row.value())) }
    :cases(name) => {
      grid = state.family(name).grid
      for row in state.cases_of(name) { emit(case_row(grid, row.value())) }
    }
    :case(name, point) => for row in history(state, name, point) { emit(row) }
    :boundary(name) => boundary(state, name, emit)
    :conflicts(name) => {
      grid = state.family(name).grid
      for key in state.contradicted_cases(name) {
        for conflict in conflicts_at(state, key) { emit(conflict_row(state, grid, conflict)) }
      }
    }
    :rechecks(name) => {
      grid = state.family(name).grid
      for key in state.open_rechecks(name) {
        case = state.case(key)
        emit("recheck {case.stage().name} {grid.describe(case.point)}")
      }
    }
  }
}

fn family_row(state: State, name: Name, family: Family) -> Text {
  var row = "family {name} {family.rule.name} {family.plan.describe()}"
  for status in Status.all { row.add(" {status.name}={state.count_cases(name, status)}") }
  "{row} contradicted={state.contradicted_cases(name).size}"
}

fn case_row(grid: Grid, case: Case) -> Text {
  verdict = match (case.has_evidence(:success), case.has_evidence(:failure)) {
    (true, true) => "conflict"
    (true, false) => "success"
    (false, true) => "failure"
    (false, false) => "unknown"
  }

  "case {case.status().name} {verdict} {case.tries} {grid.describe(case.point)}"
}

// Names a result, as in "success ID n=3".
fn citation(state: State, grid: Grid, verdict: Verdict, id: AttemptId) -> Text {
  "{verdict.name} {id} {grid.describe(state.case(state.attempt(id).case).point)}"
}

// ## One case

fn history(state: State, name: Name, point: [Parameter]) -> List<Text> {
  grid = state.family(name).grid
  key = state.key_at(name, point)
  case = state.case(key)

  var rows: List<Text> = [case_row(grid, case)]
  for verdict in Verdict.all {
    if case.evidence(verdict).implied is some(id) {
      rows.push("implied_by {citation(state, grid, verdict, id)}")
    }
  }

  for (id, attempt) in state.attempts_at(key) {
    rows.push(attempt_row(id, attempt))
    for report in attempt.reports {
      rows.push("report {id} {report.outcome.name()} {report.received} {report.note}".trim_end())
      for withdrawal in attempt.withdrawals {
        if report.outcome != :answered(withdrawal.verdict) { continue }
        rows.push(
          "withdrawn {id} {withdrawal.verdict.name} {withdrawal.received} {withdrawal.reason}"
        )
      }
    }
  }

  rows
}

fn attempt_row(id: AttemptId, attempt: Attempt) -> Text {
  stage = if attempt.is_running() { "running" } else { "ended" }
  "attempt {id} {stage} {attempt.worker} {attempt.step.describe()} {attempt.started}"
}

// ## The boundary

fn boundary<E: Copy>(state: State, name: Name, emit: fn(Str) fails E) {
  family = state.family(name)
  for verdict in Verdict.all {
    for position in boundary_positions(state, name, verdict) {
      case = state.case((name, position))
      id = case.evidence(verdict).computed else panic("a case on the boundary has a result")
      flag = if case.is_contradicted() { "contradicted" } else { "consistent" }
      emit("boundary {flag} {citation(state, family.grid, verdict, id)}")
    }
  }
}

// A case comes twice if it's on the boundary with both verdicts.
pub fn boundary_cases(state: State, name: Name) -> List<CaseKey> {
  Verdict.all
    .flat_map(verdict => boundary_positions(state, name, verdict))
    .map(position => (name, position))
}

fn boundary_positions(state: State, name: Name, verdict: Verdict) -> List<Position> {
  family = state.family(name)
  match family.rule {
    :monotone => extremes(state, name, verdict)
    :independent => edges(state, name, family.grid, verdict)
  }
}

// The largest successes or the smallest failures, from which all that's known follows.
fn extremes(state: State, name: Name, verdict: Verdict) -> List<Position> {
  claim if state.is_valid() and state.is_monotone(name) {
    every position: Position {
      result.has(position) == state.is_extreme(verdict, (name, position))
    }
  }

  prove every position: Position {
    if state.is_valid() and state.is_monotone(name) {
      state.is_extreme(verdict, (name, position)) == state.stands_alone(verdict, (name, position))
    }
  } by {
    evidence_shows_extremes(state, verdict, (name, position))
  }

  var positions = List<Position>()
  for row in state.cases_of(name) {
    invariant every position: Position {
      positions.has(position)
        == (state.stands_alone(verdict, (name, position))
          and not _rest.rows_left().has((name, position)))
    }

    evidence = row.value().evidence(verdict)
    if evidence.computed is not none and evidence.implied is none { positions.push(row.key().1) }
  }

  positions
}

// The results next to a case that isn't known to have the same verdict.
fn edges(state: State, name: Name, grid: Grid, verdict: Verdict) -> List<Position> {
  has_verdict = state.cases_of(name).map(row => row.value().is_known(verdict))
  var positions = List<Position>()
  for row in state.cases_of(name) {
    if row.value().evidence(verdict).computed is none { continue }
    position = row.key().1
    if grid.neighbors(position).any(other => not has_verdict[other]) { positions.push(position) }
  }

  positions
}

// ## Contradictions

// An attempt that reported this verdict, and one whose result contradicts it.
data Conflict { verdict: Verdict, attempt: AttemptId, rival: AttemptId }

// Lists each standing result of a contradicted case, beside one result that contradicts it.
fn conflicts_at(state: State, key: CaseKey) -> List<Conflict> {
  // None of the case's results is left out.
  claim every id: AttemptId {
    every verdict: Verdict {
      if state.has_answered(id, verdict, key) {
        result.any(conflict => conflict.attempt == id and conflict.verdict == verdict)
      }
    }
  }

  // Both sides are stored results, and the rival implies the opposite verdict for this case.
  claim if state.is_valid() {
    every conflict in result {
      state.has_answered(conflict.attempt, conflict.verdict, key)
        and state.shows(conflict.rival, conflict.verdict.opposite(), key)
    }
  }

  case = state.case(key)
  answers_at(state, key).map(((attempt, verdict)) => {
    rival = case.evidence(verdict.opposite()).witness()
      else panic("the case has evidence of both verdicts")
    Conflict { verdict, attempt, rival }
  })
}

// The oldest attempt comes first.
fn answers_at(state: State, key: CaseKey) -> List<(AttemptId, Verdict)> {
  claim every id: AttemptId {
    every verdict: Verdict {
      result.has((id, verdict)) == state.has_answered(id, verdict, key)
    }
  }

  attempts = state.attempts_at(key)
  var answers = List<(AttemptId, Verdict)>()
  for done, (id, attempt) in attempts {
    invariant every answer in answers { state.has_answered(answer.0, answer.1, key) }
    invariant every i in 0..done {
      every verdict: Verdict {
        if state.has_answered(attempts[i].0, verdict, key) { answers.has((attempts[i].0, verdict)) }
      }
    }

    if attempt.stands_by(:success) { answers.push((id, :success)) }
    if attempt.stands_by(:failure) { answers.push((id, :failure)) }
  }

  answers
}

fn conflict_row(state: State, grid: Grid, conflict: Conflict) -> Text {
  rival = citation(state, grid, conflict.verdict.opposite(), conflict.rival)
  "conflict {citation(state, grid, conflict.verdict, conflict.attempt)} against {rival}"
}
