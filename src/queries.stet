// The commands that only read. Each passes its rows to `emit` as it goes, since a listing may be
// too long to hold in memory.
import ./attempts { Attempt, CaseKey }
import ./cases { Case, Status }
import ./grid { Grid, Parameter }
import ./inference { Verdict }
import ./names { AttemptId, Name }
import ./protocol { Query }
import ./rejection { Rejection }
import ./state { Family, State }

// A query is only ever rejected before its first row.
pub fn run<E: Copy>(state: State, query: Query, emit: fn(Str) fails E) {
  match query {
    :families => for row in state.all_families() { emit(family_row(state, row.key(), row.value())) }
    :cases(name) => {
      grid = state.family(name).grid
      for row in state.cases_of(name) { emit(case_row(grid, row.value())) }
    }
    :case(name, point) => for row in history(state, name, point) { emit(row) }
    :boundary(name) => boundary(state, name, emit)
    :conflicts(name) => {
      grid = state.family(name).grid
      for key in state.contradicted_cases(name) {
        for row in conflict_rows(state, grid, key) { emit(row) }
      }
    }
  }
}

fn family_row(state: State, name: Name, family: Family) -> Text {
  var row = "family {name} {family.rule.name} {family.plan.describe()}"
  for status in Status.all { row.add(" {status.name}={state.count_cases(name, status)}") }
  "{row} contradicted={state.contradicted_cases(name).size}"
}

fn case_row(grid: Grid, case: Case) -> Text {
  verdict = match (case.has_evidence(:success), case.has_evidence(:failure)) {
    (true, true) => "conflict"
    (true, false) => "success"
    (false, true) => "failure"
    (false, false) => "unknown"
  }

  "case {case.status().name} {verdict} {case.tries} {grid.describe(case.point)}"
}

// Names a result, as in "success ID n=3".
fn citation(state: State, grid: Grid, verdict: Verdict, id: AttemptId) -> Text {
  "{verdict.name} {id} {grid.describe(state.case(state.attempt(id).case).point)}"
}

// ## One case

fn history(state: State, name: Name, point: [Parameter]) -> List<Text> {
  grid = state.family(name).grid
  key = (name, grid.position_of(point) else fail Rejection.missing)
  case = state.case(key)

  var rows: List<Text> = [case_row(grid, case)]
  for verdict in Verdict.all {
    if case.evidence(verdict).implied is some(id) {
      rows.push("implied_by {citation(state, grid, verdict, id)}")
    }
  }

  for (id, attempt) in state.attempts_at(key) {
    rows.push(attempt_row(id, attempt))
    for report in attempt.reports {
      rows.push("report {id} {report.outcome.name()} {report.received} {report.note}".trim_end())
    }
  }

  rows
}

fn attempt_row(id: AttemptId, attempt: Attempt) -> Text {
  stage = if attempt.is_running() { "running" } else { "ended" }
  "attempt {id} {stage} {attempt.worker} {attempt.step.describe()} {attempt.started}"
}

// ## The boundary

// Under the monotone rule, the boundary is the largest successes and the smallest failures, from
// which all that's known follows. With no rule, it's the results next to a case that isn't known to
// have the same verdict.
fn boundary<E: Copy>(state: State, name: Name, emit: fn(Str) fails E) {
  family = state.family(name)
  for verdict in Verdict.all {
    has_verdict = state.cases_of(name).map(row => row.value().has_evidence(verdict))
    for row in state.cases_of(name) {
      case = row.value()
      evidence = case.evidence(verdict)
      id = evidence.computed else continue
      is_on_boundary = match family.rule {
        :monotone => evidence.implied is none
        :independent => family.grid.neighbors(row.key().1).any(other => not has_verdict[other])
      }

      if is_on_boundary {
        flag = if case.is_contradicted() { "contradicted" } else { "consistent" }
        emit("boundary {flag} {citation(state, family.grid, verdict, id)}")
      }
    }
  }
}

// ## Contradictions

// Lists each result of a contradicted case, beside one result that contradicts it.
fn conflict_rows(state: State, grid: Grid, key: CaseKey) -> List<Text> {
  case = state.case(key)
  var rows = List<Text>()
  for (id, attempt) in state.attempts_at(key) {
    for verdict in Verdict.all {
      if not attempt.has_reported(:answered(verdict)) { continue }
      opposite = verdict.opposite()
      rival = case.evidence(opposite).witness() else panic("the case has evidence of both verdicts")
      rows.push(
        "conflict {citation(state, grid, verdict, id)} against {citation(state, grid, opposite, rival)}"
      )
    }
  }

  rows
}
