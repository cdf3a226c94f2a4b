// The commands that only read. Each passes its rows to `emit` as it goes, since a listing may be
// too long to hold in memory.
import ./attempts { Attempt }
import ./cases { Case, Status }
import ./grid { Grid, Parameter }
import ./inference { Verdict }
import ./names { AttemptId, Name }
import ./protocol { Query }
import ./rejection { Rejection }
import ./state { Family, State }

// A query is only ever rejected before its first row.
pub fn run<E: Copy>(state: State, query: Query, emit: fn(Str) fails E) {
  match query {
    :families => for row in state.all_families() { emit(family_row(state, row.key(), row.value())) }
    :cases(name) => {
      grid = state.family(name).grid
      for row in state.cases_of(name) { emit(case_row(grid, row.value())) }
    }
    :case(name, point) => for row in history(state, name, point) { emit(row) }
  }
}

fn family_row(state: State, name: Name, family: Family) -> Text {
  var row = "family {name} {family.rule.name} {family.plan.describe()}"
  for status in Status.all { row.add(" {status.name}={state.count_cases(name, status)}") }
  row
}

fn case_row(grid: Grid, case: Case) -> Text {
  verdict = match (case.has_evidence(:success), case.has_evidence(:failure)) {
    (true, true) => "conflict"
    (true, false) => "success"
    (false, true) => "failure"
    (false, false) => "unknown"
  }

  "case {case.status().name} {verdict} {case.tries} {grid.describe(case.point)}"
}

// Names a result, as in "success ID n=3".
fn citation(state: State, grid: Grid, verdict: Verdict, id: AttemptId) -> Text {
  "{verdict.name} {id} {grid.describe(state.case(state.attempt(id).case).point)}"
}

// ## One case

fn history(state: State, name: Name, point: [Parameter]) -> List<Text> {
  grid = state.family(name).grid
  key = (name, grid.position_of(point) else fail Rejection.missing)
  case = state.case(key)

  var rows: List<Text> = [case_row(grid, case)]
  for verdict in Verdict.all {
    if case.evidence(verdict).implied is some(id) {
      rows.push("implied_by {citation(state, grid, verdict, id)}")
    }
  }

  for (id, attempt) in state.attempts_at(key) {
    rows.push(attempt_row(id, attempt))
    for report in attempt.reports {
      rows.push("report {id} {report.outcome.name()} {report.received} {report.note}".trim_end())
    }
  }

  rows
}

fn attempt_row(id: AttemptId, attempt: Attempt) -> Text {
  stage = if attempt.is_running() { "running" } else { "reported" }
  "attempt {id} {stage} {attempt.worker} {attempt.step.describe()} {attempt.started}"
}
