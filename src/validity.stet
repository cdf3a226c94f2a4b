// The terms in which state.stet's claims are written. None of this runs.
part of state

// Every case of the earlier state is still there, with its point and all of its evidence.
pub spec fn State.keeps_cases(self, earlier: State) -> Bool {
  every key: CaseKey {
    if earlier.cases.row(key) is some(stored) {
      @cases.row(key) is some(case) and case.continues(stored)
    }
  }
}

// Every case has just the evidence that it had in the earlier state, and a new case has none.
pub spec fn State.knows_same_as(self, earlier: State) -> Bool {
  every key: CaseKey {
    evidence_in(@cases.row(key)) == evidence_in(earlier.cases.row(key))
  }
}

spec fn evidence_in(row: Case?) -> (Evidence, Evidence) {
  case = row else return (Evidence {}, Evidence {})
  (case.success, case.failure)
}
