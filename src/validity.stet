// The terms in which state.stet's claims are written. None of this runs.
part of state

// Every case of the earlier state is still there, with its point and all of its evidence.
pub spec fn State.keeps_cases(self, earlier: State) -> Bool {
  every key: CaseKey {
    if earlier.cases.row(key) is some(stored) {
      @cases.row(key) is some(case) and case.continues(stored)
    }
  }
}
