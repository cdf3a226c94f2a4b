// The stored data, and the rules that every change to it has to follow.
import server/saved_state
import server/store
import ./escalation { Plan }
import ./grid { Grid }
import ./names { Name }
import ./rejection { Rejection }

const max_families = 10_000

pub data Family { plan: Plan, grid: Grid }

pub type State { pub readonly families: store.Table<Name, Family> = store.Table() }

pub State is store.Tables

pub const database = saved_state.Database<State>.new()

pub fn State.new() -> State { State {} }

pub State is saved_state.Stored {
  // This runs after every change, and nothing is saved if a rule is broken.
  fn rules(_before: State, _after: State, edit _tx: saved_state.Tx) {}
}

// ## Families

pub fn State.add_family(edit self, name: Name, family: Family) {
  if @families.has(name) { fail Rejection.exists }
  if @families.size() >= max_families { fail Rejection.full }
  @families.insert(name, family)
}
