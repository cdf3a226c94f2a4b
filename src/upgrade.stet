// Fills in Case.too_little where an older server didn't save it, before this one listens.
part of state

const max_upgrades_per_change = 2_000

// It only makes NEXT faster, so the server starts even if there's no memory or disk for it.
pub fn upgrade_old_data() {
  tasks.isolated(() => assess_all_cases()) catch e {
    Log.line("can't save how much memory each case needs, so small workers may be slow: {e}")
  }
}

fn assess_all_cases() {
  var done: CaseKey? = none
  loop {
    keys = database.state().unassessed_cases(done, max_upgrades_per_change)
    done = keys.last() else return
    database.change(rules.no_caller(), (state, _) => state.assess_cases(keys))
  }
}

// Up to `count` of the cases that an older server saved without Case.too_little, and that need it.
fn State.unassessed_cases(self, after: CaseKey?, count: Int) -> List<CaseKey> {
  var keys = List<CaseKey>()
  for row in @cases.all().after(after) {
    if keys.size == count { break }
    key = row.key()
    if row.read(
      case => case.tries > 0 and case.too_little != case.progress.too_little(@plan_of(key.0))
    ) {
      keys.push(key)
    }
  }

  keys
}

fn State.assess_cases(edit self, keys: [CaseKey]) {
  claim if (old self).is_valid() { @is_valid() }
  claim @knows_same_as(old self)
  claim @keeps_cases(old self)

  for key in keys {
    plan = @plan_of(key.0)
    @update_case(key, case => case.assess(plan))
  }
}
