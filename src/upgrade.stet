// Fills in what older servers didn't save, before this one listens.
import tasks
import server/rules
import ./attempts { CaseKey }
import ./state { database }

const batch_size = 2_000

// It only makes NEXT faster, so the server starts even if there's no memory or disk for it.
pub fn run() {
  tasks.isolated(() => assess_cases()) catch e {
    Log.line("can't save how much memory each case needs, so small workers may be slow: {e}")
  }
}

fn assess_cases() {
  var done: CaseKey? = none
  loop {
    keys = database.state().unassessed_cases(done, batch_size)
    done = keys.last() else return
    database.change(rules.no_caller(), (state, _) => state.assess_cases(keys))
  }
}
