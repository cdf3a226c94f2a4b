// Puts the cases of silent workers back in the queue.
import tasks
import server/rules
import ./attempts { lease_period }
import ./state { database }

const check_interval = 5s

pub fn watch() {
  // Nobody could renew a lease while the server was down, so every worker gets time to call in.
  var pause = lease_period
  while tasks.sleep(pause) is :woke {
    pause = check_interval
    if database.state().lapsed_leases(Clock.now()).is_empty() { continue }
    database.change(rules.no_caller(), (state, tx) => state.end_lapsed_leases(tx.now)) catch e {
      Log.line("can't end the leases that have lapsed: {e}")
    }
  }
}
