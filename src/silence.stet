// Ends the leases of silent workers.
//
// A saved lease can run out through no fault of its worker's, if the server was down or frozen,
// couldn't save the renewal, or had its clock changed. So it only lapses once the server has also
// listened for a whole lease period without hearing from that worker.
import tasks
import server/rules
import ./attempts { lease_period }
import ./names { AttemptId }
import ./state { database }

const check_interval = 5s

// When each worker was last heard from. It isn't saved, since it has to work when the disk doesn't.
pub shared port Calls = CallLog { hear, count_interval, is_silent }

pub type CallLog {
  // This is counted in checks, so it stands still when the server does, whatever the clock says.
  listened: Duration = 0s,
  last_heard: Map<AttemptId, Duration> = Map(),
}

pub fn CallLog.new() -> CallLog { CallLog {} }

pub fn CallLog.hear(edit self, id: AttemptId) { @last_heard[id] = @listened }

pub fn CallLog.count_interval(edit self) {
  @listened += check_interval
  listened = @listened
  @last_heard.retain((_, heard) => listened - heard <= lease_period)
}

pub fn CallLog.is_silent(self, id: AttemptId) -> Bool {
  @listened > lease_period and not @last_heard.has(id)
}

pub fn watch() {
  while tasks.sleep(check_interval) is :woke {
    Calls.count_interval()

    // If this runs out of memory, the next check tries again.
    tasks.isolated(() => end_silent_leases()) catch e {
      Log.line("can't end the leases that have lapsed: {e}")
    }
  }
}

fn end_silent_leases() {
  silent = Set.of(database.state().lapsed_leases(Clock.now()).filter(id => Calls.is_silent(id)))

  // With no lease to end, this saves nothing. It still waits for earlier changes, so the time that
  // callers spend waiting for a stuck disk isn't counted as silence.
  database.change(rules.no_caller(), (state, tx) => state.end_lapsed_leases(silent, tx.now))
}
