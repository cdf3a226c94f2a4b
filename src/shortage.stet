// What the server does about running short of memory.
//
// QUEUE is the special case. It adds cases in bulk, so it's turned away with ERR full while there's
// still room to store results. Any other request is tried, and only told if memory runs out.
import semaphore
import server/config
import ./protocol { Command }
import ./rejection { Rejection }
import ./state { database }

// QUEUEs go one at a time, so that two can't both count on the same free memory.
pub shared port QueueTurn = semaphore.Semaphore

// Calls `save`, unless the command is a QUEUE that there's no room for. This has to come before the
// change, which can't ask how much memory is free.
pub fn check_room_then<E>(command: Command, save: fn() -> Text fails E) -> Text {
  :queue(name, family) = command else return save()
  semaphore.with_permit(QueueTurn, () => {
    // A name that's taken is left for the change to reject.
    may_try = database.state().has_family(name)
      or database.state().has_memory_for(name, family, bytes => config.has_memory_for_growth(bytes))
    if not may_try { fail Rejection.full }
    save()
  })
}

// The reply to a request that ran out of memory.
pub fn rejection(line: [u8], had_no_effect: Bool) -> Rejection {
  if protocol.is_queue(line) and had_no_effect { :full } else { :no_memory }
}
