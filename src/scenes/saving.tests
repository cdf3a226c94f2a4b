// What a caller is told, and what's kept, when the power, the disk or the memory fails.
import runtime
import server/scenarios { power_loss, set_disk_fault, start, wait }
import ./harness { send, take_job, with_one_case, with_server }

with scenarios

test "a queued family survives a power failure" {
  with_server(() => {
    expect send("before", "QUEUE f monotone a 1..4s 64MB n=1..4 p=2,3,5") == "OK 12"
    power_loss()
    start([])
    expect send("after", "QUEUE f monotone a 1..4s 64MB n=1").starts_with("ERR exists ")
  })
}

// This runs many times, each with a different fault inside `simulate`: a crash, a power loss, a
// full disk or a failed sync, at each write and sync in turn.
test "whatever fails, a result and its skips are saved together, and a confirmed one is kept" {
  with_server(() => {
    expect send("team", "QUEUE f monotone a 9s 1MB n=1..2") == "OK 2"
    id = take_job("worker")
    reply = simulate(() => send("worker", "REPORT {id} success"))

    saved = "case skipped success 0 n=1\ncase computed success 1 n=2\nOK 2"
    dropped = "case waiting unknown 0 n=1\ncase running unknown 1 n=2\nOK 2"
    listing = send("reader", "CASES f")
    expect listing == saved or (listing == dropped and reply != "OK")

    expect send("worker again", "REPORT {id} success") == "OK"
    power_loss()
    start([])
    expect send("reader again", "CASES f") == saved
  })
}

test "whatever fails, a withdrawal and its effects are saved together, and a confirmed one is kept" {
  with_server(() => {
    expect send("team", "QUEUE f monotone a 9s 1MB n=1..2") == "OK 2"
    id = take_job("worker")
    expect send("worker", "REPORT {id} success") == "OK"
    reply = simulate(() => send("team", "WITHDRAW {id} success typo"))

    saved = "case waiting unknown 0 n=1\ncase waiting unknown 1 n=2\nOK 2"
    dropped = "case skipped success 0 n=1\ncase computed success 1 n=2\nOK 2"
    listing = send("reader", "CASES f")
    expect listing == saved or (listing == dropped and reply != "OK")
    expect send("reader", "CASE f n=2").contains("withdrawn") == (listing == saved)
  })
}

test "a report that can't be saved isn't confirmed or shown" {
  with_server(() => {
    expect send("team", "QUEUE f monotone a 9s 1MB n=1") == "OK 1"
    id = take_job("worker")
    set_disk_fault(:error)
    expect send("worker", "REPORT {id} success").starts_with("ERR down ")
    expect send("team", "BOUNDARY f") == "OK 0"
  })
}

test "a request that there's no memory for is told so, and changes nothing" {
  with_one_case(() => {
    id = take_job("first")
    expect send("w", "QUEUE g independent a 1s 1MB n=1") == "OK 1"
    families = send("w", "FAMILIES")
    runtime.simulate_memory_shortage(true)
    expect send("w", "QUEUE h independent a 1s 1MB n=1").starts_with("ERR full ")
    expect send("w", "QUEUE g independent a 1s 1MB n=1").starts_with("ERR exists ")
    expect send("w", "NEXT w").starts_with("ERR down the server's memory is full")

    // The worker keeps its case for as long as it keeps trying.
    for _ in 0..6 {
      expect send("w", "REPORT {id} success").starts_with("ERR down the server's memory is full")
      wait(1m)
    }

    runtime.simulate_memory_shortage(false)
    wait(1m)
    expect send("w", "FAMILIES") == families
    expect send("w", "REPORT {id} success") == "OK"
  })
}

test "a full disk isn't taken for full memory" {
  with_server(() => {
    set_disk_fault(:full)
    expect send("team", "QUEUE f monotone a 1s 1MB n=1")
      == "ERR down the request may not have been saved, so send it again later"
  })
}
