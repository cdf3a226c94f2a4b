// When a worker loses its case, and what that costs the case.
import tasks
import server/scenarios { kill, power_loss, set_disk_fault, start, wait }
import ./harness { call, expect_case, lapse, send, take_job, take_step, with_one_case, with_server }

with scenarios

// ## Losing a lease

test "workers that call at once get different cases" {
  with_server(() => {
    expect send("team", "QUEUE f monotone a 1..4s 64MB n=1..2") == "OK 2"
    replies = simulate(only: [], () => tasks.map_index(3, i => send("w{i}", "NEXT w{i}")))
    expect replies.map(reply => reply.cut_last(' ').1 else "").sorted() == ["n=1", "n=2", "none"]
  })
}

test "a case comes back when its worker has been silent for five minutes" {
  with_server(() => {
    expect send("team", "QUEUE f monotone a 9999s 1MB n=1") == "OK 1"
    _ = take_job("first")
    wait(290s)
    expect send("second", "NEXT second") == "OK none"
    wait(20s)
    expect send("second", "NEXT second").ends_with(" f a 9999 1 n=1")
  })
}

test "an overdue worker loses its case, though it keeps calling" {
  with_server(() => {
    expect send("team", "QUEUE f monotone a 30s 1MB n=1") == "OK 1"
    id = take_job("first")
    for minute in 1..=10 {
      wait(1m)
      expect send("first", "ALIVE {id}")
        == if minute <= 5 { "OK continue" } else { "OK stop overdue" }
    }

    wait(10s)
    expect send("second", "NEXT second").ends_with(" f a 30 1 n=1")
  })
}

// ## Counting lapses

test "a case that kills its workers is given up, until it gets a new plan" {
  with_server(() => {
    expect call("QUEUE f independent a,b 9999..99999s 512..4096MB n=1") == "OK 1"
    for strategy in ["a", "b", "a", "b", "a", "b"] { _ = lapse("{strategy} 9999 512") }
    expect call("NEXT w") == "OK none"
    expect_case("case exhausted unknown 6 n=1")
    expect not call("CASE f n=1").contains("report")

    power_loss()
    start([])
    expect call("NEXT w") == "OK none"
    expect_case("case exhausted unknown 6 n=1")

    expect call("PLAN f a,b 9999..99999s 512..4096MB") == "OK"
    expect call("NEXT w").ends_with(" f a 9999 512 n=1")
  })
}

test "a lapse is taken back when its worker carries on or reports, even after a restart" {
  with_one_case(() => {
    (first, _, third) = (lapse(), lapse(), lapse())
    expect_case("case exhausted unknown 3 n=1")
    power_loss()
    start([])
    expect call("ALIVE {third}") == "OK continue"
    expect_case("case running unknown 3 n=1")

    expect call("REPORT {third} out_of_memory") == "OK"
    _ = lapse("a 9999 1024")
    expect_case("case exhausted unknown 4 n=1")
    expect call("REPORT {first} success") == "OK"
    expect_case("case computed success 4 n=1")
  })
}

test "a lapse and then a report of a crash are one crash" {
  with_one_case(() => {
    for id in [lapse(), lapse()] { expect call("REPORT {id} crashed") == "OK" }
    expect_case("case waiting unknown 2 n=1")
    expect call("REPORT {take_job("w")} crashed") == "OK"
    expect_case("case exhausted unknown 3 n=1")
  })
}

test "workers that come back at once each have their own lapse taken back" {
  with_one_case(() => {
    ids = [lapse(), lapse(), lapse()]
    requests = [
      "REPORT {ids[0]} crashed",
      "REPORT {ids[0]} crashed",
      "ALIVE {ids[1]}",
      "ALIVE {ids[1]}",
    ]
    expect simulate(only: [], () => tasks.map_index(4, i => send("w{i}", requests[i])))
      == ["OK", "OK", "OK continue", "OK continue"]
    expect call("REPORT {ids[1]} out_of_memory") == "OK"
    _ = lapse("a 9999 1024")
    expect_case("case exhausted unknown 4 n=1")
  })
}

test "a lapse that's been forgiven can't also be taken back" {
  with_one_case(() => {
    first = lapse()
    expect call("PLAN f a 9999..99999s 512..4096MB") == "OK"
    for _ in 0..3 { expect call("REPORT {take_job("w")} crashed") == "OK" }
    expect call("REPORT {first} out_of_time") == "OK"
    expect_case("case exhausted unknown 4 n=1")
  })
}

// ## Trouble at the server

test "a silent worker's case comes back even if the disk was full when its lease lapsed" {
  with_server(() => {
    expect send("team", "QUEUE f monotone a 9999s 1MB n=1") == "OK 1"
    _ = take_job("first")
    set_disk_fault(:full)
    wait(320s)
    expect send("team", "CASES f") == "case running unknown 1 n=1\nOK 1"
    set_disk_fault(:ok)
    wait(1m)
    expect send("second", "NEXT second").ends_with(" f a 9999 1 n=1")
  })
}

test "a worker that calls in while the disk is full keeps its case" {
  with_server(() => {
    expect send("team", "QUEUE f monotone a 9999s 1MB n=1") == "OK 1"
    id = take_job("first")
    set_disk_fault(:full)
    for _ in 0..6 {
      wait(1m)
      expect send("first", "ALIVE {id}").starts_with("ERR down ")
    }

    set_disk_fault(:ok)
    wait(30s)
    expect send("second", "NEXT second") == "OK none"
  })
}

test "a worker whose report couldn't be saved has time to send it again" {
  with_server(() => {
    expect send("team", "QUEUE f monotone a 9999s 1MB n=1") == "OK 1"
    id = take_job("first")
    set_disk_fault(:full)
    wait(6m)
    expect send("first", "REPORT {id} success").starts_with("ERR down ")
    set_disk_fault(:ok)
    wait(1m)
    expect send("second", "NEXT second") == "OK none"
  })
}

test "workers keep their cases while the server is down" {
  with_server(() => {
    expect send("team", "QUEUE f monotone a 9999s 1MB n=1") == "OK 1"
    id = take_job("first")
    kill()
    wait(1h)
    start([])
    wait(1m)
    expect send("second", "NEXT second") == "OK none"
    expect send("first again", "ALIVE {id}") == "OK continue"
  })
}

test "a clock that jumps ahead makes an attempt overdue, and its report uses up the budget" {
  with_server(() => {
    expect call("QUEUE f independent a 3600s 1MB n=1") == "OK 1"
    id = take_job("w")
    scenarios.move_clock(2h)
    expect call("ALIVE {id}") == "OK stop overdue"
    expect call("REPORT {id} out_of_time") == "OK"

    scenarios.move_clock(-2h)
    expect call("PLAN f a 3600s 1MB") == "OK"
    expect_case("case exhausted unknown 1 n=1")
    expect call("PLAN f a 3600..9000s 1MB") == "OK"
    _ = take_step("NEXT w", "a 7200 1")
  })
}

// Things that go wrong at the server, through no fault of a worker's.
type Trouble = full_disk | failing_disk | stuck_disk | frozen | clock_forward | clock_back | down

// Returns once it's over. Meanwhile, the worker with this attempt calls in if it can.
fn Trouble.happen(self, length: Duration, id: Str) {
  match self {
    :full_disk => call_in_during(:full, length, id)
    :failing_disk => call_in_during(:error, length, id)
    :stuck_disk => call_in_during(:slow(length), length, id)
    :clock_forward => scenarios.move_clock(length)
    :clock_back => scenarios.move_clock(-length)
    :frozen => {
      scenarios.main_host().pause(length)
      wait(length)
    }
    :down => {
      kill()
      wait(length)
      start([])
    }
  }
}

fn call_in_during(fault: scenarios.DiskFault, length: Duration, id: Str) {
  set_disk_fault(fault)
  ends = Clock.monotonic() + length
  while Clock.monotonic() < ends {
    _ = call("ALIVE {id}")
    wait(40s)
  }

  set_disk_fault(:ok)
}

// The trouble is just under a lease, just over one, or over two. It comes soon after the server
// starts, before a worker's first ALIVE, or after several.
test "whatever goes wrong at the server, a worker loses its case only by going silent" {
  set_time_limit(120s)
  (trouble, length) = (each(Trouble.all), each(280s, 6m, 12m))
  (uptime, renewals) = each((0s, 0), (6m, 0), (0s, 6))
  with_server(() => {
    wait(uptime)
    expect call("QUEUE f monotone a 9999999s 1MB n=1") == "OK 1"
    id = take_job("first")
    for _ in 0..renewals {
      wait(1m)
      expect call("ALIVE {id}") == "OK continue"
    }

    wait(30s)
    trouble.happen(length, id)
    wait(20s)
    expect call("NEXT second") == "OK none"

    expect call("ALIVE {id}") == "OK continue"
    wait(290s)
    expect call("NEXT second") == "OK none"
    wait(20s)
    expect call("NEXT second").ends_with(" f a 9999999 1 n=1")
  })
}
