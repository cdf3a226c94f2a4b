// Results that contradict each other, are withdrawn or are rechecked.
import tasks
import server/scenarios { power_loss, start, write_bytes }
import ./harness { call, expect_job, send, take_job, with_server }

with scenarios

// Queues the family f, and returns the attempts that succeed at n=4 and at n=6.
fn two_successes() -> [Text; 2] {
  expect call("QUEUE f monotone a,b 1..8s 512..1024MB n=1..7") == "OK 7"
  first = take_job("w")
  expect call("REPORT {first} success") == "OK"
  second = take_job("w")
  expect call("REPORT {second} success") == "OK"
  [first, second]
}

test "contradictory results that arrive at once are both kept and flagged" {
  with_server(() => {
    expect send("team", "QUEUE f monotone a 9s 1MB n=1..2") == "OK 2"
    (larger, smaller) = (take_job("w0"), take_job("w1"))
    reports = ["REPORT {larger} success", "REPORT {smaller} failure"]
    expect simulate(only: [], () => tasks.map_index(2, i => send("w{i}", reports[i])))
      == ["OK", "OK"]
    expect send("team", "CONFLICTS f").lines() == [
      "conflict failure {smaller} n=1 against success {larger} n=2",
      "conflict success {larger} n=2 against failure {smaller} n=1",
      "OK 2",
    ]
  })
}

test "a withdrawal is final, even if it or its report is repeated after a restart" {
  with_server(() => {
    [first, second] = two_successes()
    expect call("WITHDRAW {second} success wrong ring") == "OK"
    queries = ["CASES f", "BOUNDARY f", "CASE f n=6"]
    listings = queries.map(query => call(query))
    expect listings[1] == "boundary consistent success {first} n=4\nOK 1"
    expect listings[2].ends_with(" wrong ring\nOK 4")

    power_loss()
    start([])
    expect call("REPORT {second} success") == "OK"
    expect call("WITHDRAW {second} success another reason") == "OK"
    expect queries.map(query => call(query)) == listings
  })
}

test "a withdrawal's reason has to fit in an ordinary line" {
  with_server(() => {
    request = "WITHDRAW {two_successes()[1]} success "
    expect call(request.pad_end(8_193, 'x')).starts_with("ERR too_long ")
    expect call("CASES f").contains("case computed success 1 n=6")
    expect call(request.pad_end(8_192, 'x')) == "OK"
  })
}

test "a recheck survives a restart, and its worker is stopped once it's cancelled" {
  with_server(() => {
    _ = two_successes()
    expect call("RECHECK f n=2") == "OK 1"
    id = expect_job(call("NEXT w"), "f a 1 512 n=2")
    power_loss()
    start([])
    expect call("ALIVE {id}") == "OK continue"
    expect call("CANCEL f n=3") == "OK 0"
    expect call("CANCEL f") == "OK 1"
    expect call("ALIVE {id}") == "OK stop settled"
    expect call("RECHECKS f") == "OK 0"
    expect call("CASES f").contains("case skipped success 1 n=2")
  })
}

test "a rejected withdrawal or recheck leaves the connection open" {
  with_server(() => {
    [first, _] = two_successes()
    cases = send("team", "CASES f")
    for (line, code) in [
      ("WITHDRAW {first} failure typo", "missing"),
      ("WITHDRAW nosuch success typo", "missing"),
      ("RECHECK f n=8", "missing"),
      ("CANCEL nosuch", "missing"),
      ("RECHECKS nosuch", "missing"),
      ("WITHDRAW {first} crashed typo", "outcome"),
      ("WITHDRAW {first} success", "arguments"),
    ] {
      reply = write_bytes("team", "{line}\n", 10s)
      expect reply.bytes().starts_with("ERR {code} ") and not reply.is_closed()
    }

    expect send("team", "CASES f") == cases
  })
}

test "rechecks, withdrawals and reports that arrive at once each count once" {
  with_server(() => {
    [first, second] = two_successes()
    third = take_job("w")
    requests = [
      "RECHECK f n=2",
      "RECHECK f n=2",
      "WITHDRAW {first} success typo",
      "WITHDRAW {second} success typo",
      "REPORT {third} success",
    ]
    expect simulate(only: [], () => tasks.map_index(5, i => send("w{i}", requests[i]))).sorted()
      == ["OK", "OK", "OK", "OK 0", "OK 1"]
    expect call("CASE f n=2") == "case skipped success 0 n=2\nimplied_by success {third} n=7\nOK 2"
    expect call("RECHECKS f") == "recheck waiting n=2\nOK 1"
  })
}
