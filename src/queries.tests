import ./session { session_after }

test "a skipped case names the result that settles it, and an exhausted one has no verdict" {
  var server = session_after(["QUEUE f monotone a 1s 1..2MB n=1..4"])
  jobs = server.take_all()
  server.report(jobs["n=2"], "success")
  server.report(jobs["n=3"], "out_of_time")

  expect server.rows("CASES f") == [
    "case skipped success 1 n=1",
    "case computed success 1 n=2",
    "case exhausted unknown 1 n=3",
    "case running unknown 1 n=4",
  ]
  expect server.rows("CASE f n=1")[1] == "implied_by success {jobs["n=2"].id} n=2"
  expect server.rows("FAMILIES")
    == ["family f monotone a 1..1s 1..2MB computed=1 skipped=1 waiting=0 running=1 exhausted=1"]
}

test "a case's history has every attempt and report" {
  var server = session_after(["QUEUE f monotone a,b 1..9s 64MB n=5 p=2"])
  server.report(server.next(), "out_of_time")
  server.now += 1m
  server.report(server.next(), "failure see x.log")

  expect server.rows("CASE f p=2 n=5") == [
    "case computed failure 2 n=5 p=2",
    "attempt 1 reported w a 1 64 1970-01-01T00:00:00.000Z",
    "report 1 out_of_time 1970-01-01T00:00:00.000Z",
    "attempt 2 reported w b 1 64 1970-01-01T00:01:00.000Z",
    "report 2 failure 1970-01-01T00:01:00.000Z see x.log",
  ]
}

test "a case is found by one value of each parameter" {
  var server = session_after(["QUEUE f monotone a 1s 1MB n=1..3 p=2,5"])
  expect server.rows("CASE f n=3 p=2") == ["case waiting unknown 0 n=3 p=2"]
  point = each("n=1", "n=1 p=3", "n=1 n=1", "n=1..2 p=2", "n=1 p=2 q=2")
  expect server.send("CASE f {point}") == "ERR missing"
  expect server.send("CASES g") == "ERR missing"
}
