import ./session { Session, session_after }

test "a skipped case names the result that settles it, and an exhausted one has no verdict" {
  var server = session_after(["QUEUE f monotone a 1s 1..2MB n=1..4"])
  jobs = server.take_all()
  server.report(jobs["n=2"], "success")
  server.report(jobs["n=3"], "out_of_time")

  expect server.rows("CASES f") == [
    "case skipped success 1 n=1",
    "case computed success 1 n=2",
    "case exhausted unknown 1 n=3",
    "case running unknown 1 n=4",
  ]
  expect server.rows("CASE f n=1")[1] == "implied_by success {jobs["n=2"].id} n=2"
  expect server.rows("FAMILIES") == [
    "family f monotone a 1..1s 1..2MB computed=1 skipped=1 waiting=0 running=1 exhausted=1 contradicted=0",
  ]
}

test "a case's history has every attempt and report" {
  var server = session_after(["QUEUE f monotone a,b 1..9s 64MB n=5 p=2"])
  server.report(server.next(), "out_of_time")
  server.now += 1m
  server.report(server.next(), "failure see x.log")

  expect server.rows("CASE f p=2 n=5") == [
    "case computed failure 2 n=5 p=2",
    "attempt 1 ended w a 1 64 1970-01-01T00:00:00.000Z",
    "report 1 out_of_time 1970-01-01T00:00:00.000Z",
    "attempt 2 ended w b 1 64 1970-01-01T00:01:00.000Z",
    "report 2 failure 1970-01-01T00:01:00.000Z see x.log",
  ]
}

test "a case is found by one value of each parameter" {
  var server = session_after(["QUEUE f monotone a 1s 1MB n=1..3 p=2,5"])
  expect server.rows("CASE f n=3 p=2") == ["case waiting unknown 0 n=3 p=2"]
  point = each("n=1", "n=1 p=3", "n=1 n=1", "n=1..2 p=2", "n=1 p=2 q=2")
  expect server.send("CASE f {point}") == "ERR missing"
  expect server.send("CASES g") == "ERR missing"
}

// Gives every case of a new family to a worker, and then reports these answers.
fn answered(rule: Str, parameters: Str, answers: [(Str, Str)]) -> Session {
  var server = session_after(["QUEUE f {rule} a 1s 1MB {parameters}"])
  jobs = server.take_all()
  for (point, outcome) in answers { server.report(jobs[point], outcome) }
  server
}

// Lists a query's rows without their attempts' ids.
fn Session.brief(edit self, query: Str) -> List<Text> {
  @rows(query).map(row => row.words().filter(word => word.to_int() is none).join(" "))
}

test "the boundary is the largest successes and the smallest failures" {
  var server = answered("monotone", "n=1..3 d=1..3", [
    ("n=1 d=1", "success"),
    ("n=1 d=3", "success"),
    ("n=2 d=1", "success"),
    ("n=3 d=2", "failure"),
    ("n=3 d=3", "failure"),
    ("n=2 d=2", "out_of_time"),
  ])
  expect server.brief("BOUNDARY f") == [
    "boundary consistent success n=1 d=3",
    "boundary consistent success n=2 d=1",
    "boundary consistent failure n=3 d=2",
  ]
  expect server.rows("CONFLICTS f").is_empty()
}

test "with no rule, the boundary is wherever the verdict changes or isn't known" {
  var server = answered("independent", "n=0..5", [
    ("n=0", "success"),
    ("n=1", "success"),
    ("n=2", "failure"),
    ("n=3", "failure"),
    ("n=4", "failure"),
  ])
  expect server.brief("BOUNDARY f") == [
    "boundary consistent success n=1",
    "boundary consistent failure n=2",
    "boundary consistent failure n=4",
  ]
}

test "with no rule, the results next to a disputed case are on the boundary" {
  var server = answered("independent", "n=1..3", [
    ("n=1", "success"),
    ("n=2", "failure"),
    ("n=3", "success"),
    ("n=2", "success"),
  ])
  expect server.brief("BOUNDARY f") == [
    "boundary consistent success n=1",
    "boundary consistent success n=3",
    "boundary contradicted failure n=2",
  ]
}

test "results that contradict each other by the rule are both kept and flagged" {
  var server = answered("monotone", "n=1..3", [("n=3", "success"), ("n=1", "failure")])
  expect server.brief("CONFLICTS f")
    == ["conflict failure n=1 against success n=3", "conflict success n=3 against failure n=1"]
  expect server.brief("BOUNDARY f")
    == ["boundary contradicted success n=3", "boundary contradicted failure n=1"]
  expect server.brief("CASES f")
    == ["case computed conflict n=1", "case running conflict n=2", "case computed conflict n=3"]
  expect server.rows("FAMILIES")[0].ends_with(" contradicted=2")
}

test "two answers for one case are both kept and flagged, under either rule" {
  rule = each("monotone", "independent")
  var server = answered(rule, "n=1", [("n=1", "success"), ("n=1", "failure")])
  expect server.brief("CONFLICTS f")
    == ["conflict success n=1 against failure n=1", "conflict failure n=1 against success n=1"]
}
