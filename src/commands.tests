import ./session { session_after }

test "a rejected request is told why" {
  var server = session_after(["QUEUE f a 1s 1MB n=1"])
  for (line, rejection) in [
    ("", "unknown"),
    ("next w", "unknown"),
    ("NEXT", "arguments"),
    ("NEXT w/1", "bad_name"),
    ("NEXT w g", "missing"),
    ("QUEUE f a 1s 1MB n=1", "exists"),
    ("QUEUE g a 1s 1MB", "arguments"),
    ("REPORT 1", "arguments"),
    ("REPORT 1 crashed", "missing"),
    ("REPORT 1 timeout", "outcome"),
    ("REPORT 1 crashed \u{1b}[2J", "note"),
  ] {
    expect server.send(line) == "ERR {rejection}"
  }
}

test "each case is handed out once, with the first strategy and budgets" {
  var server = session_after(["QUEUE f a,b 2..9s 64..99MB n=0..1 p=2,7"])
  tasks = List.filled_by(4, _ => server.next().task)
  expect tasks.sorted()
    == ["f a 2 64 n=0 p=2", "f a 2 64 n=0 p=7", "f a 2 64 n=1 p=2", "f a 2 64 n=1 p=7"]
  expect server.send("NEXT w") == "OK none"
}

test "a worker can ask for just one family" {
  var server = session_after(["QUEUE f a 1s 1MB n=1", "QUEUE ff a 1s 1MB n=2"])
  expect server.try_next("NEXT w ff")?.task == "ff a 1 1 n=2"
  expect server.try_next("NEXT w ff") is none
  expect server.next().task == "f a 1 1 n=1"
}

test "every case gets a small budget before any gets a large one" {
  var server = session_after(["QUEUE f a,b 1..2s 1MB n=1", "QUEUE g a 5..99s 1..2MB n=1"])
  tasks = server.drain(task => if task.starts_with("f") { "out_of_time" } else { "out_of_memory" })
  expect tasks
    == ["f a 1 1 n=1", "g a 5 1 n=1", "f b 1 1 n=1", "g a 5 2 n=1", "f a 2 1 n=1", "f b 2 1 n=1"]
}

test "a repeated report counts once, and doesn't end the next worker's attempt" {
  var server = session_after(["QUEUE f a 1s 1MB n=1"])
  first = server.next()
  server.report(first, "crashed")
  second = server.next()
  for _ in 0..3 { server.report(first, "crashed") }
  expect server.try_next() is none

  server.report(second, "crashed")
  expect server.try_next() is not none
}
