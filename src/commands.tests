import ./session { session_after }

test "a rejected request is told why" {
  var server = session_after(["QUEUE f a 1s 1MB n=1"])
  for (line, rejection) in [
    ("", "unknown"),
    ("next w", "unknown"),
    ("NEXT", "arguments"),
    ("NEXT w/1", "bad_name"),
    ("NEXT w g", "missing"),
    ("QUEUE f a 1s 1MB n=1", "exists"),
    ("QUEUE g a 1s 1MB", "arguments"),
  ] {
    expect server.send(line) == "ERR {rejection}"
  }
}

test "each case is handed out once, with the first strategy and budgets" {
  var server = session_after(["QUEUE f a,b 2..9s 64..99MB n=0..1 p=2,7"])
  tasks = List.filled_by(4, _ => server.next().task)
  expect tasks.sorted()
    == ["f a 2 64 n=0 p=2", "f a 2 64 n=0 p=7", "f a 2 64 n=1 p=2", "f a 2 64 n=1 p=7"]
  expect server.send("NEXT w") == "OK none"
}

test "a worker can ask for just one family" {
  var server = session_after(["QUEUE f a 1s 1MB n=1", "QUEUE ff a 1s 1MB n=2"])
  expect server.try_next("NEXT w ff")?.task == "ff a 1 1 n=2"
  expect server.try_next("NEXT w ff") is none
  expect server.next().task == "f a 1 1 n=1"
}
