import ./session { Session, session_after }
import ./protocol

// Whether the server takes a family of 1,000 cases, with this many bytes to spare besides the 4 MB
// for its buffers. Those cases take 361,000.
fn has_memory(server: Session, rule: Str, spare: Int) -> Bool {
  request = protocol.parse("QUEUE g {rule} a 1s 1MB n=1..1000") catch _ { panic("it's malformed") }
  :command(:queue(name, family)) = request else panic("it's a QUEUE")
  server.state.has_memory_for(name, family, bytes => bytes <= 4_000_000 + spare)
}

fn expect_needs(server: Session, bytes: Int) {
  for rule in ["monotone", "independent"] {
    expect has_memory(server, rule, bytes) and not has_memory(server, rule, bytes - 1)
  }
}

test "a new family needs room for its cases, and for writing them" {
  expect_needs(Session {}, 7 * 361_000)
}

test "it has to leave room for a result in a larger family, if that's monotone" {
  (rule, largest) = each(("monotone", 1_100), ("independent", 1_000))
  server = session_after(["QUEUE e monotone a 1s 1MB n=1", "QUEUE f {rule} a 1s 1MB n=1..1100"])
  expect_needs(server, 361_000 + 6 * 361 * largest)
}

test "a family's own attempts count too, so a smaller family may need the most room" {
  var server = session_after([
    "QUEUE e monotone a 1s 1MB n=1..1001",
    "QUEUE f monotone a 1s 1MB n=1..1000",
    "QUEUE ff independent a 1s 1MB n=1..9",
  ])
  for family in ["f", "ff"] {
    for _ in 0..5 { expect server.try_next("NEXT w {family}") is not none }
  }

  expect_needs(server, 7 * 361_000 + 5 * 1_000)
}
