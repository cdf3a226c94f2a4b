// How a request's work grows with its family. Reading a row allocates, so the bytes that a request
// allocates are a measure of its work that doesn't depend on the machine.
import sim
import ./commands
import ./escalation { Setback }
import ./protocol
import ./state { State }

// This leaves out the store's rules, which in a test go through every row.
fn run(edit state: State, request: Str, new_id: Str = "new") -> Text {
  :command(command) =
    protocol.parse(request) catch _ { panic("it's malformed") } else panic("it's a query")
  commands.run(edit state, command, Moment.epoch(), () => new_id).line catch _ {
    panic("it's rejected")
  }
}

// Every case of the independent family f has had one attempt, which reported this outcome. Their
// ids count from 0.
fn tried_once(side: Int, outcome: Str) -> State {
  var state = State.new()
  _ = run(edit state, "QUEUE f independent a 1..8s 512..8192MB n=1..{side} d=1..{side}")
  for id in 0..side * side { _ = run(edit state, "NEXT w", "{id}") }
  for id in 0..side * side { _ = run(edit state, "REPORT {id} {outcome}") }
  state
}

fn work_for(edit state: State, request: Str) -> Int {
  sim.bytes_allocated(() => { _ = run(edit state, request) })
}

test "a request about one case does little more work in a far larger independent family" {
  verdict = each("success", "failure")

  // With a power of two, the next attempt would make its table double in size.
  var small = tried_once(7, verdict), large = tried_once(31, verdict)
  for request in [
    "WITHDRAW 1 {verdict} typo",
    "NEXT w f",
    "ALIVE new",
    "REPORT new crashed",
    "REPORT new success",
    "REPORT new failure",
    "WITHDRAW new {verdict} typo",
    "RECHECK f n=1 d=1",
    "CANCEL f n=1 d=1",
  ] {
    expect work_for(edit large, request) < 4 * work_for(edit small, request)
  }
}

type Memory = Int where 4 <= it <= 20

// Each case of the family f goes through as much of this history as it can. Its strategies end up
// out of time, out of memory or crashing, in any mix.
fn after_history(cases: Int, history: [(Memory, Setback)]) -> State {
  var state = State.new()
  _ = run(edit state, "QUEUE f independent a,b 1s 4..99MB n=1..{cases}")
  for round, (memory, setback) in history {
    ids = List.filled_by(cases, i => "{round}-{i}")
    taken = ids.filter(id => run(edit state, "NEXT w memory={memory}MB", id) != "OK none")
    for id in taken { _ = run(edit state, "REPORT {id} {setback.name}") }
  }

  state
}

test "whatever makes cases too large for a worker, turning it away doesn't go through them" (
  history: [(Memory, Setback); 8],
) {
  set_time_limit(120s)
  var few = after_history(2, history), many = after_history(24, history)
  for memory in 4..=20 {
    for request in ["NEXT w memory={memory}MB", "NEXT w f memory={memory}MB"] {
      if run(edit few, request) != "OK none" { return }
      expect work_for(edit many, request) < 2 * work_for(edit few, request)
    }
  }
}
