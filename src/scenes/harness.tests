// Starts the real main on a simulated network, disk and clock, and talks to it. The tests that do
// so are in this folder and in main.tests.
import server/scenarios { close, wait, write_bytes }
import ../main
import ../session { job_in }

// ## Starting

const listen: List<Str> = ["--listen", "127.0.0.1:8090"]

pub fn with_server(scenario: fn()) { scenarios.run(main.main, settings: listen, scenario) }

pub fn with_one_case(scenario: fn()) {
  with_server(() => {
    expect call("QUEUE f independent a 9999..99999s 512..4096MB n=1") == "OK 1"
    scenario()
  })
}

// ## Requests

// Sends a request on the named connection, which stays open. Returns the reply, which is empty if
// there wasn't one.
pub fn send(connection: Str, request: Str) -> Text {
  write_bytes(connection, "{request}\n", 10s).bytes().utf8_lossy().trim_end()
}

// Sends a request on a new connection, and waits for as long as the server holds it up.
pub fn call(request: Str) -> Text {
  reply = write_bytes("caller", "{request}\n", 1h).bytes().utf8_lossy().trim_end()
  close("caller")
  "{reply}"
}

pub fn expect_case(row: Str) { expect call("CASES f") == "{row}\nOK 1" }

// ## Attempts

// Asks for a case, and returns the attempt's id.
pub fn take_job(worker: Str) -> Text {
  job_in(send(worker, "NEXT {worker}"))?.id else panic("no case is waiting")
}

// Checks that a NEXT's reply hands out this task, and returns the attempt's id.
pub fn expect_job(reply: Str, task: Str) -> Text {
  job = job_in(reply) else panic("no case is waiting")
  expect job.task == task
  job.id
}

// Takes the one case, which has to come with this step, and returns the attempt's id.
pub fn take_step(request: Str, step: Str) -> Text { expect_job(call(request), "f {step} n=1") }

// Takes the one case, which has to come with this step, and lets its lease lapse. Returns the
// attempt's id.
pub fn lapse(step: Str = "a 9999 512", request: Str = "NEXT w") -> Text {
  id = take_step(request, step)
  wait(310s)
  id
}
