// A report's note may be cleaned or shortened, but never costs the report its outcome.
import server/scenarios { close, wait, write_bytes }
import ../attempts { Outcome }
import ./harness { call, send, take_job, with_one_case, with_server }

with scenarios

// Checks that the one case has one attempt, whose only report has this outcome and note.
fn expect_report(outcome: Str, note: Str) {
  [case, _, report, "OK 3"] = call("CASE f n=1").lines()[..] else panic("there's no report")
  standing = if outcome is "success" | "failure" { "computed {outcome}" } else { "waiting unknown" }
  expect case == "case {standing} 1 n=1"
  words = report.split(' ').list()
  expect words[2] == outcome
  expect words[4..].join(" ") == note
}

test "a result is kept even if its note isn't UTF-8" {
  with_server(() => {
    expect send("team", "QUEUE f monotone a 9s 1MB n=1") == "OK 1"
    line = concat(["REPORT {take_job("worker")} success M", [u8(0xf6)], "bius\n"])
    expect write_bytes("worker", line, 10s).bytes() == "OK\n"
    expect send("team", "CASE f n=1").ends_with(" M\u{fffd}bius\nOK 3")
  })
}

test "a result is kept even if its note has color codes" {
  with_one_case(() => {
    expect send("w", "REPORT {take_job("w")} success \u{1b}[32mdone\u{1b}[0m") == "OK"
    expect_report("success", "\u{fffd}[32mdone\u{fffd}[0m")
  })
}

// The line has 48 bytes before its note.
test "a result is kept even if its note is long, and the connection stays open" {
  (note, kept) = each(
    ("x".repeat(8_144), "x".repeat(8_144)),
    ("x".repeat(8_145), "x".repeat(8_144) + " [cut]"),
    ("x".repeat(99_952), "x".repeat(8_144) + " [cut]"),
    ("x".repeat(8_143) + "é", "x".repeat(8_143) + " [cut]"),
  )
  ending = each("", "\r")
  with_one_case(() => {
    expect send("w", "REPORT {take_job("w")} success {note}{ending}") == "OK"
    expect send("w", "FAMILIES").ends_with("\nOK 1")
    expect_report("success", kept)
  })
}

test "only a note is ever shortened, and only in a line of up to 100,000 bytes" {
  with_one_case(() => {
    id = take_job("w")
    line = each(
      "REPORT {id} success {"x".repeat(99_953)}",
      "REPORT {id}{" ".repeat(8_146)}successful",
      "FAMILIES{" ".repeat(9_000)}",
      "QUEUE g independent a 1s 1MB n=1{" ".repeat(9_000)}d=1",
    )
    reply = write_bytes("w", "{line}\n", 10s)
    expect reply.bytes().starts_with("ERR too_long ")
    expect reply.is_closed()
    expect call("CASES f") == "case running unknown 1 n=1\nOK 1"
  })
}

test "a long report is rejected as a short one is, and the lines after it are read as usual" {
  with_one_case(() => {
    note = "x".repeat(9_000)
    lines = "REPORT {take_job("w")} done {note}\nREPORT 1 success {note}\nHELLO\n"
    reply = write_bytes("w", lines, 10s)
    expect reply.bytes().utf8_lossy().lines().map(line => line.words().list()[..2].join(" "))
      == ["ERR outcome", "ERR missing", "ERR unknown"]
    expect reply.is_closed()
  })
}

test "a long report that's cut off by a disconnection isn't run" {
  with_one_case(() => {
    _ = write_bytes("w", "REPORT {take_job("w")} success {"x".repeat(9_000)}", 1s)
    close("w")
    wait(1s)
    expect call("CASES f") == "case running unknown 1 n=1\nOK 1"
  })
}

// ## Any note

// Something that an algebra system may print.
type Output = byte(u8) | char(Char) | broken(Char) | word(Outcome)

// Lists its characters, each as the bytes that are sent and the text that should be stored. A dot
// follows invalid UTF-8, so that what comes next can't complete it.
fn Output.chars(self) -> List<(List<u8>, Text)> {
  match self {
    :byte(byte) if byte < 0x80 => Output.char(Char(byte)).chars()
    :byte(byte) => [([byte], "\u{fffd}"), (['.'], ".")]
    :char('\n') => []  // This would end the line.
    :char(c) if c is ' ' | '\t' | '\r' | '\u{c}' => [(concat(["{c}"]), " ")]
    :char(c) => [(concat(["{c}"]), if c.is_unsafe_to_print() { "\u{fffd}" } else { "{c}" })]
    :broken(c) if c.utf8_size() == 1 => []
    :broken(c) => [(copy "{c}".bytes[..c.utf8_size() - 1], "\u{fffd}"), (['.'], ".")]
    :word(outcome) => " {outcome.name()} ".char_list().flat_map(c => Output.char(c).chars())
  }
}

// How many bytes there are from the end of the outcome to the end of the line's first 8,192.
type Room = Int where 0 <= it <= 40

test "whatever the note, the outcome is stored, with all of the note that fits" (
  outcome: Outcome,
  output: List<Output>,
  room: Room,
  is_longest: Bool,
) {
  set_time_limit(120s)
  with_one_case(() => {
    var line = "REPORT {take_job("w")} {outcome.name()}".pad_start(8_192 - room).into_bytes()
    var kept = ""
    line.push(' ')
    for (bytes, text) in output.flat_map(part => part.chars()) {
      line.extend(bytes)
      if line.size <= 8_192 { kept.add(text) }
    }

    if is_longest {
      kept.add("x".repeat(max(8_192 - line.size, 0)))
      line.grow_to(100_000, 'x')
    }

    if line.size > 8_192 { kept.add(" [cut]") }
    reply = write_bytes("w", concat([line, "\r\n"]), 10s)
    expect reply.bytes().utf8_lossy() == "OK\n"
    expect not reply.is_closed()
    expect_report(outcome.name(), kept.words().list().join(" "))
  })
}
