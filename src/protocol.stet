// Parses a line into a request. README.md lists the commands.
import printf
import ./attempts { Outcome }
import ./escalation { Allowance, Amount, Plan, Setback }
import ./grid { Grid, Parameter, Whole }
import ./inference { Rule, Verdict }
import ./names { AttemptId, Name, Note }
import ./rejection { Rejection }
import ./state { Family }

pub const max_line_size = 8_192
pub const max_report_size = 100_000  // Only its note can take a REPORT past max_line_size.
const max_strategies = 16

pub type Request = query(Query) | command(Command)

pub type Query =
  | families
  | cases(family: Name)
  | case(family: Name, point: List<Parameter>)
  | boundary(family: Name)
  | conflicts(family: Name)
  | rechecks(family: Name)

pub type Command =
  | queue(name: Name, family: Family)
  | plan(family: Name, plan: Plan)
  | next(worker: Name, family: Name?, memory: Amount?)
  | alive(id: AttemptId)
  | report(id: AttemptId, outcome: Outcome, note: Note)
  | withdraw(id: AttemptId, verdict: Verdict, reason: Note)
  | recheck(family: Name, point: List<Parameter>?)
  | cancel(family: Name, point: List<Parameter>?)

// Takes the start of a line that's too long, and returns the same report with its note cut short.
// Returns none if it isn't a REPORT, or if more than its note would be lost.
pub fn shorten_report(start: [u8]) -> Text? {
  require start.size > max_line_size

  // This ends with the first character that isn't wholly within the limit.
  seen = start[..max_line_size + 1].utf8_lossy()
  kept = seen.first_bytes(seen.size - 1)
  ["REPORT", _, outcome, ..] = seen.words().list()[..] else return none
  if kept.words().get(2) != outcome { return none }
  "{kept} [cut]"
}

pub fn parse(line: [u8]) -> Request {
  text = line.utf8_lossy()  // A stray byte in a note shouldn't cost a result.
  words = text.words().list()
  match words[..] {
    ["FAMILIES"] => :query(:families)
    ["CASES", family] => :query(:cases(parse_name(family)))
    ["CASE", family, _, ..] => :query(:case(parse_name(family), parse_parameters(words[2..])))
    ["BOUNDARY", family] => :query(:boundary(parse_name(family)))
    ["CONFLICTS", family] => :query(:conflicts(parse_name(family)))
    ["RECHECKS", family] => :query(:rechecks(parse_name(family)))
    else => :command(parse_command(words))
  }
}

fn parse_command(words: [Str]) -> Command {
  // A report is read as the attempt and the outcome that it names, whatever words follow them.
  claim if words is ["REPORT", id, word, ..] {
    every outcome: Outcome {
      if word == outcome.name() {
        succeeds and result is :report(attempt, said, _) and attempt == id and said == outcome
      }
    }
  }

  match words {
    ["QUEUE", name, rule, strategies, seconds, megabytes, _, ..] => {
      family = Family {
        rule: Rule.from_name(rule) else fail Rejection.rule,
        plan: parse_plan(strategies, seconds, megabytes),
        grid: parse_grid(words[6..]),
      }

      :queue(parse_name(name), family)
    }
    ["PLAN", family, strategies, seconds, megabytes] =>
      :plan(parse_name(family), parse_plan(strategies, seconds, megabytes))
    ["NEXT", worker] => :next(parse_name(worker), none, none)
    ["NEXT", worker, memory] if is_memory(memory) =>
      :next(parse_name(worker), none, parse_memory(memory))
    ["NEXT", worker, family] => :next(parse_name(worker), parse_name(family), none)
    ["NEXT", worker, family, memory] if is_memory(memory) =>
      :next(parse_name(worker), parse_name(family), parse_memory(memory))
    ["ALIVE", id] => :alive(id)
    ["REPORT", id, outcome, ..] => :report(id, parse_outcome(outcome), parse_note(words[3..]))
    ["WITHDRAW", id, word, _, ..] => {
      verdict = Verdict.from_name(word) else fail Rejection.not_a_verdict
      :withdraw(id, verdict, parse_note(words[3..]))
    }
    ["RECHECK", family] => :recheck(parse_name(family), none)
    ["RECHECK", family, _, ..] => :recheck(parse_name(family), parse_parameters(words[2..]))
    ["CANCEL", family] => :cancel(parse_name(family), none)
    ["CANCEL", family, _, ..] => :cancel(parse_name(family), parse_parameters(words[2..]))
    [word, ..] if is_command(word) => fail Rejection.arguments
    else => fail Rejection.unknown
  }
}

fn is_command(word: Str) -> Bool {
  word is "QUEUE" | "PLAN" | "NEXT" | "ALIVE" | "REPORT" | "FAMILIES" | "CASES" | "CASE"
    | "BOUNDARY" | "CONFLICTS" | "WITHDRAW" | "RECHECK" | "CANCEL" | "RECHECKS"
}

fn parse_name(word: Str) -> Name { Name.of(word) else fail Rejection.bad_name }

fn parse_outcome(word: Str) -> Outcome {
  // Only these two words are read as answers.
  claim (succeeds and result == :answered(:success)) == (word == "success")
  claim (succeeds and result == :answered(:failure)) == (word == "failure")

  if Verdict.from_name(word) is some(verdict) { return :answered(verdict) }
  :unfinished(Setback.from_name(word) else fail Rejection.outcome)
}

fn parse_note(words: [Str]) -> Note { printf.replace_control_chars(words.join(" ")) }

// Reads "7" or "2..9", and returns the first number and the last.
fn parse_range(word: Str) -> (Whole, Whole)? {
  (first_word, last_word) = word.cut_text("..")
  first = try Whole.of(try first_word.parse_digits(10))
  last = try Whole.of(try (last_word else first_word).parse_digits(10))
  if first <= last { (first, last) } else { none }
}

// ## Plans

fn parse_plan(strategies: Str, seconds: Str, megabytes: Str) -> Plan {
  Plan {
    strategies: parse_strategies(strategies),
    seconds: parse_allowance(seconds, "s") else fail Rejection.budget,
    megabytes: parse_allowance(megabytes, "MB") else fail Rejection.budget,
  }
}

fn parse_strategies(word: Str) -> List<Name> {
  claim if succeeds { not result.is_empty() }

  var strategies = List<Name>()
  for part in word.split(',') {
    name = parse_name(part)
    if strategies.size == max_strategies or strategies.has(name) { fail Rejection.strategies }
    strategies.push(name)
  }

  strategies
}

// Reads a word such as "1..3600s". The unit is required, so that two budgets can't be swapped.
fn parse_allowance(word: Str, unit: Str) -> Allowance? {
  (first, most) = try parse_range(try word.strip_suffix(unit))
  Allowance { first: try Amount.of(first), most: try Amount.of(most) }
}

// ## A worker's memory

// A name has no '=', so this can't be taken for a family.
fn is_memory(word: Str) -> Bool { word.starts_with("memory=") }

// Reads a word such as "memory=12000MB".
fn parse_memory(word: Str) -> Amount {
  number =
    word.strip_prefix("memory=")?.strip_suffix("MB")?.parse_digits(10) else fail Rejection.memory
  Amount.of(number) else fail Rejection.memory
}

// ## Parameters

fn parse_grid(words: [Str]) -> Grid { Grid.new(parse_parameters(words)) }

fn parse_parameters(words: [Str]) -> List<Parameter> {
  var parameters = List<Parameter>(), room = grid.max_cases
  for word in words {
    parameter = parse_parameter(word, room)
    room /= parameter.values.size
    parameters.push(parameter)
  }

  parameters
}

// Reads a word such as "p=2,3,5..7". A short word can stand for any number of values, so they're
// counted against `max_values` before they're listed.
fn parse_parameter(word: Str, max_values: Int) -> Parameter {
  (name, ranges) = word.cut('=')
  var values = List<Whole>()
  for range in (ranges else fail Rejection.parameters).split(',') {
    (first, last) = parse_range(range) else fail Rejection.parameters
    if last - first >= max_values - values.size { fail Rejection.too_large }
    for value in first..=last { values.push(value) }
  }

  Parameter { name: parse_name(name), values }
}

// ## Requests that were given up
//
// These look at a line's first words alone. Parsing it may be what ran out of memory, and nothing
// that was parsed outlives the task that was stopped.

pub fn is_queue(line: [u8]) -> Bool { line.words().first() == "QUEUE" }

// The attempt whose worker sent this line, if it's an ALIVE or a REPORT.
pub fn calling_attempt(line: [u8]) -> AttemptId? {
  command = try line.words().first()
  if command != "ALIVE" and command != "REPORT" { return none }
  (try line.words().get(1)).utf8_lossy()
}
