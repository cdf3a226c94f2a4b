// Parses a line into a request. README.md lists the commands.
import ./grid { Grid, Parameter, Whole }
import ./names { Name }
import ./rejection { Rejection }
import ./state { Family }

pub type Command = queue(name: Name, family: Family)

pub fn parse(line: [u8]) -> Command {
  text = line.utf8() else fail Rejection.unknown
  words = text.words().list()
  match words[..] {
    ["QUEUE", name, ..] => :queue(parse_name(name), Family { grid: parse_grid(words[2..]) })
    [word, ..] if is_command(word) => fail Rejection.arguments
    else => fail Rejection.unknown
  }
}

fn is_command(word: Str) -> Bool { word is "QUEUE" }

fn parse_name(word: Str) -> Name { Name.of(word) else fail Rejection.bad_name }

// Reads "7" or "2..9", and returns the first number and the last.
fn parse_range(word: Str) -> (Whole, Whole)? {
  (first_word, last_word) = word.cut_text("..")
  first = try Whole.of(try first_word.parse_digits(10))
  last = try Whole.of(try (last_word else first_word).parse_digits(10))
  if first <= last { (first, last) } else { none }
}

// ## Parameters

fn parse_grid(words: [Str]) -> Grid {
  var parameters = List<Parameter>(), room = grid.max_cases
  for word in words {
    parameter = parse_parameter(word, room)
    room /= parameter.values.size
    parameters.push(parameter)
  }

  Grid.new(parameters)
}

// Reads a word such as "p=2,3,5..7". A short word can stand for any number of values, so they're
// counted against `max_values` before they're listed.
fn parse_parameter(word: Str, max_values: Int) -> Parameter {
  (name, ranges) = word.cut('=')
  var values = List<Whole>()
  for range in (ranges else fail Rejection.parameters).split(',') {
    (first, last) = parse_range(range) else fail Rejection.parameters
    if last - first >= max_values - values.size { fail Rejection.too_large }
    for value in first..=last { values.push(value) }
  }

  Parameter { name: parse_name(name), values }
}
