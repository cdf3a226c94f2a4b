test "a parameter's values are numbers and ranges" {
  expect parse_parameter("p=0,2..4,7", 5) == Parameter { name: "p", values: [0, 2, 3, 4, 7] }
  expect parse_parameter("p=9223372036854775807", 1).values == [Int.max_value()]
}

test "malformed parameters are rejected" {
  words = each("", "n", "n=", "n=-1", "n=1.5", "n=3..2", "n=1,1", "n=2,1", "n=1..", "n=1 n=2")
  expect parse_grid(words.words().list()) fails :parameters
  expect parse_grid(["n=9223372036854775808"]) fails :parameters
  expect parse_grid(["n/2=1"]) fails :bad_name
}

test "a family has at most 16 parameters and 100,000 cases" {
  words = List.filled_by(17, i => "x{i}=0")
  expect parse_grid(words[..16].join(" ").words().list()).size() == 1
  expect parse_grid(words.join(" ").words().list()) fails :parameters

  expect parse_grid(["a=1..1000", "b=1..100"]).size() == 100_000
  expect parse_grid(["a=1..1000", "b=0..100"]) fails :too_large
  expect parse_grid(["a=0..9223372036854775807"]) fails :too_large
}

test "a plan has different strategies, and budgets with their units" {
  expect parse_plan("a,b", "1..60s", "64MB") == Plan {
    strategies: ["a", "b"],
    seconds: Allowance { first: 1, most: 60 },
    megabytes: Allowance { first: 64, most: 64 },
  }

  expect parse_plan("a,a", "1s", "1MB") fails :strategies
  expect parse_plan(List.filled_by(17, i => "s{i}").join(","), "1s", "1MB") fails :strategies
  expect parse_plan(each("a,", ",", ""), "1s", "1MB") fails :bad_name
  expect parse_plan("a", each("0s", "1", "1MB", "2..1s", "1..1000000001s"), "1MB") fails :budget
  expect parse_plan("a", "1s", "1s") fails :budget
}

test "a worker's memory is one amount, and the last word of a NEXT" {
  expect parse("NEXT w memory=1MB") is :command(:next("w", none, some(1)))
  expect parse("NEXT w memory memory=1000000000MB")
    is :command(:next("w", some("memory"), some(1_000_000_000)))

  for amount in [
    "512..512MB", "+1MB", "-1MB", "1.5MB", "1mb", "MB", "1MBMB", "18446744073709551617MB",
  ] {
    expect parse("NEXT w f memory={amount}") fails :memory
  }

  expect parse(each("NEXT w f g", "NEXT w memory=1MB f")) fails :arguments
  expect parse(each("NEXT memory=1MB", "NEXT w Memory=1MB")) fails :bad_name
}

test "a note keeps each character that's safe to print, and has U+FFFD for any other" {
  for code in 0..=0x10ffff {
    c = Char.of(u32(code)) else continue
    expect parse_note(["{c}"]) == if c.is_unsafe_to_print() { "\u{fffd}" } else { "{c}" }
  }
}

test "a request that was given up is known by its first words, however they're spaced" {
  gap = each(" ", "\t", "\r", "\u{c}", "   ")
  for request in ["ALIVE{gap}7", "{gap}REPORT{gap}7{gap}success"] {
    expect parse(request) is :command(:alive("7") | :report("7", _, _))
    expect calling_attempt(request) == "7" and not is_queue(request)
  }

  expect is_queue("{gap}QUEUE{gap}f")
  for request in ["", "ALIVE{gap}", "WITHDRAW 7 success typo", "QUEUED 7"] {
    expect calling_attempt(request) is none and not is_queue(request)
  }
}

test "no line makes the parser panic" (line: List<u8>) {
  _ = parse(line) catch _ {}
}
