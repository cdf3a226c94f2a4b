fn plan_of(strategies: List<Name>) -> Plan {
  Plan {
    strategies,
    seconds: Allowance { first: 1, most: 5 },
    megabytes: Allowance { first: 100, most: 200 },
  }
}

// Lists the steps that a case goes through until it's given up, or needs a larger worker.
fn steps_of(plan: Plan, outcome: fn(Step) -> Setback, memory: Amount? = none) -> Text {
  var progress = Progress.new(), steps = List<Text>()
  while progress.next_step(plan, memory: memory) is some(step) {
    steps.push("{step.strategy} {step.seconds} {step.megabytes}")
    progress.count_try(step.strategy)
    progress.record(step, outcome(step))
  }

  steps.join(", ")
}

test "strategies take turns, and time doubles up to the limit" {
  expect steps_of(plan_of(["a", "b"]), _ => :out_of_time)
    == "a 1 100, b 1 100, a 2 100, b 2 100, a 4 100, b 4 100, a 5 100, b 5 100"
}

test "only the resource that ran out grows, and only for that strategy" {
  steps = steps_of(plan_of(["a", "b"]), step => if step.strategy == "a" {
    :out_of_memory
  } else {
    :out_of_time
  })

  expect steps == "a 1 100, b 1 100, a 1 200, b 2 100, b 4 100, b 5 100"
}

test "a strategy that keeps crashing gets three tries at the same budget" {
  expect steps_of(plan_of(["a"]), _ => :crashed) == "a 1 100, a 1 100, a 1 100"
}

test "a case that never finishes ends at the most time allowed" (seconds: Allowance) {
  steps = steps_of(Plan { ..plan_of(["a"]), seconds }, _ => :out_of_time)
  expect steps.ends_with("a {seconds.most} 100")
  expect steps.count(",") <= 30
}

test "memory is lowered to the worker's, but never raised, repeated or below the first amount" {
  (memory, steps) = each(
    (99, ""),
    (100, "a 1 100"),
    (101, "a 1 100, a 1 101"),
    (200, "a 1 100, a 1 200"),
    (999, "a 1 100, a 1 200"),
  )
  expect steps_of(plan_of(["a"]), _ => :out_of_memory, Amount.of(memory)) == steps
}

test "a strategy that needs a larger worker doesn't hold up the others" {
  steps = steps_of(
    plan_of(["a", "b"]),
    step => if step.strategy == "a" { :out_of_memory } else { :out_of_time },
    memory: 150,
  )
  expect steps == "a 1 100, b 1 100, a 1 150, b 2 100, b 4 100, b 5 100"
}

test "a strategy stays held back while another only needs a larger worker" {
  plan = plan_of(["a", "b"])
  var progress = Progress.new()
  progress.record(Step { strategy: "b", seconds: 1, megabytes: 100 }, :out_of_memory)
  expect progress.next_step(plan, ["a"], 100) is none

  progress.record(Step { strategy: "b", seconds: 1, megabytes: 200 }, :out_of_memory)
  expect progress.next_step(plan, ["a"], 100)?.describe() == "a 1 100"
}
