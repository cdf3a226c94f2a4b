fn at(point: Point, verdict: Verdict) -> Result { Result { attempt: "1", point, verdict } }

test "success spreads down and failure spreads up, in every parameter at once" {
  for (n, d, is_below, is_above) in [
    (3, 3, true, true),
    (0, 3, true, false),
    (2, 1, true, false),
    (3, 4, false, true),
    (2, 4, false, false),
    (4, 2, false, false),
  ] {
    expect Rule.monotone.implies(at([3, 3], :success), [n, d]) == is_below
    expect Rule.monotone.implies(at([3, 3], :failure), [n, d]) == is_above
  }
}

test "without the rule, a result holds only at its own point" {
  known = at([3], each(Verdict.all))
  expect Rule.independent.implies(known, [3])
  expect not Rule.independent.implies(known, [each(2, 4)])
}
