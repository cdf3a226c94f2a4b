// What one result says about other cases.
import ./grid { Point }
import ./names { AttemptId }

// A mathematical answer. Running out of budget is an escalation.Setback, which can't become one.
pub type Verdict = success | failure

pub fn Verdict.opposite(self) -> Verdict {
  claim result != self

  if self is :success { :failure } else { :success }
}

pub type Rule =
  | monotone     // Success at one point implies success at all smaller ones.
  | independent  // A result says nothing about any other point.

// A verdict that a worker reported, and where.
pub data Result { attempt: AttemptId, point: Point, verdict: Verdict }

pub spec fn is_below(lower: Point, upper: Point) -> Bool {
  lower.size == upper.size and every i in 0..lower.size { lower[i] <= upper[i] }
}

fn is_at_most(lower: Point, upper: Point) -> Bool {
  claim result == is_below(lower, upper)

  if lower.size != upper.size { return false }
  for i, value in lower {
    if value > upper[i] { return false }
  }

  true
}

// Whether `known` shows that its verdict holds at `point`.
pub fn Rule.implies(self, known: Result, point: Point) -> Bool {
  claim if self is :independent { result == (point == known.point) }
  claim if self is :monotone and known.verdict is :success {
    result == is_below(point, known.point)
  }

  claim if self is :monotone and known.verdict is :failure {
    result == is_below(known.point, point)
  }

  match (self, known.verdict) {
    (:independent, _) => point == known.point
    (:monotone, :success) => is_at_most(point, known.point)
    // A success at a larger point would imply one here, so every larger point fails.
    (:monotone, :failure) => is_at_most(known.point, point)
  }
}

// Whether the monotone rule carries this verdict from one point to a different one.
pub spec fn Verdict.reaches(self, source: Point, target: Point) -> Bool {
  source != target
    and if self is :success { is_below(target, source) } else { is_below(source, target) }
}

pub fn Verdict.carries(self, source: Point, target: Point) -> Bool {
  claim result == @reaches(source, target)

  (if self is :success { is_at_most(target, source) } else { is_at_most(source, target) })
    and source != target
}

// If the declared rule is true of a family and a result is right, whatever is inferred from that
// result is right. `successes` stands for the points at which the family really succeeds.
pub proof fn inference_is_sound(successes: [Point], rule: Rule, known: Result, point: Point) {
  require rule is :independent or every upper in successes {
    every lower: Point {
      if is_below(lower, upper) { successes.has(lower) }
    }
  }

  require successes.has(known.point) == (known.verdict is :success)

  claim if rule.implies(known, point) { successes.has(point) == (known.verdict is :success) }
}

// A contradiction shows at both of its ends, so neither result can be flagged without the other.
pub proof fn contradiction_is_mutual(rule: Rule, a: Result, b: Result) {
  require a.verdict != b.verdict

  claim rule.implies(a, b.point) == rule.implies(b, a.point)
}
