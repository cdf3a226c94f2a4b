// Finds the first result that implies a verdict at each of many points, under the monotone rule.
//
// Trying every result at every point could take billions of steps. But a success that doesn't reach
// one point doesn't reach a larger one either, so each search starts where a neighbor's ended.
import ./grid { Point, Position }
import ./inference { Result, Verdict }

// None of the first `count` results carries over to this point.
data Misses { point: Point, count: Size }

pub type Search {
  pub readonly verdict: Verdict,
  pub readonly results: List<Result>,
  misses: Map<Position, Misses> = Map(),
}
  claim every _, near in @misses { all_miss(@verdict, @results, near.count, near.point) }

spec fn all_miss(verdict: Verdict, results: [Result], count: Int, point: Point) -> Bool {
  count <= results.size and every i in 0..count { not verdict.reaches(results[i].point, point) }
}

proof fn misses_spread(verdict: Verdict, results: [Result], near: Misses, point: Point) {
  claim if all_miss(verdict, results, near.count, near.point)
      and verdict.reaches(point, near.point) {
    all_miss(verdict, results, near.count, point)
  }
}

pub fn Search.new(verdict: Verdict, take results: List<Result>) -> Search {
  Search { verdict, results }
}

// Leaves out any result at the point itself. The answer is the same in any order and with any
// neighbors, but it's fastest from small points to large for successes, and the reverse for
// failures.
pub fn Search.first_reason(
  edit self,
  position: Position,
  point: Point,
  neighbors: [Position],
) -> Result? {
  claim if result is some(known) {
    @results.has(known) and @verdict.reaches(known.point, point)
  } else {
    every known in @results { not @verdict.reaches(known.point, point) }
  }

  var count: Size = 0
  for neighbor in neighbors {
    invariant all_miss(@verdict, @results, count, point)

    near = @misses.get(neighbor) else continue
    proof misses_spread(@verdict, @results, near, point)
    if near.count > count and @verdict.carries(point, near.point) { count = near.count }
  }

  while count < @results.size and not @verdict.carries(@results[count].point, point) {
    invariant all_miss(@verdict, @results, count, point)

    count += 1
  }

  @misses[position] = Misses { point, count }
  @results.get(count)
}
