type Value = Int where 0 <= it <= 3

test "a search finds the first result that implies each point, in any order" (
  verdict: Verdict,
  sources: List<(Value, Value)>,
  targets: List<(Value, Value)>,
) {
  results = List.filled_by(sources.size, i => Result {
    attempt: "{i}",
    point: [sources[i].0, sources[i].1],
    verdict,
  })

  var search = Search(verdict, results)
  for position, (x, y) in targets {
    first = sources.find_where(((a, b)) => {
      (a, b) != (x, y) and if verdict is :success { x <= a and y <= b } else { x >= a and y >= b }
    })

    neighbors = List.filled_by(targets.size, i => i)
    expect search.first_reason(position, [x, y], neighbors)?.attempt == first.map(i => "{i}")
  }
}
