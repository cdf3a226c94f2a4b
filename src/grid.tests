// The proofs take a case's point as given, so these tests check the points against plain loops.

fn axis(name: Name, values: [Whole]) -> Parameter { Parameter { name, values } }

test "a grid has each combination once, finds it again, and knows its neighbors" {
  values: List<Whole> = [0, 2, 3, 7]
  (a_size, b_size, c_size) = (each(1..=4), each(1..=4), each(1..=4))
  grid =
    Grid([axis("a", values[..a_size]), axis("b", values[..b_size]), axis("c", values[..c_size])])

  var cells = List<(Int, Int, Int)>()
  for a in 0..a_size {
    for b in 0..b_size {
      for c in 0..c_size { cells.push((a, b, c)) }
    }
  }

  expect grid.size() == cells.size
  for position, (a, b, c) in cells {
    expect grid.point_at(position) == [values[a], values[b], values[c]]
    given = [axis("c", [values[c]]), axis("a", [values[a]]), axis("b", [values[b]])]
    expect grid.position_of(given) == position

    neighbors = cells.filter(((x, y, z)) => (x - a).abs() + (y - b).abs() + (z - c).abs() == 1)
    expect grid.neighbors(position).sorted().map(other => cells[other]) == neighbors
  }
}

test "a grid refuses too many cases, or none, whoever makes it" {
  values: List<Whole> = List.filled_by(50_001, i => i)
  expect Grid([axis("a", values[1..]), axis("b", [1, 2])]).size() == 100_000
  expect Grid([axis("a", values), axis("b", [1, 2])]) fails :too_large
  expect Grid([axis("a", [])]) fails :parameters
}
