// A family's parameters. Its cases are all the combinations of their values.
import server/store
import ./names { Name }
import ./rejection { Rejection }

pub const max_cases = 100_000
const max_parameters = 16

pub type Whole = Int where it >= 0

// A value for each parameter, in the order that they were declared.
pub type Point = List<Whole>

// A case's number in its family. They count from 0, and the last parameter changes fastest.
pub type Position = Int

pub data Parameter { name: Name, values: List<Whole> }

pub type Grid { parameters: List<Parameter> }

pub Grid is store.Row

pub fn Grid.new(take parameters: List<Parameter>) -> Grid {
  if not 1 <= parameters.size <= max_parameters { fail Rejection.parameters }

  var names = Set<Name>(), size = 1
  for parameter in parameters {
    if not names.add(parameter.name) or not is_rising(parameter.values) {
      fail Rejection.parameters
    }

    size *= parameter.values.size
    if size > max_cases { fail Rejection.too_large }
  }

  Grid { parameters }
}

fn is_rising(values: [Whole]) -> Bool {
  for i in 1..values.size {
    if values[i - 1] >= values[i] { return false }
  }

  not values.is_empty()
}

pub fn Grid.parameter_count(self) -> Int { @parameters.size }

// The number of cases.
pub fn Grid.size(self) -> Int {
  var size = 1
  for parameter in @parameters { size *= parameter.values.size }
  size
}

// Returns, for each parameter, the index of the value that it has at this position.
fn Grid.indexes_at(self, position: Position) -> List<Int> {
  var indexes = List<Int>(), rest = position
  for parameter in reverse @parameters {
    indexes.push(rest % parameter.values.size)
    rest /= parameter.values.size
  }

  indexes.reversed()
}

pub fn Grid.point_at(self, position: Position) -> Point {
  indexes = @indexes_at(position)
  List.filled_by(indexes.size, i => @parameters[i].values[indexes[i]])
}

// How many times the grid has to be halved, in every parameter, before this case is in the middle
// of a part. A result at a low depth tends to settle many other cases.
pub fn Grid.depth_at(self, position: Position) -> Int {
  var depth = 0
  for i, index in @indexes_at(position) {
    depth = max(depth, bisection_depth(index, @parameters[i].values.size))
  }

  depth
}

fn bisection_depth(index: Int, size: Int) -> Int {
  var low = 0, high = size, depth = 0
  loop {
    middle = (low + high) / 2
    if index == middle { return depth }
    if index < middle { high = middle } else { low = middle + 1 }
    depth += 1
  }
}

// Writes a point as "n=3 p=7".
pub fn Grid.describe(self, point: Point) -> Text {
  List.filled_by(point.size, i => "{@parameters[i].name}={point[i]}").join(" ")
}

// Returns none unless `given` has one value of each parameter, in any order.
pub fn Grid.position_of(self, given: [Parameter]) -> Position? {
  if given.size != @parameters.size { return none }

  var position = 0
  for parameter in @parameters {
    [value] =
      (try given.first_where(other => other.name == parameter.name)).values[..] else return none
    position = position * parameter.values.size + try parameter.values.find(value)
  }

  position
}

// The cases that are one value away in one parameter.
pub fn Grid.neighbors(self, position: Position) -> List<Position> {
  var found = List<Position>(), stride = 1
  for parameter in reverse @parameters {
    index = position / stride % parameter.values.size
    if index > 0 { found.push(position - stride) }
    if index < parameter.values.size - 1 { found.push(position + stride) }
    stride *= parameter.values.size
  }

  found
}
