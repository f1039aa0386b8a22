const low = Int.min_value()
const high = Int.max_value()

// The cells at the corners, the edges and the middle of the board.
fn landmarks() -> List<Point> {
  coordinates = [low, low + 1, -1, 0, 1, high - 1, high]
  coordinates.flat_map(x => coordinates.map(y => Point(x, y)))
}

test "each direction steps the way that it's named" {
  start = Point(10, 20)
  expect start.step(:right) == Point(11, 20) and start.step(:left) == Point(9, 20)
  expect start.step(:down) == Point(10, 21) and start.step(:up) == Point(10, 19)
  expect start.step(:down_right) == Point(11, 21) and start.step(:up_left) == Point(9, 19)
  expect start.step(:up_right) == Point(11, 19) and start.step(:down_left) == Point(9, 21)
}

test "a move can cross the whole board, but can't leave it" {
  expect moved(Point(low, high), :anti_diagonal, line_size - 1) == Point(high, low)
  expect moved(Point(low, high), :anti_diagonal, line_size) is none
  expect moved(Point(0, 0), :anti_diagonal, i128.min_value()) is none
  expect Point(high, 0).step(:right) is none and Point(0, low).step(:up_left) is none
}

test "two cells share an axis only if a straight line joins them" {
  expect shared_axis(Point(1, 2), Point(-7, 2)) == :row
  expect shared_axis(Point(1, 2), Point(1, 9)) == :column
  expect shared_axis(Point(low, low), Point(high, high)) == :diagonal
  expect shared_axis(Point(high, low), Point(low, high)) == :anti_diagonal
  expect shared_axis(Point(0, 0), Point(1, 2)) is none

  // These would be neighbors if coordinates wrapped around.
  expect shared_axis(Point(high, 0), Point(low, 1)) is none
}

test "a cell is found again from its line and its place on it" {
  axis = each(Axis.all)
  for point in landmarks() {
    expect point_on(axis, line_number(point, axis), along(point, axis)) == point
  }
}

test "a step moves one place along the same line" {
  direction = each(Direction.all)
  axis = direction.axis
  for point in landmarks() {
    next = point.step(direction) else continue
    expect line_number(next, axis) == line_number(point, axis)
    expect along(next, axis) == along(point, axis) + direction.sign
  }
}
