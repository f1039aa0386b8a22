type Near = Int where -2 <= it <= 2

test "the first mark is the one that a walk comes to" (
  edits: List<(Near, Near, Bool)>,
  x: Near,
  y: Near,
) {
  var lanes = Lanes.new(), marked = Map<Point, Bool>()
  for axis in Axis.all { lanes.open(Point(x, y), axis) }
  for (across, down, is_marked) in edits {
    marked[Point(across, down)] = is_marked
    for axis in Axis.all { lanes.set_mark(Point(across, down), axis, is_marked) }
  }

  for way in Direction.all {
    path = [1, 2, 3, 4].map(steps => {
      Point(x + steps * way.sign * way.axis.dx, y + steps * way.sign * way.axis.dy)
    })

    expect lanes.first_from(Point(x, y), way) == path.first_where(cell => marked.get(cell) == true)
  }
}

test "only a lane keeps marks, and opening it again loses none" {
  var lanes = Lanes.new()
  expect lanes.is_empty()
  lanes.open(Point(0, 0), :row)
  for axis in Axis.all { lanes.set_mark(Point(0, 0), axis, true) }
  lanes.open(Point(9, 0), :row)
  expect lanes.is_open(Point(5, 0), :row) and not lanes.is_open(Point(0, 0), :column)
  expect lanes.first_from(Point(5, 0), :left) == Point(0, 0)
  expect lanes.first_from(Point(0, 5), :up) is none
}

test "a mark is found across the whole board, and not around its edge" {
  (low, high) = (Int.min_value(), Int.max_value())
  var lanes = Lanes.new()
  lanes.open(Point(low, high), :anti_diagonal)
  lanes.set_mark(Point(high, low), :anti_diagonal, true)
  expect lanes.first_from(Point(low, high), :up_right) == Point(high, low)
  expect lanes.first_from(Point(low, high), :down_left) is none
}
