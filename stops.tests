import ./geometry { Direction }

type Near = Int where -2 <= it <= 2

test "the first stop is the one that a walk comes to" (
  cells: List<(Near, Near)>,
  x: Near,
  y: Near,
) {
  points = cells.map(cell => Point(cell.0, cell.1))
  for way in Direction.all {
    path = [1, 2, 3, 4].map(steps => {
      Point(x + steps * way.sign * way.axis.dx, y + steps * way.sign * way.axis.dy)
    })

    expect Stops(points, way.axis).first_from(Point(x, y), way.sign)
      == path.first_where(point => points.has(point))
  }
}

test "a line's stops are found across the whole board, and not around its edge" {
  (low, high) = (Int.min_value(), Int.max_value())
  stops = Stops([Point(high, low), Point(low, low), Point(high, high)], :anti_diagonal)
  expect stops.first_from(Point(low, high), 1) == Point(high, low)
  expect stops.first_from(Point(high, low), each(-1, 1)) is none
}
