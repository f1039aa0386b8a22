import lineboard { Axis, Board, Direction, NotInLine, Point }
import ./walking { Model }

const side = 5

type Offset = Int where 0 <= it < side
type Value = Int where 0 <= it <= 1  // With only two, neighbors are often equal.
type Write { x: Offset, y: Offset, value: Value? }

// Where the model's square starts, on one coordinate.
table Start | coordinate: Int {
  middle    | -2
  low_edge  | Int.min_value()
  high_edge | Int.max_value() - (side - 1)
}

fn write_both(edit board: Board<Int>, edit model: Model, point: Point, value: Int?) {
  if value is some(placed) {
    board.place(point, placed)
    model.cells[point] = placed
  } else {
    board.remove(point)
    _ = model.cells.swap_remove(point)
  }

  expect board.cells == model.cells
}

fn expect_same_answers(board: Board<Int>, model: Model, point: Point) {
  expect board.get(point) == model.cells.get(point)
  for direction in Direction.all {
    expect board.first_from(point, direction) == model.first_from(point, direction)
  }

  for axis in Axis.all {
    expect board.run_through(point, axis) == model.run_through(point, axis)
  }

  for other in model.points() {
    if model.count_between(point, other) is some(count) {
      expect board.count_between(point, other) == count
    } else {
      expect board.count_between(point, other) fails NotInLine { .. }
    }
  }
}

test "every answer matches a walk" (left: Start, top: Start, writes: List<Write>) {
  corner = Point(left.coordinate, top.coordinate)
  var board = Board<Int>.new(), model = Model { corner, side }
  for write in writes {
    write_both(edit board, edit model, Point(corner.x + write.x, corner.y + write.y), write.value)
  }

  for point in model.points() { expect_same_answers(board, model, point) }
}
