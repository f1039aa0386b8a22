// A generic function is only proved for the types that it's used with. The demo and the benchmarks
// use Int, Text and variants. This adds floats, where NaN isn't equal to itself, and 0.0 and -0.0
// are equal but not the same.

import ./lineboard { Axis, Board, Direction, Point }

pub fn use_floats(a: Point, b: Point, value: F64, axis: Axis, direction: Direction) {
  var board = Board<F64>.new()
  _ = board.preview_place(a, value)
  board.place(a, value)
  _ = board.first_from(b, direction)
  _ = board.count_between(a, b)
  _ = board.run_through(b, axis)
  _ = board.preview_remove(b)
  board.remove(b)
}
