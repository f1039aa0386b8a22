// The cells of a board, and the straight lines through them.

// A cell. x grows to the right, and y grows downward.
pub data Point { x: Int, y: Int }

pub fn Point.new(x: Int, y: Int) -> Point { Point { x, y } }

Point is Shown {
  fn text(self) -> Text { "({@x}, {@y})" }
}

// A family of parallel lines. One step forward along a line adds dx and dy to a point.
pub table Axis  | dx: Int | dy: Int {
  row           | 1       | 0
  column        | 0       | 1
  diagonal      | 1       | 1
  anti_diagonal | 1       | -1
}

// A way to travel along an axis. Its sign is 1 for forward, and -1 for backward.
pub table Direction | axis: Axis     | sign: Int {
  right             | :row           | 1
  left              | :row           | -1
  down              | :column        | 1
  up                | :column        | -1
  down_right        | :diagonal      | 1
  up_left           | :diagonal      | -1
  up_right          | :anti_diagonal | 1
  down_left         | :anti_diagonal | -1
}

// Returns the next cell in a direction, or none if one of its coordinates wouldn't fit in an Int.
pub fn Point.step(self, direction: Direction) -> Point? {
  moved(self, direction.axis, direction.sign)
}

// Returns the cell that's some steps forward, or backward if they're negative. It's none if one of
// its coordinates wouldn't fit in an Int.
pub fn moved(start: Point, axis: Axis, steps: i128) -> Point? {
  if not -line_size < steps < line_size { return none }
  x = try Int.of(start.x + steps * axis.dx)
  y = try Int.of(start.y + steps * axis.dy)
  Point { x, y }
}

// Returns an axis on which two cells share a line, if there is one.
pub fn shared_axis(a: Point, b: Point) -> Axis? {
  across = i128(b.x) - a.x
  down = i128(b.y) - a.y
  if down == 0 { return :row }
  if across == 0 { return :column }
  if across == down { return :diagonal }
  if across == -down { return :anti_diagonal }
  none
}

// The number of cells in a row, which is the number of Ints.
const line_size: i128 = 1 << 64

// Lays all of an axis's lines end to end, and returns where a cell falls in that order. No two
// cells have the same position, and a step forward adds 1 to it, so every question about a line
// becomes one about a range of numbers.
pub fn position(point: Point, axis: Axis) -> i128 {
  // There are twice as many diagonals as Ints, so a diagonal's number wraps. The two that share a
  // number never share an x, so their cells still don't mix.
  (line, along) = match axis {
    :row => (point.y, point.x)
    :column => (point.x, point.y)
    :diagonal => (point.y -% point.x, point.x)
    :anti_diagonal => (point.y +% point.x, point.x)
  }

  line * line_size + (i128(along) - Int.min_value())
}
