// The cells of a board, and the straight lines through them. Callers get the types from
// lineboard.stet, and only need this module for the terms at its end, to use in their own proofs.

pub module

// A cell. x grows to the right, and y grows downward.
pub data Point { x: Int, y: Int }

pub fn Point.new(x: Int, y: Int) -> Point { Point { x, y } }

Point is Shown {
  fn text(self) -> Text { "({@x}, {@y})" }
}

// A family of parallel lines. One step forward along a line adds dx and dy to a point.
pub table Axis  | dx: Int | dy: Int {
  row           | 1       | 0
  column        | 0       | 1
  diagonal      | 1       | 1
  anti_diagonal | 1       | -1
}

// A way to travel along an axis. Its sign is 1 for forward, and -1 for backward.
pub table Direction | axis: Axis     | sign: Int {
  right             | :row           | 1
  left              | :row           | -1
  down              | :column        | 1
  up                | :column        | -1
  down_right        | :diagonal      | 1
  up_left           | :diagonal      | -1
  up_right          | :anti_diagonal | 1
  down_left         | :anti_diagonal | -1
}

// Returns the next cell in a direction, or none if one of its coordinates wouldn't fit in an Int.
pub fn Point.step(self, direction: Direction) -> Point? {
  claim result == cell_at(self, direction.axis, direction.sign)

  // Each direction goes the way that it's named.
  claim if result is some(next) {
    (next.x > @x) == (direction is :right | :up_right | :down_right)
      and (next.x < @x) == (direction is :left | :up_left | :down_left)
      and (next.y > @y) == (direction is :down | :down_left | :down_right)
      and (next.y < @y) == (direction is :up | :up_left | :up_right)
  }

  moved(self, direction.axis, direction.sign)
}

// Returns the cell that's some steps forward, or backward if they're negative. It's none if one of
// its coordinates wouldn't fit in an Int.
internal fn moved(start: Point, axis: Axis, steps: i128) -> Point? {
  claim result == cell_at(start, axis, steps)

  if not -line_size < steps < line_size { return none }
  x = try Int.of(start.x + steps * axis.dx)
  y = try Int.of(start.y + steps * axis.dy)
  Point { x, y }
}

// The same, for a cell that's known to be on the board.
internal inline fn ahead(start: Point, axis: Axis, steps: Int) -> Point {
  proved require cell_at(start, axis, steps) is not none, steps > Int.min_value()
  claim result == cell_at(start, axis, steps)

  Point(start.x + steps * axis.dx, start.y + steps * axis.dy)
}

// Returns the cell that's some steps in a direction, or the last one before the board's edge. It's
// the start if the limit is 0 or less.
internal fn moved_up_to(start: Point, direction: Direction, limit: Int) -> Point {
  spec steps = distance(start, result, direction.axis, direction.sign)
  claim in_line(start, result, direction.axis) and 0 <= steps <= max(limit, 0)
  claim steps >= limit or cell_at(result, direction.axis, direction.sign) is none

  (axis, sign) = (direction.axis, direction.sign)
  room = min(room_from(start.x, sign * axis.dx), room_from(start.y, sign * axis.dy))
  ahead(start, axis, sign * Int(min(room, max(limit, 0))))
}

// Returns how many times a change of -1, 0 or 1 can be made to a coordinate.
fn room_from(coordinate: i128, change: Int) -> i128 {
  if change == 0 { return line_size }
  if change > 0 { Int.max_value() - coordinate } else { coordinate - Int.min_value() }
}

// Returns an axis on which two cells share a line, if there is one.
internal fn shared_axis(a: Point, b: Point) -> Axis? {
  claim if result is some(axis) {
    in_line(a, b, axis)
  } else {
    every axis: Axis { not in_line(a, b, axis) }
  }

  across = i128(b.x) - a.x
  down = i128(b.y) - a.y
  if down == 0 { return :row }
  if across == 0 { return :column }
  if across == down { return :diagonal }
  if across == -down { return :anti_diagonal }
  none
}

// The number of cells in a row, which is the number of Ints.
const line_size: i128 = 1 << 64

// Returns the number of the line that a cell is on. There are twice as many diagonals as Ints.
internal inline fn line_number(point: Point, axis: Axis) -> i128 {
  match axis {
    :row => point.y
    :column => point.x
    :diagonal => i128(point.y) - point.x
    :anti_diagonal => i128(point.y) + point.x
  }
}

// Returns where a cell is on its line. A step forward adds 1 to it.
internal inline fn along(point: Point, axis: Axis) -> Int {
  if axis == :column { point.y } else { point.x }
}

// Returns the cell at some place on a line.
internal inline fn point_on(axis: Axis, line: i128, at: Int) -> Point {
  proved require cell_on(axis, line, at) is not none
  claim line_number(result, axis) == line and along(result, axis) == at

  match axis {
    :row => Point(at, Int(line))
    :column => Point(Int(line), at)
    :diagonal => Point(at, Int(line + at))
    :anti_diagonal => Point(at, Int(line - at))
  }
}

// The rest of this file is for claims, and is never compiled.

pub spec fn in_line(a: Point, b: Point, axis: Axis) -> Bool {
  match axis {
    :row => a.y == b.y
    :column => a.x == b.x
    :diagonal => b.x - a.x == b.y - a.y
    :anti_diagonal => b.x - a.x == a.y - b.y
  }
}

// How many steps forward lead from a to b, if they're in line.
pub spec fn steps_to(a: Point, b: Point, axis: Axis) -> Int {
  if axis == :column { b.y - a.y } else { b.x - a.x }
}

// The same, but counting backward if the sign is negative.
pub spec fn distance(a: Point, b: Point, axis: Axis, sign: Int) -> Int {
  if sign > 0 { steps_to(a, b, axis) } else { steps_to(b, a, axis) }
}

// Whether a walk from the start would come to the point.
pub spec fn is_ahead(start: Point, point: Point, axis: Axis, sign: Int) -> Bool {
  in_line(start, point, axis) and distance(start, point, axis, sign) > 0
}

// The cell that's some steps forward, or none if that's off the board.
pub spec fn cell_at(start: Point, axis: Axis, steps: Int) -> Point? {
  claim if result is some(point) {
    in_line(start, point, axis) and steps_to(start, point, axis) == steps
  }

  (x, y) = match axis {
    :row => (start.x + steps, start.y)
    :column => (start.x, start.y + steps)
    :diagonal => (start.x + steps, start.y + steps)
    :anti_diagonal => (start.x + steps, start.y - steps)
  }

  if min(x, y) < Int.min_value() or max(x, y) > Int.max_value() { none } else { Point { x, y } }
}

// The cell at some place on a line, or none if that's off the board.
internal spec fn cell_on(axis: Axis, line: Int, at: Int) -> Point? {
  claim if result is some(point) {
    line_number(point, axis) == line and along(point, axis) == at
  }

  (x, y) = match axis {
    :row => (at, line)
    :column => (line, at)
    :diagonal => (at, line + at)
    :anti_diagonal => (at, line - at)
  }

  if min(x, y) < Int.min_value() or max(x, y) > Int.max_value() { none } else { Point { x, y } }
}

// The numbers of steps that lead from a to each cell that's strictly between it and b.
pub spec fn steps_between(a: Point, b: Point, axis: Axis) -> [Int] {
  range_list(min(steps_to(a, b, axis), 0) + 1, max(steps_to(a, b, axis), 0))
}

internal proof fn numbers_follow_lines(a: Point, b: Point, axis: Axis) {
  claim in_line(a, b, axis) == (line_number(a, axis) == line_number(b, axis))
  claim along(b, axis) - along(a, axis) == steps_to(a, b, axis)
}

internal proof fn places_follow_steps(start: Point, axis: Axis, steps: Int) {
  claim cell_on(axis, line_number(start, axis), along(start, axis) + steps)
    == cell_at(start, axis, steps)
}
