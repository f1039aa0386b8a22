// The definitions and lemmas that the board's proofs use.

part of lineboard

spec fn is_run_end<T: Equal + Copy>(cells: Map<Point, T>, point: Point, axis: Axis) -> Bool {
  is_linked(cells, point, axis, -1) != is_linked(cells, point, axis, 1)
}

// Steps from cell to cell for as long as the values are equal.
spec fn walk_to_end<T: Equal + Copy>(
  cells: Map<Point, T>,
  start: Point,
  axis: Axis,
  sign: Int,
) -> Point {
  require sign == 1 or sign == -1
  decreases (1 << 63) - sign * if axis == :column { start.y } else { start.x }
  claim in_line(start, result, axis) and distance(start, result, axis, sign) >= 0
  claim not is_linked(cells, result, axis, sign)
  claim every point: Point {
    if is_ahead(start, point, axis, sign) and distance(point, result, axis, sign) >= 0 {
      cells.has(point) and cells.get(point) == cells.get(start)
    }
  }

  next = cell_at(start, axis, sign) else return start
  if is_linked(cells, start, axis, sign) { walk_to_end(cells, next, axis, sign) } else { start }
}

// A walk that takes any steps stops at the first cell that's linked on just one side.
proof fn walk_ends_at_a_run_end<T: Equal + Copy>(
  cells: Map<Point, T>,
  start: Point,
  axis: Axis,
  sign: Int,
) {
  require sign == 1 or sign == -1, is_linked(cells, start, axis, sign)

  spec end = walk_to_end(cells, start, axis, sign)
  claim is_ahead(start, end, axis, sign) and is_run_end(cells, end, axis)
  claim every point: Point {
    if is_ahead(start, point, axis, sign) and is_ahead(point, end, axis, sign) {
      not is_run_end(cells, point, axis)
    }
  }
}

// Whether a write makes or cuts the link on one side of its cell, and `other` is in that link.
spec fn is_relinked<T: Equal + Copy>(
  cells: Map<Point, T>,
  point: Point,
  value: T?,
  axis: Axis,
  sign: Int,
  other: Point,
) -> Bool {
  cell_at(point, axis, sign) is some(next)
    and cells.has(next)
    and (other == point or other == next)
    and (cells.get(next) == cells.get(point)) != (cells.get(next) == value)
}

// Whether `other` will be the end of a run after a write.
spec fn is_end_after<T: Equal + Copy>(
  cells: Map<Point, T>,
  point: Point,
  value: T?,
  axis: Axis,
  other: Point,
) -> Bool {
  is_run_end(cells, other, axis)
    != (is_relinked(cells, point, value, axis, -1, other)
      != is_relinked(cells, point, value, axis, 1, other))
}

proof fn ends_after_a_write<T: Equal + Copy>(
  before: Map<Point, T>,
  after: Map<Point, T>,
  point: Point,
  value: T?,
  axis: Axis,
  other: Point,
) {
  require is_write(before, after, point, value)
  claim is_run_end(after, other, axis) == is_end_after(before, point, value, axis, other)
}
