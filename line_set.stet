// A set of cells that's ordered along the lines of one axis.

import ./counted_set { CountedSet }
import ./geometry { Axis, Point, moved, position }

pub type LineSet { axis: Axis, positions: CountedSet }

pub fn LineSet.new(axis: Axis) -> LineSet { LineSet { axis, positions: CountedSet.new() } }

pub fn LineSet.add(edit self, point: Point) { _ = @positions.add(position(point, @axis)) }

pub fn LineSet.remove(edit self, point: Point) { _ = @positions.remove(position(point, @axis)) }

// Adds a cell if it's missing, and otherwise removes it.
pub fn LineSet.toggle(edit self, point: Point) {
  key = position(point, @axis)
  if not @positions.remove(key) { _ = @positions.add(key) }
}

// Returns the nearest member on the start's line, apart from the start itself. The sign is 1 to
// look forward, and -1 to look backward.
pub fn LineSet.nearest(self, start: Point, sign: Int) -> Point? {
  here = position(start, @axis)
  there = try if sign > 0 { @positions.after(here) } else { @positions.before(here) }

  // If that member is on another line, the move goes over the edge of the board, and gives none.
  moved(start, @axis, try there.checked_sub(here))
}

// Counts the members strictly between two cells of the same line.
pub fn LineSet.count_between(self, a: Point, b: Point) -> Int {
  if a == b { return 0 }
  (start, end) = (position(a, @axis), position(b, @axis))
  @positions.count_below(max(start, end)) - @positions.count_below(min(start, end) + 1)
}
