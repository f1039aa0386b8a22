// A set of cells that's ordered along the lines of one axis.

import ./counted_set { CountedSet, is_ascending }
import ./geometry {
  Axis, Point, cell_at, distance, in_line, is_ahead, moved, position, positions_follow_lines,
  steps_between, steps_to,
}

pub type LineSet { pub readonly axis: Axis, positions: CountedSet }

pub spec fn LineSet.has(self, point: Point) -> Bool {
  @positions.members().has(position(point, @axis))
}

pub fn LineSet.new(axis: Axis) -> LineSet {
  claim result.axis == axis and every point: Point { not result.has(point) }

  LineSet { axis, positions: CountedSet.new() }
}

pub fn LineSet.add(edit self, point: Point) {
  claim @axis == old @axis
  claim every other: Point { @has(other) == (other == point or (old self).has(other)) }

  _ = @positions.add(position(point, @axis))
}

pub fn LineSet.remove(edit self, point: Point) {
  claim @axis == old @axis
  claim every other: Point { @has(other) == (other != point and (old self).has(other)) }

  _ = @positions.remove(position(point, @axis))
}

// Adds a cell if it's missing, and otherwise removes it.
pub fn LineSet.toggle(edit self, point: Point) {
  claim @axis == old @axis
  claim every other: Point { @has(other) == ((other == point) != (old self).has(other)) }

  key = position(point, @axis)
  if not @positions.remove(key) { _ = @positions.add(key) }
}

// Returns the nearest member on the start's line, apart from the start itself. The sign is 1 to
// look forward, and -1 to look backward.
pub fn LineSet.nearest(self, start: Point, sign: Int) -> Point? {
  claim if result is some(found) { @has(found) and is_ahead(start, found, @axis, sign) }
  claim every other: Point {
    if @has(other) and is_ahead(start, other, @axis, sign) {
      result is some(found) and distance(found, other, @axis, sign) >= 0
    }
  }

  here = position(start, @axis)
  there = try if sign > 0 { @positions.after(here) } else { @positions.before(here) }

  // If that member is on another line, the move goes over the edge of the board, and gives none.
  moved(start, @axis, try there.checked_sub(here))
}

// Counts the members strictly between two cells of the same line.
pub fn LineSet.count_between(self, a: Point, b: Point) -> Int {
  proved require in_line(a, b, @axis)
  claim result == steps_between(a, b, @axis)
    .count(steps => cell_at(a, @axis, steps) is some(point) and @has(point))

  // This is why two counts of positions give the answer.
  proof positions_follow_lines(a, b, @axis)
  proof if a != b {
    counts_by_steps(self, a, b, min(steps_to(a, b, @axis), 0) + 1, max(steps_to(a, b, @axis), 0))
  }

  if a == b { return 0 }
  (start, end) = (position(a, @axis), position(b, @axis))
  @positions.count_below(max(start, end)) - @positions.count_below(min(start, end) + 1)
}

// Counting a range of positions is the same as stepping through its cells.
proof fn counts_by_steps(set: LineSet, a: Point, b: Point, low: Int, high: Int) {
  require in_line(a, b, set.axis)
  require min(steps_to(a, b, set.axis), 0) <= low <= high <= max(steps_to(a, b, set.axis), 0)
  decreases high - low

  spec start = position(a, set.axis)
  spec keys = set.positions.members()
  claim keys.count(key => key < start + high) - keys.count(key => key < start + low)
    == range_list(low, high)
      .count(steps => cell_at(a, set.axis, steps) is some(point) and set.has(point))

  if low < high {
    counts_by_steps(set, a, b, low, high - 1)
    one_more_below(keys, start + high - 1)
  }
}

proof fn one_more_below(keys: [i128], limit: Int) {
  require is_ascending(keys)
  claim keys.count(key => key < limit + 1)
    == keys.count(key => key < limit) + Int(keys.any(key => key == limit))
}
