// Some cells, sorted along the lines of one axis, so that a jump along a line can stop at them.

import ./geometry { Axis, Point, along, line_number }

pub type Stops { pub readonly axis: Axis, points: List<Point> }

pub fn Stops.new(take points: List<Point>, axis: Axis) -> Stops {
  sort_along(edit points, axis)
  Stops { axis, points }
}

// Returns the first stop after the start on its line, or before it if the sign is -1.
pub fn Stops.first_from(self, start: Point, sign: Int) -> Point? {
  here = place_of(start, @axis)
  index = if sign > 0 {
    @points.partition_point(point => place_of(point, @axis) <= here)
  } else {
    @points.partition_point(point => place_of(point, @axis) < here) - 1
  }

  found = try @points.get(index)
  if line_number(found, @axis) == line_number(start, @axis) { found } else { none }
}

// Puts the cells of each line together, in forward order.
pub fn sort_along(edit points: List<Point>, axis: Axis) {
  points.sort_by(point => place_of(point, axis))
}

fn place_of(point: Point, axis: Axis) -> (i128, Int) {
  (line_number(point, axis), along(point, axis))
}
