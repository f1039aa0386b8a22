// Some cells, sorted along the lines of one axis, so that a jump along a line can stop at them.

import ./geometry { Axis, Point, along, distance, is_ahead, line_number }

pub type Stops { pub readonly axis: Axis, points: List<Point> }
  claim are_sorted_along(@points, @axis)

pub spec fn Stops.has(self, point: Point) -> Bool { @points.has(point) }

pub fn Stops.new(take points: List<Point>, axis: Axis) -> Stops {
  claim result.axis == axis and every point: Point { result.has(point) == (old points).has(point) }

  sort_along(edit points, axis)
  Stops { axis, points }
}

// Returns the first stop after the start on its line, or before it if the sign is -1.
pub fn Stops.first_from(self, start: Point, sign: Int) -> Point? {
  claim if result is some(found) { @has(found) and is_ahead(start, found, @axis, sign) }
  claim every other: Point {
    if @has(other) and is_ahead(start, other, @axis, sign) {
      result is some(found) and distance(found, other, @axis, sign) >= 0
    }
  }

  here = place_of(start, @axis)
  index = if sign > 0 {
    @points.partition_point(point => place_of(point, @axis) <= here)
  } else {
    @points.partition_point(point => place_of(point, @axis) < here) - 1
  }

  found = try @points.get(index)
  if line_number(found, @axis) == line_number(start, @axis) { found } else { none }
}

// Puts the cells of each line together, in forward order.
pub fn sort_along(edit points: List<Point>, axis: Axis) {
  claim are_sorted_along(points, axis)
  claim every point: Point { points.has(point) == (old points).has(point) }

  points.sort_by(point => place_of(point, axis))
}

fn place_of(point: Point, axis: Axis) -> (i128, Int) {
  (line_number(point, axis), along(point, axis))
}

pub spec fn are_sorted_along(points: [Point], axis: Axis) -> Bool {
  every i in 0..points.size, j in i + 1..points.size { not is_before(points[j], points[i], axis) }
}

pub spec fn is_before(a: Point, b: Point, axis: Axis) -> Bool {
  line_number(a, axis) < line_number(b, axis)
    or (line_number(a, axis) == line_number(b, axis) and along(a, axis) < along(b, axis))
}
