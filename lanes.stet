// The lines that a turn's slides travel along, and the cells on them that are marked as obstacles.

import ./counted_set { CountedSet }
import ./geometry {
  Axis, Direction, Point, along, cell_on, distance, in_line, is_ahead, line_number, point_on,
}

// Each lane holds the places of its marked cells.
pub type Lanes { lines: Map<(Axis, i128), CountedSet> }
  claim every (axis, number), line in @lines {
    every at in line.members() { cell_on(axis, number, at) is not none }
  }

pub spec fn Lanes.is_marked(self, point: Point, axis: Axis) -> Bool {
  @lines.get(line_of(point, axis)) is some(line) and line.members().has(along(point, axis))
}

pub fn Lanes.new() -> Lanes {
  claim result.is_empty()

  Lanes { lines: Map() }
}

pub inline fn Lanes.is_empty(self) -> Bool {
  claim if result {
    every point: Point, axis: Axis { not @is_open(point, axis) and not @is_marked(point, axis) }
  }

  @lines.is_empty()
}

// Makes the line through a cell a lane, if it isn't one already.
pub fn Lanes.open(edit self, point: Point, axis: Axis) {
  claim every other: Point, way: Axis {
    @is_open(other, way)
      == ((old self).is_open(other, way) or (way == axis and in_line(point, other, axis)))
  }

  claim every other: Point, way: Axis { @is_marked(other, way) == (old self).is_marked(other, way) }

  _ = @lines.get_or_insert(line_of(point, axis), CountedSet.new())
}

// Whether the line through a cell is a lane.
pub fn Lanes.is_open(self, point: Point, axis: Axis) -> Bool { @lines.has(line_of(point, axis)) }

// Marks a cell on one axis, or takes its mark off. Only a lane keeps marks.
pub fn Lanes.set_mark(edit self, point: Point, axis: Axis, is_marked: Bool) {
  claim every other: Point, way: Axis { @is_open(other, way) == (old self).is_open(other, way) }
  claim every other: Point, way: Axis {
    @is_marked(other, way)
      == if other == point and way == axis {
        is_marked and @is_open(point, axis)
      } else {
        (old self).is_marked(other, way)
      }
  }

  edit line = @lines.get(line_of(point, axis)) else return
  _ = if is_marked { line.add(along(point, axis)) } else { line.remove(along(point, axis)) }
}

// Returns the first marked cell in a direction. The start is skipped.
pub fn Lanes.first_from(self, start: Point, direction: Direction) -> Point? {
  spec way = direction.axis
  spec sign = direction.sign
  claim if result is some(found) { @is_marked(found, way) and is_ahead(start, found, way, sign) }
  claim every other: Point {
    if @is_marked(other, way) and is_ahead(start, other, way, sign) {
      result is some(found) and distance(found, other, way, sign) >= 0
    }
  }

  axis = direction.axis
  line = try @lines.get(line_of(start, axis))
  here = along(start, axis)
  at = try if direction.sign > 0 { line.after(here) } else { line.before(here) }
  point_on(axis, line_number(start, axis), Int(at))
}

fn line_of(point: Point, axis: Axis) -> (Axis, i128) { (axis, line_number(point, axis)) }
