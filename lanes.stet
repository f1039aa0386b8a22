// The lines that a turn's slides travel along, and the cells on them that are marked as obstacles.

import ./counted_set { CountedSet }
import ./geometry { Axis, Direction, Point, along, line_number, point_on }

// Each lane holds the places of its marked cells.
pub type Lanes { lines: Map<(Axis, i128), CountedSet> }

pub fn Lanes.new() -> Lanes { Lanes { lines: Map() } }

pub inline fn Lanes.is_empty(self) -> Bool { @lines.is_empty() }

// Makes the line through a cell a lane, if it isn't one already.
pub fn Lanes.open(edit self, point: Point, axis: Axis) {
  _ = @lines.get_or_insert(line_of(point, axis), CountedSet.new())
}

// Whether the line through a cell is a lane.
pub fn Lanes.is_open(self, point: Point, axis: Axis) -> Bool { @lines.has(line_of(point, axis)) }

// Marks a cell on one axis, or takes its mark off. Only a lane keeps marks.
pub fn Lanes.set_mark(edit self, point: Point, axis: Axis, is_marked: Bool) {
  edit line = @lines.get(line_of(point, axis)) else return
  _ = if is_marked { line.add(along(point, axis)) } else { line.remove(along(point, axis)) }
}

// Returns the first marked cell in a direction. The start is skipped.
pub fn Lanes.first_from(self, start: Point, direction: Direction) -> Point? {
  axis = direction.axis
  line = try @lines.get(line_of(start, axis))
  here = along(start, axis)
  at = try if direction.sign > 0 { line.after(here) } else { line.before(here) }
  point_on(axis, line_number(start, axis), Int(at))
}

fn line_of(point: Point, axis: Axis) -> (Axis, i128) { (axis, line_number(point, axis)) }
