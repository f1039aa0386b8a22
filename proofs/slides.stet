// Why the first mark on a lane is the first piece that a slide would come to.

part of lineboard

spec fn has_lanes_for<T: Copy>(lanes: Lanes, steps: [Step<T>]) -> Bool {
  every step in steps {
    if step is :slide(from, direction, _) { lanes.is_open(from, direction.axis) }
  }
}

spec fn have_same_lines(a: Lanes, b: Lanes) -> Bool {
  every point: Point, axis: Axis { a.is_open(point, axis) == b.is_open(point, axis) }
}

// Whether a piece is the first one after the start, on the board as it was before the turn.
spec fn is_next_piece<T: Copy>(
  cells: Map<Point, T>,
  start: Point,
  piece: Point,
  axis: Axis,
  sign: Int,
) -> Bool {
  cells.has(piece) and is_ahead(start, piece, axis, sign) and every other: Point {
    if cells.has(other) and is_ahead(start, other, axis, sign) {
      distance(piece, other, axis, sign) >= 0
    }
  }
}

// Whether only occupied cells are marked, and on each lane those include the cells that a write has
// filled, and any unwritten piece that's the next one from a cell that a write has emptied.
spec fn marks_obstacles<T: Copy>(cells: Map<Point, T>, writes: Writes<T>, lanes: Lanes) -> Bool {
  opaque

  (every point: Point, axis: Axis {
    if lanes.is_marked(point, axis) { held_with(cells, writes, point) is not none }
  })
    and (every point: Point, axis: Axis {
      if lanes.is_open(point, axis) and writes.has(point) and writes[point] is not none {
        lanes.is_marked(point, axis)
      }
    })
    and every point: Point, piece: Point, axis: Axis, sign: Int {
      if (sign == 1 or sign == -1)
          and lanes.is_open(point, axis)
          and writes.has(point)
          and writes[point] is none
          and is_next_piece(cells, point, piece, axis, sign)
          and not writes.has(piece) {
        lanes.is_marked(piece, axis)
      }
    }
}

// No occupied cell ahead of an emptied one comes before every mark.
proof fn first_obstacle_is_marked<T: Copy>(
  cells: Map<Point, T>,
  writes: Writes<T>,
  lanes: Lanes,
  start: Point,
  axis: Axis,
  sign: Int,
) {
  require marks_obstacles(cells, writes, lanes), lanes.is_open(start, axis), sign == 1 or sign == -1
  require writes.has(start), writes[start] is none
  claim every piece: Point {
    if held_with(cells, writes, piece) is not none and is_ahead(start, piece, axis, sign) {
      any mark: Point {
        lanes.is_marked(mark, axis)
          and is_ahead(start, mark, axis, sign)
          and distance(mark, piece, axis, sign) >= 0
      }
    }
  }

  prove every piece: Point {
    if held_with(cells, writes, piece) is not none and is_ahead(start, piece, axis, sign) {
      any mark: Point {
        lanes.is_marked(mark, axis)
          and is_ahead(start, mark, axis, sign)
          and distance(mark, piece, axis, sign) >= 0
      }
    }
  } by {
    mark_guards_piece(cells, writes, lanes, start, piece, axis, sign)
  }
}

// If the board had another piece on the way, that's either a nearer obstacle or an emptied cell to
// start again from. If it didn't, this piece was written or is the next one, and so is marked.
proof fn mark_guards_piece<T: Copy>(
  cells: Map<Point, T>,
  writes: Writes<T>,
  lanes: Lanes,
  start: Point,
  piece: Point,
  axis: Axis,
  sign: Int,
) {
  require marks_obstacles(cells, writes, lanes), lanes.is_open(start, axis), sign == 1 or sign == -1
  require writes.has(start), writes[start] is none
  require held_with(cells, writes, piece) is not none, is_ahead(start, piece, axis, sign)
  decreases distance(start, piece, axis, sign)
  claim any mark: Point {
    lanes.is_marked(mark, axis)
      and is_ahead(start, mark, axis, sign)
      and distance(mark, piece, axis, sign) >= 0
  }

  if cells.keys().first_where(
    other => is_ahead(start, other, axis, sign) and is_ahead(other, piece, axis, sign)
  ) is some(between) {
    if held_with(cells, writes, between) is none {
      mark_guards_piece(cells, writes, lanes, between, piece, axis, sign)
    } else {
      mark_guards_piece(cells, writes, lanes, start, between, axis, sign)
    }
  } else {
    prove writes.has(piece) or is_next_piece(cells, start, piece, axis, sign)
  }
}
