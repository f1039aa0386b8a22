// What it means for the index to match the cells, and why each write keeps it so.

part of lineboard

// Whether every place on every line has the right tag. In the middle of a write there's a `hole`,
// which is a cell that the index has as empty, whatever it holds.
spec fn indexes<T: Equal + Copy + Owned>(
  index: Index,
  cells: Map<Point, T>,
  hole: Point?,
  palette: Palette<T>,
) -> Bool {
  opaque

  every axis: Axis, number: i128, at: Int {
    index.tag(axis, number, at) == tag_for(
      palette,
      value_on(cells, hole, axis, number, at),
      value_on(cells, hole, axis, number, at - 1),
    )
  }
}

spec fn value_on<T: Equal + Copy + Owned>(
  cells: Map<Point, T>,
  hole: Point?,
  axis: Axis,
  number: i128,
  at: Int,
) -> T? {
  if hole is some(point) and is_place_of(point, axis, number, at) { return none }
  point = cell_on(axis, number, at) else return none
  cells.get(point)
}

// The tag of a cell, given what it holds and what the one before it does.
spec fn tag_for<T: Equal + Copy + Owned>(palette: Palette<T>, value: T?, previous: T?) -> Tag {
  held = value else return empty
  palette.listing(held) else if is_equal(previous, value) { continues_run } else { starts_run }
}

// Whether every value on the board is listed already, or never will be.
spec fn are_settled<T: Equal + Copy + Owned>(cells: Map<Point, T>, palette: Palette<T>) -> Bool {
  opaque

  every point: Point {
    if cells.get(point) is some(value) { palette.is_settled(value) }
  }
}

spec fn agree_elsewhere<T: Equal + Copy>(a: Map<Point, T>, b: Map<Point, T>, point: Point) -> Bool {
  every other: Point { other == point or identical(a.get(other), b.get(other)) }
}

// What `indexes` says of one place.
proof fn tag_of_place<T: Equal + Copy + Owned>(
  index: Index,
  cells: Map<Point, T>,
  hole: Point?,
  palette: Palette<T>,
  axis: Axis,
  number: i128,
  at: Int,
) {
  require indexes(index, cells, hole, palette)
  claim index.tag(axis, number, at) == tag_for(
    palette,
    value_on(cells, hole, axis, number, at),
    value_on(cells, hole, axis, number, at - 1),
  )
}

// A cell is at just one place on each axis.
proof fn has_one_place(point: Point) {
  claim every axis: Axis, number: i128, at: Int {
    (cell_on(axis, number, at) == point) == is_place_of(point, axis, number, at)
  }
}

proof fn cells_are_indexed<T: Equal + Copy + Owned>(board: Board<T>) {
  claim board.index.has_cells(board.cells) and board.index.is_on_board()
}

proof fn line_is_indexed<T: Equal + Copy + Owned>(board: Board<T>, start: Point, axis: Axis) {
  claim every point: Point {
    in_line(start, point, axis) == (line_number(point, axis) == line_number(start, axis))
  }

  claim every point: Point {
    if in_line(start, point, axis) {
      board.cells.has(point) == (board.index.tag_by(start, axis, along(point, axis)) != empty)
    }
  }
}

// Counting a line's tags is the same as stepping through its cells.
proof fn counts_by_steps<T: Equal + Copy + Owned>(
  board: Board<T>,
  start: Point,
  axis: Axis,
  low: Int,
  high: Int,
) {
  decreases high - low

  spec here = along(start, axis)
  claim count_in(at => board.index.tag_by(start, axis, at), here + low, here + high)
    == range_list(low, high)
      .count(steps => cell_at(start, axis, steps) is some(point) and board.cells.has(point))

  if low < high {
    counts_by_steps(board, start, axis, low, high - 1)
    places_follow_steps(start, axis, high - 1)
    prove (board.index.tag_by(start, axis, here + high - 1) != empty)
      == (cell_at(start, axis, high - 1) is some(point) and board.cells.has(point))
  }
}

// Listing a new value can't change the tag of one that's on the board already.
proof fn admission_keeps_tags<T: Equal + Copy + Owned>(
  index: Index,
  before: Map<Point, T>,
  after: Map<Point, T>,
  fewer: Palette<T>,
  more: Palette<T>,
  point: Point,
) {
  require indexes(index, before, none, fewer), are_settled(before, fewer)
  require agree_elsewhere(before, after, point), after.has(point), more.is_settled(after[point])
  require more.extends(fewer)
  claim indexes(index, before, none, more) and are_settled(after, more)

  // Each value on the board was settled, so it keeps its listing.
  prove every _, value in before {
    more.is_settled(value) and more.listing(value) == fewer.listing(value)
  }
}

proof fn removal_keeps_values_settled<T: Equal + Copy + Owned>(
  before: Map<Point, T>,
  after: Map<Point, T>,
  palette: Palette<T>,
  point: Point,
) {
  require are_settled(before, palette), is_write(before, after, point, none)
  claim are_settled(after, palette)
}

proof fn equal_value_keeps_tags<T: Equal + Copy + Owned>(
  index: Index,
  before: Map<Point, T>,
  after: Map<Point, T>,
  palette: Palette<T>,
  point: Point,
) {
  require indexes(index, before, none, palette), agree_elsewhere(before, after, point)
  require after.has(point), is_equal(before.get(point), after.get(point))
  claim indexes(index, after, none, palette)

  // Equal values have the same listing, so neither this cell's tag nor the next one's changes.
  prove palette.listing(before[point]) == palette.listing(after[point]) by {
    tags_follow_values(palette, after[point])
  }

  prove every axis: Axis, number: i128, at: Int {
    index.tag(axis, number, at) == tag_for(
      palette,
      value_on(after, none, axis, number, at),
      value_on(after, none, axis, number, at - 1),
    )
  } by {
    tag_of_place(index, before, none, palette, axis, number, at)

    // Without these cases, a large type's proof comes close to the prover's limit.
    cases cell_on(axis, number, at) == point, cell_on(axis, number, at - 1) == point
  }
}

proof fn own_tags<T: Equal + Copy + Owned>(
  index: Index,
  cells: Map<Point, T>,
  palette: Palette<T>,
  point: Point,
) {
  require indexes(index, cells, none, palette), cells.has(point)
  claim index.is_on_board()
  claim every axis: Axis {
    own = index.tag_by(point, axis, along(point, axis))
    if palette.listing(cells[point]) is some(listed) {
      own == listed and empty < own < starts_run
    } else {
      own >= starts_run
    }
  } by {
    tag_of_place(index, cells, none, palette, axis, line_number(point, axis), along(point, axis))
  }
}

proof fn removal_leaves_a_hole<T: Equal + Copy + Owned>(
  before: Index,
  after: Index,
  cells: Map<Point, T>,
  palette: Palette<T>,
  point: Point,
) {
  require indexes(before, cells, none, palette), cells.has(point)
  require every axis: Axis, number: i128, at: Int {
    after.tag(axis, number, at)
      == before.tag_without(point, palette.listing(cells[point]) is none, axis, number, at)
  }

  claim indexes(after, cells, point, palette)

  prove every axis: Axis, number: i128, at: Int {
    after.tag(axis, number, at) == tag_for(
      palette,
      value_on(cells, point, axis, number, at),
      value_on(cells, point, axis, number, at - 1),
    )
  } by {
    tag_of_place(before, cells, none, palette, axis, number, at)

    // Only the tags of this cell and the next one can have changed.
    if is_place_of(point, axis, number, at - 1) {
      places_follow_steps(point, axis, 0)
      prove cell_on(axis, number, at - 1) == point
      tags_follow_values(palette, cells[point])
    }
  }
}

// An empty cell is as good as a hole, and what a hole holds makes no difference.
proof fn hole_hides_a_write<T: Equal + Copy + Owned>(
  index: Index,
  before: Map<Point, T>,
  after: Map<Point, T>,
  palette: Palette<T>,
  point: Point,
) {
  require indexes(index, before, if before.has(point) { point } else { none }, palette),
    agree_elsewhere(before, after, point)
  claim indexes(index, after, if after.has(point) { point } else { none }, palette)

  has_one_place(point)
}

proof fn tags_by_a_hole<T: Equal + Copy + Owned>(
  index: Index,
  cells: Map<Point, T>,
  palette: Palette<T>,
  point: Point,
) {
  require indexes(index, cells, point, palette), cells.has(point)
  claim every axis: Axis { index.tag_by(point, axis, along(point, axis)) == empty }
  claim every axis: Axis {
    if palette.listing(cells[point]) is none
        and cell_at(point, axis, 1) is some(next)
        and is_equal(cells.get(next), cells[point]) {
      index.tag_by(point, axis, along(point, axis) + 1) == starts_run
    }
  } by {
    places_follow_steps(point, axis, 1)
    tag_of_place(
      index,
      cells,
      point,
      palette,
      axis,
      line_number(point, axis),
      along(point, axis) + 1,
    )
    tags_follow_values(palette, cells[point])
  }
}

proof fn addition_fills_the_hole<T: Equal + Copy + Owned>(
  before: Index,
  after: Index,
  cells: Map<Point, T>,
  palette: Palette<T>,
  point: Point,
  reaches: Reaches,
) {
  require indexes(before, cells, point, palette), cells.has(point)
  require if palette.listing(cells[point]) is some(tag) {
    every axis: Axis, number: i128, at: Int {
      after.tag(axis, number, at)
        == if is_place_of(point, axis, number, at) { tag } else { before.tag(axis, number, at) }
    }
  } else {
    (every axis: Axis {
      before.is_unlisted_reach(point, axis, cells[point], cells, reaches[Int(axis)])
    })
      and every axis: Axis, number: i128, at: Int {
        after.tag(axis, number, at) == before.tag_with(point, reaches[Int(axis)], axis, number, at)
      }
  }

  claim indexes(after, cells, none, palette)

  prove every axis: Axis, number: i128, at: Int {
    after.tag(axis, number, at) == tag_for(
      palette,
      value_on(cells, none, axis, number, at),
      value_on(cells, none, axis, number, at - 1),
    )
  } by {
    filled_hole_has_tag(before, cells, palette, point, axis, reaches[Int(axis)], number, at)
  }
}

// The same, for one place.
proof fn filled_hole_has_tag<T: Equal + Copy + Owned>(
  index: Index,
  cells: Map<Point, T>,
  palette: Palette<T>,
  point: Point,
  axis: Axis,
  reach: Reach,
  number: i128,
  at: Int,
) {
  spec listing = palette.listing(cells[point])
  spec value = value_on(cells, none, axis, number, at)
  spec previous = value_on(cells, none, axis, number, at - 1)

  require indexes(index, cells, point, palette), cells.has(point)
  require listing is not none or index.is_unlisted_reach(point, axis, cells[point], cells, reach)

  claim tag_for(palette, value, previous)
    == if listing is some(tag) {
      if is_place_of(point, axis, number, at) { tag } else { index.tag(axis, number, at) }
    } else {
      index.tag_with(point, reach, axis, number, at)
    }

  tag_of_place(index, cells, point, palette, axis, number, at)

  // Only the tags of this cell and the next one can have changed.
  if is_place_of(point, axis, number, at) {
    places_follow_steps(point, axis, -1)
    prove cell_on(axis, number, at) == point
    prove listing is not none or is_equal(previous, value) == (reach.before > 0)
  } else if is_place_of(point, axis, number, at - 1) {
    places_follow_steps(point, axis, 1)
    prove cell_on(axis, number, at - 1) == point
    tags_follow_values(palette, cells[point])
    prove listing is not none or is_equal(previous, value) == (reach.after > 0)
  }
}
