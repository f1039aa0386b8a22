// The terms that the index's claims are written in. They're about tags, and proofs/indexing.stet
// says what those mean for the board's values.

part of index

pub spec fn is_place_of(point: Point, axis: Axis, number: i128, at: Int) -> Bool {
  number == line_number(point, axis) and at == along(point, axis)
}

spec fn is_occupied<T>(cells: Map<Point, T>, cell: Point?) -> Bool {
  cell is some(point) and cells.has(point)
}

spec fn holds<T: Equal + Copy>(cells: Map<Point, T>, cell: Point?, value: T) -> Bool {
  cell is some(point) and is_equal(cells.get(point), value)
}

// Whether each place that has a tag is a cell. A diagonal has places that aren't.
pub spec fn Index.is_on_board(self) -> Bool {
  every axis: Axis, number: i128, at: Int {
    @tag(axis, number, at) == empty or cell_on(axis, number, at) is not none
  }
}

// Whether just the occupied cells have tags, and none continues a run from an empty cell.
pub spec fn Index.has_cells<T>(self, cells: Map<Point, T>) -> Bool {
  every axis: Axis, number: i128, at: Int {
    (@tag(axis, number, at) != empty) == is_occupied(cells, cell_on(axis, number, at))
      and (@tag(axis, number, at) != continues_run
        or is_occupied(cells, cell_on(axis, number, at - 1)))
  }
}

// Whether `after` is `before` with one cell's tag changed, on one axis.
spec fn is_retagged(before: Index, after: Index, point: Point, axis: Axis, tag: Tag) -> Bool {
  (every way: Axis {
    way == axis or identical(after.tables[Int(way)], before.tables[Int(way)])
  })
    and line_table.is_retagged(
      before.tables[Int(axis)],
      after.tables[Int(axis)],
      line_number(point, axis),
      along(point, axis),
      tag,
    )
}

pub spec fn Index.is_reach(self, point: Point, axis: Axis, tag: Tag, reach: Reach) -> Bool {
  is_reach(at => @tag_by(point, axis, at), along(point, axis), tag, reach)
}

// Whether this is how far an occupied cell's run goes, by its own tag.
pub spec fn Index.is_own_reach(self, point: Point, axis: Axis, reach: Reach) -> Bool {
  here = along(point, axis)
  tag = @tag_by(point, axis, here)
  if tag < starts_run { return @is_reach(point, axis, tag, reach) }
  @starts_back(point, axis, tag == continues_run, reach.before)
    and reaches_on(at => @tag_by(point, axis, at), here, continues_run, reach.after)
}

// Whether this is how far a cell's run would go, if it held a value that's unlisted.
pub spec fn Index.is_unlisted_reach<T: Equal + Copy>(
  self,
  point: Point,
  axis: Axis,
  value: T,
  cells: Map<Point, T>,
  reach: Reach,
) -> Bool {
  opaque

  @starts_back(point, axis, holds(cells, cell_at(point, axis, -1), value), reach.before)
    and if holds(cells, cell_at(point, axis, 1), value) {
      reach.after > 0
        and reaches_on(
          at => @tag_by(point, axis, at),
          along(point, axis) + 1,
          continues_run,
          reach.after - 1,
        )
    } else {
      reach.after == 0
    }
}

// Whether a run of an unlisted value starts this far before a cell.
spec fn Index.starts_back(self, point: Point, axis: Axis, continues: Bool, length: Int) -> Bool {
  if not continues { return length == 0 }
  length > 0
    and reaches_back(at => @tag_by(point, axis, at), along(point, axis), continues_run, length - 1)
}

// A place's tag, once a cell has been given an unlisted value that has this reach.
pub spec fn Index.tag_with(
  self,
  point: Point,
  reach: Reach,
  axis: Axis,
  number: i128,
  at: Int,
) -> Tag {
  if is_place_of(point, axis, number, at) {
    return if reach.before > 0 { continues_run } else { starts_run }
  }

  if is_place_of(point, axis, number, at - 1) and reach.after > 0 { return continues_run }
  @tag(axis, number, at)
}

// A place's tag, once a cell has been emptied.
pub spec fn Index.tag_without(
  self,
  point: Point,
  is_unlisted: Bool,
  axis: Axis,
  number: i128,
  at: Int,
) -> Tag {
  if is_place_of(point, axis, number, at) { return empty }
  tag = @tag(axis, number, at)
  if is_unlisted and is_place_of(point, axis, number, at - 1) and tag == continues_run {
    starts_run
  } else {
    tag
  }
}

proof fn neighbors_are_indexed<T>(index: Index, cells: Map<Point, T>, point: Point, axis: Axis) {
  require index.has_cells(cells)

  spec here = along(point, axis)
  claim (index.tag_by(point, axis, here) != empty) == cells.has(point)
  claim (index.tag_by(point, axis, here - 1) != empty)
    == is_occupied(cells, cell_at(point, axis, -1))
  claim (index.tag_by(point, axis, here + 1) != empty)
    == is_occupied(cells, cell_at(point, axis, 1))
  claim index.tag_by(point, axis, here) != continues_run
    or is_occupied(cells, cell_at(point, axis, -1))

  places_follow_steps(point, axis, -1)
}
