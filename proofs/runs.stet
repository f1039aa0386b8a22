// Why the runs that the index finds by their tags are the ones that a walk would find.

part of lineboard

spec fn is_on_board(point: Point, axis: Axis, reach: Reach) -> Bool {
  cell_at(point, axis, -reach.before) is not none and cell_at(point, axis, reach.after) is not none
}

// The run that has this reach around a cell.
spec fn split_of(point: Point, axis: Axis, reach: Reach) -> Split {
  first = cell_at(point, axis, -reach.before) else point
  last = cell_at(point, axis, reach.after) else point
  Split {
    whole: Run { axis, first, last },
    leading: if reach.before > 0 {
      Run { axis, first, last: cell_at(point, axis, -1) else point }
    } else {
      none
    },
    trailing: if reach.after > 0 {
      Run { axis, first: cell_at(point, axis, 1) else point, last }
    } else {
      none
    },
  }
}

spec fn splits_of(point: Point, reaches: Reaches) -> [Split] {
  opaque

  claim result.size == 4
  claim every i in 0..4 {
    result[i] == split_of(point, Axis.all[i], reaches[i])
      and has_parts(result[i]) == (reaches[i] != lone)
  }

  Axis.all.map(axis => split_of(point, axis, reaches[Int(axis)]))
}

// Visiting a mask's set bits is the same as filtering by them.
proof fn set_bits_filter(splits: [Split], mask: u64) {
  require splits.size == 4, mask < 16, every i in 0..4 { has_bit(mask, i) == has_parts(splits[i]) }

  spec kept = splits.filter(split => has_parts(split))
  claim kept.size == mask.count_ones() and mask.count_ones() <= 4
  claim every n in 0..kept.size {
    0 <= nth_set_bit(mask, n) < 4 and kept[n] == splits[nth_set_bit(mask, n)]
  }

  prove splits == [splits[0], splits[1], splits[2], splits[3]]
  cases mask
}

spec fn holds<T: Equal + Copy + Owned>(
  cells: Map<Point, T>,
  axis: Axis,
  number: i128,
  at: Int,
  value: T,
) -> Bool {
  is_equal(value_on(cells, none, axis, number, at), value)
}

// Whether the cells on each side of this one hold the value, for that reach and no further.
spec fn is_streak<T: Equal + Copy + Owned>(
  cells: Map<Point, T>,
  point: Point,
  axis: Axis,
  value: T,
  reach: Reach,
) -> Bool {
  number = line_number(point, axis)
  here = along(point, axis)
  (every at in here - reach.before..here + reach.after + 1 {
    at == here or holds(cells, axis, number, at, value)
  })
    and not holds(cells, axis, number, here - reach.before - 1, value)
    and not holds(cells, axis, number, here + reach.after + 1, value)
}

// A walk from either end of a stretch of one value stops at the other, if the value does.
proof fn walk_crosses_a_stretch<T: Equal + Copy + Owned>(
  cells: Map<Point, T>,
  axis: Axis,
  number: i128,
  from: Int,
  to: Int,
  sign: Int,
  value: T,
) {
  require (sign == 1 and from <= to) or (sign == -1 and to <= from)
  require every at in min(from, to)..max(from, to) + 1 { holds(cells, axis, number, at, value) }
  require not holds(cells, axis, number, to + sign, value)
  decreases max(from, to) - min(from, to)
  claim cell_on(axis, number, from) is some(start)
    and walk_to_end(cells, start, axis, sign) == cell_on(axis, number, to)

  prove holds(cells, axis, number, from, value)

  if cell_on(axis, number, from) is some(start) { places_follow_steps(start, axis, sign) }
  if from != to {
    walk_crosses_a_stretch(cells, axis, number, from + sign, to, sign, value)
  }
}

proof fn streak_is_walked<T: Equal + Copy + Owned>(
  cells: Map<Point, T>,
  point: Point,
  axis: Axis,
  value: T,
  reach: Reach,
) {
  require is_streak(cells, point, axis, value, reach)
  claim is_on_board(point, axis, reach)
  claim split_of(point, axis, reach) == walked_split(cells, point, axis, value)

  spec number = line_number(point, axis)
  spec here = along(point, axis)
  places_follow_steps(point, axis, -1)
  places_follow_steps(point, axis, 1)
  places_follow_steps(point, axis, -reach.before)
  places_follow_steps(point, axis, reach.after)
  prove holds(cells, axis, number, here - 1, value) == (reach.before > 0)
  prove holds(cells, axis, number, here + 1, value) == (reach.after > 0)
  if reach.before > 0 {
    walk_crosses_a_stretch(cells, axis, number, here - 1, here - reach.before, -1, value)
  }

  if reach.after > 0 {
    walk_crosses_a_stretch(cells, axis, number, here + 1, here + reach.after, 1, value)
  }
}

// A place has a listed value's tag just if it holds that value.
proof fn tag_tells_value<T: Equal + Copy + Owned>(
  index: Index,
  cells: Map<Point, T>,
  hole: Point?,
  palette: Palette<T>,
  axis: Axis,
  number: i128,
  at: Int,
  value: T,
) {
  require indexes(index, cells, hole, palette), palette.listing(value) is not none
  claim (index.tag(axis, number, at) == palette.listing(value))
    == is_equal(value_on(cells, hole, axis, number, at), value)

  tag_of_place(index, cells, hole, palette, axis, number, at)
}

proof fn listed_reach_is_walked<T: Equal + Copy + Owned>(
  index: Index,
  cells: Map<Point, T>,
  hole: Point?,
  palette: Palette<T>,
  point: Point,
  axis: Axis,
  value: T,
  reach: Reach,
) {
  require indexes(index, cells, hole, palette), hole is none or hole == point
  require palette.listing(value) is some(tag) and index.is_reach(point, axis, tag, reach)
  claim is_on_board(point, axis, reach)
  claim split_of(point, axis, reach) == walked_split(cells, point, axis, value)

  prove every at: Int {
    at == along(point, axis)
      or holds(cells, axis, line_number(point, axis), at, value)
        == (index.tag_by(point, axis, at) == palette.listing(value))
  } by {
    tag_tells_value(index, cells, hole, palette, axis, line_number(point, axis), at, value)
  }

  streak_is_walked(cells, point, axis, value, reach)
}

// A place continues a run just if it and the one before it hold equal values that are unlisted.
proof fn tag_tells_link<T: Equal + Copy + Owned>(
  index: Index,
  cells: Map<Point, T>,
  hole: Point?,
  palette: Palette<T>,
  axis: Axis,
  number: i128,
  at: Int,
) {
  spec held = value_on(cells, hole, axis, number, at)
  spec previous = value_on(cells, hole, axis, number, at - 1)
  spec continues = index.tag(axis, number, at) == continues_run

  require indexes(index, cells, hole, palette)

  claim continues == (is_equal(previous, held) and is_unlisted(palette, held))
  claim continues == (is_equal(previous, held) and is_unlisted(palette, previous))

  tag_of_place(index, cells, hole, palette, axis, number, at)
  if held is some(value) { tags_follow_values(palette, value) }
}

spec fn is_unlisted<T: Equal + Copy + Owned>(palette: Palette<T>, held: T?) -> Bool {
  held is some(value) and palette.listing(value) is none
}

// Cells that each continue a run all hold the same value as the one before the first.
proof fn continued_values_are_equal<T: Equal + Copy + Owned>(
  index: Index,
  cells: Map<Point, T>,
  hole: Point?,
  palette: Palette<T>,
  axis: Axis,
  number: i128,
  first: Int,
  last: Int,
  value: T,
) {
  require indexes(index, cells, hole, palette), first <= last
  require every at in first + 1..last + 1 { index.tag(axis, number, at) == continues_run }
  require is_equal(value_on(cells, hole, axis, number, first), value)
    or is_equal(value_on(cells, hole, axis, number, last), value)
  decreases last - first
  claim every at in first..last + 1 {
    is_equal(value_on(cells, hole, axis, number, at), filled(value))
  }

  if first < last {
    tag_tells_link(index, cells, hole, palette, axis, number, last)
    continued_values_are_equal(index, cells, hole, palette, axis, number, first, last - 1, value)
  }
}

// These two follow a run of an unlisted value from one end to the other, where it stops.

proof fn unlisted_run_reaches_back<T: Equal + Copy + Owned>(
  index: Index,
  cells: Map<Point, T>,
  hole: Point?,
  palette: Palette<T>,
  axis: Axis,
  number: i128,
  last: Int,
  length: Int,
  value: T,
) {
  spec first = last - length + 1

  require indexes(index, cells, hole, palette), palette.listing(value) is none, length > 0
  require hole is none or cell_on(axis, number, last + 1) == hole
  require holds(cells, axis, number, last, value)
  require every at in first + 1..last + 1 { index.tag(axis, number, at) == continues_run }
  require index.tag(axis, number, first) != continues_run

  claim every at in first..last + 1 { holds(cells, axis, number, at, value) }
  claim not holds(cells, axis, number, first - 1, value)

  continued_values_are_equal(index, cells, hole, palette, axis, number, first, last, value)
  prove is_equal(value_on(cells, hole, axis, number, first), value)
  tags_follow_values(palette, value)
  tag_tells_link(index, cells, hole, palette, axis, number, first)
}

proof fn unlisted_run_reaches_on<T: Equal + Copy + Owned>(
  index: Index,
  cells: Map<Point, T>,
  hole: Point?,
  palette: Palette<T>,
  axis: Axis,
  number: i128,
  first: Int,
  length: Int,
  value: T,
) {
  spec last = first + length - 1

  require indexes(index, cells, hole, palette), palette.listing(value) is none, length > 0
  require hole is none or cell_on(axis, number, first - 1) == hole
  require holds(cells, axis, number, first, value)
  require every at in first + 1..last + 1 { index.tag(axis, number, at) == continues_run }
  require index.tag(axis, number, last + 1) != continues_run

  claim every at in first..last + 1 { holds(cells, axis, number, at, value) }
  claim not holds(cells, axis, number, last + 1, value)

  continued_values_are_equal(index, cells, hole, palette, axis, number, first, last, value)
  prove is_equal(value_on(cells, hole, axis, number, last), value)
  tags_follow_values(palette, value)
  tag_tells_link(index, cells, hole, palette, axis, number, last + 1)
}

proof fn unlisted_reach_is_walked<T: Equal + Copy + Owned>(
  index: Index,
  cells: Map<Point, T>,
  hole: Point?,
  palette: Palette<T>,
  point: Point,
  axis: Axis,
  value: T,
  reach: Reach,
) {
  require indexes(index, cells, hole, palette), hole is none or hole == point
  require palette.listing(value) is none, index.is_unlisted_reach(point, axis, value, cells, reach)
  claim is_on_board(point, axis, reach)
  claim split_of(point, axis, reach) == walked_split(cells, point, axis, value)

  spec number = line_number(point, axis)
  spec here = along(point, axis)

  // The neighbors' tags can't say whether they're in the run, so their values do.
  prove holds(cells, axis, number, here - 1, value) == (reach.before > 0),
    holds(cells, axis, number, here + 1, value) == (reach.after > 0)
  if reach.before > 0 {
    unlisted_run_reaches_back(
      index,
      cells,
      hole,
      palette,
      axis,
      number,
      here - 1,
      reach.before,
      value,
    )
  }

  if reach.after > 0 {
    unlisted_run_reaches_on(index, cells, hole, palette, axis, number, here + 1, reach.after, value)
  }

  streak_is_walked(cells, point, axis, value, reach)
}

// The tags around an unlisted value say which of its neighbors are equal to it.
proof fn tags_link_neighbors<T: Equal + Copy + Owned>(
  index: Index,
  cells: Map<Point, T>,
  palette: Palette<T>,
  point: Point,
  axis: Axis,
) {
  spec here = along(point, axis)

  require indexes(index, cells, none, palette), cells.has(point)
  require palette.listing(cells[point]) is none

  claim (index.tag_by(point, axis, here) == continues_run)
    == (cell_at(point, axis, -1) is some(previous) and is_equal(cells.get(previous), cells[point]))
  claim (index.tag_by(point, axis, here + 1) == continues_run)
    == (cell_at(point, axis, 1) is some(next) and is_equal(cells.get(next), cells[point]))

  tag_tells_link(index, cells, none, palette, axis, line_number(point, axis), here)
  tag_tells_link(index, cells, none, palette, axis, line_number(point, axis), here + 1)
}

proof fn own_reach_is_walked<T: Equal + Copy + Owned>(
  index: Index,
  cells: Map<Point, T>,
  palette: Palette<T>,
  point: Point,
  axis: Axis,
  reach: Reach,
) {
  require indexes(index, cells, none, palette),
    cells.has(point),
    index.is_own_reach(point, axis, reach)
  claim is_on_board(point, axis, reach)
  claim split_of(point, axis, reach) == walked_split(cells, point, axis, cells[point])

  own_tags(index, cells, palette, point)
  if palette.listing(cells[point]) is none {
    tags_link_neighbors(index, cells, palette, point, axis)

    // So the reach by its own tag is the one that the value would have if it were placed there.
    prove index.is_unlisted_reach(point, axis, cells[point], cells, reach) by {
      // It's opaque, so the search would otherwise look inside it last.
      unfold index.is_unlisted_reach(point, axis, cells[point], cells, reach)
    }

    unlisted_reach_is_walked(index, cells, none, palette, point, axis, cells[point], reach)
  } else {
    listed_reach_is_walked(index, cells, none, palette, point, axis, cells[point], reach)
  }
}

proof fn own_reaches_are_walked<T: Equal + Copy + Owned>(
  index: Index,
  cells: Map<Point, T>,
  palette: Palette<T>,
  point: Point,
  reaches: Reaches,
) {
  require indexes(index, cells, none, palette), cells.has(point)
  require every axis: Axis { index.is_own_reach(point, axis, reaches[Int(axis)]) }
  claim every axis: Axis { is_on_board(point, axis, reaches[Int(axis)]) }
  claim splits_of(point, reaches) == walked_splits(cells, point, cells[point])

  prove every axis: Axis {
    is_on_board(point, axis, reaches[Int(axis)])
      and split_of(point, axis, reaches[Int(axis)])
        == walked_split(cells, point, axis, cells[point])
  } by {
    own_reach_is_walked(index, cells, palette, point, axis, reaches[Int(axis)])
  }
}

proof fn new_reaches_are_walked<T: Equal + Copy + Owned>(
  index: Index,
  cells: Map<Point, T>,
  hole: Point?,
  palette: Palette<T>,
  point: Point,
  value: T,
  reaches: Reaches,
) {
  require indexes(index, cells, hole, palette), hole is none or hole == point
  require every axis: Axis {
    if palette.listing(value) is some(tag) {
      index.is_reach(point, axis, tag, reaches[Int(axis)])
    } else {
      index.is_unlisted_reach(point, axis, value, cells, reaches[Int(axis)])
    }
  }

  claim every axis: Axis { is_on_board(point, axis, reaches[Int(axis)]) }
  claim splits_of(point, reaches) == walked_splits(cells, point, value)

  prove every axis: Axis {
    is_on_board(point, axis, reaches[Int(axis)])
      and split_of(point, axis, reaches[Int(axis)]) == walked_split(cells, point, axis, value)
  } by {
    if palette.listing(value) is none {
      unlisted_reach_is_walked(index, cells, hole, palette, point, axis, value, reaches[Int(axis)])
    } else {
      listed_reach_is_walked(index, cells, hole, palette, point, axis, value, reaches[Int(axis)])
    }
  }
}

// The runs that a new value has could have been found before it was stored.
proof fn added_reaches_are_walked<T: Equal + Copy + Owned>(
  index: Index,
  before: Map<Point, T>,
  after: Map<Point, T>,
  palette: Palette<T>,
  point: Point,
  reaches: Reaches,
) {
  require indexes(index, after, point, palette),
    agree_elsewhere(before, after, point),
    after.has(point)
  require every axis: Axis {
    if palette.listing(after[point]) is some(tag) {
      index.is_reach(point, axis, tag, reaches[Int(axis)])
    } else {
      index.is_unlisted_reach(point, axis, after[point], after, reaches[Int(axis)])
    }
  }

  claim every axis: Axis { is_on_board(point, axis, reaches[Int(axis)]) }
  claim splits_of(point, reaches) == walked_splits(before, point, after[point])

  has_one_place(point)
  prove indexes(index, before, point, palette)
  new_reaches_are_walked(index, before, point, palette, point, after[point], reaches)
}
