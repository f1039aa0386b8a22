// What a line knows about the values in its cells.

// A small number that stands for a value.
pub type Tag = Int where 0 <= it < 1 << tag_bits

pub const tag_bits = 3
pub const empty: Tag = 0  // The tag of a cell that isn't occupied.
pub const max_tag: Tag = (1 << tag_bits) - 1

pub data TaggedCell { at: Int, tag: Tag }

// How many cells in a row have some tag, just before a cell and just after it.
pub data Reach { before: Size, after: Size }

pub const lone = Reach { before: 0, after: 0 }

pub inline fn run_length(cells: i128) -> Size {
  proved require cells >= 0

  Size.of(cells) else panic("a run's cells fit in memory")
}

// The rest of this file says what a line's calls do, whatever its form. To a claim, a line is a
// function from each place to its tag, which is `empty` at any place that isn't an Int.

pub spec fn is_int(at: Int) -> Bool { Int.min_value() <= at <= Int.max_value() }

pub spec fn is_blank(tags: fn(Int) -> Tag) -> Bool {
  every at: Int { tags(at) == empty }
}

// Whether `after` is `before` with one place's tag changed.
pub spec fn is_retagged(before: fn(Int) -> Tag, after: fn(Int) -> Tag, at: Int, tag: Tag) -> Bool {
  every other: Int {
    after(other) == if other == at { tag } else { before(other) }
  }
}

// Whether these are all of the occupied cells, in order.
pub spec fn are_cells(tags: fn(Int) -> Tag, cells: [TaggedCell]) -> Bool {
  (every i in 0..cells.size, j in i + 1..cells.size { cells[i].at < cells[j].at })
    and (every cell in cells { cell.tag != empty and tags(cell.at) == cell.tag })
    and every at: Int {
      tags(at) == empty or any cell in cells { cell.at == at }
    }
}

// Whether `found` is the first occupied place after the start, or before it if the sign is -1.
pub spec fn is_nearest(tags: fn(Int) -> Tag, start: Int, sign: Int, found: Int?) -> Bool {
  (if found is some(at) { tags(at) != empty and is_beyond(start, at, sign) }) and every other: Int {
    if tags(other) != empty and is_beyond(start, other, sign) {
      found is some(at) and not is_beyond(other, at, sign)
    }
  }
}

pub spec fn is_beyond(start: Int, at: Int, sign: Int) -> Bool {
  if sign > 0 { at > start } else { at < start }
}

// How many of the places in `low..high` are occupied.
pub spec fn count_in(tags: fn(Int) -> Tag, low: Int, high: Int) -> Int {
  range_list(low, high).count(at => tags(at) != empty)
}

// Whether the places just before this one have the tag, for that length and no further.
pub spec fn reaches_back(tags: fn(Int) -> Tag, at: Int, tag: Tag, length: Int) -> Bool {
  (every other in at - length..at { tags(other) == tag }) and tags(at - length - 1) != tag
}

// The same, for the places just after it.
pub spec fn reaches_on(tags: fn(Int) -> Tag, at: Int, tag: Tag, length: Int) -> Bool {
  (every other in at + 1..at + length + 1 { tags(other) == tag }) and tags(at + length + 1) != tag
}

pub spec fn is_reach(tags: fn(Int) -> Tag, at: Int, tag: Tag, reach: Reach) -> Bool {
  reaches_back(tags, at, tag, reach.before) and reaches_on(tags, at, tag, reach.after)
}
