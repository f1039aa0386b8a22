// A line with any number of cells, any distance apart. Every call takes O(log n) time. line.stet
// says what the calls do.

part proofs/tree_line

import ./counted_set { CountedSet, is_ascending }
import ./tags {
  Reach, Tag, TaggedCell, are_cells, count_in, empty, is_blank, is_int, is_nearest, is_reach,
  is_retagged, max_tag, tag_bits, reaches_back, reaches_on, run_length,
}

pub type TreeLine {
  keys: CountedSet = CountedSet.new(),  // The key of each occupied cell.

  // The cells that have the same tag as just one of their neighbors. Those are the two ends of each
  // stretch of one tag that's longer than a cell.
  ends: CountedSet = CountedSet.new(),
}
  claim are_keys(@keys.members())
  claim every at: i128 { @ends.members().has(at) == is_end(@keys.members(), at) }

// Whether each key is for a cell on the board that has a tag, and no cell has two.
spec fn are_keys(keys: [i128]) -> Bool {
  every key in keys {
    is_int(key >> tag_bits)
      and key & max_tag != empty
      and tag_among(keys, key >> tag_bits) == key & max_tag
  }
}

spec fn is_end(keys: [i128], at: Int) -> Bool {
  tag = tag_among(keys, at)
  tag != empty and (tag_among(keys, at - 1) == tag) != (tag_among(keys, at + 1) == tag)
}

pub spec fn TreeLine.tag(self, at: Int) -> Tag {
  claim result == empty or is_int(at)

  tag_among(@keys.members(), at)
}

// The tag in a cell's key.
spec fn tag_among(keys: [i128], at: Int) -> Tag {
  opaque

  claim result == empty or any key in keys { key == (at << tag_bits) + result }
  claim result != empty or every key in keys { key >> tag_bits != at or key & max_tag == empty }

  index = keys.find_where(key => key >> tag_bits == at and key & max_tag != empty) else return empty
  Int(keys[index] & max_tag)
}

pub fn TreeLine.new() -> TreeLine {
  claim is_blank(at => result.tag(at))

  TreeLine {}
}

// Keys are in the order of their cells.
fn key(at: i128, tag: Tag) -> i128 {
  proved require is_near_board(at)

  (at << tag_bits) + tag
}

// A search can look up to two places past either end of a line.
spec fn is_near_board(at: Int) -> Bool { Int.min_value() - 2 <= at <= Int.max_value() + 2 }

fn cell_of(key: i128) -> Int {
  proved require is_int(key >> tag_bits)

  Int(key >> tag_bits)
}

fn tag_of(key: i128) -> Tag { Int(key & max_tag) }

pub fn TreeLine.is_empty(self) -> Bool {
  claim result == is_blank(at => @tag(at))

  @keys.size() == 0
}

pub fn TreeLine.cells(self) -> List<TaggedCell> {
  claim are_cells(at => @tag(at), result)

  var cells = List<TaggedCell>(), last = i128.min_value()
  while @keys.after(last) is some(next) {
    decreases i128.max_value() - last
    invariant last == i128.min_value() or @keys.members().has(last)
    invariant are_cells(at => if at <= last >> tag_bits { @tag(at) } else { empty }, cells)

    cells.push(TaggedCell { at: cell_of(next), tag: tag_of(next) })
    last = next
  }

  cells
}

fn TreeLine.has(self, at: i128, tag: Tag) -> Bool {
  proved require tag != empty, is_near_board(at)
  claim result == (@tag(at) == tag)

  @keys.after(key(at, tag) - 1) == key(at, tag)
}

pub fn TreeLine.tag_at(self, at: Int) -> Tag {
  claim result == @tag(at)

  found = @keys.after(key(at, empty)) else return empty
  if cell_of(found) == at { tag_of(found) } else { empty }
}

pub fn TreeLine.nearest(self, at: Int, sign: Int) -> Int? {
  claim is_nearest(other => @tag(other), at, sign, result)

  cell_of(try if sign > 0 { @keys.after(key(at, max_tag)) } else { @keys.before(key(at, empty)) })
}

pub fn TreeLine.count_between(self, low: Int, high: Int) -> Int {
  proved require low < high
  claim result == count_in(at => @tag(at), low + 1, high)

  proof keys_count_cells(self, low + 1, high)
  @keys.count_below(key(high, empty)) - @keys.count_below(key(low + 1, empty))
}

pub fn TreeLine.reach(self, at: Int, tag: Tag) -> Reach {
  proved require tag != empty
  claim is_reach(other => @tag(other), at, tag, result)

  Reach { before: @reach_toward(at, tag, -1), after: @reach_toward(at, tag, 1) }
}

fn TreeLine.reach_toward(self, at: i128, tag: Tag, sign: Int) -> Size {
  proved require tag != empty, is_int(at), sign == 1 or sign == -1
  claim if sign > 0 {
    reaches_on(other => @tag(other), at, tag, result)
  } else {
    reaches_back(other => @tag(other), at, tag, result)
  }

  next = at + sign
  if not @has(next, tag) { return 0 }
  if not @has(next + sign, tag) { return 1 }
  end = if sign > 0 { @ends.after(next) } else { @ends.before(next) }
  proof if sign > 0 {
    stretch_goes_on(self, next, end else Int.max_value() + 1)
  } else {
    stretch_goes_back(self, end else Int.min_value() - 1, next)
  }

  prove @tag(Int.max_value() + 1) == empty and @tag(Int.min_value() - 1) == empty
  run_length(((end else never) - at) * sign)
}

pub fn TreeLine.add(edit self, at: Int, tag: Tag) -> Reach {
  proved require @tag(at) == empty, tag != empty
  claim is_retagged(other => (old self).tag(other), other => @tag(other), at, tag)
  claim is_reach(other => (old self).tag(other), at, tag, result)

  reach = @reach(at, tag)
  _ = @keys.add(key(at, tag))
  proof one_more_key(@keys.members(), (old @keys).members(), at, tag)
  relink(edit @ends, at, reach)
  reach
}

pub fn TreeLine.remove(edit self, at: Int, tag: Tag) -> Reach {
  proved require @tag(at) == tag, tag != empty
  claim is_retagged(other => (old self).tag(other), other => @tag(other), at, empty)
  claim is_reach(other => (old self).tag(other), at, tag, result)

  reach = @reach(at, tag)
  _ = @keys.remove(key(at, tag))
  proof one_more_key((old @keys).members(), @keys.members(), at, tag)
  relink(edit @ends, at, reach)
  reach
}

// Updates the ends, for a cell that has been added or removed.
fn relink(edit ends: CountedSet, at: Int, reach: Reach) {
  proved require reach.before == 0 or is_int(at - 1), reach.after == 0 or is_int(at + 1)
  claim every other: i128 {
    ends.members().has(other)
      == ((old ends).members().has(other)
        != is_relinked(at, reach.before > 0, reach.after > 0, other))
  }

  if reach.before > 0 { toggle(edit ends, at - 1) }
  if reach.after > 0 { toggle(edit ends, at + 1) }
  if (reach.before > 0) != (reach.after > 0) { toggle(edit ends, at) }
}

fn toggle(edit ends: CountedSet, at: Int) {
  claim every other: i128 {
    ends.members().has(other) == ((old ends).members().has(other) != (other == at))
  }

  if not ends.remove(at) { _ = ends.add(at) }
}
