// A line with any number of cells, any distance apart. Every call takes O(log n) time. line.stet
// says what the calls do.

import ./counted_set { CountedSet }
import ./tags { Reach, Tag, TaggedCell, empty, max_tag, tag_bits }

pub type TreeLine {
  keys: CountedSet = CountedSet.new(),  // The key of each occupied cell.

  // The cells that have the same tag as just one of their neighbors. Those are the two ends of each
  // stretch of one tag that's longer than a cell.
  ends: CountedSet = CountedSet.new(),
}

pub fn TreeLine.new() -> TreeLine { TreeLine {} }

// Keys are in the order of their cells.
fn key(at: i128, tag: Tag) -> i128 { (at << tag_bits) + tag }

fn cell_of(key: i128) -> Int { Int(key >> tag_bits) }

fn tag_of(key: i128) -> Tag { Int(key & max_tag) }

pub fn TreeLine.is_empty(self) -> Bool { @keys.size() == 0 }

pub fn TreeLine.cells(self) -> List<TaggedCell> {
  var cells = List<TaggedCell>(), last = i128.min_value()
  while @keys.after(last) is some(next) {
    cells.push(TaggedCell { at: cell_of(next), tag: tag_of(next) })
    last = next
  }

  cells
}

fn TreeLine.has(self, at: i128, tag: Tag) -> Bool { @keys.after(key(at, tag) - 1) == key(at, tag) }

pub fn TreeLine.tag_at(self, at: Int) -> Tag {
  found = @keys.after(key(at, empty)) else return empty
  if cell_of(found) == at { tag_of(found) } else { empty }
}

pub fn TreeLine.nearest(self, at: Int, sign: Int) -> Int? {
  cell_of(try if sign > 0 { @keys.after(key(at, max_tag)) } else { @keys.before(key(at, empty)) })
}

pub fn TreeLine.count_between(self, low: Int, high: Int) -> Int {
  @keys.count_below(key(high, empty)) - @keys.count_below(key(low + 1, empty))
}

pub fn TreeLine.reach(self, at: Int, tag: Tag) -> Reach {
  Reach { before: @reach_toward(at, tag, -1), after: @reach_toward(at, tag, 1) }
}

fn TreeLine.reach_toward(self, at: i128, tag: Tag, sign: Int) -> Size {
  next = at + sign
  if not @has(next, tag) { return 0 }
  if not @has(next + sign, tag) { return 1 }
  end = if sign > 0 { @ends.after(next) } else { @ends.before(next) }
  Int(((end else panic("every stretch has two ends")) - at) * sign)
}

pub fn TreeLine.add(edit self, at: Int, tag: Tag) -> Reach {
  reach = @reach(at, tag)
  _ = @keys.add(key(at, tag))
  @relink(at, reach)
  reach
}

pub fn TreeLine.remove(edit self, at: Int, tag: Tag) -> Reach {
  reach = @reach(at, tag)
  _ = @keys.remove(key(at, tag))
  @relink(at, reach)
  reach
}

// Updates the ends, for a cell that has been added or removed.
fn TreeLine.relink(edit self, at: Int, reach: Reach) {
  if reach.before > 0 { @toggle_end(at - 1) }
  if reach.after > 0 { @toggle_end(at + 1) }
  if (reach.before > 0) != (reach.after > 0) { @toggle_end(at) }
}

fn TreeLine.toggle_end(edit self, at: Int) {
  if not @ends.remove(at) { _ = @ends.add(at) }
}
