// One straight line of cells, which are numbered by any Int. Each occupied cell has a small number
// for its tag, and a line knows nothing else about the board's values.

import ./counted_set { CountedSet }

pub const tag_count = 8
pub type Tag = Int where 0 <= it < tag_count
pub const empty: Tag = 0  // The tag of a cell that isn't occupied.

// How many cells in a row have some tag, just before a cell and just after it.
pub data Reach { before: Size, after: Size }

// Every call takes O(log n) time.
pub type Line {
  cells: CountedSet = CountedSet.new(),  // The key of each occupied cell.

  // The cells that have the same tag as just one of their neighbors. Those are the two ends of each
  // stretch of one tag that's longer than a cell.
  ends: CountedSet = CountedSet.new(),
}

pub fn Line.new() -> Line { Line {} }

// Keys are in the order of their cells.
fn key(at: i128, tag: Tag) -> i128 { at * tag_count + tag }

fn cell_of(key: i128) -> Int { Int(key >> 3) }

pub fn Line.size(self) -> Size { @cells.size() }

fn Line.has(self, at: i128, tag: Tag) -> Bool { @cells.after(key(at, tag) - 1) == key(at, tag) }

pub fn Line.tag_at(self, at: Int) -> Tag {
  found = @cells.after(key(at, empty)) else return empty
  if cell_of(found) == at { Int(found & 7) } else { empty }
}

// Returns the nearest occupied cell after this one, or before it if the sign is negative.
pub fn Line.nearest(self, at: Int, sign: Int) -> Int? {
  cell_of(try if sign > 0 { @cells.after(key(at, 7)) } else { @cells.before(key(at, empty)) })
}

// Counts the occupied cells strictly between two others.
pub fn Line.count_between(self, low: Int, high: Int) -> Int {
  require low < high

  @cells.count_below(key(high, empty)) - @cells.count_below(key(low + 1, empty))
}

// The cell's own tag makes no difference to the answer.
pub fn Line.reach(self, at: Int, tag: Tag) -> Reach {
  Reach { before: @reach_toward(at, tag, -1), after: @reach_toward(at, tag, 1) }
}

fn Line.reach_toward(self, at: i128, tag: Tag, sign: Int) -> Size {
  next = at + sign
  if not @has(next, tag) { return 0 }
  if not @has(next + sign, tag) { return 1 }
  end = if sign > 0 { @ends.after(next) } else { @ends.before(next) }
  Int(((end else panic("every stretch has two ends")) - at) * sign)
}

// Gives an empty cell a tag, and returns that tag's reach.
pub fn Line.add(edit self, at: Int, tag: Tag) -> Reach {
  reach = @reach(at, tag)
  _ = @cells.add(key(at, tag))
  @relink(at, reach)
  reach
}

// Empties a cell that has the tag, and returns that tag's reach.
pub fn Line.remove(edit self, at: Int, tag: Tag) -> Reach {
  reach = @reach(at, tag)
  _ = @cells.remove(key(at, tag))
  @relink(at, reach)
  reach
}

// Updates the ends, for a cell that has been added or removed.
fn Line.relink(edit self, at: Int, reach: Reach) {
  if reach.before > 0 { @toggle_end(at - 1) }
  if reach.after > 0 { @toggle_end(at + 1) }
  if (reach.before > 0) != (reach.after > 0) { @toggle_end(at) }
}

fn Line.toggle_end(edit self, at: Int) {
  if not @ends.remove(at) { _ = @ends.add(at) }
}
