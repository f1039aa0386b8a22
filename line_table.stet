// The lines of one axis, by their numbers.

import ./line { Line }
import ./tags { Reach, Tag }

pub type LineTable { lines: Map<i128, Line> = Map() }  // Only those that have cells.

pub fn LineTable.new() -> LineTable { LineTable {} }

// Returns none only if the line is empty.
pub fn LineTable.get(self, number: i128) -> read Line? { @lines.get(number) }

// Gives an empty cell a tag, and returns that tag's reach.
pub fn LineTable.add(edit self, number: i128, at: Int, tag: Tag) -> Reach {
  @lines.get_or_insert_by(number, () => Line.new()).add(at, tag)
}

// Empties a cell that has the tag, and returns that tag's reach.
pub fn LineTable.remove(edit self, number: i128, at: Int, tag: Tag) -> Reach {
  edit line = @lines[number]
  reach = line.remove(at, tag)
  if line.is_empty() { _ = @lines.swap_remove(number) }
  reach
}

pub spec fn LineTable.cell_count(self) -> Int { @lines.values().sum(line => line.cells().size) }
