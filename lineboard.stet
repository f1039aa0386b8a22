// A sparse board that indexes its occupied cells by row, column and both diagonals.
//
// Any pair of Ints is a cell. On a board with n occupied cells, each call takes O(log n) time,
// however far it has to look.

pub module

import ./geometry { shared_axis }
import ./line_set { LineSet }

pub type Point = geometry.Point
pub type Axis = geometry.Axis
pub type Direction = geometry.Direction

pub type Board<T: Equal + Copy + Owned> {
  pub readonly cells: Map<Point, T>,  // The occupied cells, in no particular order.
  occupied: [LineSet; 4],             // The same cells, for each axis.
}

// Two cells don't share a row, a column or a diagonal.
pub data NotInLine { a: Point, b: Point }

NotInLine is Shown {
  fn text(self) -> Text { "{@a} and {@b} aren't on the same row, column or diagonal" }
}

pub fn Board.new() -> Board<T> { Board { cells: Map(), occupied: empty_sets() } }

fn empty_sets() -> [LineSet; 4] {
  [LineSet(:row), LineSet(:column), LineSet(:diagonal), LineSet(:anti_diagonal)]
}

// Returns a cell's value, or none if it's empty.
pub fn Board.get(self, point: Point) -> read T? { @cells.get(point) }

// Returns the first occupied cell in a direction. The start is skipped, and needn't be occupied.
pub fn Board.first_from(self, start: Point, direction: Direction) -> Point? {
  @occupied[Int(direction.axis)].nearest(start, direction.sign)
}

// Counts the occupied cells between two others, in either order. Those two aren't counted.
pub fn Board.count_between(self, a: Point, b: Point) -> Int fails NotInLine {
  axis = shared_axis(a, b) else fail NotInLine { a, b }
  @occupied[Int(axis)].count_between(a, b)
}

// Puts a value in a cell, in place of any that's there.
pub fn Board.place(edit self, point: Point, take value: T) {
  if @cells.put(point, value) is none {
    for edit set in @occupied { set.add(point) }
  }
}

// Empties a cell.
pub fn Board.remove(edit self, point: Point) {
  if @cells.swap_remove(point) is not none {
    for edit set in @occupied { set.remove(point) }
  }
}
