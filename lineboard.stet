// A sparse board that indexes its occupied cells by row, column and both diagonals.
//
// Any pair of Ints is a cell. On a board with n occupied cells, each call takes O(log n) time,
// however far it has to look.

pub module

part definitions

import ./geometry {
  ahead, cell_at, distance, in_line, is_ahead, shared_axis, steps_between, steps_to,
}
import ./index { Index }
import ./palette { Palette, continues_run, starts_run }
import ./tags { Reach, Tag }

pub type Point = geometry.Point
pub type Axis = geometry.Axis
pub type Direction = geometry.Direction

pub type Board<T: Equal + Copy + Owned> {
  pub readonly cells: Map<Point, T>,  // The occupied cells, in no particular order.
  palette: Palette<T>,
  index: Index,
}
  tested claim every axis: Axis { indexes_cells(@index, axis, @cells, @palette) }

// A stretch of equal values along a line, with no gap. It includes both ends, which are the same
// for a lone cell. `first` is the left end, or in a column, the top one.
pub data Run { axis: Axis, first: Point, last: Point }

// Returns the number of cells in the run.
pub fn Run.length(self) -> Int {
  if @axis == :column { @last.y - @first.y + 1 } else { @last.x - @first.x + 1 }
}

// What a write did. Each list has at most one entry for each axis, and they're all empty if the
// cell's value stayed the same.
pub data Report<T> {
  previous: T?,              // What the cell held before.
  created: List<Run> = [],   // The new value's runs that are only this cell.
  joined: List<Split> = [],  // The new value's longer runs, and the ones that they replace.
  broken: List<Split> = [],  // The previous value's runs, and what's left of them.
}

// A run, and its parts on each side of the cell that was written. A part is none if the run ends at
// that cell. `leading` is the part that has the run's first cell.
pub data Split { whole: Run, leading: Run?, trailing: Run? }

// Two cells don't share a row, a column or a diagonal.
pub data NotInLine { a: Point, b: Point }

NotInLine is Shown {
  fn text(self) -> Text { "{@a} and {@b} aren't on the same row, column or diagonal" }
}

pub fn Board.new() -> Board<T> {
  claim result.cells.is_empty()

  Board { cells: Map(), palette: Palette.new(), index: Index.new() }
}

// Returns a cell's value, or none if it's empty.
pub fn Board.get(self, point: Point) -> read T? { @cells.get(point) }

// Returns the first occupied cell in a direction. The start is skipped, and needn't be occupied.
pub fn Board.first_from(self, start: Point, direction: Direction) -> Point? {
  spec axis = direction.axis
  spec sign = direction.sign
  tested claim if result is some(found) { @cells.has(found) and is_ahead(start, found, axis, sign) }
  tested claim every other: Point {
    if @cells.has(other) and is_ahead(start, other, axis, sign) {
      result is some(found) and distance(found, other, axis, sign) >= 0
    }
  }

  @index.first_from(start, direction)
}

// Counts the occupied cells between two others, in either order. Those two aren't counted.
pub fn Board.count_between(self, a: Point, b: Point) -> Int fails NotInLine {
  tested claim succeeds == any axis: Axis { in_line(a, b, axis) }
  tested claim every axis: Axis {
    if succeeds and in_line(a, b, axis) {
      result == steps_between(a, b, axis)
        .count(steps => cell_at(a, axis, steps) is some(point) and @cells.has(point))
    }
  }

  @index.count_between(a, b, shared_axis(a, b) else fail NotInLine { a, b })
}

// Returns the whole run that a cell is in, or none if the cell is empty.
pub fn Board.run_through(self, point: Point, axis: Axis) -> Run? {
  tested claim (result is none) == (@cells.get(point) is none)
  tested claim if result is some(run) {
    run.axis == axis and covers(run, point) and is_run(@cells, run)
  }

  split_at(point, axis, try @index.reach_of_cell(point, axis)).whole
}

// Puts a value in a cell, in place of any that's there.
pub fn Board.place(edit self, point: Point, take value: T) -> ignorable Report<T> {
  tested claim is_write(old @cells, @cells, point, some(old value))
  tested claim is_report(old @cells, @cells, point, result)
  tested claim names_every_change(old @cells, @cells, result)
  tested claim identical(result, (old self).preview_place(point, old value))

  tag = @palette.admit(value)
  var report = Report { previous: @cells.put(point, value) }
  if report.previous is some(previous) {
    if previous == @cells[point] { return report }
    report.broken = unindex(edit @index, point, @palette.tag_of(previous))
  }

  for axis in Axis.all {
    report.add_gain(
      point,
      axis,
      if tag is some(listed) {
        @index.add(point, axis, listed)
      } else {
        @index.add_unlisted(point, axis, @cells)
      },
    )
  }

  report
}

// Empties a cell.
pub fn Board.remove(edit self, point: Point) -> ignorable Report<T> {
  tested claim is_write(old @cells, @cells, point, none)
  tested claim is_report(old @cells, @cells, point, result)
  tested claim names_every_change(old @cells, @cells, result)
  tested claim identical(result, (old self).preview_remove(point))

  previous = @cells.swap_remove(point) else return Report { previous: none }
  broken = unindex(edit @index, point, @palette.tag_of(previous))
  Report { previous, broken }
}

// Returns the report that `place` would.
pub fn Board.preview_place(self, point: Point, value: T) -> Report<T> {
  if @cells.get(point) is some(previous) and previous == value { return Report { previous } }
  var report = @preview_remove(point)
  tag = @palette.tag_of(value)
  for axis in Axis.all {
    report.add_gain(
      point,
      axis,
      if tag is some(listed) {
        @index.reach(point, axis, listed)
      } else {
        @index.reach_of_unlisted(point, axis, value, @cells)
      },
    )
  }

  report
}

// Returns the report that `remove` would.
pub fn Board.preview_remove(self, point: Point) -> Report<T> {
  previous = @cells.get(point) else return Report { previous: none }
  Report {
    previous,
    broken: Axis.all.map(
      axis => split_at(
        point,
        axis,
        @index.reach_of_cell(point, axis) else panic("every cell is indexed"),
      )
    ),
  }
}

// Records the run that a new value is in.
fn Report.add_gain(edit self, point: Point, axis: Axis, reach: Reach) {
  if reach.before == 0 and reach.after == 0 {
    @created.push(Run { axis, first: point, last: point })
  } else {
    @joined.push(split_at(point, axis, reach))
  }
}

fn split_at(point: Point, axis: Axis, reach: Reach) -> Split {
  (first, last) = (ahead(point, axis, -reach.before), ahead(point, axis, reach.after))
  Split {
    whole: Run { axis, first, last },
    leading: if reach.before > 0 {
      Run { axis, first, last: ahead(point, axis, -1) }
    } else {
      none
    },
    trailing: if reach.after > 0 { Run { axis, first: ahead(point, axis, 1), last } } else { none },
  }
}

// Takes a cell out of the index, and returns the runs that this breaks.
fn unindex(edit index: Index, point: Point, tag: Tag?) -> List<Split> {
  Axis.all.map(axis => {
    reach = if tag is some(listed) {
      index.remove(point, axis, listed)
    } else {
      index.remove_unlisted(point, axis)
    }

    split_at(point, axis, reach)
  })
}
