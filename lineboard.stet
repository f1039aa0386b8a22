// A sparse board that indexes its occupied cells by row, column and both diagonals.
//
// Any pair of Ints is a cell. On a board with n occupied cells, each call takes O(log n) time,
// however far it has to look.

pub module

part definitions, proofs/lineboard

import ./geometry {
  cell_at, distance, in_line, is_ahead, moved, shared_axis, steps_between, steps_to,
}
import ./line_set { LineSet }

pub type Point = geometry.Point
pub type Axis = geometry.Axis
pub type Direction = geometry.Direction

pub type Board<T: Equal + Copy + Owned> {
  pub readonly cells: Map<Point, T>,  // The occupied cells, in no particular order.
  occupied: [LineSet; 4],             // The same cells, for each axis.

  // Two neighbors are "linked" if they hold equal values. For each axis, this has the cells that
  // are linked on just one side, which are the two ends of each run that's longer than one cell.
  run_ends: [LineSet; 4],
}
  claim indexes_cells(@occupied, @cells)
  claim indexes_run_ends(@run_ends, @cells)

// A stretch of equal values along a line, with no gap. It includes both ends, which are the same
// for a lone cell. `first` is the left end, or in a column, the top one.
pub data Run { axis: Axis, first: Point, last: Point }

// Returns the number of cells in the run.
pub fn Run.length(self) -> Int {
  if @axis == :column { @last.y - @first.y + 1 } else { @last.x - @first.x + 1 }
}

// What a write did. Each list has at most one entry for each axis, and they're all empty if the
// cell's value stayed the same.
pub data Report<T> {
  previous: T?,              // What the cell held before.
  created: List<Run> = [],   // The new value's runs that are only this cell.
  joined: List<Split> = [],  // The new value's longer runs, and the ones that they replace.
  broken: List<Split> = [],  // The previous value's runs, and what's left of them.
}

// A run, and its parts on each side of the cell that was written. A part is none if the run ends at
// that cell. `leading` is the part that has the run's first cell.
pub data Split { whole: Run, leading: Run?, trailing: Run? }

// Two cells don't share a row, a column or a diagonal.
pub data NotInLine { a: Point, b: Point }

NotInLine is Shown {
  fn text(self) -> Text { "{@a} and {@b} aren't on the same row, column or diagonal" }
}

pub fn Board.new() -> Board<T> {
  claim result.cells.is_empty()

  Board { cells: Map(), occupied: empty_sets(), run_ends: empty_sets() }
}

fn empty_sets() -> [LineSet; 4] {
  [LineSet(:row), LineSet(:column), LineSet(:diagonal), LineSet(:anti_diagonal)]
}

// Returns a cell's value, or none if it's empty.
pub fn Board.get(self, point: Point) -> read T? { @cells.get(point) }

// Returns the first occupied cell in a direction. The start is skipped, and needn't be occupied.
pub fn Board.first_from(self, start: Point, direction: Direction) -> Point? {
  spec axis = direction.axis
  spec sign = direction.sign
  claim if result is some(found) { @cells.has(found) and is_ahead(start, found, axis, sign) }
  claim every other: Point {
    if @cells.has(other) and is_ahead(start, other, axis, sign) {
      result is some(found) and distance(found, other, axis, sign) >= 0
    }
  }

  @occupied[Int(direction.axis)].nearest(start, direction.sign)
}

// Counts the occupied cells between two others, in either order. Those two aren't counted.
pub fn Board.count_between(self, a: Point, b: Point) -> Int fails NotInLine {
  claim succeeds == any axis: Axis { in_line(a, b, axis) }
  claim every axis: Axis {
    if succeeds and in_line(a, b, axis) {
      result == steps_between(a, b, axis)
        .count(steps => cell_at(a, axis, steps) is some(point) and @cells.has(point))
    }
  }

  axis = shared_axis(a, b) else fail NotInLine { a, b }
  @occupied[Int(axis)].count_between(a, b)
}

// Returns the whole run that a cell is in, or none if the cell is empty.
pub fn Board.run_through(self, point: Point, axis: Axis) -> Run? {
  claim (result is none) == (@cells.get(point) is none)
  claim if result is some(run) {
    run.axis == axis and covers(run, point) and is_run(@cells, run)
  }

  if not @cells.has(point) { return none }
  Run { axis, first: @end_of_run(point, axis, -1), last: @end_of_run(point, axis, 1) }
}

// Puts a value in a cell, in place of any that's there.
pub fn Board.place(edit self, point: Point, take value: T) -> ignorable Report<T> {
  claim is_write(old @cells, @cells, point, some(old value))
  claim is_report(old @cells, @cells, point, result)
  claim names_every_change(old @cells, @cells, result)
  claim identical(result, (old self).preview_place(point, old value))

  report = @preview_place(point, value)
  @write(point, value)
  proof forecast_comes_true(old @cells, @cells, point, some(old value), report)
  proof report_is_complete(old @cells, @cells, point, some(old value), report)
  report
}

// Empties a cell.
pub fn Board.remove(edit self, point: Point) -> ignorable Report<T> {
  claim is_write(old @cells, @cells, point, none)
  claim is_report(old @cells, @cells, point, result)
  claim names_every_change(old @cells, @cells, result)
  claim identical(result, (old self).preview_remove(point))

  report = @preview_remove(point)
  @write(point, none)
  proof forecast_comes_true(old @cells, @cells, point, none, report)
  proof report_is_complete(old @cells, @cells, point, none, report)
  report
}

// Returns the report that `place` would.
pub fn Board.preview_place(self, point: Point, value: T) -> Report<T> {
  claim is_forecast(@cells, point, some(value), result)

  if @cells.get(point) is some(previous) and previous == value { return Report { previous } }
  var report = @preview_remove(point)
  for at, axis in Axis.all {
    invariant are_gains(@cells, point, value, at, report.created, report.joined)

    split = @split_at(point, axis, value)
    if split.leading is none and split.trailing is none {
      report.created.push(split.whole)
    } else {
      report.joined.push(split)
    }
  }

  report
}

// Returns the report that `remove` would.
pub fn Board.preview_remove(self, point: Point) -> Report<T> {
  claim is_forecast(@cells, point, none, result)

  previous = @cells.get(point) else return Report { previous: none }
  Report { previous, broken: Axis.all.map(axis => @split_at(point, axis, previous)) }
}

// Returns the run that a cell would be in if it held the value, whatever it holds now.
fn Board.split_at(self, point: Point, axis: Axis, value: T) -> Split {
  claim result == walked_split(@cells, point, axis, value)

  leading = neighbor_holding(@cells, value, point, axis, -1)
    .map(last => { Run { axis, first: @end_of_run(last, axis, -1), last } })

  trailing = neighbor_holding(@cells, value, point, axis, 1)
    .map(first => { Run { axis, first, last: @end_of_run(first, axis, 1) } })

  whole = Run { axis, first: leading?.first else point, last: trailing?.last else point }
  Split { whole, leading, trailing }
}

// Returns the forward or backward end of an occupied cell's run.
fn Board.end_of_run(self, point: Point, axis: Axis, sign: Int) -> Point {
  proved require sign == 1 or sign == -1
  claim result == walk_to_end(@cells, point, axis, sign)

  if neighbor_holding(@cells, @cells.get(point), point, axis, sign) is none { return point }
  proof walk_ends_at_a_run_end(@cells, point, axis, sign)
  @run_ends[Int(axis)].nearest(point, sign) else panic("every run has two ends")
}

fn Board.write(edit self, point: Point, take value: T?) {
  claim is_write(old @cells, @cells, point, old value)

  update_run_ends(edit @run_ends, @cells, point, value)
  store(edit @cells, edit @occupied, point, value)
  proof ends_follow_a_write(@run_ends, old @cells, @cells, point, old value)
}

fn store<T: Equal + Copy + Owned>(
  edit cells: Map<Point, T>,
  edit occupied: [LineSet; 4],
  point: Point,
  take value: T?,
) {
  proved require indexes_cells(occupied, cells)
  claim indexes_cells(occupied, cells) and is_write(old cells, cells, point, old value)

  if take value is some(placed) {
    if cells.put(point, placed) is none {
      for edit set in occupied { set.add(point) }
    }
  } else if cells.swap_remove(point) is not none {
    for edit set in occupied { set.remove(point) }
  }
}

// This has to come before the value is stored, since it compares the old one with the new.
fn update_run_ends<T: Equal + Copy + Owned>(
  edit run_ends: [LineSet; 4],
  cells: Map<Point, T>,
  point: Point,
  value: read T?,
) {
  proved require indexes_run_ends(run_ends, cells)
  claim indexes_ends_after(run_ends, cells, point, value)

  for at, edit ends in run_ends {
    invariant every axis: Axis { run_ends[Int(axis)].axis == axis }
    invariant every axis: Axis, other: Point {
      run_ends[Int(axis)].has(other)
        == if Int(axis) < at {
          is_end_after(cells, point, value, axis, other)
        } else {
          is_run_end(cells, other, axis)
        }
    }

    relink(edit ends, cells, point, value, -1)
    relink(edit ends, cells, point, value, 1)
  }
}

// Updates the ends of runs on one side of a cell that's about to get a new value.
fn relink<T: Equal + Copy + Owned>(
  edit ends: LineSet,
  cells: Map<Point, T>,
  point: Point,
  value: read T?,
  sign: Int,
) {
  proved require sign == 1 or sign == -1
  claim ends.axis == old ends.axis
  claim every other: Point {
    ends.has(other)
      == ((old ends).has(other) != is_relinked(cells, point, value, ends.axis, sign, other))
  }

  unlinked = neighbor_holding(cells, cells.get(point), point, ends.axis, sign)
  linked = neighbor_holding(cells, value, point, ends.axis, sign)

  // Making or cutting a link changes, for both of its cells, whether they have exactly one.
  if linked != unlinked and (linked else unlinked) is some(neighbor) {
    ends.toggle(point)
    ends.toggle(neighbor)
  }
}

// Returns the next cell forward or backward, if it holds the given value.
fn neighbor_holding<T: Equal + Copy + Owned>(
  cells: Map<Point, T>,
  value: read T?,
  point: Point,
  axis: Axis,
  sign: Int,
) -> Point? {
  wanted = try value
  next = try moved(point, axis, sign)
  if (try cells.get(next)) == wanted { next } else { none }
}
