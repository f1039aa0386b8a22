// A sparse board that indexes its occupied cells by row, column and both diagonals.
//
// Any pair of Ints is a cell. On a board with n occupied cells, each call takes O(log n) time on
// average, however far it has to look. A turn takes about that for each step, and is in turns.stet.
//
// The writes and `preview_place` are `inline`, which saves a small board about 8% of its time.

pub module

part turns, drafts, definitions, turn_definitions
part proofs/indexing, proofs/runs, proofs/reports, proofs/turns, proofs/turn_runs, proofs/slides

import masks
import ./equality { are_equal, filled, is_equal }
import ./geometry {
  ahead, along, cell_at, cell_on, line_number, numbers_follow_lines, places_follow_steps, distance,
  in_line, is_ahead, moved, moved_up_to, shared_axis, steps_between, steps_to,
}
import ./index { Index, Reaches, is_place_of }
import ./lanes { Lanes }
import ./palette { Palette, continues_run, starts_run, tags_follow_values }
import ./stops { Stops, is_before, sort_along }
import ./tags { Reach, Tag, count_in, empty, is_reach, lone }

pub type Point = geometry.Point
pub type Axis = geometry.Axis
pub type Direction = geometry.Direction

pub type Board<T: Equal + Copy + Owned> {
  pub readonly cells: Map<Point, T>,  // The occupied cells, in no particular order.
  palette: Palette<T>,
  index: Index,
}
  claim indexes(@index, @cells, none, @palette)
  claim are_settled(@cells, @palette)

// A stretch of equal values along a line, with no gap. It includes both ends, which are the same
// for a lone cell. `first` is the left end, or in a column, the top one.
pub data Run { axis: Axis, first: Point, last: Point }

// Returns the number of cells in the run.
pub inline fn Run.length(self) -> Int {
  claim result == steps_to(@first, @last, @axis) + 1

  along(@last, @axis).checked_sub(along(@first, @axis))?.checked_add(1)
    else panic("no run is that long")
}

// What a write did. Each list has at most one entry for each axis, and they're all empty if the
// cell's value stayed the same.
pub data Report<T> {
  previous: T?,              // What the cell held before.
  created: List<Run> = [],   // The new value's runs that are only this cell.
  joined: List<Split> = [],  // The new value's longer runs, and the ones that they replace.
  broken: List<Split> = [],  // The previous value's runs, and what's left of them.
}

// A run, and its parts on each side of the cell that was written. A part is none if the run ends at
// that cell. `leading` is the part that has the run's first cell.
pub data Split { whole: Run, leading: Run?, trailing: Run? }

// Two cells don't share a row, a column or a diagonal.
pub data NotInLine { a: Point, b: Point }

NotInLine is Shown {
  fn text(self) -> Text { "{@a} and {@b} aren't on the same row, column or diagonal" }
}

pub fn Board.new() -> Board<T> {
  claim result.cells.is_empty()

  Board { cells: Map(), palette: Palette.new(), index: Index.new() }
}

// Returns a cell's value, or none if it's empty.
pub fn Board.get(self, point: Point) -> read T? {
  claim identical(result, @cells.get(point))

  @cells.get(point)
}

// Returns the first occupied cell in a direction. The start is skipped, and needn't be occupied.
pub fn Board.first_from(self, start: Point, direction: Direction) -> Point? {
  spec axis = direction.axis
  spec sign = direction.sign
  claim if result is some(found) { @cells.has(found) and is_ahead(start, found, axis, sign) }
  claim every other: Point {
    if @cells.has(other) and is_ahead(start, other, axis, sign) {
      result is some(found) and distance(found, other, axis, sign) >= 0
    }
  }

  proof cells_are_indexed(self)
  proof line_is_indexed(self, start, axis)

  // A caller that looks one way from a cell usually looks other ways too.
  @prefetch(start)
  @index.first_from(start, direction)
}

// Counts the occupied cells between two others, in either order. Those two aren't counted.
pub fn Board.count_between(self, a: Point, b: Point) -> Int fails NotInLine {
  claim succeeds == any axis: Axis { in_line(a, b, axis) }
  claim if fails NotInLine(cells) { cells == NotInLine { a, b } }
  claim every axis: Axis {
    if succeeds and in_line(a, b, axis) {
      result == steps_between(a, b, axis)
        .count(steps => cell_at(a, axis, steps) is some(point) and @cells.has(point))
    }
  }

  axis = shared_axis(a, b) else fail NotInLine { a, b }
  proof counts_by_steps(
    self,
    a,
    axis,
    min(steps_to(a, b, axis), 0) + 1,
    max(steps_to(a, b, axis), 0),
  )
  @index.count_between(a, b, axis)
}

// Returns the whole run that a cell is in, or none if the cell is empty.
pub fn Board.run_through(self, point: Point, axis: Axis) -> Run? {
  claim (result is none) == (@cells.get(point) is none)
  claim if result is some(run) {
    run.axis == axis and covers(run, point) and is_run(@cells, run)
  }

  proof cells_are_indexed(self)
  reach = try @index.reach_of_cell(point, axis, @cells)
  proof own_reach_is_walked(@index, @cells, @palette, point, axis, reach)
  proof walked_whole_is_a_run(@cells, @cells, point, axis, @cells[point])
  split_at(point, axis, reach).whole
}

// Puts a value in a cell, in place of any that's there.
pub inline fn Board.place(edit self, point: Point, take value: T) -> ignorable Report<T> {
  claim is_write(old @cells, @cells, point, some(old value))
  claim is_forecast(old @cells, point, some(old value), result)
  claim is_report(old @cells, @cells, point, result)
  claim names_every_change(old @cells, @cells, result)
  claim is_in_order(result)
  claim if (old self).preview_place(point, old value) returns preview { identical(result, preview) }

  report = @store(point, value)
  proof forecast_comes_true(old @cells, @cells, point, some(old value), report)
  proof report_is_complete(old @cells, @cells, point, some(old value), report)
  proof forecast_is_in_order(old @cells, point, some(old value), report)
  report
}

inline fn Board.store(edit self, point: Point, take value: T) -> Report<T> {
  claim is_write(old @cells, @cells, point, some(old value))
  claim is_forecast(old @cells, point, some(old value), result)

  @prefetch(point)
  tag = @palette.admit(value)
  previous = @cells.put(point, value)
  keep_sparse(edit @cells)
  proof admission_keeps_tags(@index, old @cells, @cells, old @palette, @palette, point)
  var broken = List<Split>()
  if previous is some(replaced) {
    if are_equal(replaced, @cells[point]) {
      proof equal_value_keeps_tags(@index, old @cells, @cells, @palette, point)
      return Report { previous }
    }

    proof own_tags(@index, old @cells, @palette, point)
    lost = @index.remove(point, @palette.tag_of(replaced))
    proof own_reaches_are_walked(old @index, old @cells, @palette, point, lost)
    broken = all_splits(point, lost)
    proof removal_leaves_a_hole(old @index, @index, old @cells, @palette, point)
  }

  spec emptied = @index
  proof hole_hides_a_write(@index, old @cells, @cells, @palette, point)
  proof tags_by_a_hole(@index, @cells, @palette, point)
  reaches = if tag is some(listed) {
    @index.add(point, listed)
  } else {
    @index.add_unlisted(point, @cells)
  }

  proof addition_fills_the_hole(emptied, @index, @cells, @palette, point, reaches)
  proof added_reaches_are_walked(emptied, old @cells, @cells, @palette, point, reaches)

  // These are the parts of `is_forecast`, which is slow to prove all at once.
  prove not is_equal((old @cells).get(point), old value)
  prove splits_of(point, reaches) == walked_splits(old @cells, point, old value)
  prove if (old @cells).get(point) is some(held) {
    broken == walked_splits(old @cells, point, held)
  } else {
    broken.is_empty()
  }

  Report {
    previous,
    created: lone_runs(point, reaches),
    joined: long_splits(point, reaches),
    broken,
  }
}

// Empties a cell.
pub inline fn Board.remove(edit self, point: Point) -> ignorable Report<T> {
  claim is_write(old @cells, @cells, point, none)
  claim is_forecast(old @cells, point, none, result)
  claim is_report(old @cells, @cells, point, result)
  claim names_every_change(old @cells, @cells, result)
  claim is_in_order(result)
  claim if (old self).preview_remove(point) returns preview { identical(result, preview) }

  report = @clear(point)
  proof forecast_comes_true(old @cells, @cells, point, none, report)
  proof report_is_complete(old @cells, @cells, point, none, report)
  proof forecast_is_in_order(old @cells, point, none, report)
  report
}

inline fn Board.clear(edit self, point: Point) -> Report<T> {
  claim is_write(old @cells, @cells, point, none)
  claim is_forecast(old @cells, point, none, result)

  previous = @cells.swap_remove(point) else return Report { previous: none }
  proof removal_keeps_values_settled(old @cells, @cells, @palette, point)
  proof own_tags(@index, old @cells, @palette, point)
  lost = @index.remove(point, @palette.tag_of(previous))
  proof own_reaches_are_walked(old @index, old @cells, @palette, point, lost)
  broken = all_splits(point, lost)
  proof removal_leaves_a_hole(old @index, @index, old @cells, @palette, point)
  proof hole_hides_a_write(@index, old @cells, @cells, @palette, point)
  Report { previous, broken }
}

// Returns the report that `place` would.
pub inline fn Board.preview_place(self, point: Point, value: T) -> Report<T> {
  claim is_forecast(@cells, point, some(value), result)
  claim foretells(@cells, point, some(value), result) by {
    forecast_foretells(@cells, point, some(value), result)
  }

  claim is_in_order(result) by { forecast_is_in_order(@cells, point, some(value), result) }

  proof cells_are_indexed(self)
  @prefetch(point)
  previous = @cells.get(point)
  if are_equal(previous, value) { return Report { previous } }
  broken = if previous is none { List<Split>() } else { @splits_of_cell(point) }
  reaches = if @palette.tag_of(value) is some(listed) {
    @index.reaches(point, listed, @cells)
  } else {
    @index.reaches_of_unlisted(point, value, @cells)
  }

  proof new_reaches_are_walked(@index, @cells, none, @palette, point, value, reaches)
  Report {
    previous,
    created: lone_runs(point, reaches),
    joined: long_splits(point, reaches),
    broken,
  }
}

// Returns the report that `remove` would.
pub fn Board.preview_remove(self, point: Point) -> Report<T> {
  claim is_forecast(@cells, point, none, result)
  claim foretells(@cells, point, none, result) by {
    forecast_foretells(@cells, point, none, result)
  }

  claim is_in_order(result) by { forecast_is_in_order(@cells, point, none, result) }

  previous = @cells.get(point) else return Report { previous: none }
  Report { previous, broken: @splits_of_cell(point) }
}

// Returns the runs that an occupied cell is in.
inline fn Board.splits_of_cell(self, point: Point) -> List<Split> {
  proved require @cells.has(point)
  claim result == walked_splits(@cells, point, @cells[point])

  proof cells_are_indexed(self)
  reaches = @index.reaches_of_cell(point, @cells)
  proof own_reaches_are_walked(@index, @cells, @palette, point, reaches)
  all_splits(point, reaches)
}

const max_cached_cells = 20_000  // A smaller board's index is likely to be in the cache already.

inline fn Board.prefetch(self, point: Point) {
  if @cells.size > max_cached_cells { @index.prefetch(point) }
}

// In a large Map, each key that's in another's way costs a cache miss. This keeps its table half as
// full as it would be.
inline fn keep_sparse<T>(edit cells: Map<Point, T>) {
  claim every point: Point { identical(cells.get(point), (old cells).get(point)) }

  if cells.size > max_cached_cells and cells.size.is_power_of_two() {
    cells.reserve(3 * cells.size - 1)
  }
}

// The rest of this file writes a report's lists. Each is allocated once, and there's no branch for
// each axis, since the processor couldn't predict which ones have longer runs.

inline fn is_lone(reach: Reach) -> Bool {
  claim result == (reach == lone)

  reach.before | reach.after == 0
}

// Returns a bit for each axis on which the run is longer than one cell.
inline fn long_axes(reaches: Reaches) -> u64 {
  claim every i in 0..64 { has_bit(result, i) == (i < 4 and reaches[i] != lone) }
  claim result < 16

  var axes: u64 = 0
  for i in 0..4 { axes |= u64(Int(not is_lone(reaches[i]))) << i }
  axes
}

// Returns the position of a mask's first set bit, or its second, third or fourth.
inline fn nth_set_bit(mask: u64, n: Int) -> Int {
  second = masks.clear_first_set_bit(mask)
  third = masks.clear_first_set_bit(second)
  masks.first_set_bit([mask, second, third, masks.clear_first_set_bit(third)][n])
}

// Returns the runs that are only this cell.
inline fn lone_runs(point: Point, reaches: Reaches) -> List<Run> {
  claim result
    == splits_of(point, reaches).filter(split => not has_parts(split)).map(split => split.whole)

  run = Run { axis: :row, first: point, last: point }
  var runs: List<Run> = [run, run, run, run], count = 0
  for i in 0..4 {
    runs[count].axis = Axis.all[i]
    count += Int(is_lone(reaches[i]))
  }

  runs.truncate(count)
  runs
}

// Returns a split for each run that's longer than this cell.
inline fn long_splits(point: Point, reaches: Reaches) -> List<Split> {
  proved require every axis: Axis { is_on_board(point, axis, reaches[Int(axis)]) }
  claim result == splits_of(point, reaches).filter(split => has_parts(split))

  axes = long_axes(reaches)
  proof set_bits_filter(splits_of(point, reaches), axes)
  List.filled_by(axes.count_ones(), n => {
    i = nth_set_bit(axes, n)
    split_at(point, Axis.all[i], reaches[i])
  })
}

// Returns a split for each axis.
inline fn all_splits(point: Point, reaches: Reaches) -> List<Split> {
  proved require every axis: Axis { is_on_board(point, axis, reaches[Int(axis)]) }
  claim result == splits_of(point, reaches)

  var axes = long_axes(reaches)
  var splits: List<Split> = [
    split_at(point, :row, lone),
    split_at(point, :column, lone),
    split_at(point, :diagonal, lone),
    split_at(point, :anti_diagonal, lone),
  ]

  while axes != 0 {
    invariant every i in 0..4 {
      has_bit(axes, i) or splits[i] == split_of(point, Axis.all[i], reaches[i])
    }

    i = masks.first_set_bit(axes)
    axes = masks.clear_first_set_bit(axes)
    splits[i] = split_at(point, Axis.all[i], reaches[i])
  }

  splits
}

inline fn split_at(point: Point, axis: Axis, reach: Reach) -> Split {
  proved require is_on_board(point, axis, reach)
  claim result == split_of(point, axis, reach)

  (first, last) = (ahead(point, axis, -reach.before), ahead(point, axis, reach.after))
  Split {
    whole: Run { axis, first, last },
    leading: if reach.before > 0 {
      Run { axis, first, last: ahead(point, axis, -1) }
    } else {
      none
    },
    trailing: if reach.after > 0 { Run { axis, first: ahead(point, axis, 1), last } } else { none },
  }
}
