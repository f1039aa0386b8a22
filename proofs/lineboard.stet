// The definitions and lemmas that the board's proofs use.

part of lineboard

spec fn indexes_cells<T: Equal + Copy>(sets: [LineSet; 4], cells: Map<Point, T>) -> Bool {
  (every axis: Axis { sets[Int(axis)].axis == axis })
    and every axis: Axis, point: Point { sets[Int(axis)].has(point) == cells.has(point) }
}

spec fn indexes_run_ends<T: Equal + Copy>(sets: [LineSet; 4], cells: Map<Point, T>) -> Bool {
  (every axis: Axis { sets[Int(axis)].axis == axis }) and every axis: Axis, point: Point {
    sets[Int(axis)].has(point) == is_run_end(cells, point, axis)
  }
}

spec fn is_run_end<T: Equal + Copy>(cells: Map<Point, T>, point: Point, axis: Axis) -> Bool {
  is_linked(cells, point, axis, -1) != is_linked(cells, point, axis, 1)
}

// Steps from cell to cell for as long as the values are equal.
spec fn walk_to_end<T: Equal + Copy>(
  cells: Map<Point, T>,
  start: Point,
  axis: Axis,
  sign: Int,
) -> Point {
  require sign == 1 or sign == -1
  decreases (1 << 63) - sign * if axis == :column { start.y } else { start.x }
  claim in_line(start, result, axis) and distance(start, result, axis, sign) >= 0
  claim not is_linked(cells, result, axis, sign)
  claim every point: Point {
    if is_ahead(start, point, axis, sign) and distance(point, result, axis, sign) >= 0 {
      cells.has(point) and cells.get(point) == cells.get(start)
    }
  }

  next = cell_at(start, axis, sign) else return start
  if is_linked(cells, start, axis, sign) { walk_to_end(cells, next, axis, sign) } else { start }
}

// A walk that takes any steps stops at the first cell that's linked on just one side.
proof fn walk_ends_at_a_run_end<T: Equal + Copy>(
  cells: Map<Point, T>,
  start: Point,
  axis: Axis,
  sign: Int,
) {
  require sign == 1 or sign == -1, is_linked(cells, start, axis, sign)

  spec end = walk_to_end(cells, start, axis, sign)
  claim is_ahead(start, end, axis, sign) and is_run_end(cells, end, axis)
  claim every point: Point {
    if is_ahead(start, point, axis, sign) and is_ahead(point, end, axis, sign) {
      not is_run_end(cells, point, axis)
    }
  }
}

// Whether a write makes or cuts the link on one side of its cell, and `other` is in that link.
spec fn is_relinked<T: Equal + Copy>(
  cells: Map<Point, T>,
  point: Point,
  value: T?,
  axis: Axis,
  sign: Int,
  other: Point,
) -> Bool {
  cell_at(point, axis, sign) is some(next)
    and cells.has(next)
    and (other == point or other == next)
    and (cells.get(next) == cells.get(point)) != (cells.get(next) == value)
}

// Whether `other` will be the end of a run after a write.
spec fn is_end_after<T: Equal + Copy>(
  cells: Map<Point, T>,
  point: Point,
  value: T?,
  axis: Axis,
  other: Point,
) -> Bool {
  is_run_end(cells, other, axis)
    != (is_relinked(cells, point, value, axis, -1, other)
      != is_relinked(cells, point, value, axis, 1, other))
}

proof fn ends_after_a_write<T: Equal + Copy>(
  before: Map<Point, T>,
  after: Map<Point, T>,
  point: Point,
  value: T?,
  axis: Axis,
  other: Point,
) {
  require is_write(before, after, point, value)
  claim is_run_end(after, other, axis) == is_end_after(before, point, value, axis, other)
}

spec fn indexes_ends_after<T: Equal + Copy>(
  sets: [LineSet; 4],
  cells: Map<Point, T>,
  point: Point,
  value: T?,
) -> Bool {
  (every axis: Axis { sets[Int(axis)].axis == axis }) and every axis: Axis, other: Point {
    sets[Int(axis)].has(other) == is_end_after(cells, point, value, axis, other)
  }
}

proof fn ends_follow_a_write<T: Equal + Copy>(
  sets: [LineSet; 4],
  before: Map<Point, T>,
  after: Map<Point, T>,
  point: Point,
  value: T?,
) {
  require is_write(before, after, point, value), indexes_ends_after(sets, before, point, value)
  claim indexes_run_ends(sets, after)

  prove every axis: Axis, other: Point {
    is_run_end(after, other, axis) == is_end_after(before, point, value, axis, other)
  } by {
    ends_after_a_write(before, after, point, value, axis, other)
  }
}

// The run that a cell would be in if it held the value, as found by walking.
spec fn walked_split<T: Equal + Copy>(
  cells: Map<Point, T>,
  point: Point,
  axis: Axis,
  value: T,
) -> Split {
  leading: Run? = if cell_at(point, axis, -1) is some(last) and cells.get(last) == value {
    Run { axis, first: walk_to_end(cells, last, axis, -1), last }
  } else {
    none
  }

  trailing: Run? = if cell_at(point, axis, 1) is some(first) and cells.get(first) == value {
    Run { axis, first, last: walk_to_end(cells, first, axis, 1) }
  } else {
    none
  }

  whole = Run { axis, first: leading?.first else point, last: trailing?.last else point }
  Split { whole, leading, trailing }
}

// Whether these are the splits of the cell's present value.
spec fn are_breaks<T: Equal + Copy>(cells: Map<Point, T>, point: Point, broken: [Split]) -> Bool {
  previous = cells.get(point) else return broken.is_empty()
  (every split in broken {
    split == walked_split(cells, point, split.whole.axis, previous)
  }) and every axis: Axis { broken.count(split => split.whole.axis == axis) == 1 }
}

// Whether these are the runs of a new value, on the first few axes.
spec fn are_gains<T: Equal + Copy>(
  cells: Map<Point, T>,
  point: Point,
  value: T,
  axes: Int,
  created: [Run],
  joined: [Split],
) -> Bool {
  (every run in created {
    walked_split(cells, point, run.axis, value)
      == Split { whole: run, leading: none, trailing: none }
  })
    and (every split in joined {
      split == walked_split(cells, point, split.whole.axis, value)
        and (split.leading is not none or split.trailing is not none)
    })
    and every axis: Axis {
      created.count(run => run.axis == axis) + joined.count(split => split.whole.axis == axis)
        == Int(Int(axis) < axes)
    }
}

// What a preview can say, with only the board as it is before the write.
spec fn is_forecast<T: Equal + Copy>(
  cells: Map<Point, T>,
  point: Point,
  value: T?,
  report: Report<T>,
) -> Bool {
  changes = cells.get(point) != value
  identical(report.previous, cells.get(point))
    and (if changes { are_breaks(cells, point, report.broken) } else { report.broken.is_empty() })
    and if changes and value is some(placed) {
      are_gains(cells, point, placed, 4, report.created, report.joined)
    } else {
      report.created.is_empty() and report.joined.is_empty()
    }
}

spec fn agree_elsewhere<T: Equal + Copy>(a: Map<Point, T>, b: Map<Point, T>, point: Point) -> Bool {
  every other: Point { other == point or identical(a.get(other), b.get(other)) }
}

// A split that's found by walking is right, on either side of the write.
proof fn walked_split_is_right<T: Equal + Copy>(
  cells: Map<Point, T>,
  joined: Map<Point, T>,
  parted: Map<Point, T>,
  point: Point,
  axis: Axis,
  value: T,
) {
  require agree_elsewhere(joined, cells, point), agree_elsewhere(parted, cells, point)
  require joined.get(point) == value, parted.get(point) != value
  claim is_split(joined, parted, point, walked_split(cells, point, axis, value))
}

proof fn forecast_comes_true<T: Equal + Copy>(
  before: Map<Point, T>,
  after: Map<Point, T>,
  point: Point,
  value: T?,
  report: Report<T>,
) {
  require is_write(before, after, point, value), is_forecast(before, point, value, report)
  claim is_report(before, after, point, report)

  if before.get(point) != value {
    if before.get(point) is some(previous) {
      prove every split in report.broken { is_split(before, after, point, split) } by {
        walked_split_is_right(before, before, after, point, split.whole.axis, previous)
      }
    }

    if value is some(placed) {
      prove every split in report.joined {
        is_split(after, before, point, split) and split.whole.first != split.whole.last
      } by {
        walked_split_is_right(before, after, before, point, split.whole.axis, placed)
      }
    }
  }
}

// Two runs on one axis that share a cell are the same run.
proof fn runs_never_overlap<T: Equal + Copy>(cells: Map<Point, T>, a: Run, b: Run, point: Point) {
  require is_run(cells, a), is_run(cells, b), a.axis == b.axis, covers(a, point), covers(b, point)
  claim a == b
}

spec fn is_extended<T: Equal + Copy>(cells: Map<Point, T>, run: Run, point: Point) -> Bool {
  (cell_at(run.first, run.axis, -1) == point and is_linked(cells, run.first, run.axis, -1))
    or (cell_at(run.last, run.axis, 1) == point and is_linked(cells, run.last, run.axis, 1))
}

proof fn extended_run_is_a_part<T: Equal + Copy>(
  joined: Map<Point, T>,
  parted: Map<Point, T>,
  point: Point,
  split: Split,
  run: Run,
) {
  require is_split(joined, parted, point, split), split.whole.axis == run.axis
  require is_run(parted, run), is_extended(joined, run, point)
  claim split.leading == run or split.trailing == run

  if cell_at(run.last, run.axis, 1) == point and is_linked(joined, run.last, run.axis, 1) {
    if split.leading is some(part) { runs_never_overlap(parted, part, run, run.last) }
  } else {
    if split.trailing is some(part) { runs_never_overlap(parted, part, run, run.first) }
  }
}

// The split through the written cell names each run on its axis that holds that cell, or that the
// cell extends.
proof fn split_names_its_runs<T: Equal + Copy>(
  joined: Map<Point, T>,
  parted: Map<Point, T>,
  point: Point,
  split: Split,
  run: Run,
) {
  require is_split(joined, parted, point, split), split.whole.axis == run.axis
  require is_affected(joined, parted, point, run)
  claim split_names(split, run)

  if is_run(joined, run) and covers(run, point) {
    runs_never_overlap(joined, split.whole, run, point)
  } else {
    extended_run_is_a_part(joined, parted, point, split, run)
  }
}

spec fn is_affected<T: Equal + Copy>(
  joined: Map<Point, T>,
  parted: Map<Point, T>,
  point: Point,
  run: Run,
) -> Bool {
  joined.has(point)
    and ((is_run(joined, run) and covers(run, point))
      or (is_run(parted, run) and is_extended(joined, run, point)))
}

proof fn change_is_named<T: Equal + Copy>(
  before: Map<Point, T>,
  after: Map<Point, T>,
  point: Point,
  report: Report<T>,
  run: Run,
) {
  require agree_elsewhere(before, after, point), is_report(before, after, point, report)
  claim is_run(before, run) == is_run(after, run) or names(report, run)

  if is_run(before, run) != is_run(after, run) {
    // Either the old value or the new one touches the run, and the report has an entry for that
    // value on the run's axis.
    prove is_affected(before, after, point, run) or is_affected(after, before, point, run)

    // A created run acts as a split with no parts.
    if is_affected(after, before, point, run)
        and report.created.first_where(lone => lone.axis == run.axis) is some(whole) {
      split_names_its_runs(
        after,
        before,
        point,
        Split { whole, leading: none, trailing: none },
        run,
      )
    }
  }
}

proof fn report_is_complete<T: Equal + Copy>(
  before: Map<Point, T>,
  after: Map<Point, T>,
  point: Point,
  value: T?,
  report: Report<T>,
) {
  require is_write(before, after, point, value), is_report(before, after, point, report)
  claim names_every_change(before, after, report)

  prove every run: Run {
    is_run(before, run) == is_run(after, run) or names(report, run)
  } by {
    change_is_named(before, after, point, report, run)
  }
}
