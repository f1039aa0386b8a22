// The terms that the board's claims are written in. They look only at cells and their values, and
// are never compiled.

part of lineboard

// Whether `after` is `before` with one cell set or emptied.
pub spec fn is_write<T: Copy>(
  before: Map<Point, T>,
  after: Map<Point, T>,
  point: Point,
  value: T?,
) -> Bool {
  identical(after.get(point), value) and every other: Point {
    other == point or identical(after.get(other), before.get(other))
  }
}

pub spec fn covers(run: Run, point: Point) -> Bool {
  in_line(run.first, point, run.axis)
    and 0 <= steps_to(run.first, point, run.axis) <= steps_to(run.first, run.last, run.axis)
}

// Whether a cell is occupied, and the next one forward or backward holds an equal value.
pub spec fn is_linked<T: Equal + Copy>(
  cells: Map<Point, T>,
  point: Point,
  axis: Axis,
  sign: Int,
) -> Bool {
  cells.has(point)
    and cell_at(point, axis, sign) is some(next)
    and is_equal(cells.get(next), cells.get(point))
}

// Whether a stretch holds equal values with no gap, and can't be extended at either end.
pub spec fn is_run<T: Equal + Copy>(cells: Map<Point, T>, run: Run) -> Bool {
  covers(run, run.last)
    and cells.has(run.first)
    and (every point: Point {
      if covers(run, point) and point != run.first {
        is_equal(cells.get(point), cells.get(run.first))
      }
    })
    and not is_linked(cells, run.first, run.axis, -1)
    and not is_linked(cells, run.last, run.axis, 1)
}

// Whether a split's whole is a run through the point on one board, and its parts are runs on the
// other that make up the rest of it.
pub spec fn is_split<T: Equal + Copy>(
  joined: Map<Point, T>,
  parted: Map<Point, T>,
  point: Point,
  split: Split,
) -> Bool {
  whole = split.whole
  leads = match split.leading {
    none => whole.first == point
    some(part) => is_run(parted, part)
      and part == Run { ..whole, last: part.last }
      and cell_at(point, whole.axis, -1) == part.last
  }

  trails = match split.trailing {
    none => whole.last == point
    some(part) => is_run(parted, part)
      and part == Run { ..whole, first: part.first }
      and cell_at(point, whole.axis, 1) == part.first
  }

  is_run(joined, whole) and covers(whole, point) and leads and trails
}

// Whether a report is true of a write. On each axis, a value that leaves the cell breaks one run,
// and a value that arrives creates or joins one.
pub spec fn is_report<T: Equal + Copy>(
  before: Map<Point, T>,
  after: Map<Point, T>,
  point: Point,
  report: Report<T>,
) -> Bool {
  opaque

  changed = not is_equal(before.get(point), after.get(point))
  identical(report.previous, before.get(point))
    and (every split in report.broken { is_split(before, after, point, split) })
    and (every run in report.created {
      is_run(after, run) and run.first == point and run.last == point
    })
    and (every split in report.joined {
      is_split(after, before, point, split) and split.whole.first != split.whole.last
    })
    and every axis: Axis {
      report.broken.count(split => split.whole.axis == axis) == Int(changed and before.has(point))
        and report.created.count(run => run.axis == axis)
            + report.joined.count(split => split.whole.axis == axis)
          == Int(changed and after.has(point))
    }
}

// Whether each of a report's lists is in the order row, column, diagonal, anti-diagonal.
pub spec fn is_in_order<T: Equal + Copy>(report: Report<T>) -> Bool {
  opaque

  are_in_order(report.created.map(run => run.axis))
    and are_in_order(report.joined.map(split => split.whole.axis))
    and are_in_order(report.broken.map(split => split.whole.axis))
}

pub spec fn are_in_order(axes: [Axis]) -> Bool {
  axes == [Axis.row, :column, :diagonal, :anti_diagonal].filter(axis => axes.has(axis))
}

// Whether a report names every run, anywhere on the board, that appeared or disappeared.
pub spec fn names_every_change<T: Equal + Copy>(
  before: Map<Point, T>,
  after: Map<Point, T>,
  report: Report<T>,
) -> Bool {
  opaque

  every run: Run {
    is_run(before, run) == is_run(after, run) or names(report, run)
  }
}

pub spec fn names<T: Equal + Copy>(report: Report<T>, run: Run) -> Bool {
  report.created.has(run)
    or (any split in report.joined { split_names(split, run) })
    or any split in report.broken { split_names(split, run) }
}

pub spec fn split_names(split: Split, run: Run) -> Bool {
  split.whole == run or split.leading == run or split.trailing == run
}

// Steps from cell to cell for as long as the values are equal.
pub spec fn walk_to_end<T: Equal + Copy>(
  cells: Map<Point, T>,
  start: Point,
  axis: Axis,
  sign: Int,
) -> Point {
  require sign == 1 or sign == -1
  decreases (1 << 63) - sign * if axis == :column { start.y } else { start.x }
  claim in_line(start, result, axis) and distance(start, result, axis, sign) >= 0
  claim not is_linked(cells, result, axis, sign)
  claim every point: Point {
    if is_ahead(start, point, axis, sign) and distance(point, result, axis, sign) >= 0 {
      cells.has(point) and is_equal(cells.get(point), cells.get(start))
    }
  }

  next = cell_at(start, axis, sign) else return start
  if is_linked(cells, start, axis, sign) { walk_to_end(cells, next, axis, sign) } else { start }
}

// The run that a cell would be in if it held the value, as found by walking.
pub spec fn walked_split<T: Equal + Copy>(
  cells: Map<Point, T>,
  point: Point,
  axis: Axis,
  value: T,
) -> Split {
  leading: Run? = if cell_at(point, axis, -1) is some(last) and is_equal(cells.get(last), value) {
    Run { axis, first: walk_to_end(cells, last, axis, -1), last }
  } else {
    none
  }

  trailing: Run? = if cell_at(point, axis, 1) is some(first) and is_equal(cells.get(first), value) {
    Run { axis, first, last: walk_to_end(cells, first, axis, 1) }
  } else {
    none
  }

  whole = Run { axis, first: leading?.first else point, last: trailing?.last else point }
  Split { whole, leading, trailing }
}

// The same on each axis, in order.
pub spec fn walked_splits<T: Equal + Copy>(
  cells: Map<Point, T>,
  point: Point,
  value: T,
) -> [Split] {
  opaque

  Axis.all.map(axis => walked_split(cells, point, axis, value))
}

pub spec fn has_parts(split: Split) -> Bool {
  split.leading is not none or split.trailing is not none
}

// Whether this is the report for setting or emptying a cell, as found by walking on the board
// before the write. Only one report is.
pub spec fn is_forecast<T: Equal + Copy>(
  cells: Map<Point, T>,
  point: Point,
  value: T?,
  report: Report<T>,
) -> Bool {
  changes = not is_equal(cells.get(point), value)
  lost: [Split] = if changes and cells.get(point) is some(previous) {
    walked_splits(cells, point, previous)
  } else {
    []
  }

  gained: [Split] = if changes and value is some(placed) {
    walked_splits(cells, point, placed)
  } else {
    []
  }

  identical(report.previous, cells.get(point))
    and report.broken == lost
    and report.created == gained.filter(split => not has_parts(split)).map(split => split.whole)
    and report.joined == gained.filter(split => has_parts(split))
}

// Whether a report would be true of the write, and name every change, if the write were made.
pub spec fn foretells<T: Equal + Copy>(
  cells: Map<Point, T>,
  point: Point,
  value: T?,
  report: Report<T>,
) -> Bool {
  opaque

  every after: Map<Point, T> {
    if is_write(cells, after, point, value) {
      is_report(cells, after, point, report) and names_every_change(cells, after, report)
    }
  }
}
