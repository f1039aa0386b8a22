// Why a report that's found by walking is true of the write, and leaves nothing out.

part of lineboard

// Whether a walk from the start meets only equal values as far as the end, and stops there.
spec fn is_walk<T: Equal + Copy>(
  cells: Map<Point, T>,
  start: Point,
  end: Point,
  axis: Axis,
  sign: Int,
) -> Bool {
  opaque

  in_line(start, end, axis)
    and distance(start, end, axis, sign) >= 0
    and not is_linked(cells, end, axis, sign)
    and every point: Point {
      if is_ahead(start, point, axis, sign) and distance(point, end, axis, sign) >= 0 {
        is_equal(cells.get(point), cells.get(start))
      }
    }
}

// A walk in each direction from an occupied cell finds its run.
proof fn walks_make_a_run<T: Equal + Copy>(cells: Map<Point, T>, point: Point, run: Run) {
  require cells.has(point)
  require is_walk(cells, point, run.first, run.axis, -1),
    is_walk(cells, point, run.last, run.axis, 1)
  claim covers(run, point) and is_run(cells, run)

  // Each of the run's other cells is on one of the walks.
  prove every cell: Point {
    if covers(run, cell) and cell != point { is_equal(cells.get(cell), cells.get(point)) }
  }
}

// Where a cell's run would end on one side, if it held the value.
spec fn walked_end<T: Equal + Copy>(
  cells: Map<Point, T>,
  point: Point,
  axis: Axis,
  sign: Int,
  value: T,
) -> Point {
  require sign == 1 or sign == -1

  if cell_at(point, axis, sign) is some(near) and is_equal(cells.get(near), value) {
    walk_to_end(cells, near, axis, sign)
  } else {
    point
  }
}

proof fn joined_walk_ends<T: Equal + Copy>(
  cells: Map<Point, T>,
  joined: Map<Point, T>,
  point: Point,
  axis: Axis,
  sign: Int,
  value: T,
) {
  require sign == 1 or sign == -1
  require agree_elsewhere(joined, cells, point), identical(joined.get(point), some(value))
  claim is_walk(joined, point, walked_end(cells, point, axis, sign, value), axis, sign)

  spec end = walked_end(cells, point, axis, sign, value)
  prove not is_linked(joined, end, axis, sign)
}

// Without the value, its run is left in a part that starts beside the cell.
proof fn parted_walk_ends<T: Equal + Copy>(
  cells: Map<Point, T>,
  parted: Map<Point, T>,
  point: Point,
  near: Point,
  axis: Axis,
  sign: Int,
  value: T,
) {
  require sign == 1 or sign == -1, cell_at(point, axis, sign) == near
  require agree_elsewhere(parted, cells, point)
  require is_equal(cells.get(near), value), not is_equal(parted.get(point), value)

  spec end = walk_to_end(cells, near, axis, sign)
  claim parted.has(near)
  claim is_walk(parted, near, end, axis, sign) and is_walk(parted, near, near, axis, -sign)
}

proof fn walked_whole_is_a_run<T: Equal + Copy>(
  cells: Map<Point, T>,
  joined: Map<Point, T>,
  point: Point,
  axis: Axis,
  value: T,
) {
  require agree_elsewhere(joined, cells, point), identical(joined.get(point), some(value))

  spec whole = walked_split(cells, point, axis, value).whole
  claim whole.axis == axis and covers(whole, point) and is_run(joined, whole)

  joined_walk_ends(cells, joined, point, axis, -1, value)
  joined_walk_ends(cells, joined, point, axis, 1, value)
  walks_make_a_run(joined, point, whole)
}

// A split that's found by walking is right, on either side of the write.
proof fn walked_split_is_right<T: Equal + Copy>(
  cells: Map<Point, T>,
  joined: Map<Point, T>,
  parted: Map<Point, T>,
  point: Point,
  axis: Axis,
  value: T,
) {
  require agree_elsewhere(joined, cells, point), agree_elsewhere(parted, cells, point)
  require identical(joined.get(point), some(value)), not is_equal(parted.get(point), value)
  claim is_split(joined, parted, point, walked_split(cells, point, axis, value))

  spec split = walked_split(cells, point, axis, value)
  walked_whole_is_a_run(cells, joined, point, axis, value)

  // The part before the cell is a walk backward from its last cell.
  if split.leading is some(part) {
    parted_walk_ends(cells, parted, point, part.last, axis, -1, value)
    walks_make_a_run(parted, part.last, part)
  }

  // The part after it is a walk forward from its first.
  if split.trailing is some(part) {
    parted_walk_ends(cells, parted, point, part.first, axis, 1, value)
    walks_make_a_run(parted, part.first, part)
  }
}

proof fn forecast_has_each_axis<T: Equal + Copy>(
  cells: Map<Point, T>,
  point: Point,
  value: T?,
  report: Report<T>,
) {
  require is_forecast(cells, point, value, report)

  spec changes = not is_equal(cells.get(point), value)
  claim every split in report.broken {
    cells.get(point) is some(previous)
      and split == walked_split(cells, point, split.whole.axis, previous)
  }

  claim every split in report.joined {
    value is some(placed)
      and has_parts(split)
      and split == walked_split(cells, point, split.whole.axis, placed)
  }

  claim every run in report.created {
    value is some(placed)
      and walked_split(cells, point, run.axis, placed)
        == Split { whole: run, leading: none, trailing: none }
  }

  claim every axis: Axis {
    report.broken.count(split => split.whole.axis == axis) == Int(changes and cells.has(point))
  }

  claim every axis: Axis {
    report.created.count(run => run.axis == axis)
        + report.joined.count(split => split.whole.axis == axis)
      == Int(changes and value is not none)
  }

  if cells.get(point) is some(previous) { one_on_each_axis(walked_splits(cells, point, previous)) }
  if value is some(placed) { one_on_each_axis(walked_splits(cells, point, placed)) }
}

proof fn one_on_each_axis(splits: [Split]) {
  require splits.size == 4, every i, split in splits { Int(split.whole.axis) == i }
  claim every axis: Axis { splits.count(split => split.whole.axis == axis) == 1 }
  claim every axis: Axis {
    splits
          .filter(split => not has_parts(split))
          .map(split => split.whole)
          .count(run => run.axis == axis)
        + splits.filter(split => has_parts(split)).count(split => split.whole.axis == axis)
      == 1
  }
}

proof fn forecast_comes_true<T: Equal + Copy>(
  before: Map<Point, T>,
  after: Map<Point, T>,
  point: Point,
  value: T?,
  report: Report<T>,
) {
  require is_write(before, after, point, value), is_forecast(before, point, value, report)
  claim is_report(before, after, point, report)

  forecast_has_each_axis(before, point, value, report)
  if not is_equal(before.get(point), value) {
    if before.get(point) is some(previous) {
      prove every split in report.broken { is_split(before, after, point, split) } by {
        walked_split_is_right(before, before, after, point, split.whole.axis, previous)
      }
    }

    if value is some(placed) {
      prove every split in report.joined {
        is_split(after, before, point, split) and split.whole.first != split.whole.last
      } by {
        walked_split_is_right(before, after, before, point, split.whole.axis, placed)
      }
    }
  }
}

// Two runs on one axis that share a cell are the same run.
proof fn runs_never_overlap<T: Equal + Copy>(cells: Map<Point, T>, a: Run, b: Run, point: Point) {
  require is_run(cells, a), is_run(cells, b), a.axis == b.axis, covers(a, point), covers(b, point)
  claim a == b
}

spec fn is_extended<T: Equal + Copy>(cells: Map<Point, T>, run: Run, point: Point) -> Bool {
  (cell_at(run.first, run.axis, -1) == point and is_linked(cells, run.first, run.axis, -1))
    or (cell_at(run.last, run.axis, 1) == point and is_linked(cells, run.last, run.axis, 1))
}

proof fn extended_run_is_a_part<T: Equal + Copy>(
  joined: Map<Point, T>,
  parted: Map<Point, T>,
  point: Point,
  split: Split,
  run: Run,
) {
  require is_split(joined, parted, point, split), split.whole.axis == run.axis
  require is_run(parted, run), is_extended(joined, run, point)
  claim split.leading == run or split.trailing == run

  if cell_at(run.last, run.axis, 1) == point and is_linked(joined, run.last, run.axis, 1) {
    if split.leading is some(part) { runs_never_overlap(parted, part, run, run.last) }
  } else {
    if split.trailing is some(part) { runs_never_overlap(parted, part, run, run.first) }
  }
}

// The split through the written cell names each run on its axis that holds that cell, or that the
// cell extends.
proof fn split_names_its_runs<T: Equal + Copy>(
  joined: Map<Point, T>,
  parted: Map<Point, T>,
  point: Point,
  split: Split,
  run: Run,
) {
  require is_split(joined, parted, point, split), split.whole.axis == run.axis
  require is_affected(joined, parted, point, run)
  claim split_names(split, run)

  if is_run(joined, run) and covers(run, point) {
    runs_never_overlap(joined, split.whole, run, point)
  } else {
    extended_run_is_a_part(joined, parted, point, split, run)
  }
}

spec fn is_affected<T: Equal + Copy>(
  joined: Map<Point, T>,
  parted: Map<Point, T>,
  point: Point,
  run: Run,
) -> Bool {
  joined.has(point)
    and ((is_run(joined, run) and covers(run, point))
      or (is_run(parted, run) and is_extended(joined, run, point)))
}

// A run that's on just one of two boards has the cell where they differ, or is extended by it.
proof fn lost_run_is_affected<T: Equal + Copy>(
  kept: Map<Point, T>,
  lost: Map<Point, T>,
  point: Point,
  run: Run,
) {
  require agree_elsewhere(kept, lost, point), is_run(kept, run), not is_run(lost, run)
  claim not is_equal(kept.get(point), lost.get(point))
  claim is_affected(kept, lost, point, run) or is_affected(lost, kept, point, run)
}

proof fn change_is_named<T: Equal + Copy>(
  before: Map<Point, T>,
  after: Map<Point, T>,
  point: Point,
  report: Report<T>,
  run: Run,
) {
  require agree_elsewhere(before, after, point), is_report(before, after, point, report)
  claim is_run(before, run) == is_run(after, run) or names(report, run)

  if is_run(before, run) != is_run(after, run) {
    // Either the old value or the new one touches the run, and the report has an entry for that
    // value on the run's axis.
    if is_run(before, run) {
      lost_run_is_affected(before, after, point, run)
    } else {
      lost_run_is_affected(after, before, point, run)
    }

    if is_affected(before, after, point, run)
        and report.broken.first_where(split => split.whole.axis == run.axis) is some(split) {
      split_names_its_runs(before, after, point, split, run)
    }

    // The new value's entry is either a joined run or a created one.
    if is_affected(after, before, point, run)
        and report.joined.first_where(split => split.whole.axis == run.axis) is some(split) {
      split_names_its_runs(after, before, point, split, run)
    }

    // A created run acts as a split with no parts.
    if is_affected(after, before, point, run)
        and report.created.first_where(made => made.axis == run.axis) is some(whole) {
      split_names_its_runs(
        after,
        before,
        point,
        Split { whole, leading: none, trailing: none },
        run,
      )
    }
  }
}

proof fn report_is_complete<T: Equal + Copy>(
  before: Map<Point, T>,
  after: Map<Point, T>,
  point: Point,
  value: T?,
  report: Report<T>,
) {
  require is_write(before, after, point, value), is_report(before, after, point, report)
  claim names_every_change(before, after, report)

  prove every run: Run {
    is_run(before, run) == is_run(after, run) or names(report, run)
  } by {
    change_is_named(before, after, point, report, run)
  }
}

proof fn forecast_foretells<T: Equal + Copy>(
  cells: Map<Point, T>,
  point: Point,
  value: T?,
  report: Report<T>,
) {
  require is_forecast(cells, point, value, report)
  claim foretells(cells, point, value, report)

  prove every after: Map<Point, T> {
    if is_write(cells, after, point, value) {
      is_report(cells, after, point, report) and names_every_change(cells, after, report)
    }
  } by {
    forecast_comes_true(cells, after, point, value, report)
    report_is_complete(cells, after, point, value, report)
  }
}

proof fn forecast_is_in_order<T: Equal + Copy>(
  cells: Map<Point, T>,
  point: Point,
  value: T?,
  report: Report<T>,
) {
  require is_forecast(cells, point, value, report)
  claim is_in_order(report)

  spec changes = not is_equal(cells.get(point), value)
  spec lost: [Split] = if changes and cells.get(point) is some(previous) {
    walked_splits(cells, point, previous)
  } else {
    []
  }

  spec gained: [Split] = if changes and value is some(placed) {
    walked_splits(cells, point, placed)
  } else {
    []
  }

  lists_keep_order(lost, gained, report.broken, report.created, report.joined)
}

spec fn is_one_for_each_axis(splits: [Split]) -> Bool {
  splits.size == 4 and every i, split in splits { Int(split.whole.axis) == i }
}

proof fn lists_keep_order(
  lost: [Split],
  gained: [Split],
  broken: [Split],
  created: [Run],
  joined: [Split],
) {
  require lost.is_empty() or is_one_for_each_axis(lost),
    gained.is_empty() or is_one_for_each_axis(gained)
  require broken == lost, joined == gained.filter(split => has_parts(split))
  require created == gained.filter(split => not has_parts(split)).map(split => split.whole)
  claim are_in_order(created.map(run => run.axis))
  claim are_in_order(joined.map(split => split.whole.axis))
  claim are_in_order(broken.map(split => split.whole.axis))

  if not lost.is_empty() { filters_keep_order(lost) }
  if not gained.is_empty() { filters_keep_order(gained) }
}

proof fn filters_keep_order(splits: [Split]) {
  require splits.size == 4, every i, split in splits { Int(split.whole.axis) == i }
  claim are_in_order(splits.map(split => split.whole.axis))
  claim are_in_order(splits.filter(split => has_parts(split)).map(split => split.whole.axis))
  claim are_in_order(
    splits.filter(split => not has_parts(split)).map(split => split.whole).map(run => run.axis)
  )

  prove splits == [splits[0], splits[1], splits[2], splits[3]]

  cases has_parts(splits[0]), has_parts(splits[1]), has_parts(splits[2]), has_parts(splits[3])
}
