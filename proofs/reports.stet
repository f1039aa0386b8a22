// Why a report that's found by walking is true of the write, and leaves nothing out.

part of lineboard

// A split that's found by walking is right, on either side of the write.
proof fn walked_split_is_right<T: Equal + Copy>(
  cells: Map<Point, T>,
  joined: Map<Point, T>,
  parted: Map<Point, T>,
  point: Point,
  axis: Axis,
  value: T,
) {
  require agree_elsewhere(joined, cells, point), agree_elsewhere(parted, cells, point)
  require identical(joined.get(point), some(value)), not is_equal(parted.get(point), value)
  claim is_split(joined, parted, point, walked_split(cells, point, axis, value))
}

proof fn forecast_has_each_axis<T: Equal + Copy>(
  cells: Map<Point, T>,
  point: Point,
  value: T?,
  report: Report<T>,
) {
  require is_forecast(cells, point, value, report)

  spec changes = not is_equal(cells.get(point), value)
  claim every split in report.broken {
    cells.get(point) is some(previous)
      and split == walked_split(cells, point, split.whole.axis, previous)
  }

  claim every split in report.joined {
    value is some(placed)
      and has_parts(split)
      and split == walked_split(cells, point, split.whole.axis, placed)
  }

  claim every run in report.created {
    value is some(placed)
      and walked_split(cells, point, run.axis, placed)
        == Split { whole: run, leading: none, trailing: none }
  }

  claim every axis: Axis {
    report.broken.count(split => split.whole.axis == axis) == Int(changes and cells.has(point))
  }

  claim every axis: Axis {
    report.created.count(run => run.axis == axis)
        + report.joined.count(split => split.whole.axis == axis)
      == Int(changes and value is not none)
  }

  if cells.get(point) is some(previous) { one_on_each_axis(walked_splits(cells, point, previous)) }
  if value is some(placed) { one_on_each_axis(walked_splits(cells, point, placed)) }
}

proof fn one_on_each_axis(splits: [Split]) {
  require splits.size == 4, every i, split in splits { Int(split.whole.axis) == i }
  claim every axis: Axis { splits.count(split => split.whole.axis == axis) == 1 }
  claim every axis: Axis {
    splits
          .filter(split => not has_parts(split))
          .map(split => split.whole)
          .count(run => run.axis == axis)
        + splits.filter(split => has_parts(split)).count(split => split.whole.axis == axis)
      == 1
  }
}

proof fn forecast_comes_true<T: Equal + Copy>(
  before: Map<Point, T>,
  after: Map<Point, T>,
  point: Point,
  value: T?,
  report: Report<T>,
) {
  require is_write(before, after, point, value), is_forecast(before, point, value, report)
  claim is_report(before, after, point, report)

  forecast_has_each_axis(before, point, value, report)
  if not is_equal(before.get(point), value) {
    if before.get(point) is some(previous) {
      prove every split in report.broken { is_split(before, after, point, split) } by {
        walked_split_is_right(before, before, after, point, split.whole.axis, previous)
      }
    }

    if value is some(placed) {
      prove every split in report.joined {
        is_split(after, before, point, split) and split.whole.first != split.whole.last
      } by {
        walked_split_is_right(before, after, before, point, split.whole.axis, placed)
      }
    }
  }
}

// Two runs on one axis that share a cell are the same run.
proof fn runs_never_overlap<T: Equal + Copy>(cells: Map<Point, T>, a: Run, b: Run, point: Point) {
  require is_run(cells, a), is_run(cells, b), a.axis == b.axis, covers(a, point), covers(b, point)
  claim a == b
}

spec fn is_extended<T: Equal + Copy>(cells: Map<Point, T>, run: Run, point: Point) -> Bool {
  (cell_at(run.first, run.axis, -1) == point and is_linked(cells, run.first, run.axis, -1))
    or (cell_at(run.last, run.axis, 1) == point and is_linked(cells, run.last, run.axis, 1))
}

proof fn extended_run_is_a_part<T: Equal + Copy>(
  joined: Map<Point, T>,
  parted: Map<Point, T>,
  point: Point,
  split: Split,
  run: Run,
) {
  require is_split(joined, parted, point, split), split.whole.axis == run.axis
  require is_run(parted, run), is_extended(joined, run, point)
  claim split.leading == run or split.trailing == run

  if cell_at(run.last, run.axis, 1) == point and is_linked(joined, run.last, run.axis, 1) {
    if split.leading is some(part) { runs_never_overlap(parted, part, run, run.last) }
  } else {
    if split.trailing is some(part) { runs_never_overlap(parted, part, run, run.first) }
  }
}

// The split through the written cell names each run on its axis that holds that cell, or that the
// cell extends.
proof fn split_names_its_runs<T: Equal + Copy>(
  joined: Map<Point, T>,
  parted: Map<Point, T>,
  point: Point,
  split: Split,
  run: Run,
) {
  require is_split(joined, parted, point, split), split.whole.axis == run.axis
  require is_affected(joined, parted, point, run)
  claim split_names(split, run)

  if is_run(joined, run) and covers(run, point) {
    runs_never_overlap(joined, split.whole, run, point)
  } else {
    extended_run_is_a_part(joined, parted, point, split, run)
  }
}

spec fn is_affected<T: Equal + Copy>(
  joined: Map<Point, T>,
  parted: Map<Point, T>,
  point: Point,
  run: Run,
) -> Bool {
  joined.has(point)
    and ((is_run(joined, run) and covers(run, point))
      or (is_run(parted, run) and is_extended(joined, run, point)))
}

proof fn change_is_named<T: Equal + Copy>(
  before: Map<Point, T>,
  after: Map<Point, T>,
  point: Point,
  report: Report<T>,
  run: Run,
) {
  require agree_elsewhere(before, after, point), is_report(before, after, point, report)
  claim is_run(before, run) == is_run(after, run) or names(report, run)

  if is_run(before, run) != is_run(after, run) {
    // Either the old value or the new one touches the run, and the report has an entry for that
    // value on the run's axis.
    prove is_affected(before, after, point, run) or is_affected(after, before, point, run)

    // A created run acts as a split with no parts.
    if is_affected(after, before, point, run)
        and report.created.first_where(made => made.axis == run.axis) is some(whole) {
      split_names_its_runs(
        after,
        before,
        point,
        Split { whole, leading: none, trailing: none },
        run,
      )
    }
  }
}

proof fn report_is_complete<T: Equal + Copy>(
  before: Map<Point, T>,
  after: Map<Point, T>,
  point: Point,
  value: T?,
  report: Report<T>,
) {
  require is_write(before, after, point, value), is_report(before, after, point, report)
  claim names_every_change(before, after, report)

  prove every run: Run {
    is_run(before, run) == is_run(after, run) or names(report, run)
  } by {
    change_is_named(before, after, point, report, run)
  }
}

proof fn forecast_foretells<T: Equal + Copy>(
  cells: Map<Point, T>,
  point: Point,
  value: T?,
  report: Report<T>,
) {
  require is_forecast(cells, point, value, report)
  claim foretells(cells, point, value, report)

  prove every after: Map<Point, T> {
    if is_write(cells, after, point, value) {
      is_report(cells, after, point, report) and names_every_change(cells, after, report)
    }
  } by {
    forecast_comes_true(cells, after, point, value, report)
    report_is_complete(cells, after, point, value, report)
  }
}

proof fn forecast_is_in_order<T: Equal + Copy>(
  cells: Map<Point, T>,
  point: Point,
  value: T?,
  report: Report<T>,
) {
  require is_forecast(cells, point, value, report)
  claim is_in_order(report)

  if cells.get(point) is some(previous) {
    filters_keep_order(walked_splits(cells, point, previous))
  }

  if value is some(placed) { filters_keep_order(walked_splits(cells, point, placed)) }
}

proof fn filters_keep_order(splits: [Split]) {
  require splits.size == 4, every i, split in splits { Int(split.whole.axis) == i }
  claim are_in_order(splits.map(split => split.whole.axis))
  claim are_in_order(splits.filter(split => has_parts(split)).map(split => split.whole.axis))
  claim are_in_order(
    splits.filter(split => not has_parts(split)).map(split => split.whole).map(run => run.axis)
  )

  prove splits == [splits[0], splits[1], splits[2], splits[3]]

  cases has_parts(splits[0]), has_parts(splits[1]), has_parts(splits[2]), has_parts(splits[3])
}
