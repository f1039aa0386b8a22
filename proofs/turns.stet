// Why a turn's writes do what its steps say, and why a report of them is true of the turn.

part of lineboard

// What a cell holds on a board that has some writes laid over it.
spec fn held_with<T: Copy>(cells: Map<Point, T>, writes: Writes<T>, point: Point) -> T? {
  if writes.has(point) { writes[point] } else { cells.get(point) }
}

spec fn are_writes_of<T: Copy>(
  cells: Map<Point, T>,
  writes: Writes<T>,
  steps: [Step<T>],
  done: Int,
) -> Bool {
  require 0 <= done <= steps.size

  (every point: Point {
    writes.has(point) == any position in 0..done { is_named_by(cells, steps, position, point) }
  })
    and every point: Point {
      identical(held_with(cells, writes, point), held_after(cells, steps, done, point))
    }
}

spec fn are_written_cells<T: Equal + Copy>(
  cells: Map<Point, T>,
  writes: Writes<T>,
  are_changed: Bool,
  points: [Point],
) -> Bool {
  (every point: Point {
    points.has(point)
      == (writes.has(point) and is_equal(writes[point], cells.get(point)) != are_changed)
  }) and every i in 0..points.size, j in i + 1..points.size { cell_precedes(points[i], points[j]) }
}

spec fn lists_writes<T: Equal + Copy>(
  cells: Map<Point, T>,
  writes: Writes<T>,
  are_changed: Bool,
  changes: [Change<T>],
) -> Bool {
  are_written_cells(cells, writes, are_changed, changes.map(change => change.point))
    and every change in changes {
      identical(change.before, cells.get(change.point))
        and identical(change.after, held_with(cells, writes, change.point))
    }
}

// This is `is_turn_report` in terms of the writes, since a preview has no board after them.
spec fn reports_writes<T: Equal + Copy>(
  cells: Map<Point, T>,
  writes: Writes<T>,
  report: TurnReport<T>,
) -> Bool {
  opaque

  changed = report.changed.map(change => change.point)
  lists_writes(cells, writes, true, report.changed)
    and lists_writes(cells, writes, false, report.unchanged.list())
    and lists_lost_runs(cells, Writes<T>(), writes, changed, report.ended)
    and lists_lost_runs(cells, writes, Writes<T>(), changed, report.begun)
}

proof fn turn_comes_true<T: Equal + Copy>(
  before: Map<Point, T>,
  after: Map<Point, T>,
  steps: [Step<T>],
  writes: Writes<T>,
  report: TurnReport<T>,
) {
  require are_writes_of(before, writes, steps, steps.size), reports_writes(before, writes, report)
  require is_turn(before, after, steps)
  claim is_turn_report(before, after, steps, report)

  spec changed = report.changed.map(change => change.point)
  spec blank = Writes<T>()
  lost_runs_are_listed(before, blank, writes, before, after, after, steps, changed, report.ended)

  // The runs that began are those that the other side would lose.
  lost_runs_are_listed(before, writes, blank, after, before, after, steps, changed, report.begun)
}

proof fn turn_is_foretold<T: Equal + Copy>(
  cells: Map<Point, T>,
  steps: [Step<T>],
  writes: Writes<T>,
  report: TurnReport<T>,
) {
  require are_writes_of(cells, writes, steps, steps.size), reports_writes(cells, writes, report)
  claim foretells_turn(cells, steps, report)

  prove every after: Map<Point, T> {
    if is_turn(cells, after, steps) { is_turn_report(cells, after, steps, report) }
  } by {
    turn_comes_true(cells, after, steps, writes, report)
  }
}
