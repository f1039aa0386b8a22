// Why a turn's writes do what its steps say, and why a report of them is true of the turn.

part of lineboard

// What a cell holds on a board that has some writes laid over it.
spec fn held_with<T: Copy>(cells: Map<Point, T>, writes: Writes<T>, point: Point) -> T? {
  if writes.has(point) { writes[point] } else { cells.get(point) }
}

spec fn are_writes_of<T: Copy>(
  cells: Map<Point, T>,
  writes: Writes<T>,
  steps: [Step<T>],
  done: Int,
) -> Bool {
  opaque

  require 0 <= done <= steps.size

  (every point: Point {
    writes.has(point) == any position in 0..done { is_named_by(cells, steps, position, point) }
  })
    and every point: Point {
      identical(held_with(cells, writes, point), held_after(cells, steps, done, point))
    }
}

// Whether `after` is `before` with the writes of one more step.
spec fn is_drafted_step<T: Copy>(
  cells: Map<Point, T>,
  steps: [Step<T>],
  position: Int,
  before: Writes<T>,
  after: Writes<T>,
) -> Bool {
  require 0 <= position < steps.size

  match steps[position] {
    :place(point, value) => is_write(before, after, point, some(some(value)))
    :remove(point) => is_write(before, after, point, some(none))
    :move(from, to) => is_transfer(cells, before, after, from, to, none)
    :swap(a, b) => is_transfer(cells, before, after, a, b, held_with(cells, before, b))
    :slide(from, direction, limit) => is_transfer(
      cells,
      before,
      after,
      from,
      slid_to(cells, steps, position, from, direction, limit),
      none,
    )
  }
}

// The same, for a step that takes one cell's contents to another, and puts `left` in their place.
spec fn is_transfer<T: Copy>(
  cells: Map<Point, T>,
  before: Writes<T>,
  after: Writes<T>,
  from: Point,
  to: Point,
  left: T?,
) -> Bool {
  opaque

  identical(after.get(to), some(held_with(cells, before, from)))
    and (from == to or identical(after.get(from), some(left)))
    and every point: Point {
      point == from or point == to or identical(after.get(point), before.get(point))
    }
}

proof fn step_keeps_writes<T: Copy>(
  cells: Map<Point, T>,
  steps: [Step<T>],
  position: Int,
  before: Writes<T>,
  after: Writes<T>,
) {
  require 0 <= position < steps.size, are_writes_of(cells, before, steps, position)
  require is_drafted_step(cells, steps, position, before, after)
  claim are_writes_of(cells, after, steps, position + 1)

  // The step writes just the cells that it names.
  prove every point: Point {
    after.has(point) == (before.has(point) or is_named_by(cells, steps, position, point))
  }

  // Taking one cell at a time keeps this well within the prover's limit, whatever T is.
  prove every point: Point {
    identical(held_with(cells, after, point), held_after(cells, steps, position + 1, point))
  } by {
    // A cell is either named by the step, or left alone.
    step_keeps_contents(cells, steps, position, before, after, point)
  }
}

proof fn step_keeps_contents<T: Copy>(
  cells: Map<Point, T>,
  steps: [Step<T>],
  position: Int,
  before: Writes<T>,
  after: Writes<T>,
  point: Point,
) {
  require 0 <= position < steps.size, is_drafted_step(cells, steps, position, before, after)
  require every cell: Point {
    identical(held_with(cells, before, cell), held_after(cells, steps, position, cell))
  }

  claim identical(held_with(cells, after, point), held_after(cells, steps, position + 1, point))

  spec held = held_after(cells, steps, position + 1, point)
  if not is_named_by(cells, steps, position, point) {
    prove identical(after.get(point), before.get(point))
    prove identical(held, held_after(cells, steps, position, point))
  } else {
    prove identical(after.get(point), some(held)) by { cases steps[position] }
  }
}

spec fn is_written<T: Equal + Copy>(
  cells: Map<Point, T>,
  writes: Writes<T>,
  changes: Bool,
  point: Point,
) -> Bool {
  writes.has(point) and is_equal(held_with(cells, writes, point), cells.get(point)) != changes
}

spec fn are_written_cells<T: Equal + Copy>(
  cells: Map<Point, T>,
  writes: Writes<T>,
  are_changed: Bool,
  points: [Point],
) -> Bool {
  (every point: Point {
    points.has(point) == is_written(cells, writes, are_changed, point)
  }) and every i in 0..points.size, j in i + 1..points.size { cell_precedes(points[i], points[j]) }
}

spec fn lists_writes<T: Equal + Copy>(
  cells: Map<Point, T>,
  writes: Writes<T>,
  are_changed: Bool,
  changes: [Change<T>],
) -> Bool {
  are_written_cells(cells, writes, are_changed, changes.map(change => change.point))
    and every change in changes {
      identical(change.before, cells.get(change.point))
        and identical(change.after, held_with(cells, writes, change.point))
    }
}

// This is `is_turn_report` in terms of the writes, since a preview has no board after them.
spec fn reports_writes<T: Equal + Copy>(
  cells: Map<Point, T>,
  writes: Writes<T>,
  report: TurnReport<T>,
) -> Bool {
  opaque

  changed = report.changed.map(change => change.point)
  lists_writes(cells, writes, true, report.changed)
    and lists_writes(cells, writes, false, report.unchanged.list())
    and lists_lost_runs(cells, Writes<T>(), writes, changed, report.ended)
    and lists_lost_runs(cells, writes, Writes<T>(), changed, report.begun)
}

proof fn turn_comes_true<T: Equal + Copy>(
  before: Map<Point, T>,
  after: Map<Point, T>,
  steps: [Step<T>],
  writes: Writes<T>,
  report: TurnReport<T>,
) {
  require are_writes_of(before, writes, steps, steps.size), reports_writes(before, writes, report)
  require is_turn(before, after, steps)
  claim is_turn_report(before, after, steps, report)

  spec changed = report.changed.map(change => change.point)
  spec blank = Writes<T>()
  lost_runs_are_listed(before, blank, writes, before, after, after, steps, changed, report.ended)

  // The runs that began are those that the other side would lose.
  lost_runs_are_listed(before, writes, blank, after, before, after, steps, changed, report.begun)
}

proof fn turn_is_foretold<T: Equal + Copy>(
  cells: Map<Point, T>,
  steps: [Step<T>],
  writes: Writes<T>,
  report: TurnReport<T>,
) {
  require are_writes_of(cells, writes, steps, steps.size), reports_writes(cells, writes, report)
  claim foretells_turn(cells, steps, report)

  prove every after: Map<Point, T> {
    if is_turn(cells, after, steps) { is_turn_report(cells, after, steps, report) }
  } by {
    turn_comes_true(cells, after, steps, writes, report)
  }
}
