// The terms that the claims about turns are written in. Like those in definitions.stet, they look
// only at cells and their values, and are never compiled.

part of lineboard

// What a cell holds once the first few of a turn's steps are done.
pub spec fn held_after<T: Copy>(
  cells: Map<Point, T>,
  steps: [Step<T>],
  done: Int,
  point: Point,
) -> T? {
  decreases (done, 0, 0)

  if not 0 < done <= steps.size { return cells.get(point) }
  match steps[done - 1] {
    :place(cell, value) if cell == point => some(value)
    :remove(cell) if cell == point => none
    :move(from, to) if to == point => held_after(cells, steps, done - 1, from)
    :move(from, _) if from == point => none
    :swap(a, b) if a == point => held_after(cells, steps, done - 1, b)
    :swap(a, b) if b == point => held_after(cells, steps, done - 1, a)
    :slide(from, direction, limit)
      if slid_to(cells, steps, done - 1, from, direction, limit) == point =>
        held_after(cells, steps, done - 1, from)
    :slide(from, _, _) if from == point => none
    else => held_after(cells, steps, done - 1, point)
  }
}

// Where a slide stops, once the first few of a turn's steps are done. It steps from cell to cell
// for as long as the next one is empty.
pub spec fn slid_to<T: Copy>(
  cells: Map<Point, T>,
  steps: [Step<T>],
  done: Int,
  start: Point,
  direction: Direction,
  limit: Int,
) -> Point {
  decreases (done, 1, limit)

  if done >= 0
      and limit > 0
      and cell_at(start, direction.axis, direction.sign) is some(next)
      and held_after(cells, steps, done, next) is none {
    slid_to(cells, steps, done, next, direction, limit - 1)
  } else {
    start
  }
}

// Whether a slide from the start to the end is within its limit, comes to no piece, and can't go
// on.
pub spec fn is_slide(
  is_occupied: fn(Point) -> Bool,
  start: Point,
  direction: Direction,
  limit: Int,
  end: Point,
) -> Bool {
  (axis, sign) = (direction.axis, direction.sign)
  length = distance(start, end, axis, sign)
  in_line(start, end, axis)
    and 0 <= length <= max(limit, 0)
    and (every point: Point {
      if is_ahead(start, point, axis, sign) and distance(point, end, axis, sign) >= 0 {
        not is_occupied(point)
      }
    })
    and if length < limit and cell_at(end, axis, sign) is some(next) { is_occupied(next) }
}

// Just one cell fits `is_slide`, and `slid_to` gives it. Call this to prove something of a slide.
pub proof fn only_one_slide<T: Copy>(
  cells: Map<Point, T>,
  steps: [Step<T>],
  done: Int,
  start: Point,
  direction: Direction,
  limit: Int,
  end: Point,
) {
  require done >= 0
  decreases max(limit, 0)
  claim is_slide(
    point => held_after(cells, steps, done, point) is not none,
    start,
    direction,
    limit,
    end,
  ) == (end == slid_to(cells, steps, done, start, direction, limit))

  if limit > 0 and cell_at(start, direction.axis, direction.sign) is some(next) {
    only_one_slide(cells, steps, done, next, direction, limit - 1, end)
  }
}

// Whether `after` is `before` with all of a turn's steps done.
pub spec fn is_turn<T: Copy>(
  before: Map<Point, T>,
  after: Map<Point, T>,
  steps: [Step<T>],
) -> Bool {
  every point: Point {
    identical(after.get(point), held_after(before, steps, steps.size, point))
  }
}

// Whether one of a turn's steps names a cell. A slide names its own, and the one where it stops.
pub spec fn is_named_by<T: Copy>(
  cells: Map<Point, T>,
  steps: [Step<T>],
  position: Int,
  point: Point,
) -> Bool {
  0 <= position < steps.size and match steps[position] {
    :place(cell, _) | :remove(cell) => cell == point
    :move(a, b) | :swap(a, b) => a == point or b == point
    :slide(from, direction, limit) =>
      from == point or slid_to(cells, steps, position, from, direction, limit) == point
  }
}

pub spec fn is_named<T: Copy>(cells: Map<Point, T>, steps: [Step<T>], point: Point) -> Bool {
  any position in 0..steps.size { is_named_by(cells, steps, position, point) }
}

// Whether a step is a move or a slide from a cell that's empty when it comes.
pub spec fn is_stuck<T: Copy>(cells: Map<Point, T>, steps: [Step<T>], position: Int) -> Bool {
  0 <= position < steps.size
    and steps[position] is :move(from, _) | :slide(from, _, _)
    and held_after(cells, steps, position, from) is none
}

pub spec fn is_refused<T: Copy>(cells: Map<Point, T>, steps: [Step<T>]) -> Bool {
  any position in 0..steps.size { is_stuck(cells, steps, position) }
}

// Whether a failure gives the first step that's stuck, and its cell. Only one failure does.
pub spec fn is_refusal<T: Copy>(
  cells: Map<Point, T>,
  steps: [Step<T>],
  failure: NothingToMove,
) -> Bool {
  is_stuck(cells, steps, failure.step)
    and steps[failure.step] is :move(from, _) | :slide(from, _, _)
    and from == failure.point
    and every earlier in 0..failure.step { not is_stuck(cells, steps, earlier) }
}

pub spec fn is_changed<T: Equal + Copy>(
  before: Map<Point, T>,
  after: Map<Point, T>,
  steps: [Step<T>],
  point: Point,
) -> Bool {
  is_named(before, steps, point) and not is_equal(before.get(point), after.get(point))
}

pub spec fn survives<T: Equal + Copy>(
  before: Map<Point, T>,
  after: Map<Point, T>,
  steps: [Step<T>],
  run: Run,
) -> Bool {
  is_run(before, run) and is_run(after, run) and every point: Point {
    not (covers(run, point) and is_changed(before, after, steps, point))
  }
}

// Cells are listed in order of y, and then x.
pub spec fn cell_precedes(a: Point, b: Point) -> Bool { a.y < b.y or (a.y == b.y and a.x < b.x) }

// Runs are listed in the order row, column, diagonal, anti-diagonal, and then by their first cells.
pub spec fn run_precedes(a: Run, b: Run) -> Bool {
  Int(a.axis) < Int(b.axis) or (a.axis == b.axis and cell_precedes(a.first, b.first))
}

pub spec fn Unchanged.list(self) -> [Change<T>] { @cells }

// Whether a list has just the chosen cells, once each and in order, with their contents.
pub spec fn lists_cells<T: Copy>(
  before: Map<Point, T>,
  after: Map<Point, T>,
  is_chosen: fn(Point) -> Bool,
  changes: [Change<T>],
) -> Bool {
  (every point: Point {
    is_chosen(point) == any change in changes { change.point == point }
  })
    and (every change in changes {
      identical(change.before, before.get(change.point))
        and identical(change.after, after.get(change.point))
    })
    and every i in 0..changes.size, j in i + 1..changes.size {
      cell_precedes(changes[i].point, changes[j].point)
    }
}

pub spec fn lists_changes<T: Equal + Copy>(
  before: Map<Point, T>,
  after: Map<Point, T>,
  steps: [Step<T>],
  changes: [Change<T>],
) -> Bool {
  lists_cells(before, after, point => is_changed(before, after, steps, point), changes)
}

pub spec fn lists_unchanged<T: Equal + Copy>(
  before: Map<Point, T>,
  after: Map<Point, T>,
  steps: [Step<T>],
  changes: [Change<T>],
) -> Bool {
  lists_cells(
    before,
    after,
    point => is_named(before, steps, point) and not is_changed(before, after, steps, point),
    changes,
  )
}

// Whether a list has just the runs of one side of a turn that aren't survivors, once each and in
// order, with their values. The side is either `before` or `after`.
pub spec fn lists_runs<T: Equal + Copy>(
  before: Map<Point, T>,
  after: Map<Point, T>,
  steps: [Step<T>],
  side: Map<Point, T>,
  entries: [RunOf<T>],
) -> Bool {
  (every run: Run {
    (is_run(side, run) and not survives(before, after, steps, run))
      == any entry in entries { entry.run == run }
  })
    and (every entry in entries { identical(side.get(entry.run.first), some(entry.value)) })
    and every i in 0..entries.size, j in i + 1..entries.size {
      run_precedes(entries[i].run, entries[j].run)
    }
}

pub spec fn is_turn_report<T: Equal + Copy>(
  before: Map<Point, T>,
  after: Map<Point, T>,
  steps: [Step<T>],
  report: TurnReport<T>,
) -> Bool {
  opaque

  lists_changes(before, after, steps, report.changed)
    and lists_unchanged(before, after, steps, report.unchanged.list())
    and lists_runs(before, after, steps, before, report.ended)
    and lists_runs(before, after, steps, after, report.begun)
}

// Whether a report would be true of the turn, if the turn were made.
pub spec fn foretells_turn<T: Equal + Copy>(
  cells: Map<Point, T>,
  steps: [Step<T>],
  report: TurnReport<T>,
) -> Bool {
  opaque

  every after: Map<Point, T> {
    if is_turn(cells, after, steps) { is_turn_report(cells, after, steps, report) }
  }
}

// Whether there's a step for each cell that a turn named, which gives it its old contents.
pub spec fn is_undo<T: Copy>(report: TurnReport<T>, steps: [Step<T>]) -> Bool {
  named = report.changed + report.unchanged.list()
  steps.size == named.size and every i, change in named {
    match steps[i] {
      :place(cell, value) => cell == change.point and identical(change.before, some(value))
      :remove(cell) => cell == change.point and change.before is none
      else => false
    }
  }
}
