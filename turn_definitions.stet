// The terms that the claims about turns are written in. Like those in definitions.stet, they look
// only at cells and their values, and are never compiled.

part of lineboard

// What a cell holds once the first few of a turn's steps are done.
pub spec fn held_after<T: Copy>(
  cells: Map<Point, T>,
  steps: [Step<T>],
  done: Int,
  point: Point,
) -> T? {
  decreases done

  if not 0 < done <= steps.size { return cells.get(point) }
  match steps[done - 1] {
    :place(cell, value) if cell == point => some(value)
    :remove(cell) if cell == point => none
    :move(from, to) if to == point => held_after(cells, steps, done - 1, from)
    :move(from, _) if from == point => none
    :swap(a, b) if a == point => held_after(cells, steps, done - 1, b)
    :swap(a, b) if b == point => held_after(cells, steps, done - 1, a)
    else => held_after(cells, steps, done - 1, point)
  }
}

// Whether `after` is `before` with all of a turn's steps done.
pub spec fn is_turn<T: Copy>(
  before: Map<Point, T>,
  after: Map<Point, T>,
  steps: [Step<T>],
) -> Bool {
  every point: Point {
    identical(after.get(point), held_after(before, steps, steps.size, point))
  }
}

pub spec fn is_named<T: Copy>(steps: [Step<T>], point: Point) -> Bool {
  any step in steps {
    match step {
      :place(cell, _) | :remove(cell) => cell == point
      :move(a, b) | :swap(a, b) => a == point or b == point
    }
  }
}

// Whether a step is a move from a cell that's empty when it comes.
pub spec fn is_stuck<T: Copy>(cells: Map<Point, T>, steps: [Step<T>], position: Int) -> Bool {
  0 <= position < steps.size
    and steps[position] is :move(from, _)
    and held_after(cells, steps, position, from) is none
}

pub spec fn is_refused<T: Copy>(cells: Map<Point, T>, steps: [Step<T>]) -> Bool {
  any position in 0..steps.size { is_stuck(cells, steps, position) }
}

// Whether a failure gives the first step that's stuck, and its cell. Only one failure does.
pub spec fn is_refusal<T: Copy>(
  cells: Map<Point, T>,
  steps: [Step<T>],
  failure: NothingToMove,
) -> Bool {
  is_stuck(cells, steps, failure.step)
    and steps[failure.step] is :move(from, _)
    and from == failure.point
    and every earlier in 0..failure.step { not is_stuck(cells, steps, earlier) }
}
