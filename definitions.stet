// The terms that the board's claims are written in. They look only at cells and their values, and
// are never compiled.

part of lineboard

// Whether `after` is `before` with one cell set or emptied.
pub spec fn is_write<T: Copy>(
  before: Map<Point, T>,
  after: Map<Point, T>,
  point: Point,
  value: T?,
) -> Bool {
  identical(after.get(point), value) and every other: Point {
    other == point or identical(after.get(other), before.get(other))
  }
}

pub spec fn covers(run: Run, point: Point) -> Bool {
  in_line(run.first, point, run.axis)
    and 0 <= steps_to(run.first, point, run.axis) <= steps_to(run.first, run.last, run.axis)
}

// Whether a cell is occupied, and the next one forward or backward holds an equal value.
pub spec fn is_linked<T: Equal + Copy>(
  cells: Map<Point, T>,
  point: Point,
  axis: Axis,
  sign: Int,
) -> Bool {
  cells.has(point)
    and cell_at(point, axis, sign) is some(next)
    and cells.get(next) == cells.get(point)
}

// Whether a stretch holds equal values with no gap, and can't be extended at either end.
pub spec fn is_run<T: Equal + Copy>(cells: Map<Point, T>, run: Run) -> Bool {
  covers(run, run.last)
    and cells.has(run.first)
    and (every point: Point {
      if covers(run, point) { cells.get(point) == cells.get(run.first) }
    })
    and not is_linked(cells, run.first, run.axis, -1)
    and not is_linked(cells, run.last, run.axis, 1)
}
