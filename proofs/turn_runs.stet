// Why the runs that are found near a turn's changed cells are just those that aren't survivors.

part of lineboard

// These two are `is_linked` and `is_run`, on a board that has some writes laid over it.

spec fn is_linked_with<T: Equal + Copy>(
  cells: Map<Point, T>,
  writes: Writes<T>,
  point: Point,
  axis: Axis,
  sign: Int,
) -> Bool {
  held_with(cells, writes, point) is not none
    and cell_at(point, axis, sign) is some(next)
    and is_equal(held_with(cells, writes, next), held_with(cells, writes, point))
}

spec fn is_run_with<T: Equal + Copy>(cells: Map<Point, T>, writes: Writes<T>, run: Run) -> Bool {
  opaque

  claim if result {
    covers(run, run.last) and held_with(cells, writes, run.first) is not none
  }

  covers(run, run.last)
    and held_with(cells, writes, run.first) is not none
    and (every point: Point {
      if covers(run, point) and point != run.first {
        is_equal(held_with(cells, writes, point), held_with(cells, writes, run.first))
      }
    })
    and not is_linked_with(cells, writes, run.first, run.axis, -1)
    and not is_linked_with(cells, writes, run.last, run.axis, 1)
}

// Whether a walk from the start meets only equal values, as far as the end.
spec fn is_stretch<T: Equal + Copy>(
  cells: Map<Point, T>,
  writes: Writes<T>,
  start: Point,
  end: Point,
  axis: Axis,
  sign: Int,
) -> Bool {
  in_line(start, end, axis) and distance(start, end, axis, sign) >= 0 and every point: Point {
    if is_ahead(start, point, axis, sign) and distance(point, end, axis, sign) >= 0 {
      is_equal(held_with(cells, writes, point), held_with(cells, writes, start))
    }
  }
}

// Two runs on one axis that share a cell are the same run.
proof fn runs_with_never_overlap<T: Equal + Copy>(
  cells: Map<Point, T>,
  writes: Writes<T>,
  a: Run,
  b: Run,
  point: Point,
) {
  require is_run_with(cells, writes, a), is_run_with(cells, writes, b)
  require a.axis == b.axis, covers(a, point), covers(b, point)
  claim a == b
}

// A run through a cell that's past an earlier run starts after that one does.
proof fn runs_keep_order<T: Equal + Copy>(
  cells: Map<Point, T>,
  writes: Writes<T>,
  earlier: Run,
  later: Run,
  point: Point,
) {
  require is_run_with(cells, writes, earlier),
    is_run_with(cells, writes, later),
    earlier.axis == later.axis
  require covers(later, point),
    not covers(earlier, point),
    not is_before(point, earlier.first, later.axis)
  claim is_before(earlier.first, later.first, later.axis)

  if covers(later, earlier.first) {
    runs_with_never_overlap(cells, writes, earlier, later, earlier.first)
  }
}

// Whether a cell is occupied on one side, and is changed or has a changed cell to extend it on the
// other.
spec fn is_disturbed<T: Equal + Copy>(
  cells: Map<Point, T>,
  side: Writes<T>,
  other: Writes<T>,
  changed: [Point],
  axis: Axis,
  point: Point,
) -> Bool {
  held = held_with(cells, side, point)
  held is not none
    and (changed.has(point)
      or (cell_at(point, axis, -1) is some(behind)
        and changed.has(behind)
        and is_equal(held, held_with(cells, other, behind)))
      or (cell_at(point, axis, 1) is some(beyond)
        and changed.has(beyond)
        and is_equal(held, held_with(cells, other, beyond))))
}
