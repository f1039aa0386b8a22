// Why the runs that are found near a turn's changed cells are just those that aren't survivors.

part of lineboard

// These two are `is_linked` and `is_run`, on a board that has some writes laid over it.

spec fn is_linked_with<T: Equal + Copy>(
  cells: Map<Point, T>,
  writes: Writes<T>,
  point: Point,
  axis: Axis,
  sign: Int,
) -> Bool {
  held_with(cells, writes, point) is not none
    and cell_at(point, axis, sign) is some(next)
    and is_equal(held_with(cells, writes, next), held_with(cells, writes, point))
}

spec fn is_run_with<T: Equal + Copy>(cells: Map<Point, T>, writes: Writes<T>, run: Run) -> Bool {
  opaque

  claim if result {
    covers(run, run.last) and held_with(cells, writes, run.first) is not none
  }

  covers(run, run.last)
    and held_with(cells, writes, run.first) is not none
    and (every point: Point {
      if covers(run, point) and point != run.first {
        is_equal(held_with(cells, writes, point), held_with(cells, writes, run.first))
      }
    })
    and not is_linked_with(cells, writes, run.first, run.axis, -1)
    and not is_linked_with(cells, writes, run.last, run.axis, 1)
}

// Whether a walk from the start meets only equal values, as far as the end.
spec fn is_stretch<T: Equal + Copy>(
  cells: Map<Point, T>,
  writes: Writes<T>,
  start: Point,
  end: Point,
  axis: Axis,
  sign: Int,
) -> Bool {
  in_line(start, end, axis) and distance(start, end, axis, sign) >= 0 and every point: Point {
    if is_ahead(start, point, axis, sign) and distance(point, end, axis, sign) >= 0 {
      is_equal(held_with(cells, writes, point), held_with(cells, writes, start))
    }
  }
}

// Two stretches are one, if the first's end is linked to the second's start.
proof fn stretches_join<T: Equal + Copy>(
  cells: Map<Point, T>,
  writes: Writes<T>,
  start: Point,
  end: Point,
  next: Point,
  far: Point,
  axis: Axis,
  sign: Int,
) {
  require sign == 1 or sign == -1, cell_at(end, axis, sign) == next
  require is_stretch(cells, writes, start, end, axis, sign),
    is_stretch(cells, writes, next, far, axis, sign)
  require is_equal(held_with(cells, writes, next), held_with(cells, writes, end))
  claim is_stretch(cells, writes, start, far, axis, sign)

  // Both stretches hold the same value.
  prove is_equal(held_with(cells, writes, next), held_with(cells, writes, start))
}

proof fn run_has_no_inner_end<T: Equal + Copy>(
  cells: Map<Point, T>,
  writes: Writes<T>,
  run: Run,
  other: Run,
) {
  require is_run_with(cells, writes, run), is_run_with(cells, writes, other), run.axis == other.axis
  claim if covers(run, other.first) { other.first == run.first }
  claim if covers(run, other.last) { other.last == run.last }
}

// Two runs on one axis that share a cell are the same run.
proof fn runs_with_never_overlap<T: Equal + Copy>(
  cells: Map<Point, T>,
  writes: Writes<T>,
  a: Run,
  b: Run,
  point: Point,
) {
  require is_run_with(cells, writes, a), is_run_with(cells, writes, b)
  require a.axis == b.axis, covers(a, point), covers(b, point)
  claim a == b

  // Otherwise one of them would have the other's end inside it.
  run_has_no_inner_end(cells, writes, a, b)
  run_has_no_inner_end(cells, writes, b, a)  // It could be either way round.
}

// A run through a cell that's past an earlier run starts after that one does.
proof fn runs_keep_order<T: Equal + Copy>(
  cells: Map<Point, T>,
  writes: Writes<T>,
  earlier: Run,
  later: Run,
  point: Point,
) {
  require is_run_with(cells, writes, earlier),
    is_run_with(cells, writes, later),
    earlier.axis == later.axis
  require covers(later, point),
    not covers(earlier, point),
    not is_before(point, earlier.first, later.axis)
  claim is_before(earlier.first, later.first, later.axis)

  // Otherwise they'd share a cell.
  if covers(later, earlier.first) {
    runs_with_never_overlap(cells, writes, earlier, later, earlier.first)
  }
}

// Whether a cell is occupied on one side, and is changed or has a changed cell to extend it on the
// other.
spec fn is_disturbed<T: Equal + Copy>(
  cells: Map<Point, T>,
  side: Writes<T>,
  other: Writes<T>,
  changed: [Point],
  axis: Axis,
  point: Point,
) -> Bool {
  opaque

  claim if result { held_with(cells, side, point) is not none }

  held = held_with(cells, side, point)
  held is not none
    and (changed.has(point)
      or (cell_at(point, axis, -1) is some(behind)
        and changed.has(behind)
        and is_equal(held, held_with(cells, other, behind)))
      or (cell_at(point, axis, 1) is some(beyond)
        and changed.has(beyond)
        and is_equal(held, held_with(cells, other, beyond))))
}

// Whether a change at the point disturbs a cell.
spec fn disturbs<T: Equal + Copy>(
  cells: Map<Point, T>,
  side: Writes<T>,
  other: Writes<T>,
  point: Point,
  axis: Axis,
  cell: Point,
) -> Bool {
  held = held_with(cells, side, cell)
  is_beside = cell_at(point, axis, -1) == cell or cell_at(point, axis, 1) == cell
  held is not none
    and (cell == point or (is_beside and is_equal(held, held_with(cells, other, point))))
}

// One more changed cell disturbs only itself and the neighbors that it extends.
proof fn change_disturbs_neighbors<T: Equal + Copy>(
  cells: Map<Point, T>,
  side: Writes<T>,
  other: Writes<T>,
  changed: [Point],
  done: Int,
  axis: Axis,
) {
  require 0 <= done < changed.size

  spec point = changed[done]
  claim every cell: Point {
    is_disturbed(cells, side, other, changed[..done + 1], axis, cell)
      == (is_disturbed(cells, side, other, changed[..done], axis, cell)
        or disturbs(cells, side, other, point, axis, cell))
  }
}

// Whether each cell that's said to be changed differs between the sides, and no other does.
spec fn are_differences<T: Equal + Copy>(
  cells: Map<Point, T>,
  side: Writes<T>,
  other: Writes<T>,
  changed: [Point],
) -> Bool {
  every point: Point {
    (a, b) = (held_with(cells, side, point), held_with(cells, other, point))
    if changed.has(point) { not is_equal(a, b) } else { is_equal(a, b) or identical(a, b) }
  }
}

// Whether this is a run of one side that isn't a survivor.
spec fn is_lost<T: Equal + Copy>(
  cells: Map<Point, T>,
  side: Writes<T>,
  other: Writes<T>,
  changed: [Point],
  run: Run,
) -> Bool {
  is_run_with(cells, side, run)
    and (not is_run_with(cells, other, run) or any point in changed { covers(run, point) })
}

proof fn disturbed_run_is_lost<T: Equal + Copy>(
  cells: Map<Point, T>,
  side: Writes<T>,
  other: Writes<T>,
  changed: [Point],
  run: Run,
  point: Point,
) {
  require are_differences(cells, side, other, changed), is_run_with(cells, side, run)
  require covers(run, point), is_disturbed(cells, side, other, changed, run.axis, point)
  claim is_lost(cells, side, other, changed, run)
}

proof fn lost_run_is_disturbed<T: Equal + Copy>(
  cells: Map<Point, T>,
  side: Writes<T>,
  other: Writes<T>,
  changed: [Point],
  run: Run,
) {
  require are_differences(cells, side, other, changed), is_lost(cells, side, other, changed, run)
  claim any point: Point {
    covers(run, point) and is_disturbed(cells, side, other, changed, run.axis, point)
  }

  if not changed.any(point => covers(run, point)) {
    // The run's cells are equal on both sides, so it's extended at one of its ends.
    prove is_linked_with(cells, other, run.first, run.axis, -1)
      or is_linked_with(cells, other, run.last, run.axis, 1)
  }
}

// Whether these are the runs that some cells are in.
spec fn are_runs_through<T: Equal + Copy>(
  cells: Map<Point, T>,
  side: Writes<T>,
  points: [Point],
  axis: Axis,
  runs: [Run],
) -> Bool {
  (every run in runs {
    run.axis == axis
      and is_run_with(cells, side, run)
      and any point in points { covers(run, point) }
  })
    and every point in points {
      any run in runs { covers(run, point) }
    }
}

proof fn disturbed_runs_are_the_lost_ones<T: Equal + Copy>(
  cells: Map<Point, T>,
  side: Writes<T>,
  other: Writes<T>,
  changed: [Point],
  axis: Axis,
  points: [Point],
  runs: [Run],
) {
  require are_differences(cells, side, other, changed),
    are_runs_through(cells, side, points, axis, runs)
  require every point: Point {
    points.has(point) == is_disturbed(cells, side, other, changed, axis, point)
  }

  claim every run: Run {
    runs.has(run) == (run.axis == axis and is_lost(cells, side, other, changed, run))
  }

  prove every run in runs { is_lost(cells, side, other, changed, run) } by {
    if points.first_where(point => covers(run, point)) is some(point) {
      disturbed_run_is_lost(cells, side, other, changed, run, point)
    }
  }

  prove every run: Run {
    if run.axis == axis and is_lost(cells, side, other, changed, run) { runs.has(run) }
  } by {
    lost_run_is_disturbed(cells, side, other, changed, run)
    if points.first_where(point => covers(run, point)) is some(point)
        and runs.first_where(found => covers(found, point)) is some(found) {
      runs_with_never_overlap(cells, side, run, found, point)
    }
  }
}

// This is `lists_runs`, on a board that has some writes laid over it.
spec fn lists_lost_runs<T: Equal + Copy>(
  cells: Map<Point, T>,
  side: Writes<T>,
  other: Writes<T>,
  changed: [Point],
  entries: [RunOf<T>],
) -> Bool {
  opaque

  (every run: Run {
    is_lost(cells, side, other, changed, run) == any entry in entries { entry.run == run }
  })
    and (every entry in entries {
      identical(held_with(cells, side, entry.run.first), some(entry.value))
    })
    and every i in 0..entries.size, j in i + 1..entries.size {
      run_precedes(entries[i].run, entries[j].run)
    }
}

spec fn is_laid_over<T: Equal + Copy>(
  cells: Map<Point, T>,
  writes: Writes<T>,
  board: Map<Point, T>,
) -> Bool {
  every point: Point { identical(board.get(point), held_with(cells, writes, point)) }
}

proof fn runs_are_the_same<T: Equal + Copy>(
  cells: Map<Point, T>,
  writes: Writes<T>,
  board: Map<Point, T>,
  run: Run,
) {
  require is_laid_over(cells, writes, board)
  claim is_run_with(cells, writes, run) == is_run(board, run)
}

// Whether two boards are those before and after a turn, in either order.
spec fn are_sides<T: Copy>(
  before: Map<Point, T>,
  after: Map<Point, T>,
  a: Map<Point, T>,
  b: Map<Point, T>,
) -> Bool {
  (identical(a, before) and identical(b, after)) or (identical(a, after) and identical(b, before))
}

proof fn lost_runs_are_listed<T: Equal + Copy>(
  cells: Map<Point, T>,
  side: Writes<T>,
  other: Writes<T>,
  side_board: Map<Point, T>,
  other_board: Map<Point, T>,
  after: Map<Point, T>,
  steps: [Step<T>],
  changed: [Point],
  entries: [RunOf<T>],
) {
  require is_laid_over(cells, side, side_board), is_laid_over(cells, other, other_board)
  require are_sides(cells, after, side_board, other_board)
  require every point: Point { changed.has(point) == is_changed(cells, after, steps, point) }

  require lists_lost_runs(cells, side, other, changed, entries)
  claim lists_runs(cells, after, steps, side_board, entries)

  prove every run: Run {
    is_lost(cells, side, other, changed, run)
      == (is_run(side_board, run) and not survives(cells, after, steps, run))
  } by {
    runs_are_the_same(cells, side, side_board, run)
    runs_are_the_same(cells, other, other_board, run)  // A survivor is judged on both boards.
  }
}
