// Why taking a turn back restores its cells, and reports the same runs, exchanged.

part of proved

// Taking a turn back restores the cells that it named, whatever board it's done on.
proof fn undo_restores_named_cells<T: Equal + Copy>(
  before: Map<Point, T>,
  after: Map<Point, T>,
  steps: [Step<T>],
  made: TurnReport<T>,
  undo: [Step<T>],
  later: Map<Point, T>,
) {
  require is_turn_report(before, after, steps, made), is_undo(made, undo)
  claim every point: Point {
    is_named(later, undo, point) == is_named(before, steps, point)
  }

  claim every point: Point {
    identical(
      held_after(later, undo, undo.size, point),
      if is_named(before, steps, point) { before.get(point) } else { later.get(point) },
    )
  }

  undo_restores_in_order(before, made, undo, later, undo.size)
}

proof fn undo_restores_in_order<T: Equal + Copy>(
  before: Map<Point, T>,
  made: TurnReport<T>,
  undo: [Step<T>],
  later: Map<Point, T>,
  done: Int,
) {
  spec named = made.changed + made.unchanged.list()

  require is_undo(made, undo), 0 <= done <= undo.size
  require every change in named { identical(change.before, before.get(change.point)) }
  decreases done

  claim every point: Point {
    identical(
      held_after(later, undo, done, point),
      if (any i in 0..done { named[i].point == point }) {
        before.get(point)
      } else {
        later.get(point)
      },
    )
  }

  if done > 0 { undo_restores_in_order(before, made, undo, later, done - 1) }
}

proof fn twins_share_runs<T: Equal + Copy>(a: Map<Point, T>, b: Map<Point, T>, run: Run) {
  require are_twins(a, b)
  claim is_run(a, run) == is_run(b, run)
}

// Two turns with twin sides and the same survivors list the same runs.
proof fn twin_sides_list_the_same<T: Equal + Copy>(
  before: Map<Point, T>,
  after: Map<Point, T>,
  steps: [Step<T>],
  side: Map<Point, T>,
  entries: [RunOf<T>],
  twin_before: Map<Point, T>,
  twin_after: Map<Point, T>,
  twin_steps: [Step<T>],
  twin_side: Map<Point, T>,
  twin_entries: [RunOf<T>],
) {
  require lists_runs(before, after, steps, side, entries),
    lists_runs(twin_before, twin_after, twin_steps, twin_side, twin_entries)
  require are_twins(side, twin_side)
  require every run: Run {
    survives(before, after, steps, run) == survives(twin_before, twin_after, twin_steps, run)
  }

  claim identical(entries, twin_entries)

  spec runs = entries.map(entry => entry.run)
  spec twin_runs = twin_entries.map(entry => entry.run)
  prove every run: Run { runs.has(run) == twin_runs.has(run) } by {
    twins_share_runs(side, twin_side, run)
  }

  same_members_sorted(runs, twin_runs, (a, b) => run_precedes(a, b))
}

proof fn undo_exchanges_runs<T: Equal + Copy>(
  before: Map<Point, T>,
  after: Map<Point, T>,
  restored: Map<Point, T>,
  steps: [Step<T>],
  undo: [Step<T>],
  made: TurnReport<T>,
  undone: TurnReport<T>,
) {
  require is_turn_report(before, after, steps, made), is_turn_report(after, restored, undo, undone)
  require are_twins(restored, before)
  require every point: Point {
    is_named(after, undo, point) == is_named(before, steps, point)
  }

  claim identical(undone.ended, made.begun) and identical(undone.begun, made.ended)

  // The second turn changes the same cells as the first, since it names the same ones.
  prove every point: Point {
    is_changed(after, restored, undo, point) == is_changed(before, after, steps, point)
  }

  prove every run: Run {
    survives(after, restored, undo, run) == survives(before, after, steps, run)
  } by {
    twins_share_runs(restored, before, run)
  }

  twin_sides_list_the_same(
    after, restored, undo, after, undone.ended, before, after, steps, after, made.begun,
  )
  twin_sides_list_the_same(
    after, restored, undo, restored, undone.begun, before, after, steps, before, made.ended,
  )
}
