// Why taking a turn back reports the same runs, exchanged.

part of proved

proof fn undo_restores_changes<T: Equal + Copy>(
  before: Map<Point, T>,
  after: Map<Point, T>,
  steps: [Step<T>],
  made: TurnReport<T>,
  undo: [Step<T>],
  done: Int,
) {
  require is_turn_report(before, after, steps, made), is_undo(made, undo), 0 <= done <= undo.size
  decreases done
  claim every point: Point {
    identical(
      held_after(after, undo, done, point),
      if (any i in 0..done { made.changed[i].point == point }) {
        before.get(point)
      } else {
        after.get(point)
      },
    )
  }

  if done > 0 {
    undo_restores_changes(before, after, steps, made, undo, done - 1)
  }
}

// Whether two values are equal, or are the same one, as a NaN may be.
spec fn is_alike<T: Equal + Copy>(a: T?, b: T?) -> Bool { is_equal(a, b) or identical(a, b) }

spec fn are_same_runs<T: Equal + Copy>(a: [RunOf<T>], b: [RunOf<T>]) -> Bool {
  a.size == b.size and every i in 0..a.size {
    a[i].run == b[i].run and is_alike(some(a[i].value), some(b[i].value))
  }
}

spec fn are_alike<T: Equal + Copy>(a: Map<Point, T>, b: Map<Point, T>) -> Bool {
  every point: Point { is_alike(a.get(point), b.get(point)) }
}

proof fn alike_boards_share_runs<T: Equal + Copy>(a: Map<Point, T>, b: Map<Point, T>, run: Run) {
  require are_alike(a, b)
  claim is_run(a, run) == is_run(b, run)
}

// Two turns with alike sides and the same survivors list the same runs.
proof fn alike_sides_list_the_same<T: Equal + Copy>(
  before: Map<Point, T>,
  after: Map<Point, T>,
  steps: [Step<T>],
  side: Map<Point, T>,
  entries: [RunOf<T>],
  twin_before: Map<Point, T>,
  twin_after: Map<Point, T>,
  twin_steps: [Step<T>],
  twin_side: Map<Point, T>,
  twin_entries: [RunOf<T>],
) {
  require lists_runs(before, after, steps, side, entries),
    lists_runs(twin_before, twin_after, twin_steps, twin_side, twin_entries)
  require are_alike(side, twin_side)
  require every run: Run {
    survives(before, after, steps, run) == survives(twin_before, twin_after, twin_steps, run)
  }

  claim are_same_runs(entries, twin_entries)

  spec runs = entries.map(entry => entry.run)
  spec twin_runs = twin_entries.map(entry => entry.run)
  prove every run: Run { runs.has(run) == twin_runs.has(run) } by {
    alike_boards_share_runs(side, twin_side, run)
  }

  same_members_sorted(runs, twin_runs, (a, b) => run_precedes(a, b))
}

proof fn undo_exchanges_runs<T: Equal + Copy>(
  before: Map<Point, T>,
  after: Map<Point, T>,
  restored: Map<Point, T>,
  steps: [Step<T>],
  undo: [Step<T>],
  made: TurnReport<T>,
  undone: TurnReport<T>,
) {
  require is_turn_report(before, after, steps, made), is_undo(made, undo)
  require is_turn(after, restored, undo), is_turn_report(after, restored, undo, undone)
  require every point: Point {
    is_named(before, steps, point) or identical(after.get(point), before.get(point))
  }

  claim are_alike(restored, before)
  claim every change in made.changed { identical(restored.get(change.point), change.before) }
  claim are_same_runs(undone.ended, made.begun) and are_same_runs(undone.begun, made.ended)

  undo_restores_changes(before, after, steps, made, undo, undo.size)

  // The second turn changes the same cells as the first, since it names no others.
  prove every point: Point {
    is_named(after, undo, point) == is_changed(before, after, steps, point)
  }

  prove every run: Run {
    survives(after, restored, undo, run) == survives(before, after, steps, run)
  } by {
    alike_boards_share_runs(restored, before, run)
  }

  alike_sides_list_the_same(
    after, restored, undo, after, undone.ended, before, after, steps, after, made.begun,
  )
  alike_sides_list_the_same(
    after, restored, undo, restored, undone.begun, before, after, steps, before, made.ended,
  )
}
