// Why a turn with slides ends as it would with the matching moves.

part of proved

// What `make_turn` claims of a call.
spec fn is_outcome<T: Equal + Copy>(
  before: Map<Point, T>,
  after: Map<Point, T>,
  steps: [Step<T>],
  outcome: Outcome<T>,
) -> Bool {
  match outcome {
    :made(report) => not is_refused(before, steps)
      and is_turn(before, after, steps)
      and is_turn_report(before, after, steps, report)
    :refused(failure) => is_refusal(before, steps, failure) and identical(after, before)
  }
}

proof fn matching_moves_keep_step<T: Equal + Copy>(
  cells: Map<Point, T>,
  steps: [Step<T>],
  moves: [Step<T>],
  done: Int,
) {
  require are_matching_moves(cells, steps, moves), 0 <= done <= steps.size
  decreases done
  claim every point: Point {
    identical(held_after(cells, steps, done, point), held_after(cells, moves, done, point))
  }

  claim every position in 0..done {
    is_stuck(cells, steps, position) == is_stuck(cells, moves, position)
  }

  claim every position in 0..done, point: Point {
    is_named_by(cells, steps, position, point) == is_named_by(cells, moves, position, point)
  }

  if done > 0 {
    matching_moves_keep_step(cells, steps, moves, done - 1)
    if steps[done - 1] is :slide(from, direction, limit) and moves[done - 1] is :move(_, end) {
      only_one_slide(cells, steps, done - 1, from, direction, limit, end)
    }
  }
}

// Two turns that name the same cells, and leave the same contents in them, have the same report.
proof fn only_one_report<T: Equal + Copy>(
  before: Map<Point, T>,
  steps: [Step<T>],
  after: Map<Point, T>,
  report: TurnReport<T>,
  twin_steps: [Step<T>],
  twin_after: Map<Point, T>,
  twin_report: TurnReport<T>,
) {
  require is_turn_report(before, after, steps, report),
    is_turn_report(before, twin_after, twin_steps, twin_report)
  require are_twins(after, twin_after)
  require every point: Point {
    is_named(before, steps, point) == is_named(before, twin_steps, point)
  }

  claim identical(report, twin_report)

  spec points = report.changed.map(change => change.point)
  spec twin_points = twin_report.changed.map(change => change.point)
  prove every point: Point {
    is_changed(before, after, steps, point) == is_changed(before, twin_after, twin_steps, point)
  }

  same_members_sorted(points, twin_points, (a, b) => cell_precedes(a, b))
  same_members_sorted(
    report.unchanged.list().map(change => change.point),
    twin_report.unchanged.list().map(change => change.point),
    (a, b) => cell_precedes(a, b),
  )

  // The same runs survive both turns, so the same ones are listed.
  prove every run: Run {
    survives(before, after, steps, run) == survives(before, twin_after, twin_steps, run)
  } by {
    twins_share_runs(after, twin_after, run)
  }

  twin_sides_list_the_same(
    before, after, steps, before, report.ended, before, twin_after, twin_steps, before,
    twin_report.ended,
  )
  twin_sides_list_the_same(
    before, after, steps, after, report.begun, before, twin_after, twin_steps, twin_after,
    twin_report.begun,
  )
}

proof fn matching_moves_end_alike<T: Equal + Copy>(
  before: Map<Point, T>,
  steps: [Step<T>],
  slid: Map<Point, T>,
  slid_outcome: Outcome<T>,
  moves: [Step<T>],
  moved: Map<Point, T>,
  moved_outcome: Outcome<T>,
) {
  require are_matching_moves(before, steps, moves)
  require is_outcome(before, slid, steps, slid_outcome),
    is_outcome(before, moved, moves, moved_outcome)
  claim identical(slid_outcome, moved_outcome) and are_twins(slid, moved)

  matching_moves_keep_step(before, steps, moves, steps.size)
  if slid_outcome is :made(report) and moved_outcome is :made(twin_report) {
    only_one_report(before, steps, slid, report, moves, moved, twin_report)
  }
}
