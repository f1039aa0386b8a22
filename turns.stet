// Turns, which change several cells at once.
//
// A turn is first worked out as a set of writes, without touching the board, in drafts.stet. Its
// report comes from those, so a preview and the turn itself share all but the last loop.

part of lineboard

pub type Step<T> =
  | place(Point, T)     // Puts a value in a cell, in place of any that's there.
  | remove(Point)       // Empties a cell, which may be empty already.
  | move(Point, Point)  // Moves the first cell's value to the second, in place of any that's there.
  | swap(Point, Point)  // Swaps the contents of two cells. Either or both may be empty.

  // Moves a cell's value in a direction, by at most that many cells. It stops sooner if it comes to
  // an occupied cell or the board's edge.
  | slide(Point, Direction, Int)

// How the board after a turn differs from the board before it. A run survives if both boards have
// it, and none of its cells changed. Cells are in order of y and then x, and runs are in order of
// their axis and then their first cell.
pub data TurnReport<T> {
  changed: List<Change<T>> = [],
  ended: List<RunOf<T>> = [],              // The runs of the board before that didn't survive.
  begun: List<RunOf<T>> = [],              // The runs of the board after that aren't survivors.
  unchanged: Unchanged<T> = Unchanged {},  // Only for `undo_steps`.
}

// The other cells that a step named. An equal value may still be a different piece, so taking the
// turn back needs these too.
pub type Unchanged<T> { cells: List<Change<T>> = [] }

// The boards don't differ in those cells, so two reports are equal if their three lists are.
pub Unchanged<T> is Equal {
  fn equals(self, _other: Self) -> Bool { true }
}

// A cell that a step named, and its contents on each side of the turn. It's a changed cell if those
// aren't equal.
pub data Change<T> { point: Point, before: T?, after: T? }

// A run, and the value in its first cell.
pub data RunOf<T> { run: Run, value: T }

// A turn would move or slide from a cell that's empty by then. Its steps are counted from 0.
pub data NothingToMove { step: Int, point: Point }

NothingToMove is Shown {
  fn text(self) -> Text { "step {@step} moves from {@point}, which is empty" }
}

// What each cell that a turn names holds at the end of it.
type Writes<T> = Map<Point, T?>

// Carries out the steps in order. If it fails, the board is left as it was.
pub fn Board.make_turn(edit self, steps: [Step<T>]) -> ignorable TurnReport<T> fails NothingToMove {
  claim fails == is_refused(old @cells, steps)
  claim if fails NothingToMove(failure) { is_refusal(old @cells, steps, failure) }
  claim if fails { identical(self, old self) } else { is_turn(old @cells, @cells, steps) }
  claim every point: Point {
    is_named(old @cells, steps, point) or identical(@cells.get(point), (old @cells).get(point))
  }

  claim if succeeds { is_turn_report(old @cells, @cells, steps, result) }
  claim if succeeds and (old self).preview_turn(steps) returns preview {
    identical(result, preview)
  }

  writes = @writes_of(steps)
  report = @report_of(writes)
  for point, contents in writes {
    invariant every cell: Point {
      identical(
        @cells.get(cell),
        if _rest.has(cell) { (old @cells).get(cell) } else { held_with(old @cells, writes, cell) },
      )
    }

    _ = if contents is some(value) { @store(point, value) } else { @clear(point) }
  }

  proof turn_comes_true(old @cells, @cells, steps, writes, report)
  report
}

// Returns the report that `make_turn` would, or fails as it would.
pub fn Board.preview_turn(self, steps: [Step<T>]) -> TurnReport<T> fails NothingToMove {
  claim fails == is_refused(@cells, steps)
  claim if fails NothingToMove(failure) { is_refusal(@cells, steps, failure) }
  claim if succeeds { foretells_turn(@cells, steps, result) }

  writes = @writes_of(steps)
  report = @report_of(writes)
  proof turn_is_foretold(@cells, steps, writes, report)
  report
}

// Returns a turn that gives each cell that this one named the very contents that it had. That
// overwrites whatever has happened to them since, so take turns back latest first.
pub fn TurnReport.undo_steps<T: Copy>(self) -> List<Step<T>> {
  claim is_undo(self, result)

  @changed.map(change => change.undo_step()) + @unchanged.cells.map(change => change.undo_step())
}

fn Change.undo_step<T: Copy>(self) -> Step<T> {
  match @before {
    some(value) => :place(@point, value)
    none => :remove(@point)
  }
}

// Returns what a cell would hold after the writes.
fn Board.get_after(self, writes: Writes<T>, point: Point) -> read T? {
  claim identical(result, held_with(@cells, writes, point))

  written = writes.get(point) else return @cells.get(point)
  written
}

fn Board.report_of(self, writes: Writes<T>) -> TurnReport<T> {
  claim reports_writes(@cells, writes, result)

  changed = @written_cells(writes, are_changed: true)
  unchanged = @written_cells(writes, are_changed: false)
  no_writes = Writes<T>()
  TurnReport {
    changed: changed.map(point => @change_at(writes, point)),
    ended: @runs_only_in(no_writes, writes, changed),
    begun: @runs_only_in(writes, no_writes, changed),
    unchanged: Unchanged { cells: unchanged.map(point => @change_at(writes, point)) },
  }
}

// Returns the cells that the writes change, or else the other ones that they name, in order.
fn Board.written_cells(self, writes: Writes<T>, are_changed: Bool) -> List<Point> {
  claim are_written_cells(@cells, writes, are_changed, result)

  var points = writes.keys()
  points.retain(point => are_equal(@get_after(writes, point), @cells.get(point)) != are_changed)
  prove every point: Point {
    points.has(point) == is_written(@cells, writes, are_changed, point)
  }

  points.sort_by(point => (point.y, point.x))
  points
}

fn Board.change_at(self, writes: Writes<T>, point: Point) -> Change<T> {
  Change { point, before: @cells.get(point), after: @get_after(writes, point) }
}

// The rest of this file compares the two sides of a turn. Each is the board with some writes laid
// over it, of which the side before the turn has none.

// Returns the runs of one side that aren't survivors.
fn Board.runs_only_in(self, side: Writes<T>, other: Writes<T>, changed: [Point]) -> List<RunOf<T>> {
  proved require are_differences(@cells, side, other, changed)
  claim lists_lost_runs(@cells, side, other, changed, result)

  var runs = List<Run>()
  for done, axis in Axis.all {
    invariant every run: Run {
      runs.has(run) == (Int(run.axis) < done and is_lost(@cells, side, other, changed, run))
    }

    invariant runs.all_distinct(run => (run.axis, run.first))

    points = @disturbed_cells(side, other, changed, axis)
    spec disturbed = points
    found = @runs_through(side, points, axis)
    proof disturbed_runs_are_the_lost_ones(@cells, side, other, changed, axis, disturbed, found)
    runs.append(found)
  }

  runs.sort_by(run => (Int(run.axis), run.first.y, run.first.x))
  runs.map(run => RunOf { run, value: @get_after(side, run.first) else never })
}

// A run isn't a survivor if it has a changed cell, or if one extends it on the other side. This
// returns those cells, and the ends that they extend.
fn Board.disturbed_cells(
  self,
  side: Writes<T>,
  other: Writes<T>,
  changed: [Point],
  axis: Axis,
) -> List<Point> {
  claim every cell: Point {
    result.has(cell) == is_disturbed(@cells, side, other, changed, axis, cell)
  }

  var points = List<Point>()
  for done, point in changed {
    invariant every cell: Point {
      points.has(cell) == is_disturbed(@cells, side, other, changed[..done], axis, cell)
    }

    proof change_disturbs_neighbors(@cells, side, other, changed, done, axis)
    @add_disturbed(edit points, side, other, point, axis)
  }

  points
}

// Adds the cells that one changed cell disturbs.
fn Board.add_disturbed(
  self,
  edit points: List<Point>,
  side: Writes<T>,
  other: Writes<T>,
  point: Point,
  axis: Axis,
) {
  claim every cell: Point {
    points.has(cell) == ((old points).has(cell) or disturbs(@cells, side, other, point, axis, cell))
  }

  if @get_after(side, point) is not none { points.push(point) }
  value = @get_after(other, point) else return
  for sign in [-1, 1] {
    if moved(point, axis, sign) is some(next) and are_equal(@get_after(side, next), value) {
      points.push(next)
    }
  }
}

// Returns the runs that some occupied cells are in.
fn Board.runs_through(self, side: Writes<T>, take points: List<Point>, axis: Axis) -> List<Run> {
  proved require every point in points { held_with(@cells, side, point) is not none }
  claim are_runs_through(@cells, side, old points, axis, result)
  claim every i in 0..result.size, j in i + 1..result.size {
    is_before(result[i].first, result[j].first, axis)
  }

  // Finding a run takes a step for each write in it, so it's only done for the first of its cells.
  sort_along(edit points, axis)
  stops = Stops(side.keys(), axis)
  var runs = List<Run>()
  for done, point in points {
    invariant every run in runs {
      run.axis == axis
        and is_run_with(@cells, side, run)
        and any i in 0..done { covers(run, points[i]) }
    }

    invariant every i in 0..done {
      any run in runs { covers(run, points[i]) }
    }

    invariant every i in 0..runs.size, j in i + 1..runs.size {
      is_before(runs[i].first, runs[j].first, axis)
    }

    if runs.last() is some(run) and run.has(point) { continue }
    found = @run_after(side, stops, point)
    proof if runs.last() is some(run) { runs_keep_order(@cells, side, run, found, point) }
    runs.push(found)
  }

  runs
}

// Returns the run that an occupied cell is in, after the writes.
fn Board.run_after(self, side: Writes<T>, stops: Stops, point: Point) -> Run {
  proved require held_with(@cells, side, point) is not none,
    every cell: Point { stops.has(cell) == side.has(cell) }
  claim result.axis == stops.axis and covers(result, point) and is_run_with(@cells, side, result)

  first = @end_of_run(side, stops, point, -1)
  Run { axis: stops.axis, first, last: @end_of_run(side, stops, point, 1) }
}

fn Run.has(self, point: Point) -> Bool {
  claim result == covers(self, point)

  line_number(point, @axis) == line_number(@first, @axis)
    and along(@first, @axis) <= along(point, @axis) <= along(@last, @axis)
}

// Returns the last cell of a run, or its first if the sign is -1. It steps through the written
// cells, which are the stops, and jumps over the others.
fn Board.end_of_run(self, side: Writes<T>, stops: Stops, start: Point, sign: Int) -> Point {
  proved require sign == 1 or sign == -1, held_with(@cells, side, start) is not none
  proved require every cell: Point { stops.has(cell) == side.has(cell) }
  claim is_stretch(@cells, side, start, result, stops.axis, sign)
  claim not is_linked_with(@cells, side, result, stops.axis, sign)

  var end = start
  while moved(end, stops.axis, sign) is some(next)
      and are_equal(@get_after(side, next), @get_after(side, end)) {
    invariant is_stretch(@cells, side, start, end, stops.axis, sign)
    decreases (1 << 64) - distance(start, end, stops.axis, sign)

    far = if side.has(next) { next } else { @jump(stops, next, sign) }
    prove is_stretch(@cells, side, next, far, stops.axis, sign)
    proof stretches_join(@cells, side, start, end, next, far, stops.axis, sign)
    end = far
  }

  end
}

// Returns the end of a cell's run on the board as it is, or the cell before a stop if that's
// sooner.
fn Board.jump(self, stops: Stops, start: Point, sign: Int) -> Point {
  proved require sign == 1 or sign == -1, @cells.has(start)
  claim in_line(start, result, stops.axis) and distance(start, result, stops.axis, sign) >= 0
  claim every point: Point {
    if is_ahead(start, point, stops.axis, sign) and distance(point, result, stops.axis, sign) >= 0 {
      not stops.has(point) and is_equal(@cells.get(point), @cells.get(start))
    }
  }

  run = @run_through(start, stops.axis) else never
  if stops.first_from(start, sign) is some(stop) and run.has(stop) {
    return ahead(stop, stops.axis, -sign)
  }

  if sign > 0 { run.last } else { run.first }
}
