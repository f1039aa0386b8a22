// The claims that are about all of the board's calls together.

part proofs/undo, proofs/matching_moves

import ./counted_set
import ./equality { is_equal }
import ./geometry { steps_to }
import ./lineboard {
  Axis, Board, Direction, Point, Run, RunOf, Step, TurnReport, held_after, is_changed, is_named,
  is_refused, is_run, is_turn, is_turn_report, is_undo, lists_runs, NothingToMove, cell_precedes,
  is_named_by, is_refusal, is_slide, is_stuck, lists_changes, only_one_slide, run_precedes,
  survives,
}
import ./tags

// The other claims are about calls that return, so this makes every call, on any board. It isn't
// `must only panic explicitly` in lineboard.stet, since each caller would then have to prove the
// guards in the calls that are inlined.
pub fn make_every_call(
  edit board: Board<Int>,
  a: Point,
  b: Point,
  value: Int,
  axis: Axis,
  direction: Direction,
  is_placing: Bool,
) {
  claim terminates
  claim never panics except [counted_set.one_more, tags.run_length, "deep recursion"]

  _ = Board<Int>.new()
  _ = a.step(direction)
  _ = board.get(a)
  _ = board.first_from(a, direction)
  _ = board.count_between(a, b) catch _ { 0 }
  _ = board.run_through(a, axis)
  _ = board.preview_place(a, value)
  _ = board.preview_remove(a)

  // One write after the other would leave out some boards, such as an empty one.
  if is_placing { board.place(a, value) } else { board.remove(a) }
}

// The same, for any turn.
pub fn make_any_turn(edit board: Board<Int>, steps: [Step<Int>]) {
  claim terminates
  claim never panics except [counted_set.one_more, tags.run_length, "deep recursion"]

  _ = board.preview_turn(steps) catch _ { TurnReport<Int> {} }
  _ = take_back(edit board, steps) catch _ { return }
}

// A run's length only panics if it doesn't fit in an Int.
pub fn measure(run: Run) -> Int {
  proved require steps_to(run.first, run.last, run.axis).abs() < Int.max_value()
  claim terminates
  claim never panics

  run.length()
}

// Makes a turn and takes it back. That's never refused, it gives each cell the very contents that
// it had, and it reports the same runs, exchanged.
fn take_back<T: Equal + Copy + Owned>(
  edit board: Board<T>,
  steps: [Step<T>],
) -> (TurnReport<T>, TurnReport<T>) {
  claim fails == is_refused(old board.cells, steps)
  claim are_twins(board.cells, old board.cells)
  claim if succeeds {
    (made, undone) = result
    identical(undone.ended, made.begun) and identical(undone.begun, made.ended)
  }

  made = board.make_turn(steps)
  spec after = board.cells
  undo = made.undo_steps()
  proof undo_restores_named_cells(old board.cells, after, steps, made, undo, after)
  undone = board.make_turn(undo)
  proof undo_exchanges_runs(old board.cells, after, board.cells, steps, undo, made, undone)
  (made, undone)
}

// Plays any number of turns, and takes back those that weren't refused, latest first. That leaves
// the very same pieces in the very same cells.
// allow(deep-input): this is only here to be proved, and no program calls it.
fn take_back_game<T: Equal + Copy + Owned>(edit board: Board<T>, turns: [List<Step<T>>]) {
  decreases turns.size
  claim succeeds and are_twins(board.cells, old board.cells)

  steps = turns.first() else return
  made = board.make_turn(steps) catch _ { return take_back_game(edit board, turns[1..]) }
  spec after = board.cells
  take_back_game(edit board, turns[1..])
  undo = made.undo_steps()
  proof undo_restores_named_cells(old board.cells, after, steps, made, undo, board.cells)
  board.make_turn(undo)
}

// Whether each cell has the very same contents on two boards, and not merely equal ones.
spec fn are_twins<T: Copy>(a: Map<Point, T>, b: Map<Point, T>) -> Bool {
  every point: Point { identical(a.get(point), b.get(point)) }
}

type Outcome<T> = made(TurnReport<T>) | refused(NothingToMove)

// Makes a turn on one board, and the matching moves on its twin. They give the same report or
// failure, and leave the same cells.
fn slide_and_move<T: Equal + Copy + Owned>(
  edit slid: Board<T>,
  edit moved: Board<T>,
  steps: [Step<T>],
  moves: [Step<T>],
) -> (Outcome<T>, Outcome<T>) {
  spec cells = old slid.cells
  claim if identical(old moved.cells, cells) and are_matching_moves(cells, steps, moves) {
    identical(result.0, result.1)
      and every point: Point { identical(slid.cells.get(point), moved.cells.get(point)) }
  }

  outcomes = (try_turn(edit slid, steps), try_turn(edit moved, moves))
  proof if identical(old moved.cells, cells) and are_matching_moves(cells, steps, moves) {
    matching_moves_end_alike(cells, steps, slid.cells, outcomes.0, moves, moved.cells, outcomes.1)
  }

  outcomes
}

fn try_turn<T: Equal + Copy + Owned>(edit board: Board<T>, steps: [Step<T>]) -> Outcome<T> {
  claim is_outcome(old board.cells, board.cells, steps, result)

  :made(board.make_turn(steps) catch refusal { return :refused(refusal) })
}

// Whether these are the same steps, but with each slide as a move to where it has to stop.
spec fn are_matching_moves<T: Copy>(
  cells: Map<Point, T>,
  steps: [Step<T>],
  moves: [Step<T>],
) -> Bool {
  moves.size == steps.size and every position, step in steps {
    match step {
      :slide(from, direction, limit) => moves[position] is :move(start, end)
        and start == from
        and is_slide(
          point => held_after(cells, steps, position, point) is not none,
          from,
          direction,
          limit,
          end,
        )
      else => identical(moves[position], step)
    }
  }
}

// This has `take_back_game` and `slide_and_move` proved for boards of Int, as well as for the
// values below.
pub fn use_ints(edit board: Board<Int>, edit twin: Board<Int>, steps: List<Step<Int>>) {
  take_back_game(edit board, [steps])
  _ = slide_and_move(edit board, edit twin, steps, steps)
}

// A generic function is only proved for the types that it's used with, and a program can't be
// released unless the proofs go through for its own. The demo and the benchmarks use Int, Text and
// variants. This adds the types whose `==` is more than a match of bits: NaN isn't equal to itself,
// 0.0 and -0.0 are equal, and so are Sets and Maps that are in different orders.
pub data Crate { labels: Set<Text>, weights: Map<Text, F64>, sizes: List<F32> }

pub fn use_other_values(a: Point, b: Point, float: F64, crate: Crate, direction: Direction) {
  use_value(a, b, float, direction)
  use_value(a, b, crate, direction)
}

// These are large types, on which a proof runs out of time if it looks inside `==`.
pub data Vec { x: F64, y: F64 }

pub data Unit {
  name: Text,
  speed: Vec,
  facing: Vec,
  health: F64,
  armor: F32,
  owner: Int?,
  items: List<Text>,
  buffs: Map<Text, F64>,
  tags: Set<Text>,
}

pub type Order = idle | go(Vec) | attack(Text, F32) | patrol(List<Vec>)
pub data Squad { members: List<Unit>, leader: Unit?, orders: List<Order>, bounds: [Vec; 4] }

pub fn use_large_values(a: Point, b: Point, unit: Unit, squad: Squad, direction: Direction) {
  use_value(a, b, unit, direction)
  use_value(a, b, squad, direction)
}

// A proof's numbers, texts and lists have no limits, so it has to show that they fit wherever
// they're passed as a T. That's hardest if they're inside an optional.
pub fn use_optional_values(a: Point, b: Point, number: Int?, text: Text?, list: List<Int>?) {
  use_value(a, b, number, :right)
  use_value(a, b, text, :right)
  use_value(a, b, list, :right)
}

// The prover treats a tuple, an optional or a list differently if no record is around it, and again
// if its `==` is more than a match of bits.
pub type Piece { team: Int, id: Int }

pub Piece is Equal {
  fn equals(self, other: Self) -> Bool { @team == other.team }
}

pub fn use_nested_values(
  a: Point,
  b: Point,
  pair: (Int, List<F64>),
  floats: List<F64>?,
  mixed: (Text?, Set<Text>, List<Piece>?)?,
) {
  use_value(a, b, pair, :right)
  use_value(a, b, floats, :right)
  use_value(a, b, mixed, :right)
}

fn use_value<T: Equal + Copy + Owned>(a: Point, b: Point, value: T, direction: Direction) {
  var board = Board<T>.new()
  _ = board.preview_place(a, value)
  board.place(a, value)
  _ = board.get(b)
  _ = board.first_from(b, direction)
  _ = board.count_between(a, b)
  _ = board.run_through(b, direction.axis)
  _ = board.preview_remove(b)
  board.remove(b)

  steps: List<Step<T>> = [:place(a, value), :move(a, b), :slide(b, direction, 9)]
  _ = board.preview_turn(steps)
  _ = take_back(edit board, steps)
  take_back_game(edit board, [steps])
  var twin = copy board
  _ = slide_and_move(edit board, edit twin, steps, steps)
}
