// Random turns, compared with a board that makes them by single writes and has no index.

import lineboard { Axis, Board, Change, Direction, NothingToMove, Point, RunOf, Step, TurnReport }
import random { Rng }
import ./plain { Plain }

// Floats show the most. The two zeros are equal but can be told apart, NaN isn't equal to itself,
// and there are too many others for each to have a tag.
const floats = [0.0, -0.0, 1.0, 0.0 / 0.0, 2.0, 3.0, 4.0, 5.0, 6.0]

table Variety | values: Int {
  zeros       | 2
  few         | 4
  many        | 9
}

// The cells that a game uses, as the numbers that each coordinate can be.
type Field = small | wide | scattered | edges

fn Field.coordinates(self) -> List<Int> {
  (low, high) = (Int.min_value(), Int.max_value())
  match self {
    :small => [-1, 0, 1]
    :wide => [-3, -2, -1, 0, 1, 2, 3]
    :scattered => [0, 1, 2, 500, 501, 1 << 40, (1 << 40) + 1]
    :edges => [low, low + 1, low + 2, high - 2, high - 1, high]
  }
}

fn any_point(edit rng: Rng, field: Field) -> Point {
  coordinates = field.coordinates()
  Point(coordinates[rng.below(coordinates.size)], coordinates[rng.below(coordinates.size)])
}

fn any_step(edit rng: Rng, field: Field, variety: Variety) -> Step<F64> {
  (a, b) = (any_point(edit rng, field), any_point(edit rng, field))
  match rng.below(12) {
    0 => :move(a, b)
    1 => :remove(a)
    2..=4 => :swap(a, b)
    else => :place(a, floats[rng.below(variety.values)])
  }
}

// Floats are compared by their bits, so that a wrong zero is seen and a NaN matches.
fn bits_of(report: TurnReport<F64>) -> TurnReport<u64> {
  TurnReport {
    changed: report.changed.map(change => {
      Change { point: change.point, before: change.before?.bits(), after: change.after?.bits() }
    }),
    ended: report.ended.map(entry => RunOf { run: entry.run, value: entry.value.bits() }),
    begun: report.begun.map(entry => RunOf { run: entry.run, value: entry.value.bits() }),
  }
}

fn expect_same_boards(board: Board<F64>, plain: Plain<F64>, probe: Point) {
  expect board.cells.size == plain.cells.size
  for point, value in plain.cells { expect board.get(point)?.bits() == value.bits() }
  for axis in Axis.all {
    expect board.run_through(probe, axis) == plain.run_through(probe, axis)
  }

  for way in Direction.all {
    expect board.first_from(probe, way) == plain.first_from(probe, way)
  }
}

fn expect_writes(steps: [Step<F64>], contents: Map<Point, F64?>) {
  written: List<(Point, u64?)> = steps.map(step => match step {
    :place(point, value) => (point, some(value.bits()))
    :remove(point) => (point, none)
    else => panic("taking back only puts and empties")
  })

  expect written.size == contents.size
  expect Map.of_pairs(written) == Map.of_pairs(contents.map((point, held) => (point, held?.bits())))
}

fn play(edit board: Board<F64>, edit plain: Plain<F64>, steps: [Step<F64>]) {
  before = copy plain
  expected = plain.make_turn(steps) catch refusal {
    expect board.preview_turn(steps) fails refusal
    expect board.make_turn(steps) fails refusal
    return
  }

  for report in [board.preview_turn(steps), board.make_turn(steps)] {
    expect bits_of(report) == bits_of(expected)
    expect_writes(report.undo_steps(), before.contents_named_by(steps))
  }
}

test "turns match a plain board" (field: Field, variety: Variety, seed: u32) {
  set_time_limit(120s)
  var board = Board<F64>.new(), plain = Plain<F64> {}, rng = random.new(seed)
  for _ in 0..30 {
    steps = List.filled_by(rng.below(1 << rng.below(6)), _ => any_step(edit rng, field, variety))
    play(edit board, edit plain, steps)
    expect_same_boards(board, plain, any_point(edit rng, field))
  }
}

test "a NaN is a changed cell only if a step names it" {
  var board = Board<F64>.new()
  for x in 0..3 { board.place(Point(x, 0), 0.0 / 0.0) }
  step = each(
    Step<F64>.move(Point(1, 0), Point(1, 0)),
    Step<F64>.slide(Point(1, 0), :right, 9),
    Step<F64>.slide(Point(1, 0), :down, 0),
  )

  report = board.make_turn([step])
  expect report.changed.map(change => change.point) == [Point(1, 0)]
  expect report.ended.size == 4 and report.begun.size == 4
  expect (report.ended + report.begun).all(entry => entry.run.first == Point(1, 0))
}

const limits = [Int.min_value(), -1, 0, 1, 2, 3, 5, 500, 1 << 40, Int.max_value()]

// Returns a turn with many slides, and the same turn with the matching moves. Nearly every slide is
// of a piece that's there by then, so that a long turn is seldom refused.
fn any_slides(
  edit rng: Rng,
  take plain: Plain<F64>,
  field: Field,
  variety: Variety,
) -> (List<Step<F64>>, List<Step<F64>>) {
  var steps = List<Step<F64>>(), moves = List<Step<F64>>()
  for _ in 0..rng.below(1 << rng.below(6)) {
    pieces = plain.cells.keys()
    if rng.below(2) == 0 and rng.choice(pieces) is some(piece) {
      from = if rng.below(40) == 0 { any_point(edit rng, field) } else { piece }
      (direction, limit) = (Direction.all[rng.below(8)], limits[rng.below(limits.size)])
      steps.push(:slide(from, direction, limit))
      moves.push(:move(from, plain.slide_end(from, direction, limit)))
    } else {
      step = any_step(edit rng, field, variety)
      steps.push(step)
      moves.push(step)
    }

    _ = plain.make_steps(moves.last_items(1)) catch NothingToMove { .. } { continue }
  }

  (steps, moves)
}

fn expect_same_turns(
  take slid: Board<F64>,
  take moved: Board<F64>,
  steps: [Step<F64>],
  moves: [Step<F64>],
) {
  expected = moved.make_turn(moves) catch refusal {
    expect slid.make_turn(steps) fails refusal
    return
  }

  expect bits_of(slid.make_turn(steps)) == bits_of(expected)
  expect slid.cells.size == moved.cells.size
  for point, value in moved.cells { expect slid.get(point)?.bits() == value.bits() }
}

test "turns with slides match a plain board, and the matching moves" (
  field: Field,
  variety: Variety,
  seed: u32,
) {
  set_time_limit(120s)
  var board = Board<F64>.new(), plain = Plain<F64> {}, rng = random.new(seed)
  for _ in 0..15 {
    (steps, moves) = any_slides(edit rng, plain, field, variety)
    expect_same_turns(board, board, steps, moves)
    play(edit board, edit plain, steps)
    expect_same_boards(board, plain, any_point(edit rng, field))
  }
}

fn bits_in(board: Board<F64>) -> Map<Point, u64> {
  Map.of_pairs(board.cells.map((point, value) => (point, value.bits())))
}

fn expect_taken_back(edit board: Board<F64>, before: Map<Point, u64>, report: TurnReport<F64>) {
  (made, undone) = (bits_of(report), bits_of(board.make_turn(report.undo_steps())))
  expect bits_in(board) == before
  expect undone.ended == made.begun and undone.begun == made.ended
  expect undone.changed
    == made.changed.map(change => Change { ..change, before: change.after, after: change.before })
}

test "taking turns back restores the very same cells, and exchanges the runs" (
  field: Field,
  variety: Variety,
  seed: u32,
) {
  set_time_limit(120s)
  var board = Board<F64>.new(), rng = random.new(seed)
  var history = List<(Map<Point, u64>, TurnReport<F64>)>()
  for _ in 0..30 {
    steps = if rng.below(4) == 0 {
      any_slides(edit rng, Plain { cells: board.cells }, field, variety).0
    } else {
      List.filled_by(rng.below(12), _ => any_step(edit rng, field, variety))
    }

    before = bits_in(board)
    preview = board.preview_turn(steps) catch NothingToMove { .. } { continue }
    history.push((before, board.make_turn(steps)))
    var restored = copy board
    expect_taken_back(edit restored, before, preview)
  }

  for _, (before, report) in reverse history { expect_taken_back(edit board, before, report) }
}
