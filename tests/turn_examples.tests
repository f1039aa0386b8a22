// The cases of the ticket that asked for turns.

import lineboard { Axis, Board, Change, NothingToMove, Point, Run, RunOf, Step, TurnReport }

const low = Int.min_value()
const high = Int.max_value()

type Piece = a | b

fn board_of(a_cells: [(Int, Int)], b_cells: [(Int, Int)] = []) -> Board<Piece> {
  var board = Board<Piece>.new()
  for (x, y) in a_cells { board.place(Point(x, y), :a) }
  for (x, y) in b_cells { board.place(Point(x, y), :b) }
  board
}

// Previews a turn, and then makes it.
fn play(edit board: Board<Piece>, steps: [Step<Piece>]) -> TurnReport<Piece> {
  before = copy board.cells
  preview = board.preview_turn(steps)
  expect board.cells == before
  expect board.make_turn(steps) == preview
  preview
}

fn change(x: Int, y: Int, before: Piece?, after: Piece?) -> Change<Piece> {
  Change { point: Point(x, y), before, after }
}

fn run(value: Piece, axis: Axis, first: (Int, Int), last: (Int, Int)) -> RunOf<Piece> {
  RunOf { run: Run { axis, first: Point(first.0, first.1), last: Point(last.0, last.1) }, value }
}

fn lone(value: Piece, axis: Axis, cell: (Int, Int)) -> RunOf<Piece> { run(value, axis, cell, cell) }

// Returns the runs of length 1 on the other three axes, for some cells of row 0.
fn uprights(cells: [(Piece, Int)]) -> List<RunOf<Piece>> {
  Axis.all[1..].flat_map(axis => cells.map(((value, x)) => lone(value, axis, (x, 0))))
}

test "a slide along its own run" {
  var board = board_of([(0, 0), (1, 0), (2, 0), (3, 0)])
  report = play(edit board, [:move(Point(0, 0), Point(4, 0))])
  expect report.changed == [change(0, 0, :a, none), change(4, 0, none, :a)]
  expect report.ended == [run(:a, :row, (0, 0), (3, 0))] + uprights([(:a, 0)])
  expect report.begun == [run(:a, :row, (1, 0), (4, 0))] + uprights([(:a, 4)])
}

test "a swap, taken back" {
  var board = board_of([(0, 0), (1, 0), (3, 0)], [(2, 0)])
  report = play(edit board, [:swap(Point(2, 0), Point(3, 0))])
  expect report.changed == [change(2, 0, :b, :a), change(3, 0, :a, :b)]
  expect report.ended
    == [run(:a, :row, (0, 0), (1, 0)), lone(:b, :row, (2, 0)), lone(:a, :row, (3, 0))]
      + uprights([(:b, 2), (:a, 3)])
  expect report.begun
    == [run(:a, :row, (0, 0), (2, 0)), lone(:b, :row, (3, 0))] + uprights([(:a, 2), (:b, 3)])

  undone = play(edit board, report.undo_steps())
  expect board.cells == board_of([(0, 0), (1, 0), (3, 0)], [(2, 0)]).cells
  expect undone.ended == report.begun and undone.begun == report.ended
}

test "a stone that flips two" {
  var board = board_of([(0, 0)], [(1, 0), (2, 0)])
  report = play(edit board, [3, 1, 2].map(x => Step<Piece>.place(Point(x, 0), :a)))
  expect report.changed == [change(1, 0, :b, :a), change(2, 0, :b, :a), change(3, 0, none, :a)]
  expect report.ended
    == [lone(:a, :row, (0, 0)), run(:b, :row, (1, 0), (2, 0))] + uprights([(:b, 1), (:b, 2)])
  expect report.begun == [run(:a, :row, (0, 0), (3, 0))] + uprights([(:a, 1), (:a, 2), (:a, 3)])
}

test "a turn that comes to nothing" {
  var board = board_of([(0, 0), (1, 0), (3, 0)])
  steps: List<Step<Piece>> = [
    :place(Point(2, 0), :a),
    :move(Point(2, 0), Point(2, 5)),
    :remove(Point(2, 5)),
    :swap(Point(0, 0), Point(3, 0)),
    :move(Point(1, 0), Point(1, 0)),
    :swap(Point(7, 7), Point(8, 8)),
  ]

  expect play(edit board, steps[..each(steps.size, 0)]) == TurnReport<Piece> {}
  expect board.cells == board_of([(0, 0), (1, 0), (3, 0)]).cells
}

test "a refusal" {
  var board = board_of([(0, 0)])
  steps: List<Step<Piece>> = [
    :move(Point(0, 0), Point(1, 0)),
    :place(Point(5, 5), :b),
    :move(Point(0, 0), Point(2, 0)),
    :move(Point(9, 9), Point(0, 0)),
  ]

  expect board.preview_turn(steps) fails NothingToMove { step: 2, point: Point { x: 0, y: 0 } }
  expect board.make_turn(steps) fails NothingToMove { step: 2, point: Point { x: 0, y: 0 } }
  expect board.cells == board_of([(0, 0)]).cells
  expect board.first_from(Point(0, 0), :right) is none
}

test "a move from an empty cell to itself is refused, and says why" {
  _ = board_of([]).preview_turn([:move(Point(1, 2), Point(1, 2))]) catch e {
    expect "{e}" == "step 0 moves from (1, 2), which is empty"
    return
  }

  expect false
}

test "a capture from corner to corner" {
  var board = board_of([(low, low), (high - 1, high - 1)], [(high, high)])
  report = play(edit board, [:move(Point(low, low), Point(high, high))])
  expect report.changed == [change(low, low, :a, none), change(high, high, :b, :a)]

  least = (low, low)
  inner = (high - 1, high - 1)
  greatest = (high, high)
  expect report.ended == [
    lone(:a, :row, least),
    lone(:b, :row, greatest),
    lone(:a, :column, least),
    lone(:b, :column, greatest),
    lone(:a, :diagonal, least),
    lone(:a, :diagonal, inner),
    lone(:b, :diagonal, greatest),
    lone(:a, :anti_diagonal, least),
    lone(:b, :anti_diagonal, greatest),
  ]

  expect report.begun == [
    lone(:a, :row, greatest),
    lone(:a, :column, greatest),
    run(:a, :diagonal, inner, greatest),
    lone(:a, :anti_diagonal, greatest),
  ]
}

test "the order on an anti-diagonal" {
  var board = board_of([(0, 2), (1, 1), (2, 0), (5, 1), (6, 0)])
  report = play(edit board, [:remove(Point(1, 1)), :swap(Point(9, 9), Point(6, 0))])
  expect report.changed == [change(6, 0, :a, none), change(1, 1, :a, none), change(9, 9, none, :a)]
  expect report.ended.size == 8 and report.begun.size == 7
  expect report.ended[6..]
    == [run(:a, :anti_diagonal, (5, 1), (6, 0)), run(:a, :anti_diagonal, (0, 2), (2, 0))]
  expect report.begun[3..]
    == [(2, 0), (5, 1), (0, 2), (9, 9)].map(cell => lone(:a, :anti_diagonal, cell))
}

// The rest of this file is about slides. It starts with the cases of their ticket.

fn lone_runs(x: Int, y: Int) -> List<RunOf<Piece>> { Axis.all.map(axis => lone(:a, axis, (x, y))) }

// The report of a turn that takes an A from one cell to another, with no equal neighbor at either.
fn lone_move(from: Point, to: Point) -> TurnReport<Piece> {
  changes = [change(from.x, from.y, :a, none), change(to.x, to.y, none, :a)]
  TurnReport {
    changed: changes.sorted_by(entry => (entry.point.y, entry.point.x)),
    ended: lone_runs(from.x, from.y),
    begun: lone_runs(to.x, to.y),
  }
}

test "a slide up to an obstacle" {
  var board = board_of([(0, 0)], [(5, 0)])
  expect play(edit board, [:slide(Point(0, 0), :right, 100)]) == lone_move(Point(0, 0), Point(4, 0))
  expect board.cells == board_of([(4, 0)], [(5, 0)]).cells
}

test "a drop that makes four" {
  var board = board_of([(3, 0), (3, 4), (3, 5), (3, 6)])
  report = play(edit board, [:slide(Point(3, 0), :down, 10)])
  expect report.changed == [change(3, 0, :a, none), change(3, 3, none, :a)]
  expect report.ended == [
    lone(:a, :row, (3, 0)),
    lone(:a, :column, (3, 0)),
    run(:a, :column, (3, 4), (3, 6)),
    lone(:a, :diagonal, (3, 0)),
    lone(:a, :anti_diagonal, (3, 0)),
  ]

  expect report.begun == [
    lone(:a, :row, (3, 3)),
    run(:a, :column, (3, 3), (3, 6)),
    lone(:a, :diagonal, (3, 3)),
    lone(:a, :anti_diagonal, (3, 3)),
  ]
}

test "a slide's limit" {
  (limit, steps) = each((2, 2), (4, 4), (5, 4), (high, 4), (0, 0), (-1, 0), (low, 0))
  var board = board_of([(0, 0)], [(5, -5)])
  expect play(edit board, [:slide(Point(0, 0), :up_right, limit)])
    == if steps == 0 { TurnReport<Piece> {} } else { lone_move(Point(0, 0), Point(steps, -steps)) }
  expect board.cells == board_of([(steps, -steps)], [(5, -5)]).cells
}

test "a slide with nowhere to go" {
  var board = board_of([(0, 0), (1, 0)])
  expect play(edit board, [:slide(Point(0, 0), :right, 9)]) == TurnReport<Piece> {}
  expect board.cells == board_of([(0, 0), (1, 0)]).cells
}

test "a slide stops at the edge, and doesn't go on along it" {
  var board = board_of([(high - 3, 0)])
  expect play(edit board, [:slide(Point(high - 3, 0), :down_right, 10)])
    == lone_move(Point(high - 3, 0), Point(high, 3))

  board = board_of([(low, 7)])
  expect play(edit board, [:slide(Point(low, 7), :up_left, 10)]) == TurnReport<Piece> {}
  expect board.cells == board_of([(low, 7)]).cells
}

test "a slide round a corner, taken back" {
  var board = board_of([(0, 0)], [(4, 0), (3, 6)])
  report = play(edit board, [:slide(Point(0, 0), :right, 9), :slide(Point(3, 0), :down, 9)])
  expect report == lone_move(Point(0, 0), Point(3, 5))

  undone = play(edit board, report.undo_steps())
  expect board.cells == board_of([(0, 0)], [(4, 0), (3, 6)]).cells
  expect undone.ended == report.begun and undone.begun == report.ended
}

test "a slide from an empty cell is refused, whatever its limit" {
  var board = board_of([(0, 0)], [(4, 0)])
  steps: List<Step<Piece>> = [
    :slide(Point(0, 0), :right, 9),
    :slide(Point(0, 0), :down, each(0, -1, 9)),
  ]

  expect board.preview_turn(steps) fails NothingToMove { step: 1, point: Point { x: 0, y: 0 } }
  expect board.make_turn(steps) fails NothingToMove { step: 1, point: Point { x: 0, y: 0 } }
  expect board.cells == board_of([(0, 0)], [(4, 0)]).cells
}

test "a slide crosses the cells that its turn emptied, and stops at one that it filled" {
  var board = board_of([(0, 0)], [(2, 0), (3, 0), (5, 0), (9, 0)])
  steps: List<Step<Piece>> = [
    :remove(Point(3, 0)),
    :slide(Point(2, 0), :down, 1),
    :swap(Point(5, 0), Point(7, 0)),
    :slide(Point(0, 0), :right, 100),
    :move(Point(7, 0), Point(-2, 0)),
    :slide(Point(6, 0), :right, 100),
    :slide(Point(8, 0), :left, 100),
  ]

  _ = play(edit board, steps)
  expect board.cells == board_of([(-1, 0)], [(-2, 0), (2, 1), (9, 0)]).cells
}

test "the greatest limit is a limit, even with an obstacle that's further than any Int" {
  var board = board_of([(low, low)], [(high, high)])
  expect play(edit board, [:slide(Point(low, low), :down_right, high)])
    == lone_move(Point(low, low), Point(-1, -1))
  expect play(edit board, [:slide(Point(-1, -1), :down_right, high)])
    == lone_move(Point(-1, -1), Point(high - 1, high - 1))
}
