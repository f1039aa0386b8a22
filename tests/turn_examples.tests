// The cases of the ticket that asked for turns.

import lineboard { Board, Change, NothingToMove, Point, Step, TurnReport }

const low = Int.min_value()
const high = Int.max_value()

type Piece = a | b

fn board_of(a_cells: [(Int, Int)], b_cells: [(Int, Int)] = []) -> Board<Piece> {
  var board = Board<Piece>.new()
  for (x, y) in a_cells { board.place(Point(x, y), :a) }
  for (x, y) in b_cells { board.place(Point(x, y), :b) }
  board
}

// Previews a turn, and then makes it.
fn play(edit board: Board<Piece>, steps: [Step<Piece>]) -> TurnReport<Piece> {
  before = copy board.cells
  preview = board.preview_turn(steps)
  expect board.cells == before
  expect board.make_turn(steps) == preview
  preview
}

fn change(x: Int, y: Int, before: Piece?, after: Piece?) -> Change<Piece> {
  Change { point: Point(x, y), before, after }
}

test "a slide along its own run" {
  var board = board_of([(0, 0), (1, 0), (2, 0), (3, 0)])
  report = play(edit board, [:move(Point(0, 0), Point(4, 0))])
  expect report.changed == [change(0, 0, :a, none), change(4, 0, none, :a)]
}

test "a swap" {
  var board = board_of([(0, 0), (1, 0), (3, 0)], [(2, 0)])
  report = play(edit board, [:swap(Point(2, 0), Point(3, 0))])
  expect report.changed == [change(2, 0, :b, :a), change(3, 0, :a, :b)]
}

test "a stone that flips two" {
  var board = board_of([(0, 0)], [(1, 0), (2, 0)])
  report = play(edit board, [3, 1, 2].map(x => Step<Piece>.place(Point(x, 0), :a)))
  expect report.changed == [change(1, 0, :b, :a), change(2, 0, :b, :a), change(3, 0, none, :a)]
}

test "a turn that comes to nothing" {
  var board = board_of([(0, 0), (1, 0), (3, 0)])
  steps: List<Step<Piece>> = [
    :place(Point(2, 0), :a),
    :move(Point(2, 0), Point(2, 5)),
    :remove(Point(2, 5)),
    :swap(Point(0, 0), Point(3, 0)),
    :move(Point(1, 0), Point(1, 0)),
    :swap(Point(7, 7), Point(8, 8)),
  ]

  expect play(edit board, steps[..each(steps.size, 0)]) == TurnReport<Piece> {}
  expect board.cells == board_of([(0, 0), (1, 0), (3, 0)]).cells
}

test "a refusal" {
  var board = board_of([(0, 0)])
  steps: List<Step<Piece>> = [
    :move(Point(0, 0), Point(1, 0)),
    :place(Point(5, 5), :b),
    :move(Point(0, 0), Point(2, 0)),
    :move(Point(9, 9), Point(0, 0)),
  ]

  expect board.preview_turn(steps) fails NothingToMove { step: 2, point: Point { x: 0, y: 0 } }
  expect board.make_turn(steps) fails NothingToMove { step: 2, point: Point { x: 0, y: 0 } }
  expect board.cells == board_of([(0, 0)]).cells
  expect board.first_from(Point(0, 0), :right) is none
}

test "a move from an empty cell to itself is refused, and says why" {
  _ = board_of([]).preview_turn([:move(Point(1, 2), Point(1, 2))]) catch e {
    expect "{e}" == "step 0 moves from (1, 2), which is empty"
    return
  }

  expect false
}

test "a capture from corner to corner" {
  var board = board_of([(low, low), (high - 1, high - 1)], [(high, high)])
  report = play(edit board, [:move(Point(low, low), Point(high, high))])
  expect report.changed == [change(low, low, :a, none), change(high, high, :b, :a)]
}

test "the order on an anti-diagonal" {
  var board = board_of([(0, 2), (1, 1), (2, 0), (5, 1), (6, 0)])
  report = play(edit board, [:remove(Point(1, 1)), :swap(Point(9, 9), Point(6, 0))])
  expect report.changed == [change(6, 0, :a, none), change(1, 1, :a, none), change(9, 9, none, :a)]
}
