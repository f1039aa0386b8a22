// Taking turns back, on a board whose pieces compare equal but can be told apart.

import lineboard { Axis, Board, Point, Run, RunOf, Step, TurnReport }

type Piece { team: Text, id: Int }

Piece is Equal {
  fn equals(self, other: Self) -> Bool { @team == other.team }
}

fn piece(id: Int) -> Piece { Piece { team: "A", id } }

fn team_row() -> Board<Piece> {
  var board = Board<Piece>.new()
  for x in 0..3 { board.place(Point(x, 0), piece(x + 1)) }
  board
}

const team_ids = [(Point(0, 0), 1), (Point(1, 0), 2), (Point(2, 0), 3)]

// These three give each piece as its id, since `==` would take any piece for any other.

fn ids(board: Board<Piece>) -> List<(Point, Int)> {
  board.cells.map((point, held) => (point, held.id)).sorted_by(((point, _)) => (point.y, point.x))
}

fn changes(report: TurnReport<Piece>) -> List<(Point, Int?, Int?)> {
  report.changed.map(change => (change.point, change.before?.id, change.after?.id))
}

fn runs(entries: [RunOf<Piece>]) -> List<(Run, Int)> {
  entries.map(entry => (entry.run, entry.value.id))
}

fn row(first: Int, last: Int, id: Int) -> List<(Run, Int)> {
  [(Run { axis: :row, first: Point(first, 0), last: Point(last, 0) }, id)]
}

fn uprights(x: Int, id: Int) -> List<(Run, Int)> {
  Axis.all[1..].map(axis => (Run { axis, first: Point(x, 0), last: Point(x, 0) }, id))
}

test "a row that shifts" {
  var board = team_row()
  report = board.make_turn([2, 1, 0].map(x => Step<Piece>.slide(Point(x, 0), :right, 1)))
  expect changes(report) == [(Point(0, 0), 1, none), (Point(3, 0), none, 3)]
  expect runs(report.ended) == row(0, 2, 1) + uprights(0, 1)
  expect runs(report.begun) == row(1, 3, 1) + uprights(3, 3)

  undone = board.make_turn(report.undo_steps())
  expect ids(board) == team_ids
  expect changes(undone) == [(Point(0, 0), none, 1), (Point(3, 0), 3, none)]
  expect runs(undone.ended) == runs(report.begun) and runs(undone.begun) == runs(report.ended)
}

test "a swap of teammates is taken back, by its report or its preview's" {
  var board = team_row()
  steps: List<Step<Piece>> = [:swap(Point(0, 0), Point(2, 0))]
  preview = board.preview_turn(steps)
  report = board.make_turn(steps)
  expect report == TurnReport<Piece> {}
  expect ids(board) == [(Point(0, 0), 3), (Point(1, 0), 2), (Point(2, 0), 1)]

  expect board.make_turn(each(report, preview).undo_steps()) == TurnReport<Piece> {}
  expect ids(board) == team_ids
}

test "a zero gets its sign back" {
  var board = Board<F64>.new()
  board.place(Point(0, 0), 0.0)
  report = board.make_turn([:place(Point(0, 0), -0.0)])
  board.make_turn(report.undo_steps())
  expect 1.0 / board.cells[Point(0, 0)] == F64.infinity()
}

test "two turns, latest first" {
  var board = team_row()
  first = board.make_turn([:move(Point(0, 0), Point(2, 0))])
  second = board.make_turn([:place(Point(1, 0), piece(9))])
  board.make_turn(second.undo_steps())
  expect ids(board) == [(Point(1, 0), 2), (Point(2, 0), 1)]
  board.make_turn(first.undo_steps())
  expect ids(board) == team_ids
}

type Chessman = rook | king

test "taking back an older turn overwrites its cells, whatever has happened to them since" {
  var board = Board<Chessman>.new()
  board.place(Point(0, 0), :rook)
  first = board.make_turn([:move(Point(0, 0), Point(1, 0))])
  board.make_turn([:move(Point(1, 0), Point(2, 0)), :place(Point(0, 0), :king)])
  board.make_turn(first.undo_steps())
  expect board.cells == Map.of_pairs([(Point(0, 0), Chessman.rook), (Point(2, 0), :rook)])
}
