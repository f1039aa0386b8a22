import lineboard { Axis, Board, Direction, NotInLine, Point, Report, Run, Split }

const low = Int.min_value()
const high = Int.max_value()

fn board_of(points: [Point]) -> Board<Text> {
  var board = Board<Text>.new()
  for point in points { board.place(point, "x") }
  board
}

test "an empty board has nothing in any direction" {
  board = board_of([])
  expect board.first_from(Point(0, 0), each(Direction.all)) is none
  expect board.count_between(Point(low, low), Point(high, high)) == 0
}

test "a rook sees the nearest piece, and the next one once that's gone" {
  var board = board_of([Point(0, 0), Point(5, 0), Point(9, 0), Point(3, 1)])
  expect board.first_from(Point(0, 0), :right) == Point(5, 0)
  expect board.first_from(Point(0, 0), :left) is none
  board.remove(Point(5, 0))
  expect board.first_from(Point(0, 0), :right) == Point(9, 0)
  expect board.first_from(Point(9, 0), :right) is none
}

test "a count leaves out both ends, and needs a straight line" {
  board = board_of([Point(0, 0), Point(2, 2), Point(3, 3), Point(7, 7), Point(3, 4)])
  expect board.count_between(Point(0, 0), Point(7, 7)) == 2
  expect board.count_between(Point(8, 8), Point(0, 0)) == 3
  expect board.count_between(Point(2, 2), Point(2, 2)) == 0
  expect board.count_between(Point(0, 0), Point(3, 4)) fails NotInLine { .. }
}

// A walk would take centuries.
test "the whole board is crossed at once" {
  board = board_of([Point(low, low), Point(high, high), Point(low, high), Point(high, low)])
  expect board.first_from(Point(low, low), :right) == Point(high, low)
  expect board.first_from(Point(low, high), :up) == Point(low, low)
  expect board.first_from(Point(high, high), :up_left) == Point(low, low)
  expect board.first_from(Point(low, high), :up_right) == Point(high, low)
  expect board.count_between(Point(low, high), Point(high, low)) == 0
}

test "a line doesn't carry on at the opposite edge" {
  board = board_of([Point(low, 1), Point(1, low), Point(1, high)])
  expect board.first_from(Point(high, 0), :right) is none
  expect board.first_from(Point(0, high), :down) is none
  expect board.first_from(Point(0, high), :down_right) is none
  expect board.first_from(Point(0, low), :up_right) is none
}

fn row(first: Int, last: Int) -> Run {
  Run { axis: :row, first: Point(first, 0), last: Point(last, 0) }
}

// Each letter is a value in row 0, starting at x = 0, and a dot is an empty cell.
fn board_with_row(letters: Str) -> Board<Text> {
  var board = Board<Text>.new()
  for x, letter in letters.char_list() {
    if letter != '.' { board.place(Point(x, 0), "{letter}") }
  }

  board
}

test "a run stops at a gap or at another value" {
  board = board_with_row("xxxoo.ox")
  expect board.run_through(Point(each(0..=2), 0), :row) == row(0, 2)
  expect board.run_through(Point(4, 0), :row) == row(3, 4)
  expect board.run_through(Point(5, 0), :row) is none
  expect board.run_through(Point(6, 0), :row) == row(6, 6)
}

test "a run's length counts both ends, on every axis" {
  board = board_of(List.filled_by(9, i => Point(i % 3, i / 3)))
  expect board.run_through(Point(1, 1), each(Axis.all))?.length() == 3
  expect board.run_through(Point(0, 0), :anti_diagonal)?.length() == 1
}

test "runs at opposite edges stay apart" {
  board = board_of([Point(high - 1, 0), Point(high, 0), Point(low, 1), Point(low + 1, 1)])
  expect board.run_through(Point(high, 0), :row) == row(high - 1, high)
  expect board.run_through(Point(low, 1), :row)?.length() == 2
  expect board.run_through(Point(high, 0), :diagonal)?.length() == 1
}

test "a value that doesn't equal itself is always a run of its own" {
  var board = Board<F64>.new()
  for x in 0..3 { board.place(Point(x, 0), 1.0) }
  for x in [1, 2, 1] { board.place(Point(x, 0), 0.0 / 0.0) }
  for x in 0..3 { expect board.run_through(Point(x, 0), :row) == row(x, x) }
}

test "a lone cell creates a run on each axis" {
  var board = board_of([])
  point = Point(3, 4)
  created = Axis.all.map(axis => Run { axis, first: point, last: point })
  expect board.place(point, "x") == Report { previous: none, created }
}

test "filling a gap joins the runs on both sides" {
  var board = board_with_row("xx.xo")
  report = board.place(Point(2, 0), "x")
  expect report.joined == [Split { whole: row(0, 3), leading: row(0, 1), trailing: row(3, 3) }]
  expect report.created.map(run => run.axis) == [:column, :diagonal, :anti_diagonal]
  expect report.broken.is_empty()
}

test "a removal breaks a run into what's left" {
  var board = board_with_row("xxxxx")
  expect board.remove(Point(1, 0)).broken[0]
    == Split { whole: row(0, 4), leading: row(0, 0), trailing: row(2, 4) }
  expect board.remove(Point(4, 0)).broken[0]
    == Split { whole: row(2, 4), leading: row(2, 3), trailing: none }
  expect board.remove(Point(0, 0)).broken[0]
    == Split { whole: row(0, 0), leading: none, trailing: none }
}

test "an overwrite breaks one run and joins another" {
  var board = board_with_row("xxxoo")
  report = board.place(Point(2, 0), "o")
  expect report.previous == "x"
  expect report.broken[0] == Split { whole: row(0, 2), leading: row(0, 1), trailing: none }
  expect report.joined == [Split { whole: row(2, 4), leading: none, trailing: row(3, 4) }]
}

test "a write that changes nothing reports no runs" {
  var board = board_with_row("xxx")
  expect board.place(Point(1, 0), "x") == Report { previous: "x" }
  expect board.remove(Point(3, 0)) == Report { previous: none }
}

test "a preview leaves the board as it was" {
  var board = board_with_row("xx.x")
  before = copy board
  preview = board.preview_place(Point(2, 0), "x")
  expect board.cells == before.cells and board.run_through(Point(0, 0), :row) == row(0, 1)
  expect board.place(Point(2, 0), "x") == preview
}

// The index has tags for a board's first few values, and handles the rest in another way.
test "runs are the same however many values came before" {
  var board = Board<Text>.new()
  for i in 0..each(0..=8) { board.place(Point(i, 100), "earlier {i}") }
  for x, letter in "xxoo.ox".char_list() {
    if letter != '.' { board.place(Point(x, 0), "{letter}") }
  }

  expect board.run_through(Point(1, 0), :row) == row(0, 1)
  expect board.run_through(Point(2, 0), :row) == row(2, 3)
  expect board.place(Point(4, 0), "o").joined[0].whole == row(2, 5)
  expect board.place(Point(2, 0), "x").broken[0].trailing == row(3, 5)
  expect board.remove(Point(0, 0)).broken[0].trailing == row(1, 2)
  expect board.run_through(Point(6, 0), :row) == row(6, 6)
}

test "equal values share a run, but each cell keeps its own" {
  var board = Board<F64>.new()
  board.place(Point(0, 0), 0.0)
  expect board.place(Point(1, 0), -0.0).joined[0].whole == row(0, 1)
  expect board.place(Point(0, 0), -0.0).previous?.bits() == F64(0).bits()
  expect board.remove(Point(each(0, 1), 0)).previous?.bits() == F64(-0.0).bits()
}
