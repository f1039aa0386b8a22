import lineboard { Axis, Board, Direction, NotInLine, Point, Report, Run, Split }
import random
import ./walking { Model }

const side = 5

type Offset = Int where 0 <= it < side
type Value = Int where 0 <= it <= 1  // With only two, neighbors are often equal.
type Write { x: Offset, y: Offset, value: Value? }

// Where the model's square starts, on one coordinate.
table Start | coordinate: Int {
  middle    | -2
  low_edge  | Int.min_value()
  high_edge | Int.max_value() - (side - 1)
}

fn write_both(edit board: Board<Int>, edit model: Model, point: Point, value: Int?) -> Report<Int> {
  preview = if value is some(placed) {
    board.preview_place(point, placed)
  } else {
    board.preview_remove(point)
  }

  expect board.cells == model.cells
  report = if value is some(placed) {
    model.cells[point] = placed
    board.place(point, placed)
  } else {
    _ = model.cells.swap_remove(point)
    board.remove(point)
  }

  expect report == preview and board.cells == model.cells
  report
}

fn expect_same_answers(board: Board<Int>, model: Model, point: Point) {
  expect board.get(point) == model.cells.get(point)
  for direction in Direction.all {
    expect board.first_from(point, direction) == model.first_from(point, direction)
  }

  for axis in Axis.all {
    expect board.run_through(point, axis) == model.run_through(point, axis)
  }

  for other in model.points() {
    if model.count_between(point, other) is some(count) {
      expect board.count_between(point, other) == count
    } else {
      expect board.count_between(point, other) fails NotInLine { .. }
    }
  }
}

test "every answer matches a walk" (left: Start, top: Start, writes: List<Write>) {
  corner = Point(left.coordinate, top.coordinate)
  var board = Board<Int>.new(), model = Model { corner, side }
  for write in writes {
    _ = write_both(
      edit board,
      edit model,
      Point(corner.x + write.x, corner.y + write.y),
      write.value,
    )
  }

  for point in model.points() { expect_same_answers(board, model, point) }
}

fn parts(split: Split) -> List<Run> { [split.leading, split.trailing].filter_map(part => part) }

// Someone who only reads the reports should always know every run on the board.
fn follow(edit runs: Set<Run>, report: Report<Int>) {
  ended = report.broken.map(split => split.whole) + report.joined.flat_map(parts)
  begun = report.created + report.joined.map(split => split.whole) + report.broken.flat_map(parts)
  for run in ended {
    expect runs.has(run)
    runs.swap_remove(run)
  }

  for run in begun {
    expect not runs.has(run)
    runs.add(run)
  }
}

test "reports name exactly the runs that changed" (left: Start, top: Start, writes: List<Write>) {
  corner = Point(left.coordinate, top.coordinate)
  var board = Board<Int>.new(), model = Model { corner, side }, runs = Set<Run>()
  for write in writes {
    point = Point(corner.x + write.x, corner.y + write.y)
    previous = model.cells.get(point)
    report = write_both(edit board, edit model, point, write.value)
    follow(edit runs, report)
    expect runs == model.runs() and report.previous == previous

    changed = previous != write.value
    expect report.broken.size == if changed and previous is not none { 4 } else { 0 }
    expect report.created.size + report.joined.size
      == if changed and write.value is not none { 4 } else { 0 }
    expect report.created.all(run => run.first == point and run.last == point)
    expect report.joined.all(split => not parts(split).is_empty())
  }
}

// The generated tests have too few cells to need more than one node in an index.
test "a large board matches a walk as it fills and empties" {
  set_time_limit(120s)
  corner = Point(-40, -40)
  var board = Board<Int>.new(), model = Model { corner, side: 80 }, rng = random.new(1)
  points = model.points()
  for percent_placed in [95, 50, 0] {
    for _ in 0..15_000 {
      point = points[rng.below(points.size)]
      if rng.below(100) < percent_placed {
        value = Int(rng.below(4) == 0)
        board.place(point, value)
        model.cells[point] = value
      } else {
        board.remove(point)
        _ = model.cells.swap_remove(point)
      }
    }

    expect board.cells == model.cells
    for _ in 0..300 {
      point = points[rng.below(points.size)]
      for axis in Axis.all {
        expect board.run_through(point, axis) == model.run_through(point, axis)
      }

      for direction in Direction.all {
        expect board.first_from(point, direction) == model.first_from(point, direction)
        other = rng.choice(model.walk(point, direction)) else continue
        expect board.count_between(point, other) == model.count_between(point, other)
      }
    }
  }
}

// Stepping through the run on each call would take billions of steps, and pass the time limit.
test "a long run is cut, mended and counted without walking it" {
  set_time_limit(120s)
  length = 100_000
  var board = Board<Int>.new()
  for x in 0..length { board.place(Point(x, 0), 1) }
  whole = Run { axis: :row, first: Point(0, 0), last: Point(length - 1, 0) }
  for x in 1..length {
    point = Point(x, 0)
    expect board.remove(point).broken[0].whole == whole
    expect board.place(point, 1).joined[0].whole == whole
    expect board.count_between(whole.first, point) == x - 1
  }
}
