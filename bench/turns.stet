// Times turns on a row of a million cells. It panics if an answer is wrong, or is far too slow.

import lineboard { Axis, Board, Point, Run, Step, TurnReport }

const length = 1_000_000

fn timed<R: Owned, E>(name: Str, limit: Duration, action: fn() -> R fails E) -> R fails E {
  start = Clock.monotonic()
  answer = action()
  time = Clock.monotonic() - start
  Console.print("{name.pad_end(44)}{"{time.ms()}".pad_start(6)} ms")
  if time >= limit { panic("that's too slow") }
  answer
}

fn row(first: Int, last: Int) -> Run {
  Run { axis: :row, first: Point(first, 0), last: Point(last, 0) }
}

fn uprights(points: [Point]) -> List<Run> {
  Axis.all[1..].flat_map(axis => points.map(point => Run { axis, first: point, last: point }))
}

fn check_runs(report: TurnReport<Int>, ended: [Run], begun: [Run]) {
  if report.ended.map(entry => entry.run) != ended { panic("the wrong runs ended") }
  if report.begun.map(entry => entry.run) != begun { panic("the wrong runs began") }
}

fn preview_moves(board: Board<Int>) {
  (from, to) = (Point(500_000, 0), Point(500_000, 7))
  ended = [row(0, length - 1)] + uprights([from])
  begun = [row(0, 499_999), row(500_001, length - 1), Run { axis: :row, first: to, last: to }]
    + uprights([to])
  timed("100,000 previews of one move", 10s, () => {
    for _ in 0..100_000 {
      check_runs(board.preview_turn([:move(from, to)]), ended, begun)
    }
  })
}

fn cut_and_mend(edit board: Board<Int>) {
  cuts = List.filled_by(length / 10, i => Point(10 * i + 5, 0))
  steps = cuts.map(point => Step<Int>.remove(point))
  whole = [row(0, length - 1)] + uprights(cuts)
  parts = [row(0, 4)] + cuts.map(cut => row(cut.x + 1, min(cut.x + 9, length - 1)))
  check_runs(timed("A preview of 100,000 cuts", 10s, () => board.preview_turn(steps)), whole, parts)
  report = timed("A turn of 100,000 cuts", 10s, () => board.make_turn(steps))
  check_runs(report, whole, parts)
  check_runs(timed("Taking it back", 10s, () => board.make_turn(report.undo_steps())), parts, whole)
}

fn preview_slides(board: Board<Int>) {
  (from, to) = (Point(500_000, 0), Point(500_000, 1 << 60))
  expected = board.preview_turn([:move(from, to)])
  timed("100,000 previews of one slide", 10s, () => {
    for _ in 0..100_000 {
      if board.preview_turn([:slide(from, :down, 1 << 60)]) != expected { panic("it slid wrongly") }
    }
  })
}

// Each slide crosses all of the cells that the turn emptied, and the next starts where it stopped.
fn clear_and_shuttle(board: Board<Int>) {
  cleared = List.filled_by(50_000, i => Point(i + 2, 0))
  var steps = cleared.map(point => Step<Int>.remove(point))
  for _ in 0..25_000 {
    steps.push(:slide(Point(1, 0), :right, length))
    steps.push(:slide(Point(50_001, 0), :left, length))
  }

  report = timed("50,000 slides across 50,000 emptied cells", 10s, () => board.preview_turn(steps))
  check_runs(report, [row(0, length - 1)] + uprights(cleared), [row(0, 1), row(50_002, length - 1)])
}

// The last piece goes first, and each of the others comes to rest against the one before it.
fn tilt(edit board: Board<Int>, points: [Point]) {
  shift = 1 << 60
  steps = points.reversed().map(point => {
    Step<Int>.slide(point, :right, if point.x == length - 1 { shift } else { Int.max_value() })
  })

  report = timed("A turn that slides the whole row", 100s, () => board.make_turn(steps))
  check_runs(
    report,
    [row(0, length - 1)] + uprights(points),
    [row(shift, shift + length - 1)] + uprights(points.map(point => Point(point.x + shift, 0))),
  )
}

fn main() {
  var board = Board<Int>.new()
  points = List.filled_by(length, x => Point(x, 0))
  steps = points.map(point => Step<Int>.place(point, 1))
  report = timed("A turn that places the whole row", 100s, () => board.make_turn(steps))
  check_runs(report, [], [row(0, length - 1)] + uprights(points))
  preview_moves(board)
  preview_slides(board)
  clear_and_shuttle(board)
  cut_and_mend(edit board)
  tilt(edit board, points)
}
