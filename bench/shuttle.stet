// Times one piece that moves back and forth between the two ends of a crowded row. In each pair of
// rows, the wider one has to move its center for every placement.

import lineboard { Board, Point }

const moves = 500_000

// Returns the mean time of a write, in nanoseconds.
fn time_writes(crowd: Int, far: Int) -> Int {
  var board = Board<Int>.new()
  for x in 1..=crowd { board.place(Point(x, 0), 1) }
  board.place(Point(far - 1, 0), 1)
  start = Clock.monotonic()
  for move in 0..moves {
    point = Point(move % 2 * far, 0)
    board.place(point, 1)
    board.remove(point)
  }

  (Clock.monotonic() - start).micros() * 1000 / (2 * moves)
}

fn main() {
  for (crowd, far) in [(20, 26), (29, 8186), (998, 8186)] {
    Console.print("{crowd + 2} pieces")
    for width in [far, far + 1] {
      Console.print("  x = 0 to {width}: {time_writes(crowd, width)} ns")
    }
  }
}
