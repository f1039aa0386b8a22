// Times each call on large boards. The same shapes are tried with neighbors 1 and 10^12 cells
// apart, which puts their lines in different forms.

import lineboard { Board, Point }
import random

const side = 1000
const cell_count = side * side

// Calls `action` on each point, and prints the mean time. The total keeps the work from being
// optimized away.
fn time(name: Str, points: [Point], action: fn(Point) -> Int) {
  start = Clock.monotonic()
  var total = 0
  for point in points { total += action(point) }
  nanoseconds = (Clock.monotonic() - start).micros() * 1000 / points.size
  Console.print("  {name.pad_end(14)}{"{nanoseconds}".pad_start(6)} ns   (total {total})")
}

fn measure(title: Str, take points: List<Point>) {
  Console.print("{title}, {points.size.with_commas()} cells in random order")
  var board = Board<Int>.new(), rng = random.new(1)
  rng.shuffle(edit points)
  time("place", points, point => board.place(point, 1).joined.size)
  rng.shuffle(edit points)
  time("first_from", points, point => Int(board.first_from(point, :right) is not none))
  time("count_between", points, point => {
    board.count_between(point, Point(Int.max_value(), point.y)) catch e { panic("{e}") }
  })

  time("run_through", points, point => board.run_through(point, :row)?.length() else 0)
  time("preview_place", points, point => board.preview_place(point, 2).broken.size)
  time("remove", points, point => board.remove(point).broken.size)
}

// Moves one piece back and forth between the ends of a crowded row, and times its writes.
fn shuttle(crowd: Int, far: Int) {
  var board = Board<Int>.new()
  for x in 1..=crowd { board.place(Point(x, 0), 1) }
  board.place(Point(far - 1, 0), 1)
  writes = List.filled_by(1_000_000, i => Point(i / 2 % 2 * far, 0))
  var is_placed = false
  time("x = 0 to {far}", writes, point => {
    is_placed = not is_placed
    if is_placed { board.place(point, 1).created.size } else { board.remove(point).broken.size }
  })
}

fn main() {
  // In each pair of rows, the wider one has to move its center for every placement.
  for (crowd, far) in [(20, 26), (29, 8186), (998, 8186)] {
    Console.print("One piece moving along a row of {crowd + 2}")
    shuttle(crowd, far)
    shuttle(crowd, far + 1)
  }

  for gap in [1, 1_000_000_000_000] {
    square = List.filled_by(cell_count, i => Point(i % side * gap, i / side * gap))
    measure("A square with a spacing of {gap.with_commas()}", square)
    row = List.filled_by(cell_count, i => Point(i * gap, 0))
    measure("One row with a spacing of {gap.with_commas()}", row)
  }
}
