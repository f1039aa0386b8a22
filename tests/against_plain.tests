import lineboard { Axis, Board, Direction, Point }
import random { Rng }
import ./plain { Plain }

// Both boards get the same writes, and have to give the same answers.
type Pair { board: Board<Int> = Board.new(), plain: Plain<Int> = Plain {} }

fn Pair.write(edit self, point: Point, value: Int?) {
  expected = @plain.write(point, value)
  if value is some(placed) {
    expect @board.preview_place(point, placed) == expected
    expect @board.place(point, placed) == expected
  } else {
    expect @board.preview_remove(point) == expected
    expect @board.remove(point) == expected
  }
}

fn Pair.compare_at(self, point: Point, direction: Direction, steps: Int) {
  expect @board.first_from(point, direction) == @plain.first_from(point, direction)
  expect @board.run_through(point, direction.axis) == @plain.run_through(point, direction.axis)
  if ahead(point, direction, steps) is some(far) {
    expect @board.count_between(point, far) == @plain.count_between(point, far)
  }
}

fn Pair.compare_cells(self) {
  expect @board.cells.entry_list() == @plain.cells.entry_list()
}

fn ahead(start: Point, direction: Direction, steps: Int) -> Point? {
  x = try Int.of(start.x + i128(steps) * direction.axis.dx * direction.sign)
  y = try Int.of(start.y + i128(steps) * direction.axis.dy * direction.sign)
  Point(x, y)
}

fn any_direction(edit rng: Rng) -> Direction { Direction.all[rng.below(8)] }

// Returns a distance of any size up to about 2^bits. Half of them are close to a power of two.
fn any_distance(edit rng: Rng, bits: Int) -> Int {
  power = 1 << rng.below(bits + 1)
  if rng.chance(0.5) { rng.below(power) } else { max(power + rng.between(-2, 2), 0) }
}

table Start | coordinate: Int {
  middle    | 0
  far       | 1 << 62
  low_edge  | Int.min_value()
  high_edge | Int.max_value()
}

table Spread | bits: Int {
  tight      | 2
  near       | 7
  wide       | 14
  vast       | 62
}

table Variety | values: Int {
  one         | 1
  few         | 3
  many        | 9
}

test "walls and gaps of any size match a plain board" (
  left: Start,
  top: Start,
  spread: Spread,
  variety: Variety,
  seed: u32,
) {
  set_time_limit(120s)
  var pair = Pair {}
  var rng = random.new(seed)
  var visited = [Point(left.coordinate, top.coordinate)].list()
  for _ in 0..60 {
    // Each wall is in line with an earlier one, and so is each cell that's asked about.
    direction = any_direction(edit rng)
    from = visited[rng.below(visited.size)]
    start = ahead(from, direction, any_distance(edit rng, spread.bits)) else continue
    value: Int? = if rng.below(3) == 0 { none } else { rng.below(variety.values) }
    along = if rng.chance(0.5) { direction } else { any_direction(edit rng) }
    for steps in 0..=any_distance(edit rng, 3) {
      pair.write(ahead(start, along, steps) else break, value)
    }

    visited.push(start)
    pair.compare_at(from, direction, any_distance(edit rng, 62))
    probe = ahead(start, along, any_distance(edit rng, spread.bits)) else continue
    for way in Direction.all.filter(way => way.axis == along.axis) {
      pair.compare_at(probe, way, any_distance(edit rng, spread.bits))
    }
  }

  pair.compare_cells()
}

test "one crowded line matches a plain board as it fills and empties" {
  set_time_limit(120s)
  direction = each(Direction.right, Direction.up_right)
  length = each(25, 60, 1500)
  var pair = Pair {}, rng = random.new(1)
  for percent_placed in [97, 5] {
    for turn in 0..3 * length {
      at = rng.below(length)
      point = ahead(Point(-7, 3), direction, at) else panic("it's near the middle")

      // The line has long stretches of each of nine values.
      value = if rng.below(50) == 0 { rng.below(9) } else { at * 9 / length }
      pair.write(point, if rng.below(100) < percent_placed { value } else { none })
      if turn % 40 == 0 {
        pair.compare_at(point, direction, rng.between(-length, length))
      }
    }
  }

  pair.compare_cells()
}

// This is bench/games.stet's wide game, with fewer pieces.
test "sliding pieces match a plain board" {
  set_time_limit(120s)
  var pair = Pair {}, rng = random.new(1)
  for wall in 0..510 {
    (start, direction) = (Point(rng.below(200), rng.below(200)), any_direction(edit rng))
    for steps in 0..if wall < 10 { rng.between(2, 100) } else { 1 } {
      pair.write(ahead(start, direction, steps) else break, wall % 4)
    }
  }

  for _ in 0..500 {
    piece = pair.plain.cells.key_at(rng.below(pair.plain.cells.size))
    direction = any_direction(edit rng)
    pair.compare_at(piece, direction, rng.below(200))
    obstacle = pair.board.first_from(piece, direction) else continue
    kind = pair.plain.cells[piece]
    pair.write(piece, none)
    pair.write(ahead(obstacle, direction, -1) else piece, kind)
  }

  pair.compare_cells()
}

test "a search on a crowded small board matches a plain board" (seed: u32) {
  var pair = Pair {}, rng = random.new(seed)
  for move in 0..250 {
    point = Point(rng.below(19), rng.below(19))
    pair.write(point, move % 2)
    if move >= 120 { pair.write(point, none) }
  }

  pair.compare_cells()
}

test "a run doesn't wrap around an edge" {
  (low, high) = (Int.min_value(), Int.max_value())
  var pair = Pair {}
  coordinates = [low, low + 1, -1, 0, 1, high - 1, high]
  points = coordinates.flat_map(x => coordinates.map(y => Point(x, y)))
  for point in points { pair.write(point, 1) }
  for point in points {
    for direction in Direction.all { pair.compare_at(point, direction, high) }
    for axis in Axis.all {
      expect (pair.board.run_through(point, axis)?.length() else 0) <= 3
    }
  }

  for point in points { pair.write(point, none) }
}

// A board of this size prefetches its lines, and reserves more room for its cells.
test "a board of 40,000 cells matches a plain board" {
  set_time_limit(120s)
  var pair = Pair {}, rng = random.new(1)
  for _ in 0..40_000 {
    point = Point(rng.below(500), rng.below(500))
    value = rng.below(2)
    pair.board.place(point, value)
    pair.plain.cells[point] = value
  }

  for direction in Direction.all {
    point = Point(rng.below(500), rng.below(500))
    pair.compare_at(point, direction, 300)
    pair.write(point, 1)
  }

  pair.compare_cells()
}
