// A board that answers by walking from cell to cell. It's written from the spec, and uses only the
// package's data types.

import lineboard { Axis, Direction, Point, Run }

// Walks are kept short by putting all the cells in a small square, whose top left cell is `corner`.
// The square may be at an edge of the board.
pub data Model { corner: Point, side: Int, cells: Map<Point, Int> = Map() }

pub fn Model.points(self) -> List<Point> {
  List.filled_by(@side * @side, i => Point(@corner.x + i % @side, @corner.y + i / @side))
}

table offset(direction: Direction) -> (Int, Int) {
  :right      => (1, 0)
  :left       => (-1, 0)
  :down       => (0, 1)
  :up         => (0, -1)
  :down_right => (1, 1)
  :up_left    => (-1, -1)
  :up_right   => (1, -1)
  :down_left  => (-1, 1)
}

// Lists the cells from a start to the edge of the square, without the start.
pub fn Model.walk(self, start: Point, direction: Direction) -> List<Point> {
  (dx, dy) = offset(direction)
  var x = start.x - @corner.x + dx, y = start.y - @corner.y + dy, path = List<Point>()
  while 0 <= x < @side and 0 <= y < @side {
    path.push(Point(@corner.x + x, @corner.y + y))
    x += dx
    y += dy
  }

  path
}

pub fn Model.first_from(self, start: Point, direction: Direction) -> Point? {
  @walk(start, direction).first_where(point => @cells.has(point))
}

// Returns none if no walk leads from a to b.
pub fn Model.count_between(self, a: Point, b: Point) -> Int? {
  if a == b { return 0 }
  for direction in Direction.all {
    path = @walk(a, direction)
    if path.find(b) is some(end) { return path[..end].count(point => @cells.has(point)) }
  }

  none
}

// The directions of a run's first and last cells.
table ways(axis: Axis) -> (Direction, Direction) {
  :row           => (:left, :right)
  :column        => (:up, :down)
  :diagonal      => (:up_left, :down_right)
  :anti_diagonal => (:down_left, :up_right)
}

fn Model.last_equal(self, start: Point, direction: Direction) -> Point {
  var last = start
  for point in @walk(start, direction) {
    if @cells.get(point) != @cells.get(start) { break }
    last = point
  }

  last
}

pub fn Model.run_through(self, point: Point, axis: Axis) -> Run? {
  if not @cells.has(point) { return none }
  (backward, forward) = ways(axis)
  Run { axis, first: @last_equal(point, backward), last: @last_equal(point, forward) }
}

// Returns every run on the board.
pub fn Model.runs(self) -> Set<Run> {
  Set.of(@cells.keys().flat_map(point => Axis.all.filter_map(axis => @run_through(point, axis))))
}
