// A board with no index, which looks at every cell to answer a question. Unlike the one in
// walking.tests, it can have cells any distance apart, and it writes whole reports.

import lineboard {
  Axis, Change, Direction, NothingToMove, Point, Report, Run, RunOf, Split, Step, TurnReport,
}

pub data Plain<T: Equal + Copy + Owned> { cells: Map<Point, T> = Map() }

// How many steps in a direction lead from the start to the point, if they're in line.
fn steps_to(start: Point, point: Point, direction: Direction) -> i128? {
  (dx, dy) = (direction.axis.dx * direction.sign, direction.axis.dy * direction.sign)
  (across, down) = (i128(point.x) - start.x, i128(point.y) - start.y)
  steps = if dx != 0 { across * dx } else { down * dy }
  if across == steps * dx and down == steps * dy { steps } else { none }
}

pub fn Plain.first_from(self, start: Point, direction: Direction) -> Point? {
  var first: Point? = none, least = i128.max_value()
  for point, _ in @cells {
    if steps_to(start, point, direction) is some(steps) and 0 < steps < least {
      (first, least) = (point, steps)
    }
  }

  first
}

// Returns none if the two cells aren't in line.
pub fn Plain.count_between(self, a: Point, b: Point) -> Int? {
  for direction in Direction.all {
    if steps_to(a, b, direction) is some(end) and end >= 0 {
      return @cells.count((point, _) => {
        steps_to(a, point, direction) is some(steps) and 0 < steps < end
      })
    }
  }

  none
}

// Returns the cells that hold the value, from the start's neighbor onward.
fn Plain.part(self, start: Point, axis: Axis, sign: Int, value: T) -> Run? {
  direction = try Direction.all.first_where(way => way.axis == axis and way.sign == sign)
  var far = start
  while far.step(direction) is some(next) and @cells.get(next) == value { far = next }
  if far == start { return none }
  near = try start.step(direction)
  if sign > 0 { Run { axis, first: near, last: far } } else { Run { axis, first: far, last: near } }
}

fn Plain.split(self, point: Point, axis: Axis, value: T) -> Split {
  (leading, trailing) = (@part(point, axis, -1, value), @part(point, axis, 1, value))
  whole = Run { axis, first: leading?.first else point, last: trailing?.last else point }
  Split { whole, leading, trailing }
}

pub fn Plain.run_through(self, point: Point, axis: Axis) -> Run? {
  @split(point, axis, try @cells.get(point)).whole
}

// Puts a value in a cell, or empties it.
pub fn Plain.write(edit self, point: Point, value: T?) -> Report<T> {
  var report = Report<T> { previous: copy @cells.get(point) }
  if report.previous != value {
    for axis in Axis.all {
      if report.previous is some(previous) { report.broken.push(@split(point, axis, previous)) }
      split = @split(point, axis, value else continue)
      if split.whole.first == split.whole.last {
        report.created.push(split.whole)
      } else {
        report.joined.push(split)
      }
    }
  }

  if value is some(placed) { @cells[point] = placed } else { _ = @cells.swap_remove(point) }
  report
}

// Returns the nearest of the three cells that a slide can stop at. It finds the edge by halving.
pub fn Plain.slide_end(self, start: Point, direction: Direction, limit: Int) -> Point {
  var most = i128(limit), steps: i128 = 0, end = start
  if @first_from(start, direction) is some(piece) {
    most = min(most, (steps_to(start, piece, direction) else panic("it's in line")) - 1)
  }

  for bit in reverse 0..63 {
    further = steps + (1 << bit)
    x = Int.of(start.x + further * direction.sign * direction.axis.dx) else continue
    y = Int.of(start.y + further * direction.sign * direction.axis.dy) else continue
    if further <= most { (steps, end) = (further, Point(x, y)) }
  }

  end
}

// Carries out some steps by single writes, and returns the cells that they name.
pub fn Plain.make_steps(edit self, steps: [Step<T>]) -> Set<Point> {
  var named = Set<Point>()
  for position, step in steps {
    match step {
      :place(point, value) => {
        named.add(point)
        _ = @write(point, some(value))
      }

      :remove(point) => {
        named.add(point)
        _ = @write(point, none)
      }

      :move(from, to) => {
        named.extend([from, to])
        if not @cells.has(from) { fail NothingToMove { step: position, point: from } }
        if from != to { _ = @write(to, @write(from, none).previous) }
      }

      :swap(a, b) => {
        named.extend([a, b])
        (in_a, in_b) = (copy @cells.get(a), copy @cells.get(b))
        _ = @write(a, in_b)
        _ = @write(b, in_a)
      }

      :slide(from, direction, limit) => {
        if not @cells.has(from) { fail NothingToMove { step: position, point: from } }
        to = @slide_end(from, direction, limit)
        named.extend([from, to])
        if from != to { _ = @write(to, @write(from, none).previous) }
      }
    }
  }

  named
}

// Makes a turn on a copy, and then compares the two boards.
pub fn Plain.make_turn(edit self, steps: [Step<T>]) -> TurnReport<T> {
  var after = copy self
  named = after.make_steps(steps)
  changed = named.keys()
    .filter(point => @cells.get(point) != after.cells.get(point))
    .sorted_by(point => (point.y, point.x))
  report = TurnReport<T> {
    changed: changed.map(point => {
      Change { point, before: @cells.get(point), after: after.cells.get(point) }
    }),
    ended: @runs_missing_from(after, changed),
    begun: after.runs_missing_from(self, changed),
  }

  self = after
  report
}

// Returns what taking a turn back has to write: the contents that each named cell has now.
pub fn Plain.contents_named_by(self, steps: [Step<T>]) -> Map<Point, T?> {
  var after = copy self
  Map.of(after.make_steps(steps).keys(), point => (point, copy @cells.get(point)))
}

// Lists every run of this board, and leaves out the survivors.
fn Plain.runs_missing_from(self, other: Plain<T>, changed: [Point]) -> List<RunOf<T>> {
  var listed = List<RunOf<T>>()
  points = @cells.keys().sorted_by(point => (point.y, point.x))
  for axis in Axis.all {
    touched = changed.filter_map(point => @run_through(point, axis))
    for point in points {
      run = @run_through(point, axis) else panic("the cell is occupied")
      survives = other.run_through(point, axis) == run and not touched.has(run)
      if run.first == point and not survives { listed.push(RunOf { run, value: @cells[point] }) }
    }
  }

  listed
}
