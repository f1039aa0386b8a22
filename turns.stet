// Turns, which change several cells at once.
//
// A turn is first worked out as a set of writes, without touching the board. Its report comes from
// those, so a preview and the turn itself share all but the last loop.

part of lineboard

pub type Step<T> =
  | place(Point, T)     // Puts a value in a cell, in place of any that's there.
  | remove(Point)       // Empties a cell, which may be empty already.
  | move(Point, Point)  // Moves the first cell's value to the second, in place of any that's there.
  | swap(Point, Point)  // Swaps the contents of two cells. Either or both may be empty.

// How the board after a turn differs from the board before it.
pub data TurnReport<T> {
  changed: List<Change<T>> = [],  // In order of y, and then x.
}

// A cell that a step named, and whose contents aren't equal to what they were.
pub data Change<T> { point: Point, before: T?, after: T? }

// A turn would move from a cell that's empty by then. Its steps are counted from 0.
pub data NothingToMove { step: Int, point: Point }

NothingToMove is Shown {
  fn text(self) -> Text { "step {@step} moves from {@point}, which is empty" }
}

// What each cell that a turn names holds at the end of it.
type Writes<T> = Map<Point, T?>

// Carries out the steps in order. If it fails, the board is left as it was.
pub fn Board.make_turn(edit self, steps: [Step<T>]) -> ignorable TurnReport<T> fails NothingToMove {
  writes = @writes_of(steps)
  report = @report_of(writes)
  for point, contents in writes {
    if contents is some(value) { @place(point, value) } else { @remove(point) }
  }

  report
}

// Returns the report that `make_turn` would, or fails as it would.
pub fn Board.preview_turn(self, steps: [Step<T>]) -> TurnReport<T> fails NothingToMove {
  @report_of(@writes_of(steps))
}

fn Board.writes_of(self, steps: [Step<T>]) -> Writes<T> fails NothingToMove {
  var writes = Writes<T>()
  for position, step in steps {
    match step {
      :place(point, value) => writes[point] = some(value)
      :remove(point) => writes[point] = none
      :move(from, to) => {
        value = @lift(edit writes, from) else fail NothingToMove { step: position, point: from }
        writes[to] = some(value)
      }

      :swap(a, b) => {
        from_a = @lift(edit writes, a)
        writes[a] = @lift(edit writes, b)
        writes[b] = from_a
      }
    }
  }

  writes
}

// Returns what a cell holds after the writes, and adds one that empties it.
fn Board.lift(self, edit writes: Writes<T>, point: Point) -> T? {
  if writes.put(point, none) is some(written) { written } else { copy @cells.get(point) }
}

fn Board.report_of(self, writes: Writes<T>) -> TurnReport<T> {
  var points = writes.keys()
  points.retain(point => writes[point] != @cells.get(point))
  points.sort_by(point => (point.y, point.x))
  TurnReport {
    changed: points.map(point => Change { point, before: @cells.get(point), after: writes[point] }),
  }
}
