// Works out a turn's steps as a set of writes, without touching the board.
//
// A slide has to see the board as the earlier steps left it. The board's index doesn't know of
// those, and stepping past each cell that they emptied could take as long as the turn, for every
// slide. So on each line that a slide uses, a write marks the cells that could now stop one: a cell
// that it fills, or the board's next pieces on both sides of one that it empties.

part of lineboard

// A turn that's partly worked out.
type Draft<T> { writes: Writes<T>, lanes: Lanes }

fn Board.writes_of(self, steps: [Step<T>]) -> Writes<T> fails NothingToMove {
  claim fails == is_refused(@cells, steps)
  claim if fails NothingToMove(failure) { is_refusal(@cells, steps, failure) }
  claim if succeeds { are_writes_of(@cells, result, steps, steps.size) }

  var draft = Draft<T> { writes: Map(), lanes: lanes_for(steps) }
  for position, step in steps {
    invariant are_writes_of(@cells, draft.writes, steps, position)
    invariant every earlier in 0..position { not is_stuck(@cells, steps, earlier) }

    match step {
      :place(point, value) => @write(edit draft, point, some(value))
      :remove(point) => @write(edit draft, point, none)
      :move(from, to) => {
        value = @lift(edit draft, from) else fail NothingToMove { step: position, point: from }
        @write(edit draft, to, some(value))
      }

      :swap(a, b) => {
        from_a = @lift(edit draft, a)
        from_b = @lift(edit draft, b)
        @write(edit draft, a, from_b)
        @write(edit draft, b, from_a)
      }

      :slide(from, direction, limit) => {
        value = @lift(edit draft, from) else fail NothingToMove { step: position, point: from }
        to = slide_end(draft.lanes, from, direction, limit)
        @write(edit draft, to, some(value))
      }
    }
  }

  draft.writes
}

fn lanes_for<T>(steps: [Step<T>]) -> Lanes {
  var lanes = Lanes.new()
  for step in steps {
    if step is :slide(from, direction, _) { lanes.open(from, direction.axis) }
  }

  lanes
}

fn Board.write(self, edit draft: Draft<T>, point: Point, take contents: T?) {
  is_filled = contents is not none
  draft.writes[point] = contents
  if not draft.lanes.is_empty() {
    @mark_write(edit draft.lanes, draft.writes, point, is_filled)
  }
}

// Returns what a cell holds after the writes, and adds one that empties it.
fn Board.lift(self, edit draft: Draft<T>, point: Point) -> T? {
  written = draft.writes.put(point, none)
  if not draft.lanes.is_empty() { @mark_write(edit draft.lanes, draft.writes, point, false) }
  if written is some(contents) { contents } else { copy @cells.get(point) }
}

// Brings the lanes through a cell up to date, after a write to it.
fn Board.mark_write(self, edit lanes: Lanes, writes: Writes<T>, point: Point, is_filled: Bool) {
  for axis in Axis.all { lanes.set_mark(point, axis, is_filled) }
  if is_filled { return }
  for direction in Direction.all {
    if lanes.is_open(point, direction.axis)
        and @first_from(point, direction) is some(next)
        and not writes.has(next) {
      lanes.set_mark(next, direction.axis, true)
    }
  }
}

// Returns where a piece stops, once it has been lifted from the start.
fn slide_end(lanes: Lanes, start: Point, direction: Direction, limit: Int) -> Point {
  obstacle = lanes.first_from(start, direction) else return moved_up_to(start, direction, limit)
  gap = (i128(along(obstacle, direction.axis)) - along(start, direction.axis)).abs() - 1
  moved_up_to(start, direction, Int(min(gap, limit)))
}
