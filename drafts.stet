// Works out a turn's steps as a set of writes, without touching the board.
//
// A slide has to see the board as the earlier steps left it. The board's index doesn't know of
// those, and stepping past each cell that they emptied could take as long as the turn, for every
// slide. So on each line that a slide uses, a write marks the cells that could now stop one: a cell
// that it fills, or the board's next pieces on both sides of one that it empties.

part of lineboard

// A turn that's partly worked out.
type Draft<T> { writes: Writes<T>, lanes: Lanes }

fn Board.writes_of(self, steps: [Step<T>]) -> Writes<T> fails NothingToMove {
  claim fails == is_refused(@cells, steps)
  claim if fails NothingToMove(failure) { is_refusal(@cells, steps, failure) }
  claim if succeeds { are_writes_of(@cells, result, steps, steps.size) }

  var draft = Draft<T> { writes: Map(), lanes: lanes_for(steps) }
  for position, step in steps {
    invariant are_writes_of(@cells, draft.writes, steps, position)
    invariant every earlier in 0..position { not is_stuck(@cells, steps, earlier) }
    invariant marks_obstacles(@cells, draft.writes, draft.lanes)
      and has_lanes_for(draft.lanes, steps)

    spec earlier = draft.writes
    proof unfold are_writes_of(@cells, earlier, steps, position)
    match step {
      :place(point, value) => @write(edit draft, point, some(value))
      :remove(point) => @write(edit draft, point, none)
      :move(from, to) => {
        value = @lift(edit draft, from) else fail NothingToMove { step: position, point: from }
        @write(edit draft, to, some(value))
        prove is_transfer(@cells, earlier, draft.writes, from, to, none)
      }

      :swap(a, b) => {
        from_a = @lift(edit draft, a)
        from_b = @lift(edit draft, b)
        @write(edit draft, a, from_b)
        @write(edit draft, b, from_a)
        prove is_transfer(@cells, earlier, draft.writes, a, b, held_with(@cells, earlier, b))
      }

      :slide(from, direction, limit) => {
        value = @lift(edit draft, from) else fail NothingToMove { step: position, point: from }
        to = @slide_end(draft, from, direction, limit)
        proof only_one_slide(@cells, steps, position, from, direction, limit, to)
        prove to == slid_to(@cells, steps, position, from, direction, limit)
        @write(edit draft, to, some(value))
        prove is_transfer(@cells, earlier, draft.writes, from, to, none)
      }
    }

    proof step_keeps_writes(@cells, steps, position, earlier, draft.writes)
  }

  draft.writes
}

fn lanes_for<T: Copy>(steps: [Step<T>]) -> Lanes {
  claim has_lanes_for(result, steps)
  claim every point: Point, axis: Axis { not result.is_marked(point, axis) }

  var lanes = Lanes.new()
  for done, step in steps {
    invariant has_lanes_for(lanes, steps[..done])
    invariant every point: Point, axis: Axis { not lanes.is_marked(point, axis) }

    if step is :slide(from, direction, _) { lanes.open(from, direction.axis) }
  }

  lanes
}

fn Board.write(self, edit draft: Draft<T>, point: Point, take contents: T?) {
  proved require marks_obstacles(@cells, draft.writes, draft.lanes)
  claim marks_obstacles(@cells, draft.writes, draft.lanes)
    and have_same_lines(draft.lanes, old draft.lanes)
  claim is_write(old draft.writes, draft.writes, point, some(old contents))

  is_filled = contents is not none
  draft.writes[point] = contents
  if not draft.lanes.is_empty() {
    @mark_write(edit draft.lanes, draft.writes, point, is_filled)
  }
}

// Returns what a cell holds after the writes, and adds one that empties it.
fn Board.lift(self, edit draft: Draft<T>, point: Point) -> T? {
  proved require marks_obstacles(@cells, draft.writes, draft.lanes)
  claim marks_obstacles(@cells, draft.writes, draft.lanes)
    and have_same_lines(draft.lanes, old draft.lanes)
  claim is_write(old draft.writes, draft.writes, point, some(none))
  claim identical(result, held_with(@cells, old draft.writes, point))

  written = draft.writes.put(point, none)
  if not draft.lanes.is_empty() { @mark_write(edit draft.lanes, draft.writes, point, false) }
  if written is some(contents) { contents } else { copy @cells.get(point) }
}

// Brings the lanes through a cell up to date, after a write to it.
fn Board.mark_write(self, edit lanes: Lanes, writes: Writes<T>, point: Point, is_filled: Bool) {
  proved require writes.has(point), is_filled == (writes[point] is not none)
  claim have_same_lines(lanes, old lanes)
  claim every cell: Point, axis: Axis {
    lanes.is_marked(cell, axis)
      == if cell == point {
        is_filled and lanes.is_open(point, axis)
      } else {
        (old lanes).is_marked(cell, axis)
          or (not is_filled
            and lanes.is_open(point, axis)
            and not writes.has(cell)
            and (is_next_piece(@cells, point, cell, axis, 1)
              or is_next_piece(@cells, point, cell, axis, -1)))
      }
  }

  for done, axis in Axis.all {
    invariant have_same_lines(lanes, old lanes)
    invariant every cell: Point, way: Axis {
      lanes.is_marked(cell, way)
        == if cell == point and Int(way) < done {
          is_filled and lanes.is_open(point, way)
        } else {
          (old lanes).is_marked(cell, way)
        }
    }

    lanes.set_mark(point, axis, is_filled)
  }

  if is_filled { return }
  spec unmarked = lanes
  for done, direction in Direction.all {
    invariant have_same_lines(lanes, old lanes)
    invariant every cell: Point, axis: Axis {
      lanes.is_marked(cell, axis)
        == (unmarked.is_marked(cell, axis)
          or (lanes.is_open(point, axis)
            and not writes.has(cell)
            and ((2 * Int(axis) < done and is_next_piece(@cells, point, cell, axis, 1))
              or (2 * Int(axis) + 1 < done and is_next_piece(@cells, point, cell, axis, -1)))))
    }

    if lanes.is_open(point, direction.axis)
        and @first_from(point, direction) is some(next)
        and not writes.has(next) {
      lanes.set_mark(next, direction.axis, true)
    }
  }
}

// Returns where a piece stops, once it has been lifted from the start.
fn Board.slide_end(self, draft: Draft<T>, start: Point, direction: Direction, limit: Int) -> Point {
  proved require marks_obstacles(@cells, draft.writes, draft.lanes),
    draft.lanes.is_open(start, direction.axis)
  proved require draft.writes.has(start), draft.writes[start] is none
  claim is_slide(
    point => held_with(@cells, draft.writes, point) is not none,
    start,
    direction,
    limit,
    result,
  )

  proof first_obstacle_is_marked(
    @cells, draft.writes, draft.lanes, start, direction.axis, direction.sign,
  )
  obstacle =
    draft.lanes.first_from(start, direction) else return moved_up_to(start, direction, limit)
  gap = (i128(along(obstacle, direction.axis)) - along(start, direction.axis)).abs() - 1
  moved_up_to(start, direction, Int(min(gap, limit)))
}
