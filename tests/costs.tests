// The boards and calls whose work test/costs.py compares.

import lineboard { Board, Direction, Point, Step }

// A gap that's narrow and one that's wide, for each form of line. They have the same low bits, so
// the lines that cross them take the same slots.
table Form | narrow: Int | wide: Int {
  bits     | 7           | 23
  packed   | 39          | 8183
  tree     | 8199        | (1 << 61) + 7
}

type Call =
  | first_from
  | from_outside
  | count_between
  | run_through
  | previews
  | writes
  | turns
  | slides

type Values = listed | unlisted

fn cell(direction: Direction, steps: Int) -> Point {
  forward = steps * direction.sign
  Point(forward * direction.axis.dx, forward * direction.axis.dy)
}

fn board_for(values: Values) -> Board<Int> {
  var board = Board<Int>.new()
  if values is :unlisted {
    for value in 10..20 { board.place(Point(0, 0), value) }
    board.remove(Point(0, 0))
  }

  board
}

// Makes a call about the cell at `end`, or the stretch that leads up to it.
fn make(edit board: Board<Int>, call: Call, direction: Direction, end: Int) {
  (start, point) = (cell(direction, 1), cell(direction, end))
  match call {
    :first_from => expect board.first_from(start, direction) is not none
    :from_outside => expect board.first_from(cell(direction, -end), direction) == Point(0, 0)
    :count_between => expect board.count_between(Point(0, 0), point) > 0
    :run_through => expect board.run_through(point, direction.axis) is not none
    :previews => expect board.preview_place(point, 2).broken == board.preview_remove(point).broken
    :writes => expect board.remove(point).previous == 1 and board.place(point, 1).joined.size == 1
    :turns => {
      report = board.make_turn([:move(point, cell(direction, -1))])
      expect board.make_turn(report.undo_steps()).ended == report.begun
    }

    // The piece crosses the gap to the emptied cell. In the middle of a run, it has no room.
    :slides => {
      report = board.preview_turn([:remove(point), :slide(start, direction, Int.max_value())])
      expect report.changed.size == 1
    }
  }
}

// Makes calls on a line that has a gap between two pairs of cells.
fn cross_gap(form: Form, values: Values, direction: Direction, call: Call, is_wide: Bool, n: Int) {
  end = if is_wide { form.wide } else { form.narrow }
  var board = board_for(values)
  for steps in [0, 1, end, end + 1] { board.place(cell(direction, steps), 1) }
  for _ in 0..n { make(edit board, call, direction, end) }
}

// Makes calls in the middle of one run, which is too long to pack.
fn use_run(values: Values, call: Call, is_long: Bool, n: Int) {
  length = if is_long { 32_768 } else { 2048 }
  var board = board_for(values)
  for x in 0..length { board.place(Point(x, 0), 1) }
  for _ in 0..n { make(edit board, call, :right, length / 2) }
}

// What a long turn does to every second cell of a row.
type Sweep = cuts | mends | rewrites

// Previews a turn that works along one run, from its last cell to its first.
fn sweep_run(values: Values, sweep: Sweep, is_long: Bool, n: Int) {
  count = if is_long { 512 } else { 32 }
  var board = board_for(values)
  for x in 0..2 * count {
    if x % 2 == 0 or sweep is not :mends { board.place(Point(x, 0), 1) }
  }

  steps = List.filled_by(count, i => {
    point = Point(2 * (count - i) - 1, 0)
    if sweep is :cuts or (sweep is :rewrites and i == 0) {
      Step<Int>.remove(point)
    } else {
      :place(point, 1)
    }
  })

  for _ in 0..n { expect not board.preview_turn(steps).begun.is_empty() }
}

// What's in the way of a long turn's slides, until the turn removes it.
type Clutter = on_the_board | placed_by_the_turn

// Previews a turn that clears a stretch of a row, and then slides a piece to and fro across it.
fn shuttle(values: Values, clutter: Clutter, is_long: Bool, n: Int) {
  count = if is_long { 512 } else { 32 }
  var board = board_for(values), steps = List<Step<Int>>()

  // The far cell makes the row a tree. A packed one is scanned, so its work grows until it's full.
  for x in [-1, 0, count + 1, 1 << 40] { board.place(Point(x, 0), 1) }
  for x in 1..=count {
    match clutter {
      :on_the_board => board.place(Point(x, 0), 2)
      :placed_by_the_turn => steps.push(:place(Point(x, 0), 2))
    }
  }

  for x in 1..=count { steps.push(:remove(Point(x, 0))) }
  for _ in 0..count {
    steps.push(:slide(Point(0, 0), :right, 2 * count))
    steps.push(:slide(Point(count, 0), :left, 2 * count))
  }

  for _ in 0..n {
    expect board.preview_turn(steps).changed.size
      == if clutter is :on_the_board { count } else { 0 }
  }
}

test "the calls that are measured find what they look for" {
  cross_gap(each(Form.all), each(Values.all), :up_right, each(Call.all), each(false, true), 2)
}

test "the long turns that are measured change a run" {
  sweep_run(each(Values.all), each(Sweep.all), false, 1)
}

test "the slides that are measured cross the whole stretch" {
  shuttle(each(Values.all), each(Clutter.all), false, 1)
}
