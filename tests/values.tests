// Boards of values whose `==` is more than a match of bits, compared with a board that has no
// index.

import lineboard { Axis, Board, Point, Report, Run, Split, Step, TurnReport }
import random
import ./plain { Plain }

// Reports can't be compared whole, since a previous value of NaN isn't equal to itself.
fn outline<T>(report: Report<T>) -> (Bool, List<Run>, List<Split>, List<Split>) {
  (report.previous is none, report.created, report.joined, report.broken)
}

fn turn_outline<T>(report: TurnReport<T>) -> (List<(Point, Bool, Bool)>, List<Run>, List<Run>) {
  (
    report.changed.map(change => (change.point, change.before is none, change.after is none)),
    report.ended.map(entry => entry.run),
    report.begun.map(entry => entry.run),
  )
}

// Each list has more than five distinct values, so some of them have no tag of their own.
fn expect_plain_answers<T: Equal + Copy + Owned>(values: [T], seed: u32) {
  var board = Board<T>.new(), plain = Plain<T> {}, rng = random.new(seed)
  for _ in 0..100 {
    point = Point(rng.below(3), rng.below(3))
    if values.get(rng.below(values.size + 2)) is some(value) {
      expected = outline(plain.write(point, some(value)))
      expect outline(board.preview_place(point, value)) == expected
      expect outline(board.place(point, value)) == expected
    } else {
      expected = outline(plain.write(point, none))
      expect outline(board.preview_remove(point)) == expected
      expect outline(board.remove(point)) == expected
    }

    for axis in Axis.all {
      expect board.run_through(point, axis) == plain.run_through(point, axis)
    }
  }

  for _ in 0..20 {
    cells = List.filled_by(4, _ => Point(rng.below(3), rng.below(3)))
    steps: List<Step<T>> = [
      :place(cells[0], values[rng.below(values.size)]),
      :move(cells[0], cells[1]),
      :swap(cells[2], cells[3]),
    ]

    expected = turn_outline(plain.make_turn(steps))
    expect turn_outline(board.preview_turn(steps)) == expected
    expect turn_outline(board.make_turn(steps)) == expected
  }
}

test "a cell that holds none is still occupied" (seed: u32) {
  expect_plain_answers<Int?>([none, 1, 2, 3, 4, 5, 6], seed)
}

test "lists of floats make runs as their items do" (seed: u32) {
  floats = [0.0, -0.0, 0.0 / 0.0, 1.0, 2.0, 3.0, 4.0, 5.0]
  expect_plain_answers(floats.map(float => [float].list()), seed)
}

test "sets in different orders share a run" (seed: u32) {
  expect_plain_answers([1, 2, 3, 4, 5, 6].flat_map(n => [Set.of([0, n]), Set.of([n, 0])]), seed)
}

type Name { text: Text }

Name is Equal {
  fn equals(self, other: Self) -> Bool { @text.lower_ascii() == other.text.lower_ascii() }
}

test "a type's own equals decides its runs" (seed: u32) {
  expect_plain_answers("aAbBcCdDeEfF".char_list().map(letter => Name { text: "{letter}" }), seed)
}
