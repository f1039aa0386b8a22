// Boards of values whose `==` is more than a match of bits, compared with a board that has no
// index.

import lineboard { Axis, Board, Point, Report, Run, Split, Step, TurnReport }
import random
import ./plain { Plain }

// Reports can't be compared whole, since a previous value of NaN isn't equal to itself.
fn outline<T>(report: Report<T>) -> (Bool, List<Run>, List<Split>, List<Split>) {
  (report.previous is none, report.created, report.joined, report.broken)
}

fn turn_outline<T>(report: TurnReport<T>) -> (List<(Point, Bool, Bool)>, List<Run>, List<Run>) {
  (
    report.changed.map(change => (change.point, change.before is none, change.after is none)),
    report.ended.map(entry => entry.run),
    report.begun.map(entry => entry.run),
  )
}

// Each list has more than five distinct values, so some of them have no tag of their own.
fn expect_plain_answers<T: Equal + Copy + Owned>(values: [T], seed: u32) {
  var board = Board<T>.new(), plain = Plain<T> {}, rng = random.new(seed)
  for _ in 0..100 {
    point = Point(rng.below(3), rng.below(3))
    if values.get(rng.below(values.size + 2)) is some(value) {
      expected = outline(plain.write(point, some(value)))
      expect outline(board.preview_place(point, value)) == expected
      expect outline(board.place(point, value)) == expected
    } else {
      expected = outline(plain.write(point, none))
      expect outline(board.preview_remove(point)) == expected
      expect outline(board.remove(point)) == expected
    }

    for axis in Axis.all {
      expect board.run_through(point, axis) == plain.run_through(point, axis)
    }
  }

  for _ in 0..20 {
    cells = List.filled_by(4, _ => Point(rng.below(3), rng.below(3)))
    steps: List<Step<T>> = [
      :place(cells[0], values[rng.below(values.size)]),
      :move(cells[0], cells[1]),
      :swap(cells[2], cells[3]),
    ]

    expected = turn_outline(plain.make_turn(steps))
    expect turn_outline(board.preview_turn(steps)) == expected
    expect turn_outline(board.make_turn(steps)) == expected
  }
}

test "a cell that holds none is still occupied" (seed: u32) {
  expect_plain_answers<Int?>([none, 1, 2, 3, 4, 5, 6], seed)
}

test "lists of floats make runs as their items do" (seed: u32) {
  floats = [0.0, -0.0, 0.0 / 0.0, 1.0, 2.0, 3.0, 4.0, 5.0]
  expect_plain_answers(floats.map(float => [float].list()), seed)
}

test "sets in different orders share a run" (seed: u32) {
  expect_plain_answers([1, 2, 3, 4, 5, 6].flat_map(n => [Set.of([0, n]), Set.of([n, 0])]), seed)
}

type Name { text: Text }

Name is Equal {
  fn equals(self, other: Self) -> Bool { @text.lower_ascii() == other.text.lower_ascii() }
}

test "a type's own equals decides its runs" (seed: u32) {
  expect_plain_answers("aAbBcCdDeEfF".char_list().map(letter => Name { text: "{letter}" }), seed)
}

// Puts three values in a row, and slides the third up to the other two. slow/release.sh releases
// the same rows.
fn length_after_slide<T: Equal + Copy + Owned>(a: T, b: T, c: T) -> Int? {
  var board = Board<T>.new()
  board.place(Point(0, 0), a)
  board.place(Point(1, 0), b)
  board.place(Point(4, 0), c)
  board.make_turn([:slide(Point(4, 0), :left, 9)])
  expect board.cells.has(Point(2, 0)) and board.cells.size == 3
  board.run_through(Point(0, 0), :row)?.length()
}

test "pairs make runs as their parts do" {
  nan = 0.0 / 0.0
  expect length_after_slide<(Int, List<F64>)>((1, [0.0]), (1, [-0.0]), (2, [0.0])) == 2
  expect length_after_slide<(Int, List<F64>)>((1, [nan]), (1, [nan]), (1, [nan])) == 1
}

data Vec { x: F64, y: F64 }
type Piece { team: Int, id: Int }

Piece is Equal {
  fn equals(self, other: Self) -> Bool { @team == other.team }
}

test "optional lists make runs as their items do" {
  expect length_after_slide<List<F64>?>(some([0.0]), some([-0.0]), some([0.0])) == 3
  expect length_after_slide<List<Vec>?>(none, some([]), some([Vec { x: 1.0, y: 2.0 }])) == 1

  (ab, ba) = (Set<Text>.of(["a", "b"]), Set<Text>.of(["b", "a"]))
  expect length_after_slide<List<Set<Text>>?>(some([ab]), some([ba]), none) == 2

  team = [1, 2, 3].map(id => Piece { team: 1, id })
  expect length_after_slide<List<Piece>?>(some([team[0]]), some([team[1]]), some([team[2]])) == 3
}

test "a turn report's lists can be a Map's key, or in a Set" {
  var board = Board<Text>.new()
  steps: List<Step<Text>> = [:place(Point(0, 0), "a")]
  preview = board.preview_turn(steps)
  made = board.make_turn(steps)

  scores = Map.of_pairs([((preview.changed, preview.ended, preview.begun), 7)])
  expect scores.get((made.changed, made.ended, made.begun)) == 7
  expect Set.of([preview.changed, made.changed]).size == 1
  expect Set.of([preview.begun, made.begun, made.ended]).size == 2
}

test "a pattern of a turn report allows for its fourth field" {
  report = Board<Text>.new().preview_turn([:place(Point(0, 0), "a")])
  TurnReport { changed, ended, begun, .. } = report
  expect (changed.size, ended.size, begun.size) == (1, 0, 4)
}
