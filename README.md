# lineboard

A Stet package for a sparse board that indexes its occupied cells by row, column and both diagonals.
It finds the next obstacle, counts what's between two cells and finds a run of equal values, all
without stepping through cells. Each write reports the runs that it created, joined or broke, and a
turn of several writes can be previewed, made and taken back as one.

## Using it
Add it to your program with `stet add PATH-TO-THIS-FOLDER games/lineboard`.

```stet
import games/lineboard { Board, Point }

type Stone = black | white

fn main() {
  var board = Board<Stone>.new()
  for x in [0, 1, 3] { board.place(Point(x, 0), :black) }
  board.place(Point(5_000_000_000, 0), :white)

  if board.first_from(Point(3, 0), :right) is some(hit) {
    Console.print("{hit}")  // (5000000000, 0)
  }

  Console.print("{board.count_between(Point(0, 0), Point(9, 0))}")  // 2

  for join in board.place(Point(2, 0), :black).joined {
    Console.print("{join.whole.length()} in a {join.whole.axis.name}")  // 4 in a row
  }
}
```

demo/main.stet has a rook, a laser among mirrors and five in a row. Build it with
`stet build demo/main.stet -o tmp/demo`.

Any pair of Ints is a cell. x grows to the right and y grows downward, and lines don't wrap around.
A value can be of nearly any type that can be copied and compared with `==` (see Values).

| Call | What it gives |
|-|-|
| `get(point)` | The cell's value, or none. The read-only Map `cells` has all of them. |
| `first_from(start, direction)` | The first occupied cell after the start, or none. |
| `count_between(a, b)` | How many occupied cells are strictly between the two. It fails with `NotInLine` if they share no line. |
| `run_through(point, axis)` | The whole `Run` that the cell is in, or none if it's empty. |
| `place(point, value)`, `remove(point)` | A `Report`, after making the change. |
| `preview_place(point, value)`, `preview_remove(point)` | The same `Report`, with no change. |
| `make_turn(steps)` | A `TurnReport`, after making all of the steps. It fails with `NothingToMove`, and makes none, if a step moves or slides from an empty cell. |
| `preview_turn(steps)` | The same `TurnReport` or failure, with no change. |

A `Direction` is `left`, `right`, `up`, `down`, `up_left`, `up_right`, `down_left` or `down_right`,
and `point.step(direction)` is the next cell that way. An `Axis` is `row`, `column`, `diagonal` (\\)
or `anti_diagonal` (/). A `Run` has an `axis`, a `first` and a `last` cell, and a `length()`. A lone
cell is a run of length 1.

| A report's field | What it holds |
|-|-|
| `previous` | The value that the cell held, or none. |
| `created` | A run of length 1, for each axis on which the new value has no equal neighbor. |
| `joined` | A `Split` for each other axis: the `whole` new run, and the `leading` and `trailing` runs that it took in. |
| `broken` | A `Split` for each axis, if a value was replaced or removed: the `whole` old run, and the `leading` and `trailing` parts that are left. |

A part is none if the run ends at the written cell. If a write leaves the cell's value equal to what
it was, all three lists are empty.

## Turns
A turn is a list of steps, which are carried out in order. Its report compares the board before with
the board after, so it never names a run that only existed halfway.

```stet
import games/lineboard { Board, Point, Step }

type Stone = black | white

fn main() {
  var board = Board<Stone>.new()
  for x in 0..4 { board.place(Point(x, 0), :black) }

  steps: List<Step<Stone>> = [:move(Point(0, 0), Point(4, 0))]
  wins = board.preview_turn(steps).begun.any(entry => entry.run.length() >= 5)
  Console.print("{wins}")  // false, since the stone has left (0, 0)

  report = board.make_turn(steps)
  row = report.begun[0].run
  Console.print("{row.first} to {row.last}")  // (1, 0) to (4, 0)

  board.make_turn(report.undo_steps())  // The stone is back at (0, 0).
}
```

| A `Step` | What it does |
|-|-|
| `:place(point, value)` | Puts a value in a cell, in place of any that's there. |
| `:remove(point)` | Empties a cell, which may be empty already. |
| `:move(from, to)` | Moves a value to any cell, in place of any that's there. |
| `:swap(a, b)` | Swaps the contents of two cells. Either or both may be empty. |
| `:slide(from, direction, limit)` | Moves a value in a direction until something stops it (see Slides). |

A move or a slide from a cell that's empty when its step comes refuses the whole turn.
`NothingToMove` has the first such `step`, counted from 0, and that `point`.

| A turn report's field | What it holds |
|-|-|
| `changed` | A `Change` for each cell that a step named, and whose contents aren't equal to what they were: its `point`, and its contents `before` and `after`. |
| `ended` | A `RunOf` for each run of the board before that didn't survive: the `run`, and the `value` in its first cell. |
| `begun` | The same, for each run of the board after that isn't a survivor. |

A run survives if both boards have it, and none of its cells changed. Cells are in order of y and
then x, and runs are in order of their axis and then their first cell.

`report.undo_steps()` is a turn that gives every cell that a step named the very contents that it
had, and names no other cell. A preview's report gives the same one.

**Take turns back latest first,** since taking one back overwrites its cells, whatever has happened
to them since. Say that one turn moves a rook from (0, 0) to (1, 0), and a second moves it on and
puts a king at (0, 0). Taking back only the first leaves two rooks and no king, with no warning.

A cell that ends with an equal value isn't a changed one, though it may hold a different piece: -0.0
for 0.0, or a teammate if your type's own `equals` leaves out an id. Taking back restores those too.
The report keeps them in a fourth field, `unchanged`, which only `undo_steps` reads, and which `==`
ignores. A NaN isn't equal to itself, so its cell is changed by any step that names it.

Because of that field, a turn's report can't be a Map's key or in a Set. Its lists `changed`,
`ended` and `begun` can be, if your values can. A pattern of a report has to allow for the field, as
`TurnReport { changed, ended, begun, .. }` does.

## Slides
A slide sees the board as its turn's earlier steps left it, and stops at the nearest of these:

- The cell just before the first occupied one, whatever value that holds.
- The cell that's the limit away. The limit is any Int, and a diagonal step counts as one cell.
- The last cell that the coordinates allow. A diagonal slide doesn't go on along the edge.

```stet
import games/lineboard { Board, Point }

type Disc = red | yellow

fn main() {
  var board = Board<Disc>.new()
  for y in 4..=6 { board.place(Point(3, y), :red) }

  // A `:place` would replace any disc that's at the top already.
  top = Point(3, 0)
  if board.get(top) is none {
    report = board.make_turn([:place(top, :red), :slide(top, :down, 6)])
    Console.print("{report.changed[0].point}")  // (3, 3), on top of the others

    wins = report.begun.any(entry => entry.run.length() >= 4)
    Console.print("{wins}")  // true
  } else {
    Console.print("The column is full.")
  }
}
```

It then counts as a move to that cell, in the report, in a preview and in taking the turn back. A
piece that can't advance, or whose limit is 0 or less, moves to its own cell, which is no failure.

## Values
A run only means something if `==` is symmetric and transitive, so your release proves those two
laws of your type, in equality.stet. Numbers, texts, records, variants, tuples, optionals, arrays,
Lists, Sets and Maps all pass, and can hold one another in any order. A release only stops if your
type is one of these, or holds one:

- One whose own `equals` breaks a law, as "nearly equal" does. Tests and plain builds don't check
  the laws, and give wrong runs for such a type.
- One whose own `equals` might panic, as a sum of two Ints might, or is too intricate for Stet to
  prove the laws of. Do the sum in an i128, or work out a key beforehand and compare just that.
- A recursive one that holds floats, Sets, Maps, Deques or a type with its own `equals`, as a JSON
  tree does. It obeys the laws, but Stet can't prove that.
- A huge one, with more than 250 fields, counting those of the records and variants inside it, and
  each Set or Map as ten. Its proofs take a long time, and may reach the prover's limit, though some
  that are much larger pass. An array or a List of floats is just one field.

For the last two, put an id on the board, and keep the values elsewhere.

## Cost
With n occupied cells, each call takes O(log n) time, plus a few hash map operations, however far it
looks. That's an average for writes, since now and then one grows a table, or turns a list of up to
1,023 cells into trees. A turn of k steps, or its preview, takes O(k (log k + log n)), however long
its runs and its slides are. Each line is kept in the quickest of three forms that it fits:

| A line's cells | Its form | A call |
|-|-|-|
| span up to 27 places | a few words of bits | takes a few instructions |
| span up to 8,187 places, and are at most 1,023 | a sorted list, with two bytes for each | compares 32 cells at a time |
| are any others | two B+ trees whose nodes know their sizes | takes O(log n) steps |

The first two forms cover a window of the line, which moves when a piece is placed outside it. That
can happen at every placement, so it's kept cheap: a line of fewer than 32 cells is built again, and
a longer list is shifted in one pass. In bench/main.stet, it takes a write from 30 to 75 ns on a
row of 22 pieces, and from 60 to 75 ns on a row of 1,000.

A line can keep a slower form after its cells have gone, and trees stay until it's empty. The first
five distinct values that a board sees are the quickest, and it keeps a copy of each. Any others
cost a few more hash map lookups.

bench/games.stet plays these games. The times are from a small virtual machine with slow memory, and
include the caller's own work, as the memory does.

| Game | Time | Peak memory |
|-|-|-|
| `wide`: fill a field 5,000 square with 500,000 pieces, and slide one a million times | 1.2 to 1.5 s | 42 MB, or 59 MB when repeated |
| `five`: preview, place and take back two million moves on a 19 by 19 board | 0.25 s | under 2 MB |
| `vast`: the wide game in a field a million square | 4.5 s | 215 MB |
| `tiny`: 200,000 boards of six pieces | 0.4 s | under 2 MB |

bench/main.stet times each call on a million cells. In a full square, a query took 50 to 120 ns, a
write about 0.5 µs, and a preview of an overwrite 1.3 µs. In one long row, or with cells 10^12
apart, a query took 0.15 to 1.4 µs, a preview 0.5 to 2 µs and a write 1.3 to 4.5 µs. Memory peaked
at 410 MB, since a cell that's alone on its lines costs the most.

bench/turns.stet times turns on a row of a million cells. A preview of one move took 3.4 µs. A turn
that cut the row in 100,000 places took 0.5 s, and its preview 0.3 s. A turn that placed the whole
row, and so reported three million runs, took 2.3 s. A preview of one slide took about as long as a
move's, and a turn that slid every piece of the row took 9 s, as the matching moves did. Slides cost
the most where many of them cross: a million, in all directions on the `wide` game's field, took
10 s to preview, and the matching moves took 4.5 s.

## What's proved
The rules below are proved for every call that returns, whatever is on the board and at any
coordinates. Stet proves them for one type of value at a time. Here that's done for Int, F64,
`Int?`, `Text?`, `List<Int>?`, `List<F64>?`, `(Int, List<F64>)`, an optional tuple that holds pieces
with their own `equals`, and three records that hold floats, Lists, Sets, Maps and more. For other
types, see "Your own type" below.

### Queries and writes
These are the claims in lineboard.stet, whose terms are in definitions.stet and at the end of
geometry.stet.

- `first_from` gives the nearest occupied cell ahead, and none only if there isn't one.
- `count_between` gives the count that a walk would. It fails if the two cells share no line, and
  only then, and its failure names them.
- `run_through` gives a run that has the cell in it, and none only if the cell is empty.
- Every run that's returned or reported holds equal values with no gap, and can't be extended at
  either end. A run that a write ended is judged on the board as it was before. A value that isn't
  equal to itself, such as NaN, is always a run of its own.
- A report names every run that appeared or disappeared. On each axis, it has one entry for the
  value that left the cell and one for the value that arrived, and no others. If those two values
  are equal, it has none.
- Each of a report's lists is in the order row, column, diagonal, anti-diagonal.
- A write returns the same report as its preview. A preview's report is right even if the write is
  never made.
- A write changes only its own cell of `cells`. A preview can't change the board, since it's only
  allowed to read it.
- `get` gives what `cells` holds, and `length` counts both ends of a run.
- `step` moves one cell, the way that its direction is named, and `first_from` looks the same way.

### Turns and slides
These are the claims in turns.stet and proved.stet, whose terms are in turn_definitions.stet.

- A turn fails if a step moves or slides from a cell that's empty by then, and only then. The
  failure gives the first such step and its cell, and the board is left as it was.
- Otherwise each cell ends up with what the steps, taken in order, would leave in it. A cell that no
  step names is left alone.
- The report lists exactly the changed cells, with their old and new contents, and exactly the runs
  that ended and began, with their values. Each is listed once, in the order given under Turns.
- A preview gives the same report or failure, and is only allowed to read the board. Its report is
  right even if the turn is never made.
- Taking a turn back, straight after making it, is never refused, and gives every cell the very
  contents that it had. It reports the same runs, with `ended` and `begun` exchanged.
- Taking back any number of turns, latest first, is never refused, and leaves the very same pieces
  in the very same cells as before them.
- A slide stops where a walk from cell to cell would, on the board as the earlier steps left it. It
  never passes over a piece, replaces one or goes past its limit, and never stops while it could go
  on.
- A turn with slides gives the same report or failure, and leaves the same value in each cell, as it
  would with the matching moves.

### Panics
On a board of Int, every call ends. Unless memory runs out, it can only panic if:

- A call on a B+ tree doesn't fit on the stack.
- A tree or a run has more than 2^56 cells, which no memory could hold.
- You ask for the `length` of a run that you built yourself, and it doesn't fit in an Int.

### The index
The proofs go all the way down, through the three forms of line and the B+ tree. They trust Stet
itself and the claims of its standard library. They also show that a line is only built again as a
list if it has fewer than 32 cells, and that a tree's leaves are all at one depth, which for n keys
is at most log2(n).

### Your own type
The code is the same for every type of value, but your release doesn't prove all of these rules
again for yours. It proves the two laws of `==` (see Values), what the index needs in order to work,
and any rule that a claim of your own relies on. That can take a few minutes the first time.
That a release passes for your type is only tested: slow/release.sh tries some chosen types, and
slow/any_type.py tries random ones. The first also checks that each release prints what a plain
build does.

Your proofs can rest on the claims in lineboard.stet and turns.stet, and demo/proofs.stet has five
that do. For the terms about steps and distances, import `games/lineboard/geometry`. They can't rest
on those in proved.stet, which say what taking a turn back does, and that slides match moves.

## What's only tested
The cost. test/costs.py counts the work of each call on each form of line. It fails if a wider gap
adds any while the line keeps its form, or if 16 times the cells doubles it, or if 16 times a turn's
steps doubles the work for each, even with slides across cells that it emptied. test/turns.sh runs
bench/turns.stet, which checks its reports, and that no 100,000 steps take 10 seconds. Other tests
check that a tree's nodes stay between a quarter full and full. The times above are measured by
hand.

The tests also compare every query and report with a board that walks from cell to cell
(tests/walking.tests) and one that has no index (tests/plain.tests), in the middle of the board and
at its edges. tests/turns.tests compares turns with the same changes made by single writes on the
second of those, and slides with the matching moves. tests/values.tests compares runs and reports
for other types of value, and tests/taking_back.tests takes turns back with pieces that compare by
team. test/games.sh checks the games' totals in an optimized build, and test/readme.py runs this
page's examples.
