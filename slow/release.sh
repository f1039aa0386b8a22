#!/bin/sh
# Adds the package to some new programs, as README.md says to, and releases each. A release proves
# some of the package's claims again for the program's type of value, which takes a few minutes.
# Give a program's name to try just that one.
set -eu
package=$(cd "$(dirname "$0")/.." && pwd)
folder=$(mktemp -d)
trap 'rm -rf "$folder"' EXIT
only=${1:-}

# Releases the program on standard input, and prints the release's verdict or else what it prints,
# which has to be what a plain build does.
release() {
  mkdir "$folder/$1"
  cd "$folder/$1"
  cat > "$folder/main.stet"
  { stet new . tool empty && stet add "$package" games/lineboard; } > "$folder/log" 2>&1
  cp "$folder/main.stet" src/main.stet
  if ! stet release > "$folder/log" 2>&1; then tail -n 1 "$folder/log"; return; fi
  released=$(out/main)
  plain=$(stet run src/main.stet 2>> "$folder/log")
  if [ "$released" = "$plain" ]; then echo "$plain"; else echo "differs: $released, $plain"; fi
}

# Takes a program's name, and a pattern for what `release` should print.
check() {
  if [ -n "$only" ] && [ "$only" != "$1" ]; then return; fi
  printed=$(release "$1")
  echo "$1: $printed"
  case $printed in
    $2) ;;
    *) cat "$folder/log"; exit 1 ;;
  esac
}

check sets 2 <<'END'
import games/lineboard { Board, Point }

fn main() {
  var board = Board<Set<Int>>.new()
  board.place(Point(0, 0), Set.of([1, 2]))
  board.place(Point(1, 0), Set.of([2, 1]))
  board.place(Point(9, 0), Set.of([3]))
  board.remove(Point(9, 0))
  _ = board.preview_turn([:swap(Point(0, 0), Point(9, 0))])
  board.make_turn(board.make_turn([:move(Point(1, 0), Point(5, 5))]).undo_steps())
  board.make_turn([:move(Point(1, 0), Point(9, 0)), :slide(Point(9, 0), :left, 99)])
  Console.print("{board.run_through(Point(0, 0), :row)?.length() else 0}")
}
END

# Takes a name, the type of the unit's armor, any more fields, and any more calls.
check_unit() {
  check "$1" 1 <<END
import games/lineboard { Board, Point }

data Vec { x: F64 = 0.0, y: F64 = 0.0 }

data Unit {
  name: Text = "",
  speed: Vec = Vec {},
  facing: Vec = Vec {},
  health: F64 = 1.0,
  armor: $2 = 1.0,
  owner: Int? = none,
  items: List<Text> = [],$3
}

fn main() {
  var board = Board<Unit>.new()
  board.place(Point(0, 0), Unit {})$4
  Console.print("{board.cells.size}")
}
END
}

more_fields='
  buffs: Map<Text, F64> = Map(),
  tags: Set<Text> = Set(),'

check_unit seven_fields F32 '' ''
check_unit wide_armor F64 '' ''
check_unit nine_fields F32 "$more_fields" '
  board.make_turn([:slide(Point(0, 0), :down, 5)])'
check_unit every_call F32 "$more_fields" '
  (a, b) = (Point(0, 0), Point(4, 0))
  _ = board.preview_place(b, Unit {})
  board.place(b, Unit {})
  _ = board.get(b)
  _ = board.first_from(a, :right)
  _ = board.count_between(a, b)
  _ = board.run_through(a, :row)?.length()
  _ = board.preview_turn([:swap(a, b), :remove(a), :place(a, Unit {})])
  board.make_turn(board.make_turn([:move(a, b), :slide(b, :down, 5)]).undo_steps())
  _ = a.step(:right)
  _ = board.preview_remove(b)
  board.remove(b)'

# Takes a name, a type that's to be optional, and a value of that type.
check_optional() {
  check "$1" '(2, 0) 3 2' <<END
import games/lineboard { Board, Point }

fn main() {
  var board = Board<$2?>.new()
  value: $2 = $3
  board.place(Point(0, 0), none)
  board.place(Point(1, 0), none)
  board.place(Point(4, 0), some(value))
  report = board.make_turn([:slide(Point(4, 0), :left, 9)])
  length = board.run_through(Point(0, 0), :row)?.length() else 0
  Console.print("{report.changed[0].point} {board.cells.size} {length}")
}
END
}

check_optional optional_text Text '"a"'
check_optional optional_int Int 7
check_optional optional_list 'List<Int>' '[1, 2]'

# Takes a name, and any more calls.
check_pair() {
  check "$1" 1 <<END
import games/lineboard { Board, Point }

fn main() {
  var board = Board<(Int, List<F64>)>.new()
  board.place(Point(0, 0), (1, []))$2
  Console.print("{board.cells.size}")
}
END
}

check_pair one_pair ''
check_pair pair_every_call '
  (a, b) = (Point(0, 0), Point(4, 0))
  _ = board.preview_place(b, (2, [1.0]))
  board.place(b, (2, [1.0]))
  _ = board.get(b)
  _ = board.first_from(a, :right)
  _ = board.count_between(a, b)
  _ = board.run_through(a, :row)?.length()
  _ = board.preview_turn([:swap(a, b), :remove(a), :place(a, (3, []))])
  board.make_turn(board.make_turn([:move(a, b), :slide(b, :down, 5)]).undo_steps())
  _ = a.step(:right)
  _ = board.preview_remove(b)
  board.remove(b)'

# Takes a name, a type, three values of it, and the length of the first one's run once the third has
# slid up to the other two.
check_row() {
  check "$1" "(2, 0) 3 $6" <<END
import games/lineboard { Board, Point }

pub data Vec { x: F64, y: F64 }
pub type Piece { team: Int, id: Int }

pub Piece is Equal {
  fn equals(self, other: Self) -> Bool { @team == other.team }
}

pub fn piece(id: Int) -> Piece { Piece { team: 1, id } }

pub const nan = 0.0 / 0.0

fn main() {
  var board = Board<$2>.new()
  board.place(Point(0, 0), $3)
  board.place(Point(1, 0), $4)
  board.place(Point(4, 0), $5)
  report = board.make_turn([:slide(Point(4, 0), :left, 9)])
  length = board.run_through(Point(0, 0), :row)?.length() else 0
  Console.print("{report.changed[0].point} {board.cells.size} {length}")
}
END
}

check_row pairs '(Int, List<F64>)' '(1, [0.0])' '(1, [-0.0])' '(2, [0.0])' 2
check_row pairs_of_nan '(Int, List<F64>)' '(1, [nan])' '(1, [nan])' '(1, [nan])' 1
check_row optional_pairs '(Int, List<F64>)?' 'some((1, [0.0]))' 'some((1, [-0.0]))' none 2
check_row pairs_of_optional '(Int, List<F64>?)' '(1, none)' '(1, none)' '(1, some([]))' 2
check_row optional_f64s 'List<F64>?' 'some([0.0])' 'some([-0.0])' 'some([0.0])' 3
check_row optional_f32s 'List<F32>?' 'some([0.0])' 'some([-0.0])' 'some([0.0])' 3
check_row optional_paths 'List<Vec>?' none 'some([])' 'some([Vec { x: 1.0, y: 2.0 }])' 1
check_row optional_sets 'List<Set<Text>>?' \
  'some([Set<Text>.of(["a", "b"])])' 'some([Set<Text>.of(["b", "a"])])' none 2
check_row optional_pieces 'List<Piece>?' 'some([piece(1)])' 'some([piece(2)])' 'some([piece(3)])' 3

# Takes a name, a number of groups, the number of fields in each, and those fields' type and default.
check_large() {
  check "$1" 1 <<END
import games/lineboard { Board, Point }

data Group {
$(seq -f "  field_%g: $4," "$3")
}

data Large {
$(seq -f "  group_%g: Group = Group {}," "$2")
}

fn main() {
  var board = Board<Large>.new()
  board.place(Point(0, 0), Large {})
  board.make_turn([:slide(Point(0, 0), :down, 5)])
  Console.print("{board.cells.size}")
}
END
}

check_large grouped_floats 28 32 'F64 = 0.0'

# These are as large as README.md allows, in the kinds of field that take the longest to prove.
check_large most_optionals 1 250 'F64? = none'
check_large most_lists 1 250 'List<F64> = []'
check_large most_maps 1 25 'Map<Text, F64> = Map()'
check_large most_sets 1 25 'Set<Text> = Set()'

# Takes a name, the body of an `equals` that breaks a law, a type that holds levels, and a value.
check_lawless() {
  check "$1" 'release: FAILED*equality.stet*' <<END
import games/lineboard { Board, Point }

type Level { height: Int }

Level is Equal {
  fn equals(self, other: Self) -> Bool { $2 }
}

fn main() {
  var board = Board<$3>.new()
  board.place(Point(0, 0), $4)
  Console.print("{board.cells.size}")
}
END
}

nearly='(i128(@height) - other.height).abs() <= 1'
level='Level { height: 0 }'
check_lawless nearly_equal "$nearly" Level "$level"
check_lawless one_sided '@height <= other.height' Level "$level"
check_lawless lawless_pair "$nearly" '(Int, List<Level>)' "(1, [$level])"
check_lawless lawless_list "$nearly" 'List<Level>?' "some([$level])"
