#!/bin/sh
# Adds the package to a new program, as README.md says to, and releases that. A release proves the
# package's claims again for the program's type of value, which takes a few minutes.
set -eu
package=$(cd "$(dirname "$0")/.." && pwd)
folder=$(mktemp -d)
trap 'rm -rf "$folder"' EXIT

cd "$folder"
stet new . tool empty
stet add "$package" games/lineboard
cat > src/main.stet <<'END'
import games/lineboard { Board, Point }

fn main() {
  var board = Board<Set<Int>>.new()
  board.place(Point(0, 0), Set.of([1, 2]))
  board.place(Point(1, 0), Set.of([2, 1]))
  board.place(Point(9, 0), Set.of([3]))
  board.remove(Point(9, 0))
  _ = board.preview_turn([:swap(Point(0, 0), Point(9, 0))])
  board.make_turn(board.make_turn([:move(Point(1, 0), Point(5, 5))]).undo_steps())
  board.make_turn([:move(Point(1, 0), Point(9, 0)), :slide(Point(9, 0), :left, 99)])
  Console.print("{board.run_through(Point(0, 0), :row)?.length() else 0}")
}
END

stet release
test "$(out/main)" = 2
