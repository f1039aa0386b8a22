#!/usr/bin/env python3
"""Releases a program that has boards of random types, which README.md allows.

The program makes every call on each board, and has claims of its own that rest on the package's, so
its release proves those again for each type. That takes about a minute for each. The arguments are
a seed and the number of types.
"""
import pathlib
import random
import subprocess
import sys
import tempfile

CALLS = """
fn write<T: Equal + Copy + Owned>(edit board: Board<T>, a: Point, b: Point, value: T) {
  claim identical(board.cells.get(a), some(value))

  board.remove(b)
  board.place(a, value)
}

fn preview<T: Equal + Copy + Owned>(board: Board<T>, a: Point, steps: [Step<T>], value: T) -> Bool {
  claim fails == is_refused(board.cells, steps) and if succeeds { result }

  _ = board.preview_turn(steps)
  (board.preview_place(a, value).previous is none) == (board.preview_remove(a).previous is none)
}

fn use_board<T: Equal + Copy + Owned>(values: [T]) -> Int {
  (a, b) = (Point(0, 0), Point(4, 0))
  var board = Board<T>.new()
  for value in values {
    write(edit board, a, b, value)
    _ = (board.get(a), board.first_from(b, :left), board.count_between(a, b))
    _ = board.run_through(a, :row)
    steps: List<Step<T>> = [:slide(a, :right, 4), :swap(a, b)]
    _ = preview(board, a, steps, value)
    board.make_turn(play(edit board, steps).undo_steps())
  }

  board.cells.size
}

fn play<T: Equal + Copy + Owned>(edit board: Board<T>, steps: [Step<T>]) -> TurnReport<T> {
  claim if succeeds { is_turn_report(old board.cells, board.cells, steps, result) }

  board.make_turn(steps)
}
"""

PIECE = """
pub type Piece { team: Int, id: Int }

pub Piece is Equal {
  fn equals(self, other: Self) -> Bool { @team == other.team }
}
"""

# Each type comes with a value of it.
SIMPLE = [
    ("Int", "1"), ("u8", "1"), ("F64", "1.0"), ("F32", "1.0"), ("Text", '"a"'), ("Bool", "true"),
]

# The `==` of these is more than a match of bits.
INEXACT = [("F64", "1.0"), ("Set<Text>", "Set()"), ("Piece", "Piece { team: 1, id: 2 }")]


class Types:
    def __init__(self, seed):
        self.rng = random.Random(seed)
        self.declarations = []

    def declare(self, line):
        name = f"Part{len(self.declarations)}"
        self.declarations.append(line.replace("NAME", name))
        return name

    def record(self, depth):
        fields = [self.any(depth - 1) for _ in range(self.rng.randint(2, 12))]
        lines = [f"  field_{i}: {kind} = {value},\n" for i, (kind, value) in enumerate(fields)]
        name = self.declare(f"data NAME {{\n{''.join(lines)}}}")
        return name, f"{name} {{}}"

    def variant(self, depth):
        cases = [f"case_{i}({self.any(depth - 1)[0]})" for i in range(self.rng.randint(1, 4))]
        return self.declare(f"type NAME = blank | {' | '.join(cases)}"), ":blank"

    def optional(self, depth):
        return f"({self.any(depth)[0]})?", "none"

    def holder(self, depth):
        kind, value = self.any(depth - 1)
        return self.rng.choice([
            (f"({kind})?", "none"),
            (f"List<{kind}>", "[]"),
            (f"Map<Text, {kind}>", "Map()"),
            ("Set<Text>", "Set()"),
            (f"(Int, {kind})", f"(1, {value})"),
            (f"[{kind}; 2]", f"[{value}, {value}]"),
        ])

    def nested(self, depth):
        """Draws tuples, optionals and collections inside one another, with no record around them."""
        if depth == 0:
            return self.rng.choice(self.rng.choice([SIMPLE, INEXACT]))
        kind, value = self.nested(depth - 1)
        other, other_value = self.nested(self.rng.randrange(depth))
        return self.rng.choice([
            (f"({kind})?", "none"),
            (f"List<{kind}>", "[]"),
            (f"List<{kind}>?", "none"),
            (f"({other}, {kind})", f"({other_value}, {value})"),
            (f"({other}, List<{kind}>)", f"({other_value}, [])"),
            (f"Map<Text, {kind}>", "Map()"),
            (f"[{kind}; 2]", f"[{value}, {value}]"),
        ])

    def any(self, depth):
        if depth == 0 or self.rng.random() < 0.4:
            return self.rng.choice(SIMPLE)
        return self.rng.choice([self.record, self.variant, self.holder, self.holder])(depth)


def program(seed, count):
    types = Types(seed)
    draws = [lambda: types.record(3), lambda: types.optional(2), lambda: types.nested(3)]
    boards = [draws[i % 3]() for i in range(count)]
    uses = [f"use_board<{kind}>([{value}])" for kind, value in boards]
    return "\n".join([
        "import games/lineboard { Board, Point, Step, TurnReport, is_refused, is_turn_report }\n",
        *types.declarations,
        PIECE,
        CALLS,
        "fn main() {",
        "  var pieces = 0",
        *[f"  pieces += {use}" for use in uses],
        '  Console.print("{pieces}")',
        "}\n",
    ])


def main(seed=0, count=6):
    package = pathlib.Path(__file__).resolve().parent.parent
    source = program(int(seed), int(count))
    print(source, flush=True)
    with tempfile.TemporaryDirectory() as folder:
        def run(*command, **options):
            return subprocess.run(command, cwd=folder, check=True, **options)

        run("stet", "new", ".", "tool", "empty")
        run("stet", "add", package, "games/lineboard")
        pathlib.Path(folder, "src/main.stet").write_text(source)
        run("stet", "release")
        assert int(run("out/main", stdout=subprocess.PIPE).stdout) == int(count)


if __name__ == "__main__":
    main(*sys.argv[1:])
