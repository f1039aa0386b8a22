#!/usr/bin/env python3
"""Runs the examples in README.md, since callers copy them."""
import itertools
import pathlib
import re
import subprocess
import tempfile

EXAMPLES = re.findall(r"```stet\n(.*?)```", pathlib.Path("README.md").read_text(), re.DOTALL)
HEIGHT = 7


def run(source):
    """Returns the lines that a program prints. It runs inside the package's folder."""
    pathlib.Path("tmp").mkdir(exist_ok=True)
    with tempfile.TemporaryDirectory(dir="tmp") as folder:
        program = pathlib.Path(folder, "main.stet")
        program.write_text(source.replace("games/lineboard", "lineboard"))
        return subprocess.check_output(["stet", "run", program], text=True).splitlines()


def drop_on(columns):
    """Runs the slide's example on each column of discs, which is listed from the bottom up.

    After what the example prints, each run prints the number of discs, and then the column.
    """
    [example] = [example for example in EXAMPLES if "type Disc" in example]
    start = r"fn main\(\) \{\n  var board = .*\n  for y in 4\.\.=6 .*\n"
    example, count = re.subn(start, "fn example(edit board: Board<Disc>) {\n", example)
    assert count == 1
    lists = "".join(f"    [{', '.join(':' + disc for disc in column)}],\n" for column in columns)
    return run(example + """
fn main() {
  columns: List<List<Disc>> = [
LISTS  ]

  for column in columns {
    var board = Board<Disc>.new(), discs = ""
    for i, disc in column { board.place(Point(3, 6 - i), disc) }
    example(edit board)
    for y in reverse 0..=6 { discs.add(" {board.get(Point(3, y))?.name else "none"}") }
    Console.print("{board.cells.size}{discs}")
  }
}
""".replace("LISTS", lists))


def expected_lines(column):
    """A red disc lands on top of the others if there's room, and never harms one."""
    if len(column) == HEIGHT:
        said = ["The column is full."]
    else:
        wins = column[-3:] == ["red"] * 3
        said = [f"(3, {HEIGHT - 1 - len(column)})", str(wins).lower()]
        column = column + ["red"]
    return said + [" ".join([str(len(column)), *column, *["none"] * (HEIGHT - len(column))])]


# Each example prints what its comments start with.
assert len(EXAMPLES) == 3
for example in EXAMPLES:
    comments = re.findall(r"Console\.print\(.*\)  // (.*)", example)
    for comment, line in zip(comments, run(example), strict=True):
        assert comment == line or comment.startswith(line + ", "), (comment, line)

columns = [
    list(column)
    for height in range(HEIGHT + 1)
    for column in itertools.product(["red", "yellow"], repeat=height)
]
printed = iter(drop_on(columns))
for column in columns:
    for line in expected_lines(column):
        assert next(printed) == line, (column, line)
assert next(printed, None) is None
