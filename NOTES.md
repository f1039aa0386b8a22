# Notes

## Open questions about the spec
- **Is a lone cell a run?** The spec doesn't say. Here it is a run of length 1, so every occupied
  cell is in exactly one run on each axis, and a lone placement reports four created runs.
- **Does "the count between two cells" include those two?** Here it doesn't, so 0 means that the
  way between them is clear.
- **May a board's spacing affect its speed?** The spec says that the cost never depends on how much
  empty space is crossed. Here that's read as being about each call: looking further along a line
  costs no more. But a line whose cells are close together is kept in a faster form (see README.md).
  On a row of four pieces, a write takes about 55 ns if the gap in it is 10 cells, and 200 ns if
  it's a million or any more. The alternative is to keep every line as trees, at the slower speed.
- **What's the length of a run that a caller made up?** The spec only has runs that the board gives.
  Here anyone can build a `Run`, and if its ends are swapped or not in line, `length` still gives a
  number, which may be negative. The alternative is to refuse to build such a run.

## Rules that must always hold
1. The first occupied cell in a direction is the one that I'd reach by walking cell by cell.
2. The count between two cells is the one that I'd get by walking from one to the other.
3. A run that I'm given holds equal values with no gap, and can't be extended at either end.
4. A write reports every run that it created, joined or broke, and no others.
5. A preview gives the same report as the write, and leaves the board unchanged.
6. A write changes only the cell that I named.
7. No call costs more because it crosses more empty space.

## Other rules
- A run that grows by one cell counts as joined, and one that loses an end cell, or its only cell,
  counts as broken.
- Each list in a report is in the order row, column, diagonal, anti-diagonal.
