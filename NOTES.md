# Notes

## Open questions about the spec
None.

## Rules that must always hold
1. The first occupied cell in a direction is the one that I'd reach by walking cell by cell.
2. The count between two cells is the one that I'd get by walking from one to the other.
3. A run that I'm given holds equal values with no gap, and can't be extended at either end.
4. A write reports every run that it created, joined or broke, and no others.
5. A preview gives the same report as the write, and leaves the board unchanged.
6. A write changes only the cell that I named.
7. No call costs more because it crosses more empty space. Spacing may affect speed, within a bound
   that doesn't grow with distance.
8. A turn happens whole or not at all, and changes only cells that its steps name.
9. A turn's report names exactly the runs that ended and began, and none that only existed halfway.
10. A turn's preview gives the same report or failure, and leaves the board unchanged.
11. A slide never passes over a piece or replaces one, and never stops while it could go on.
12. A turn with slides gives the same report or failure, and leaves the same board, as it would with
    the matching moves.
13. Taking turns back, latest first, leaves the very same pieces in the very same cells as before
    them.
14. A program whose values README.md allows can be released.
15. A release gives the same answers as a plain build.

## Other rules
- A run that grows by one cell counts as joined, and one that loses an end cell, or its only cell,
  counts as broken.
- Each list in a report is in the order row, column, diagonal, anti-diagonal.
- A length only has meaning for a run that the board gave.
- A turn's steps put, empty, move, swap or slide, in order, and leave the board as single writes
  would. So a value that's equal to the one in its cell is still stored, though the cell isn't a
  changed one.
- A slide sees the board as the earlier steps left it. It stops just before the first occupied cell,
  at its limit or at the board's edge, whichever is nearest. If it can't advance, or its limit is 0
  or less, it moves to its own cell.
- A slide names its cell and the one where it stops, and not those that it crosses or that stop it.
- A move or a slide from a cell that's empty when its step comes, even to itself, refuses the turn.
  The failure gives the first such step's position, from 0, and the cell.
- A turn's changed cells are those that a step named and whose contents aren't equal to what they
  were, in order of y and then x. So a NaN is changed by any step that names it, even one that
  leaves it where it was.
- A run survives a turn if both boards have it and none of its cells changed. The others are listed
  once each, in order of axis and then of their first cell's y and x.
- The value that's listed with a run is the one in its first cell.
- Taking a turn back, by its report or its preview's, gives every cell that it named the very
  contents that it had, and names no other cell. It reports the turn's two lists of runs, exchanged.
- Taking back a turn that isn't the latest is never refused. It overwrites that turn's cells,
  whatever has happened to them since.
- Two turn reports are equal if their three lists are, even if they'd be taken back differently.
- A turn's time is in proportion to its steps, times a logarithm, however long its runs are, and
  however many cells its slides cross, even ones that it emptied itself.
