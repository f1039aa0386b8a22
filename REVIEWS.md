# Reviews

## 2027-01-09, at aa1bd1c
One small bug, which stops a release. No call gave a wrong answer, panicked or was too slow.

### Bug: a board of `Text?` or `List<Int>?` can't be released
Add the package to a new program, as README.md says to, and run `stet release` on this:

```stet
import games/lineboard { Board, Point }

fn main() {
  var board = Board<Text?>.new()
  board.place(Point(0, 0), some("a"))
  Console.print("{board.cells.size}")
}
```

- **The right answer** is a release that prints 1, as `stet run` does. At aa1bd1c, README.md's
  "Values" rules out only a type with a lawless `equals`, a recursive one that holds floats, Sets or
  Maps, and `Int?`. `Text?` is none of those. README.md now warns of it, but it isn't mended.
- **What it did:** `release: FAILED: 2 claims aren't proved`, at bit_line.stet:166 and
  palette.stet:15. A program that makes every call fails for `Text?` and for `List<Int>?`, at
  bit_line.stet:153, drafts.stet:68 and palette.stet:15, as it does for `Int?`.
- **These do release:** `Bool?`, `u8?`, `F64?`, an optional record or variant, `List<Int?>`, a
  record with a `Text?` field, and `blank | label(Text)`.

### For the owner to decide
1. **Taking a turn back can lose one piece and double another,** if a type's own `equals` leaves out
   a field. Take pieces that are compared by team, with ids 1, 2 and 3 at x = 0, 1 and 2, all on one
   team. One turn slides each right by 1, starting with the last. After `undo_steps`, the ids are 1,
   1 and 2, and piece 3 is gone without warning. That follows the ticket, since the middle cells
   aren't changed ones. But such a type is the natural way to get runs by team, and README.md's
   only example was 0.0 and -0.0. Should taking back restore every cell that a step named?
2. **A caller's release proves only some of the claims for its own type:** 108 of about 390, in a
   program that makes every call and has no claims. With a false claim planted on `preview_turn`,
   and `undo_steps` broken, that program still released. It stopped once a claim of its own rested
   on the false one. README.md said that all are proved again, and I corrected it. Is that enough?
3. **The other gaps that README.md names are as it says.** With a "within 1" `equals`, a plain build
   splits the row 0, 1, 2, 3 into two runs without warning, and a release stops. So does a release
   of `Int?`, or of a recursive type with floats. A slide from the least x with the greatest limit
   stops at x = -1, so no one slide crosses the whole board.

### What I tried
- A caller in optimized builds, against a separate model in Python that has no index: about 210,000
  writes, 90,000 queries and 85,000 turns with 180,000 slides, with previews, refusals and taking
  back. The values were Int, `Int?`, Text and F64, with NaN and both zeros. Boards were crowded, at
  the corners, spaced by powers of two, and at the widths and sizes where a line changes form. Most
  ran with and without `--no-avx512`, and a tenth as JavaScript. Every answer matched.
- Time: 100,000 pieces in four shapes at ten spacings from 1 to 2^45, turns of up to 400,000 drops,
  shifts and repaints, and writes and small turns on a board of 2^18 cells. None grew with distance,
  or much faster than its steps.
- A caller's release for 37 types of value, of which 33 passed. The other four are named above.
- README.md's three examples, which print what they say.

## 2027-01-09, at 7f11e0d
A second look at the same code, where the first didn't go. One more bug that stops a release. No
call gave a wrong answer, panicked or was too slow.

### Bug: a board of some ordinary records can't be released
Add the package to a new program, as README.md says to, and run `stet release` on this:

```stet
import games/lineboard { Board, Point }

data Vec { x: F64 = 0.0, y: F64 = 0.0 }

data Unit {
  name: Text = "",
  speed: Vec = Vec {},
  facing: Vec = Vec {},
  health: F64 = 1.0,
  armor: F32 = 1.0,
  owner: Int? = none,
  items: List<Text> = [],
}

fn main() {
  var board = Board<Unit>.new()
  board.place(Point(0, 0), Unit {})
  Console.print("{board.cells.size}")
}
```

- **The right answer** is a release that prints 1, as `stet run` does. README.md's "Values" rules
  out a lawless `equals`, some recursive types and some optional types. `Unit` is none of those.
- **What it did:** `release: FAILED: the claim at deps/games.lineboard/bit_line.stet:166 isn't
  proved.` So it does with `--fresh`, with `--thorough`, and with `armor` as an F64.
- **A second case stops somewhere else.** Add the fields `buffs: Map<Text, F64> = Map()` and
  `tags: Set<Text> = Set()`, and the line `board.make_turn([:slide(Point(0, 0), :down, 5)])`. That
  release stops at turns.stet:243.
- **A caller can't foresee it.** The record releases without `armor`, without `owner` or without
  `items`. So adding one field can stop a finished game from shipping, with an error about the
  package's own proofs. The last review's bug stops at bit_line.stet:166 too, and is still open.

### For the owner to decide
1. **README.md's example of a slide goes wrong on a full column,** and callers will copy it. Its
   `:place` replaces the top disc without warning. If that disc was red too, nothing has changed, so
   `report.changed[0]` panics. To see that, fill `0..=6` in place of `4..=6`. The package follows
   the ticket here. Should the example check that the top cell is empty?
2. **Taking back a turn that isn't the latest can lose a piece and double another.** Move a rook
   from (0, 0) to (1, 0). In a second turn, move it to (2, 0) and put a king at (0, 0). The first
   turn's `undo_steps` then succeed, and leave two rooks and no king. README.md only proves taking
   back "straight after", but doesn't warn of this under Turns. Should it?
3. **A board that was once large stays costly to copy.** One that held a million pieces and now has
   10 takes 7 ms to copy and write to, and one that never had more than 51 takes 2 µs. A search that
   copies its board for each move would feel that. README.md's "Cost" doesn't cover copies.

### What I tried
- A caller's release for 64 types of value, of which 61 passed. The other three are named above. For
  36 of them the caller had demo/proofs.stet's five claims, and those included five with their own
  lawful `equals`, and std's decimals, dates and big integers. Four types in one program release
  too. So does the package itself, and `stet prove deps` passes in a caller.
- 15 types of value against a model that walks: about 14,000 turns each in an optimized build, and a
  tenth of those in a `--dev` one, with slides, refusals and the board's corners. The types included
  `()`, `Bool??`, `Text?`, trees and Maps. Whole games were taken back and then redone, and copies
  made along the way were checked at the end. Every answer matched.
- A board that's a `const`, and changing a board through `cells` or `get`, which doesn't compile.
- Time and memory: a million pieces passing through boards of 20,000 to 131,072, ten million
  through a board of 50, and turns of 200,000 slides with no limit on ten awkward shapes. The
  slowest shape took 5 s to fill, slide, take back and empty. The small board's memory didn't grow.
- `stet publish` passes, but says that importers will have to prove the claims that they rely on,
  since some of the package's claims use the proofs folder.
