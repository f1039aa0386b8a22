# Reviews

## 2027-01-09, at aa1bd1c
One small bug, which stops a release. No call gave a wrong answer, panicked or was too slow.

### Bug: a board of `Text?` or `List<Int>?` can't be released
Add the package to a new program, as README.md says to, and run `stet release` on this:

```stet
import games/lineboard { Board, Point }

fn main() {
  var board = Board<Text?>.new()
  board.place(Point(0, 0), some("a"))
  Console.print("{board.cells.size}")
}
```

- **The right answer** is a release that prints 1, as `stet run` does. At aa1bd1c, README.md's
  "Values" rules out only a type with a lawless `equals`, a recursive one that holds floats, Sets or
  Maps, and `Int?`. `Text?` is none of those. README.md now warns of it, but it isn't mended.
- **What it did:** `release: FAILED: 2 claims aren't proved`, at bit_line.stet:166 and
  palette.stet:15. A program that makes every call fails for `Text?` and for `List<Int>?`, at
  bit_line.stet:153, drafts.stet:68 and palette.stet:15, as it does for `Int?`.
- **These do release:** `Bool?`, `u8?`, `F64?`, an optional record or variant, `List<Int?>`, a
  record with a `Text?` field, and `blank | label(Text)`.

### For the owner to decide
1. **Taking a turn back can lose one piece and double another,** if a type's own `equals` leaves out
   a field. Take pieces that are compared by team, with ids 1, 2 and 3 at x = 0, 1 and 2, all on one
   team. One turn slides each right by 1, starting with the last. After `undo_steps`, the ids are 1,
   1 and 2, and piece 3 is gone without warning. That follows the ticket, since the middle cells
   aren't changed ones. But such a type is the natural way to get runs by team, and README.md's
   only example was 0.0 and -0.0. Should taking back restore every cell that a step named?
2. **A caller's release proves only some of the claims for its own type:** 108 of about 390, in a
   program that makes every call and has no claims. With a false claim planted on `preview_turn`,
   and `undo_steps` broken, that program still released. It stopped once a claim of its own rested
   on the false one. README.md said that all are proved again, and I corrected it. Is that enough?
3. **The other gaps that README.md names are as it says.** With a "within 1" `equals`, a plain build
   splits the row 0, 1, 2, 3 into two runs without warning, and a release stops. So does a release
   of `Int?`, or of a recursive type with floats. A slide from the least x with the greatest limit
   stops at x = -1, so no one slide crosses the whole board.

### What I tried
- A caller in optimized builds, against a separate model in Python that has no index: about 210,000
  writes, 90,000 queries and 85,000 turns with 180,000 slides, with previews, refusals and taking
  back. The values were Int, `Int?`, Text and F64, with NaN and both zeros. Boards were crowded, at
  the corners, spaced by powers of two, and at the widths and sizes where a line changes form. Most
  ran with and without `--no-avx512`, and a tenth as JavaScript. Every answer matched.
- Time: 100,000 pieces in four shapes at ten spacings from 1 to 2^45, turns of up to 400,000 drops,
  shifts and repaints, and writes and small turns on a board of 2^18 cells. None grew with distance,
  or much faster than its steps.
- A caller's release for 37 types of value, of which 33 passed. The other four are named above.
- README.md's three examples, which print what they say.
