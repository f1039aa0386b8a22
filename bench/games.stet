// Times two games, played as an ordinary caller would. Run it as `games wide` or `games five`, and
// add a number to play that many times. The totals add up the answers, so two builds should print
// the same ones.

import lineboard { Axis, Board, Direction, Point, Report }
import random { Rng }

// Returns the length of the longest run that a write made or broke.
fn longest_run<T>(report: Report<T>) -> Int {
  var longest = 0
  for run in report.created { longest = max(longest, run.length()) }
  for split in report.joined { longest = max(longest, split.whole.length()) }
  for split in report.broken { longest = max(longest, split.whole.length()) }
  longest
}

type Kind = wood | stone | iron | glass

// Pieces that slide around a wide field.
type Field { side: Int, board: Board<Kind>, pieces: List<Point> = [], rng: Rng, total: Int = 0 }

fn Field.random_cell(edit self) -> Point { Point(@rng.below(@side), @rng.below(@side)) }

fn Field.add_piece(edit self, point: Point, kind: Kind) {
  if not (0 <= point.x < @side and 0 <= point.y < @side) or @board.get(point) is not none { return }
  @total += longest_run(@board.place(point, kind))
  @pieces.push(point)
}

// Scatters half of the pieces, and puts the rest in straight walls.
fn Field.fill(edit self, piece_count: Int) {
  while @pieces.size < piece_count / 2 { @add_piece(@random_cell(), Kind.all[@rng.below(4)]) }
  while @pieces.size < piece_count {
    start = @random_cell()
    axis = Axis.all[@rng.below(4)]
    kind = Kind.all[@rng.below(4)]
    for i in 0..min(@rng.between(2, 200), piece_count - @pieces.size) {
      @add_piece(Point(start.x + i * axis.dx, start.y + i * axis.dy), kind)
    }
  }
}

fn ahead(start: Point, direction: Direction, steps: Int) -> Point {
  forward = steps * direction.sign
  Point(start.x + forward * direction.axis.dx, start.y + forward * direction.axis.dy)
}

fn Field.play_turn(edit self) {
  chosen = @rng.below(@pieces.size)
  piece = @pieces[chosen]
  kind = @board.get(piece) else panic("every piece is on the board")
  var obstacles = [(Direction.right, piece); 8], found = 0
  for direction in Direction.all {
    obstacle = @board.first_from(piece, direction) else continue
    obstacles[found] = (direction, obstacle)
    found += 1
    @total += obstacle.x + obstacle.y
  }

  if found == 0 { return }
  (direction, obstacle) = obstacles[@rng.below(found)]
  @total += @board.run_through(obstacle, Axis.all[@rng.below(4)])?.length() else 0
  far = ahead(piece, Direction.all[@rng.below(8)], @rng.between(@side / 10, @side / 2))
  @total += @board.count_between(piece, far) catch e { panic("{e}") }

  target = ahead(obstacle, direction, -1)
  @total += longest_run(@board.preview_place(target, kind))
  @total += longest_run(@board.remove(piece))
  @total += longest_run(@board.place(target, kind))
  @pieces[chosen] = target
}

fn play_wide(seed: Int, side: Int, piece_count: Int, turns: Int) -> Int {
  var field = Field { side, board: Board.new(), rng: random.new(seed) }
  field.fill(piece_count)
  for _ in 0..turns { field.play_turn() }
  field.total
}

type Color = black | white

const go_side = 19

// A search of five in a row. Each move that it's trying has been taken out of `empty`.
type Search { board: Board<Color>, empty: List<Point>, rng: Rng, moves_left: Int, total: Int = 0 }

// allow(deep-input): the search is four moves deep.
fn Search.explore(edit self, color: Color, depth: Int) {
  decreases depth

  for _ in 0..8 {
    if @moves_left == 0 { return }
    @moves_left -= 1
    point = @empty.swap_remove(@rng.below(@empty.size))
    @total += longest_run(@board.preview_place(point, color))
    longest = longest_run(@board.place(point, color))
    if longest < 5 and depth > 1 {
      @explore(if color is :black { :white } else { :black }, depth - 1)
    }

    @total += longest + longest_run(@board.remove(point))
    @empty.push(point)
  }
}

fn play_five(seed: Int, moves: Int) -> Int {
  var board = Board<Color>.new(), rng = random.new(seed)
  var empty = List.filled_by(go_side * go_side, i => Point(i % go_side, i / go_side))
  for i in 0..118 {
    board.place(empty.swap_remove(rng.below(empty.size)), Color.all[i % 2])
  }

  var search = Search { board, empty, rng, moves_left: moves }
  while search.moves_left > 0 { search.explore(:black, 4) }
  search.total
}

fn main() -> u8 {
  args = Env.args()
  for seed in 0..(args.get(1)?.to_int() else 1) {
    start = Clock.monotonic()
    total = match args.first() else "" {
      "wide" => play_wide(seed, 5000, 500_000, 1_000_000)
      "five" => play_five(seed, 2_000_000)

      // These two aren't what the package is tuned for, and show what that costs them.
      "vast" => play_wide(seed, 1_000_000, 500_000, 1_000_000)
      "tiny" => List.filled_by(200_000, i => play_wide(seed + i, 8, 6, 4)).sum()
      else => {
        Log.line("usage: games wide|five|vast|tiny [TIMES]")
        return 2
      }
    }

    Console.print("total {total}")
    Log.line("took {(Clock.monotonic() - start).ms()} ms")
  }

  0
}
