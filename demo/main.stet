// Three small uses of the package: a sliding piece, a laser among mirrors and five in a row.

import lineboard { Board, Direction, Point }

fn slide_rook() {
  var board = Board<Text>.new()
  rook = Point(0, 0)
  king = Point(9_000_000_000, 0)
  board.place(rook, "rook")
  board.place(Point(4_000_000, 0), "pawn")
  board.place(king, "king")
  if board.first_from(rook, :right) is some(blocker) and board.get(blocker) is some(piece) {
    Console.print("The rook slides right until it meets the {piece} at {blocker}.")
  }

  Console.print("Pieces between the rook and the king: {board.count_between(rook, king)}.")
}

type Mirror = rising | falling  // These look like / and \.

table reflected(mirror: Mirror, beam: Direction) -> Direction {
  :rising  | :right => :up
  :rising  | :up    => :right
  :rising  | :left  => :down
  :rising  | :down  => :left
  :falling | :right => :down
  :falling | :down  => :right
  :falling | :left  => :up
  :falling | :up    => :left
  _        | _      => panic("the beam never travels on a diagonal")
}

fn fire_laser() {
  var mirrors = Board<Mirror>.new(), at = Point(0, 0), beam = Direction.right
  mirrors.place(Point(1_000_000, 0), :falling)
  mirrors.place(Point(1_000_000, 500_000), :rising)
  mirrors.place(Point(-70, 500_000), :falling)
  while mirrors.first_from(at, beam) is some(hit) {
    at = hit
    beam = reflected(mirrors.cells[hit], beam)
    Console.print("The beam turns {beam.name} at {hit}.")
  }
}

type Stone = black | white

fn play_five_in_a_row() {
  var board = Board<Stone>.new()
  for i in [1, 2, 4, 5] { board.place(Point(i, i), :black) }
  gap = Point(3, 3)
  if board.preview_place(gap, :black).joined.any(join => join.whole.length() >= 5) {
    Console.print("Black would win at {gap}.")
  }

  for join in board.place(gap, :black).joined {
    Console.print("Black has {join.whole.length()} from {join.whole.first} to {join.whole.last}.")
  }

  for cut in board.place(Point(2, 2), :white).broken {
    if cut.leading is some(leading) and cut.trailing is some(trailing) {
      Console.print("White captures, which leaves {leading.length()} and {trailing.length()}.")
    }
  }
}

fn main() {
  slide_rook()
  fire_laser()
  play_five_in_a_row()
}
