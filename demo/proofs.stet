// What a caller can prove from the board's claims, about the harms that a game has to avoid. Like
// any file in this folder, it sees only what a user of the package would.

import geometry { steps_between }
import lineboard { Board, Direction, Point, Run, Step, covers, only_one_slide, slid_to }

// A piece that's just been placed is never missed by its neighbor, or by a count across it.
pub fn placed_piece_blocks(edit board: Board<Int>, a: Point, piece: Point, b: Point) -> Bool {
  require a.y == piece.y and piece.y == b.y, a.x + 1 == piece.x, piece.x < b.x
  claim succeeds and result

  board.place(piece, 1)
  prove steps_between(a, b, :row)[0] == 1
  board.first_from(a, :right) == piece and board.count_between(a, b) > 0
}

// A piece that's been removed is never seen again.
pub fn removed_piece_is_gone(
  edit board: Board<Int>,
  piece: Point,
  start: Point,
  direction: Direction,
) -> Bool {
  claim result

  board.remove(piece)
  board.first_from(start, direction) != piece and board.run_through(piece, direction.axis) is none
}

// A preview never promises a win that counts an empty cell, or another player's piece.
pub fn previewed_run(board: Board<Int>, point: Point, player: Int) -> Run? {
  claim if result is some(run) {
    every cell: Point {
      if covers(run, cell) and cell != point { board.cells.get(cell) == player }
    }
  }

  board.preview_place(point, player).joined.first()?.whole
}

// A preview of a move never promises a win that counts the piece where it started.
pub fn previewed_move(board: Board<Int>, from: Point, to: Point) -> List<Run> {
  require from != to
  claim if succeeds {
    every run in result { not covers(run, from) }
  }

  board.preview_turn([:move(from, to)]).begun.map(entry => entry.run)
}

// A piece that's dropped is never lost, never harms another or falls through one, and is never left
// in the air unless it has fallen as far as it may.
pub fn drop_piece(edit board: Board<Int>, from: Point, height: Int) {
  require board.cells.has(from), height >= 0
  spec before = old board.cells
  claim succeeds
  claim every cell: Point {
    if before.has(cell) and cell != from { board.cells.get(cell) == before.get(cell) }
  }

  claim any to: Point {
    to.x == from.x
      and from.y <= to.y <= from.y + height
      and board.cells.get(to) == before.get(from)
      and (every cell: Point {
        if cell.x == from.x and from.y < cell.y <= to.y { not before.has(cell) }
      })
      and (to.y == from.y + height
        or to.y == Int.max_value()
        or before.has(Point { x: to.x, y: to.y + 1 }))
  }

  steps: List<Step<Int>> = [:slide(from, :down, height)]
  spec to = slid_to(before, steps, 0, from, :down, height)
  proof only_one_slide(before, steps, 0, from, :down, height, to)
  board.make_turn(steps)
}
