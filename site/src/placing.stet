// Where a case ends up when the player drops, turns or nudges it.
import ./grid { Cell, Direction }
import ./layout { Layout }
import ./luggage { Case, Piece, Turns }
import ./sliding { has_only_slid }

// How far, in cells, a case will shuffle to find room.
const shuffle_reach = 1.5

// The place with room that's nearest to x and y, which are in cells and needn't be whole.
pub fn nearest(
  layout: Layout,
  case: Case,
  turns: Turns,
  x: F64,
  y: F64,
  reach: F64 = shuffle_reach,
) -> Piece? {
  claim if result is some(piece) {
    piece.case == case and piece.turns == turns and layout.fits(piece)
  }

  var best: Piece? = none, least = reach
  for row in 0..layout.floor.height {
    for column in 0..layout.floor.width {
      piece = Piece { case, turns, at: Cell(column, row) }
      distance = (F64(column) - x).hypot(F64(row) - y)
      if distance < least and layout.fits(piece) {
        best = piece
        least = distance
      }
    }
  }

  best
}

// Somewhere near the middle of the floor, turned further if there's no room otherwise.
pub fn anywhere(layout: Layout, case: Case, turns: Turns) -> Piece? {
  claim if result is some(placed) { placed.case == case and layout.fits(placed) }

  for extra in 0..4 {
    shape = case.shape((turns + extra) % 4)
    x = F64(layout.floor.width - shape.width) / 2.0
    y = F64(layout.floor.height - shape.height) / 2.0
    found = nearest(layout, case, (turns + extra) % 4, x, y, reach: F64.infinity())
    if found is not none { return found }
  }

  none
}

// Turned clockwise about its middle, as far as the first way round that has room.
pub fn turned(layout: Layout, piece: Piece) -> Piece? {
  claim if result is some(placed) {
    placed.case == piece.case and placed.turns != piece.turns and layout.fits(placed)
  }

  for extra in 1..4 {
    turns = (piece.turns + extra) % 4
    x = piece.at.x + (piece.shape().width - piece.case.shape(turns).width) / 2
    y = piece.at.y + (piece.shape().height - piece.case.shape(turns).height) / 2
    found = nearest(layout, piece.case, turns, F64(x), F64(y))
    if found is not none { return found }
  }

  none
}

// The next place with room in this direction, which may be beyond another case.
pub fn nudged(layout: Layout, piece: Piece, direction: Direction) -> Piece? {
  claim if result is some(placed) {
    placed != piece and has_only_slid(piece, placed, direction) and layout.fits(placed)
  }

  var moved = piece
  for _ in 0..max(layout.floor.width, layout.floor.height) {
    moved = moved.next(direction)
    if layout.fits(moved) { return moved }
  }

  none
}

// The next place with room in reading order, and after the last, the first with the next turn.
// Nudges can't reach a hollow that's in no clear row or column, but this visits every place.
pub fn following(layout: Layout, piece: Piece) -> Piece {
  (width, height) = (layout.floor.width, layout.floor.height)
  start = (piece.turns * height + piece.at.y) * width + piece.at.x
  for n in start + 1..start + 4 * width * height {
    next = Piece {
      ..piece,
      turns: n / (width * height) % 4,
      at: Cell(n % width, n / width % height),
    }

    if layout.fits(next) { return next }
  }

  piece
}
