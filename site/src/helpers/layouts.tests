// Short ways to write pieces and layouts, and to generate them.
import ../grid { Cell, Floor }
import ../layout { Layout }
import ../luggage { Case, Piece, Turns }

pub fn piece(case: Case, x: Int, y: Int, turns: Turns = 0) -> Piece {
  Piece { case, turns, at: Cell(x, y) }
}

// A layout in which every piece has to fit.
pub fn packed(width: Int, height: Int, pieces: [Piece], walls: [Cell] = []) -> Layout {
  layout = Layout.of(Floor { width, height, walls }, pieces)
  expect layout.pieces == pieces
  layout
}

pub type Coordinate = Int where 0 <= it <= 5

// An attempt to put a case down, for tests to generate.
pub data Attempt { case: Case, turns: Turns, x: Coordinate, y: Coordinate }

// The floor is small, so that cases often touch.
pub fn crowded(attempts: [Attempt]) -> Layout {
  floor = Floor { width: 7, height: 6, walls: [Cell(4, 3), Cell(6, 0)] }
  Layout.of(floor, attempts.map(it => piece(it.case, it.x, it.y, turns: it.turns)))
}
