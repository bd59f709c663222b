// The words that claims use for where cases stand. None of this is built into the page.
import ./grid { Cell, Floor }
import ./luggage { Case, Piece, Turns }

pub spec fn covers(piece: Piece, cell: Cell) -> Bool {
  any part in piece.case.shape(piece.turns).cells {
    part.x + piece.at.x == cell.x and part.y + piece.at.y == cell.y
  }
}

// Whether the piece would be wholly on open floor, once shifted by this much.
pub spec fn stands_on(piece: Piece, floor: Floor, dx: Int, dy: Int) -> Bool {
  shape_stands_on(piece.case, piece.turns, floor, piece.at.x + dx, piece.at.y + dy)
}

// Whether the first piece would share a cell with the second, once shifted by this much.
pub spec fn collides(a: Piece, b: Piece, dx: Int, dy: Int) -> Bool {
  shapes_collide(a.case, a.turns, b.case, b.turns, a.at.x + dx - b.at.x, a.at.y + dy - b.at.y)
}

spec fn shape_stands_on(case: Case, turns: Turns, floor: Floor, x: Int, y: Int) -> Bool {
  opaque
  every cell in case.shape(turns).cells {
    0 <= cell.x + x < floor.width
      and 0 <= cell.y + y < floor.height
      and every wall in floor.walls { wall.x != cell.x + x or wall.y != cell.y + y }
  }
}

spec fn shapes_collide(a: Case, a_turns: Turns, b: Case, b_turns: Turns, dx: Int, dy: Int) -> Bool {
  opaque
  any mine in a.shape(a_turns).cells {
    any theirs in b.shape(b_turns).cells { mine.x + dx == theirs.x and mine.y + dy == theirs.y }
  }
}

pub proof fn collision_is_mutual(a: Piece, b: Piece, dx: Int, dy: Int) {
  claim if collides(a, b, -dx, -dy) { collides(b, a, dx, dy) }
}
