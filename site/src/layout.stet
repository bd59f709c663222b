// The cases that are aboard, and the only ways to change them.
import ./geometry { collides, stands_on }
import ./grid { Cell, Floor }
import ./luggage { Case, Piece }

pub type Layout { pub readonly floor: Floor, pub readonly pieces: List<Piece> }
  claim is_possible(@floor, @pieces)

// No case is in a wall, on top of another, or aboard twice.
pub spec fn is_possible(floor: Floor, pieces: [Piece]) -> Bool {
  every i, a in pieces {
    stands_on(a, floor, 0, 0)
      and every j, b in pieces { i == j or (a.case != b.case and not collides(a, b, 0, 0)) }
  }
}

pub fn Layout.new(take floor: Floor, pieces: [Piece] = []) -> Layout {
  proved require is_possible(floor, pieces)

  Layout { floor, pieces }
}

// Puts the pieces down in order, and leaves out any that don't fit.
pub fn Layout.of(floor: Floor, pieces: [Piece]) -> Layout {
  var layout = Layout(floor)
  for piece in pieces { _ = layout.put(piece) }
  layout
}

pub fn Layout.find(self, case: Case) -> Piece? { @pieces.first_where(piece => piece.case == case) }

pub fn Layout.has(self, case: Case) -> Bool { @pieces.any(piece => piece.case == case) }

// A case that's being moved isn't in its own way.
pub fn Layout.fits(self, piece: Piece) -> Bool {
  piece.is_on(@floor)
    and @pieces.all(other => other.case == piece.case or not other.overlaps(piece))
}

// Brings a case aboard, or moves one that already is. Returns false if it doesn't fit there.
pub fn Layout.put(edit self, piece: Piece) -> Bool {
  claim result == old @fits(piece)
  claim if result { @pieces.has(piece) } else { identical(self, old self) }
  claim every other in old @pieces { other.case == piece.case or @pieces.has(other) }

  if not @fits(piece) { return false }
  match @pieces.find_where(other => other.case == piece.case) {
    some(index) => @pieces[index] = piece
    none => @pieces.push(piece)
  }

  true
}

pub fn Layout.remove(edit self, case: Case) {
  claim not @has(case)
  claim every other in old @pieces { other.case == case or @pieces.has(other) }

  index = @pieces.find_where(piece => piece.case == case) else return
  _ = @pieces.remove(index)
}

pub fn Layout.bare_cells(self) -> List<Cell> {
  @floor.open_cells().filter(cell => not @pieces.any(piece => piece.cells().has(cell)))
}
