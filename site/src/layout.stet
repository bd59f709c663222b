// The cases that are aboard, and the only ways to change them.
import ./geometry { collides, covers, stands_on }
import ./grid { Cell, Floor }
import ./luggage { Case, Piece }

pub type Layout { pub readonly floor: Floor, pub readonly pieces: List<Piece> }
  claim is_possible(@floor, @pieces)
  claim every method { @floor == old @floor }

// No case is in a wall, on top of another, or aboard twice.
pub spec fn is_possible(floor: Floor, pieces: [Piece]) -> Bool {
  every i, a in pieces {
    stands_on(a, floor, 0, 0)
      and every j, b in pieces { i == j or (a.case != b.case and not collides(a, b, 0, 0)) }
  }
}

// A case that's being moved isn't in its own way.
spec fn has_room(floor: Floor, pieces: [Piece], piece: Piece) -> Bool {
  stands_on(piece, floor, 0, 0)
    and every other in pieces { other.case == piece.case or not collides(other, piece, 0, 0) }
}

// A case that's moved keeps its place in the list, and a new one goes last.
spec fn with_piece(pieces: [Piece], piece: Piece) -> [Piece] {
  index = pieces.find_where(other => other.case == piece.case) else return pieces + [piece]
  pieces.with_item_at(index, piece)
}

// What's aboard once each of the first `count` pieces has been put down, if it had room.
spec fn loaded(floor: Floor, pieces: [Piece], count: Int) -> [Piece] {
  if not 0 < count <= pieces.size { return [] }
  (earlier, piece) = (loaded(floor, pieces, count - 1), pieces[count - 1])
  if has_room(floor, earlier, piece) { with_piece(earlier, piece) } else { earlier }
}

pub fn Layout.new(take floor: Floor, pieces: [Piece] = []) -> Layout {
  proved require is_possible(floor, pieces)
  claim result.floor == floor and result.pieces == pieces

  Layout { floor, pieces }
}

// Puts the pieces down in order, and leaves out any that don't fit.
pub fn Layout.of(floor: Floor, pieces: [Piece]) -> Layout {
  claim result.floor == floor and result.pieces == loaded(floor, pieces, pieces.size)

  // No case appears from nowhere, and a layout that's possible loses none.
  claim every piece in result.pieces { pieces.has(piece) }
  claim if is_possible(floor, pieces) { result.pieces == pieces }

  var layout = Layout(floor)
  for count, piece in pieces {
    invariant layout.floor == floor and layout.pieces == loaded(floor, pieces, count)

    _ = layout.put(piece)
  }

  layout
}

// The same for pieces from storage, which may name any case and any place. `Layout.of` adds a
// piece's cells to its place to see if it fits, and for a place far outside the car that overflows.
pub fn Layout.of_stored(floor: Floor, rack: [Case], pieces: [Piece]) -> Layout {
  Layout.of(floor, pieces.filter(piece => {
    rack.has(piece.case) and 0 <= piece.at.x < floor.width and 0 <= piece.at.y < floor.height
  }))
}

pub fn Layout.find(self, case: Case) -> Piece? {
  claim if result is some(piece) {
    piece.case == case and @pieces.has(piece)
  } else {
    not @has(case)
  }

  @pieces.first_where(piece => piece.case == case)
}

pub fn Layout.has(self, case: Case) -> Bool {
  claim result == any piece in @pieces { piece.case == case }

  @pieces.any(piece => piece.case == case)
}

pub fn Layout.fits(self, piece: Piece) -> Bool {
  claim result == has_room(@floor, @pieces, piece)

  piece.is_on(@floor)
    and @pieces.all(other => other.case == piece.case or not other.overlaps(piece))
}

// Brings a case aboard, or moves one that already is. Returns false if it doesn't fit there.
pub fn Layout.put(edit self, piece: Piece) -> Bool {
  claim result == old @fits(piece)
  claim if result { @pieces.has(piece) } else { identical(self, old self) }
  claim if result { @pieces == with_piece(old @pieces, piece) }

  // No other case is moved, lost or brought aboard.
  claim every other in old @pieces { other.case == piece.case or @pieces.has(other) }
  claim every other in @pieces { other == piece or (old @pieces).has(other) }

  if not @fits(piece) { return false }
  match @pieces.find_where(other => other.case == piece.case) {
    some(index) => @pieces[index] = piece
    none => @pieces.push(piece)
  }

  true
}

pub fn Layout.remove(edit self, case: Case) {
  claim not @has(case)
  claim every other in old @pieces { other.case == case or @pieces.has(other) }
  claim every other in @pieces { (old @pieces).has(other) }
  claim if not old @has(case) { identical(self, old self) }

  index = @pieces.find_where(piece => piece.case == case) else return
  _ = @pieces.remove(index)
}

pub fn Layout.bare_cells(self) -> List<Cell> {
  claim every cell: Cell {
    result.has(cell)
      == (@floor.is_open(cell) and every piece in @pieces { not covers(piece, cell) })
  }

  claim grid.is_in_reading_order(result)

  @floor.open_cells().filter(cell => not @pieces.any(piece => piece.cells().has(cell)))
}
