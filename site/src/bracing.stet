// Who blocks whom. A case is braced if a chain of contacts leads from it to a wall.
import ./geometry
import ./grid { Direction, Floor }
import ./layout { Layout }
import ./luggage { Piece }

// Positions in a layout's pieces. Each of them leans on the next, and the last one on a wall.
pub type Chain = List<Int>

pub spec fn meets_wall(piece: Piece, floor: Floor, direction: Direction) -> Bool {
  not geometry.stands_on(piece, floor, direction.dx, direction.dy)
}

pub spec fn leans_on(piece: Piece, other: Piece, direction: Direction) -> Bool {
  geometry.collides(piece, other, direction.dx, direction.dy)
}

pub spec fn is_chain(layout: Layout, direction: Direction, chain: [Int]) -> Bool {
  pieces = layout.pieces
  chain.size > 0
    and (every link in chain { 0 <= link < pieces.size })
    and (every i in 1..chain.size { leans_on(pieces[chain[i - 1]], pieces[chain[i]], direction) })
    and meets_wall(pieces[chain[chain.size - 1]], layout.floor, direction)
}

// The rule, as the brief gives it.
pub spec fn is_braced(layout: Layout, direction: Direction, index: Int) -> Bool {
  any chain: Chain { is_chain(layout, direction, chain) and chain[0] == index }
}

// For each piece, a chain that begins with it. That's empty if the piece has none, and so slides.
pub fn chains(layout: Layout, direction: Direction) -> List<Chain> {
  claim result.size == layout.pieces.size
  claim every i, chain in result { chain.is_empty() == not is_braced(layout, direction, i) }
  claim are_genuine(layout, direction, result) and are_complete(layout, direction, result)

  var found = List.filled(layout.pieces.size, Chain())
  loop {
    // Each round gives one more piece a true chain, until no piece can be given one.
    invariant found.size == layout.pieces.size and are_genuine(layout, direction, found)

    decreases found.count(it => it.is_empty())

    chain = another_chain(layout, direction, found) else break
    found[chain[0]] = chain
  }

  prove every chain: Chain {
    if is_chain(layout, direction, chain) { not found[chain[0]].is_empty() }
  } by {
    none_is_missed(layout, direction, found, chain, 0)
  }

  found
}

// A chain for a piece that has none yet, by way of a wall or of a piece that has one.
fn another_chain(layout: Layout, direction: Direction, found: [Chain]) -> Chain? {
  proved require found.size == layout.pieces.size and are_genuine(layout, direction, found)
  claim if result is some(chain) {
    is_chain(layout, direction, chain) and found[chain[0]].is_empty()
  } else {
    are_complete(layout, direction, found)
  }

  for i, piece in layout.pieces {
    if not found[i].is_empty() { continue }
    pushed = piece.next(direction)
    if not pushed.is_on(layout.floor) { return [i] }
    for j, other in layout.pieces {
      if not found[j].is_empty() and pushed.overlaps(other) { return [i] + found[j] }
    }
  }

  none
}

pub spec fn are_genuine(layout: Layout, direction: Direction, found: [Chain]) -> Bool {
  every i, chain in found {
    chain.is_empty() or (is_chain(layout, direction, chain) and chain[0] == i)
  }
}

// No piece that's without a chain meets a wall, or leans on a piece that has one.
pub spec fn are_complete(layout: Layout, direction: Direction, found: [Chain]) -> Bool {
  every i, piece in layout.pieces {
    if found[i].is_empty() {
      not meets_wall(piece, layout.floor, direction) and every j, other in layout.pieces {
        found[j].is_empty() or not leans_on(piece, other, direction)
      }
    }
  }
}

// The search finds every link of any chain, by induction back from the wall.
proof fn none_is_missed(
  layout: Layout,
  direction: Direction,
  found: [Chain],
  chain: [Int],
  at: Int,
) {
  require found.size == layout.pieces.size and are_complete(layout, direction, found)
  claim if is_chain(layout, direction, chain) and 0 <= at < chain.size {
    not found[chain[at]].is_empty()
  }

  if 0 <= at < chain.size - 1 { none_is_missed(layout, direction, found, chain, at + 1) }
}
