// What a lurch does to the cases.
import ./bracing { chains, is_braced, is_chain }
import ./geometry
import ./grid { Direction }
import ./layout { Layout }
import ./luggage { Piece }

// Moves every case that isn't braced by one cell, all at once.
fn step(layout: Layout, direction: Direction) -> Layout {
  claim result.floor == layout.floor and result.pieces.size == layout.pieces.size
  claim every i, piece in layout.pieces {
    result.pieces[i] == if is_braced(layout, direction, i) { piece } else { piece.next(direction) }
  }

  found = chains(layout, direction)
  pieces = List.filled_by(found.size, i => if found[i].is_empty() {
    layout.pieces[i].next(direction)
  } else {
    layout.pieces[i]
  })

  // If a moving case ran into a still one, it would have been leaning on it, and so been braced.
  prove every i, a in pieces {
    every j, b in pieces { i == j or not geometry.collides(a, b, 0, 0) }
  } by {
    geometry.collision_is_mutual(layout.pieces[i], layout.pieces[j], direction.dx, direction.dy)
  }

  Layout(copy layout.floor, pieces)
}

// How many cells a piece has come in this direction.
pub fn distance(from: Piece, to: Piece, direction: Direction) -> Int {
  match direction {
    :front => to.at.x - from.at.x
    :rear => from.at.x - to.at.x
    :left => from.at.y - to.at.y
    :right => to.at.y - from.at.y
  }
}

// It's the same case, it hasn't turned, and it has gone neither sideways nor backward.
pub spec fn has_only_slid(from: Piece, to: Piece, direction: Direction) -> Bool {
  to.case == from.case
    and to.turns == from.turns
    and distance(from, to, direction) >= 0
    and if direction.dx == 0 { to.at.x == from.at.x } else { to.at.y == from.at.y }
}

// Where the cases come to rest.
pub fn slide(layout: Layout, direction: Direction) -> Layout {
  claim result.floor == layout.floor and result.pieces.size == layout.pieces.size
  claim every i, piece in layout.pieces { has_only_slid(piece, result.pieces[i], direction) }
  claim every i, piece in layout.pieces {
    (result.pieces[i] == piece) == is_braced(layout, direction, i)
  }

  claim every i, _ in result.pieces { is_braced(result, direction, i) }

  var now = step(layout, direction)
  while chains(now, direction).any(chain => chain.is_empty()) {
    invariant now.floor == layout.floor and now.pieces.size == layout.pieces.size
    invariant every i, piece in layout.pieces { has_only_slid(piece, now.pieces[i], direction) }
    invariant every i, piece in layout.pieces {
      (now.pieces[i] == piece) == is_braced(layout, direction, i)
    }

    prove every i, _ in layout.pieces {
      if is_braced(layout, direction, i) { is_braced(now, direction, i) }
    } by {
      chain_lasts(layout, now, direction, chains(layout, direction)[i])
    }

    now = step(now, direction)
  }

  now
}

// Every link of a chain is itself braced, so a chain lasts for as long as braced cases stay put.
proof fn chain_lasts(before: Layout, after: Layout, direction: Direction, chain: [Int]) {
  require chain.size <= Size.max_items()
  require after.floor == before.floor and after.pieces.size == before.pieces.size
  require every i, piece in before.pieces {
    if is_braced(before, direction, i) { after.pieces[i] == piece }
  }

  claim if is_chain(before, direction, chain) { is_chain(after, direction, chain) }

  if is_chain(before, direction, chain) {
    prove every at, link in chain { is_braced(before, direction, link) } by {
      prove is_chain(before, direction, chain[at..]) and chain[at..][0] == link
    }
  }
}
