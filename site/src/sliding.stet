// What a lurch does to the cases.
import ./bracing { chains, is_braced, is_chain }
import ./geometry
import ./grid { Direction }
import ./layout { Layout }
import ./luggage { Piece }

// Moves every case that isn't braced by one cell, all at once.
fn step(layout: Layout, direction: Direction) -> Layout {
  claim result.floor == layout.floor and result.pieces.size == layout.pieces.size
  claim every i, piece in layout.pieces {
    result.pieces[i] == if is_braced(layout, direction, i) { piece } else { piece.next(direction) }
  }

  claim every i, _ in layout.pieces {
    if is_braced(layout, direction, i) { is_braced(result, direction, i) }
  } by {
    chain_lasts(layout, result, direction, chains(layout, direction)[i])
  }

  found = chains(layout, direction)
  pieces = List.filled_by(found.size, i => if found[i].is_empty() {
    layout.pieces[i].next(direction)
  } else {
    layout.pieces[i]
  })

  // If a moving case ran into a still one, it would have been leaning on it, and so been braced.
  prove every i, a in pieces {
    every j, b in pieces { i == j or not geometry.collides(a, b, 0, 0) }
  } by {
    geometry.collision_is_mutual(layout.pieces[i], layout.pieces[j], direction.dx, direction.dy)
  }

  Layout(copy layout.floor, pieces)
}

// How many cells a piece has come in this direction.
pub spec fn progress(from: Piece, to: Piece, direction: Direction) -> Int {
  (to.at.x - from.at.x) * direction.dx + (to.at.y - from.at.y) * direction.dy
}

pub fn distance(from: Piece, to: Piece, direction: Direction) -> Int {
  claim result == progress(from, to, direction)

  match direction {
    :front => to.at.x - from.at.x
    :rear => from.at.x - to.at.x
    :left => from.at.y - to.at.y
    :right => to.at.y - from.at.y
  }
}

// It's the same case, it hasn't turned, and it has gone neither sideways nor backward.
pub spec fn has_only_slid(from: Piece, to: Piece, direction: Direction) -> Bool {
  to.case == from.case
    and to.turns == from.turns
    and progress(from, to, direction) >= 0
    and if direction.dx == 0 { to.at.x == from.at.x } else { to.at.y == from.at.y }
}

// The cases all set off together at one pace, and each stops once it has gone its own distance. At
// no step of the way is one in a wall or in another case, so none has jumped over anything.
pub spec fn has_clear_way(before: Layout, after: Layout, direction: Direction) -> Bool {
  require after.pieces.size == before.pieces.size

  every steps: Int {
    if steps >= 0 { is_clear_at(before, after, direction, steps) }
  }
}

spec fn is_clear_at(before: Layout, after: Layout, direction: Direction, steps: Int) -> Bool {
  require after.pieces.size == before.pieces.size

  every i, a in before.pieces {
    gone = min(steps, progress(a, after.pieces[i], direction))
    geometry.stands_on(a, before.floor, gone * direction.dx, gone * direction.dy)
      and every j, b in before.pieces {
        gained = gone - min(steps, progress(b, after.pieces[j], direction))
        i == j or not geometry.collides(a, b, gained * direction.dx, gained * direction.dy)
      }
  }
}

// Where the cases come to rest.
pub fn slide(layout: Layout, direction: Direction) -> Layout {
  claim result.floor == layout.floor and result.pieces.size == layout.pieces.size
  claim every i, piece in layout.pieces { has_only_slid(piece, result.pieces[i], direction) }
  claim every i, piece in layout.pieces {
    (result.pieces[i] == piece) == is_braced(layout, direction, i)
  }

  claim every i, _ in result.pieces { is_braced(result, direction, i) }
  claim has_clear_way(layout, result, direction)
  claim terminates

  var now = step(layout, direction)
  spec var steps = 1
  while chains(now, direction).any(chain => chain.is_empty()) {
    invariant now.floor == layout.floor and now.pieces.size == layout.pieces.size
    invariant every i, piece in layout.pieces { has_only_slid(piece, now.pieces[i], direction) }
    invariant every i, piece in layout.pieces {
      (now.pieces[i] == piece) == is_braced(layout, direction, i)
    }

    // A case has moved at every step so far, unless it has stopped for good.
    invariant steps >= 1
    invariant every i, piece in layout.pieces {
      gone = progress(piece, now.pieces[i], direction)
      gone == steps or (gone < steps and is_braced(now, direction, i))
    }

    invariant has_clear_way(layout, now, direction)

    // A case that's still loose has come `steps` cells, and hasn't left the floor.
    decreases layout.floor.width + layout.floor.height - steps

    now = step(now, direction)
    spec steps += 1
  }

  now
}

// Every link of a chain is itself braced, so a chain lasts for as long as braced cases stay put.
proof fn chain_lasts(before: Layout, after: Layout, direction: Direction, chain: [Int]) {
  require chain.size <= Size.max_items()
  require after.floor == before.floor and after.pieces.size == before.pieces.size
  require every i, piece in before.pieces {
    if is_braced(before, direction, i) { after.pieces[i] == piece }
  }

  claim if is_chain(before, direction, chain) { is_chain(after, direction, chain) }

  if is_chain(before, direction, chain) {
    prove every at, link in chain { is_braced(before, direction, link) } by {
      prove is_chain(before, direction, chain[at..]) and chain[at..][0] == link
    }
  }
}
