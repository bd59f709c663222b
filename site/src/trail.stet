// The way that a push travels along a chain, cell by cell, so that the page can draw it.
import ./grid { Cell, Direction }
import ./layout { Layout }

// For each case in the chain, a cell of it that presses on the next case, or on the wall.
pub fn contacts(layout: Layout, direction: Direction, chain: [Int]) -> List<Cell> {
  List.filled_by(chain.size, i => {
    cells = layout.pieces[chain[i]].cells()
    contact = match chain.get(i + 1) {
      some(next) => cells.first_where(cell => layout.pieces[next].cells().has(cell.next(direction)))
      none => cells.first_where(cell => not layout.floor.is_open(cell.next(direction)))
    }

    contact else panic("a chain has a gap")
  })
}

// The cells from the chain's first contact to its last.
pub fn cells_along(layout: Layout, direction: Direction, chain: [Int]) -> List<Cell> {
  var cells = List<Cell>()
  for i, contact in contacts(layout, direction, chain) {
    entry = cells.last()?.next(direction) else contact
    cells.append(way_through(layout.pieces[chain[i]].cells(), entry, contact))
  }

  cells
}

fn way_through(cells: [Cell], from: Cell, to: Cell) -> List<Cell> {
  var ways = Deque<List<Cell>>()
  ways.push_back([from])
  while ways.pop_front() is some(way) {
    end = way[way.size - 1]
    if end == to { return way }
    for next in Direction.all.map(direction => end.next(direction)) {
      if cells.has(next) and not way.has(next) { ways.push_back(way + [next]) }
    }
  }

  panic("a case is in two parts")
}
