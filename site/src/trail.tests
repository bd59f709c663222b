import ./bracing
import ./helpers/layouts { Attempt, crowded, packed, piece }

test "a push turns the corners of the case that it passes through" {
  layout = packed(4, 2, [piece(:hatbox, 0, 0), piece(:boots, 1, 0)])
  expect contacts(layout, :front, [0, 1]) == [Cell(0, 0), Cell(3, 1)]
  expect cells_along(layout, :front, [0, 1])
    == [Cell(0, 0), Cell(1, 0), Cell(2, 0), Cell(2, 1), Cell(3, 1)]
}

test "every chain's trail is unbroken, and ends at a wall" (
  attempts: [Attempt; 20],
  direction: Direction,
) {
  layout = crowded(attempts)
  for chain in bracing.chains(layout, direction).filter(it => not it.is_empty()) {
    cells = cells_along(layout, direction, chain)
    for i in 1..cells.size {
      expect Direction.all.any(way => cells[i - 1].next(way) == cells[i])
    }

    expect not layout.floor.is_open(cells[cells.size - 1].next(direction))
  }
}
