import ./helpers/layouts { Attempt, crowded, packed, piece }

test "a case is refused on another, and may move across its own old place" {
  var layout = packed(4, 2, [piece(:valise, 0, 0), piece(:hatbox, 3, 0)])
  expect not layout.put(piece(:valise, 2, 0))
  expect layout.put(piece(:valise, 1, 0))
  expect layout.pieces == [piece(:valise, 1, 0), piece(:hatbox, 3, 0)]
}

test "taking a case off bares its squares, and a wall is never bare floor" {
  var layout = packed(3, 2, [piece(:satchel, 0, 0), piece(:hatbox, 2, 1)], walls: [Cell(2, 0)])
  expect layout.bare_cells() == [Cell(1, 0)]
  layout.remove(:hatbox)
  expect layout.bare_cells() == [Cell(1, 0), Cell(2, 1)]
}

test "every open square is bare or under exactly one case" (attempts: List<Attempt>) {
  layout = crowded(attempts)
  counted = layout.bare_cells() + layout.pieces.flat_map(it => it.cells())
  expect counted.sorted_by(cell => (cell.y, cell.x)) == layout.floor.open_cells()
}

test "loading skips a case with no room, goes on to the rest, and moves one that's named twice" {
  floor = Floor { width: 5, height: 1, walls: [Cell(4, 0)] }
  (on_valise, in_wall) = (piece(:golf, 1, 0), piece(:hatbox, 4, 0))
  layout = Layout.of(floor, [
    piece(:valise, 0, 0),
    on_valise,
    piece(:hatbox, 3, 0),
    in_wall,
    piece(:valise, 1, 0),
  ])
  expect layout.floor == floor and layout.pieces == [piece(:valise, 1, 0), piece(:hatbox, 3, 0)]
}
