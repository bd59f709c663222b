expect marked_cells([".#", "##"], '#') == [Cell(1, 0), Cell(0, 1), Cell(1, 1)]

test "a floor is open inside its edges, except where a wall stands" {
  floor = Floor { width: 3, height: 2, walls: [Cell(1, 0)] }
  expect floor.open_cells() == [Cell(0, 0), Cell(2, 0), Cell(0, 1), Cell(1, 1), Cell(2, 1)]
  for outside in [Cell(-1, 0), Cell(3, 0), Cell(0, -1), Cell(0, 2)] {
    expect not floor.is_open(outside)
  }
}
