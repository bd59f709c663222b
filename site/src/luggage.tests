test "a case turns clockwise, and is never flipped over" {
  expect Case.trombone.shape(0) == Shape.drawn("..#/###")
  expect Case.trombone.shape(1) == Shape.drawn("#./#./##")
  expect Case.trombone.shape(2) == Shape.drawn("###/#..")
  expect Case.trombone.shape(3) == Shape.drawn("##/.#/.#")
}

test "no two cases have the same shape" {
  for case in Case.all {
    for turns in 0..4 {
      expect Case.all.all(other => other == case or other.shape(0) != case.shape(turns))
    }
  }
}

test "a case can sit in the hollow of another" {
  saddle = Piece { case: :saddle, turns: 0, at: Cell(2, 1) }
  hatbox = Piece { case: :hatbox, turns: 0, at: Cell(3, 1) }
  expect saddle.cells() == [Cell(2, 1), Cell(4, 1), Cell(2, 2), Cell(3, 2), Cell(4, 2)]
  expect not hatbox.overlaps(saddle)
  expect Direction.all.filter(direction => not hatbox.next(direction).overlaps(saddle)) == [:left]
}

test "a case can stand around a pillar, but not on it or over the edge" {
  floor = Floor { width: 4, height: 2, walls: [Cell(1, 0)] }
  saddle = Piece { case: :saddle, turns: 0, at: Cell(0, 0) }
  expect saddle.is_on(floor)
  expect Direction.all.all(direction => not saddle.next(direction).is_on(floor))
}
