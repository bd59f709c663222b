import ./luggage { Case }

test "an L has five outer corners and an inner one, all drawn inside it" {
  found = corners(Case.satchel.shape(0).cells)
  expect found.map(it => it.inset(5))
    == [(5, 5), (95, 5), (95, 105), (195, 105), (195, 195), (5, 195)]
  expect found.map(it => it.is_outer()) == [true, true, false, true, true, true]
}

test "each case's outline encloses just its area" {
  case = Case.all[each(0..Case.all.size)]
  points = corners(case.shape(each(0..4)).cells).map(it => it.at)
  var twice_area = 0
  for i, a in points {
    b = points[(i + 1) % points.size]
    twice_area += a.x * b.y - b.x * a.y
  }

  expect twice_area == 2 * case.area()
}
