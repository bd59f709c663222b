import ./helpers/search { can_score, every_piece }
import ./layout { Layout }
import ./ride { Ride, Score }

expect Set.of(legs.map(leg => leg.station)).size == legs.size
expect legs.all(leg => Set.of(leg.rack()).size == leg.rack().size)

test "each plan scores, and nothing bares more floor or uses fewer cases" {
  set_time_limit(120s)
  leg = legs[each(0..legs.size)]
  perfect = leg.perfect_score()
  expect Ride(leg.perfect_layout(), leg.required).score == perfect

  area = leg.floor().open_cells().size - perfect.bare
  expect can_score(leg, perfect.cases, area)
  expect not can_score(leg, 99, area - 1)
  expect not can_score(leg, perfect.cases - 1, 99)
}

test "the search agrees with riding every possible layout of the first two legs" {
  set_time_limit(120s)
  leg = legs[each(0..2)]
  var layouts: List<Layout> = [Layout(leg.floor())]
  for piece in leg.rack().flat_map(case => every_piece(case, leg.floor())) {
    roomy = layouts.filter(it => not it.has(piece.case) and it.fits(piece))
    layouts.append(roomy.map(it => Layout.of(it.floor, it.pieces + [piece])))
  }

  scores = layouts.filter_map(it => Ride(it, leg.required).score)
  squares = leg.floor().open_cells().size
  for cases in 0..=leg.rack().size {
    for area in 0..=squares {
      expect can_score(leg, cases, area)
        == scores.any(it => it.cases <= cases and squares - it.bare <= area)
    }
  }
}

test "stars go by how far the bare floor falls short of perfect" {
  leg = legs[2]
  expect leg.perfect_score() == Score { bare: 9, cases: 3 }
  expect [9, 8, 7, 0].map(bare => leg.stars(Score { bare, cases: 3 })) == [3, 2, 1, 1]
  expect leg.stars(Score { bare: 9, cases: 4 }) == 2
  expect leg.stars(none) == 0
}
