import random
import ./design { Design }
import ./helpers/fixtures { finished, jazz_night }
import ./helpers/search { can_score, every_piece }
import ./layout { Layout }
import ./leg { Leg }
import ./ride { Ride, Score }
import ./route { legs }

// What the solver's layout earns on a real ride, or none if it says that nothing can score.
fn perfect_of(design: Design) -> Score? {
  puzzle = finished(design).puzzle
  outcome = solve(puzzle, work_limit)
  if outcome == :impossible { return none }
  :perfect(pieces) = outcome else panic("it's too hard")
  layout = Layout.of(puzzle.floor(), pieces)
  expect layout.pieces == pieces and pieces.all(piece => design.rack.has(piece.case))
  score = Ride(layout, design.required).score
  expect score is not none
  score
}

test "more bare floor comes before fewer cases" {
  expect perfect_of(jazz_night) == Score { bare: 4, cases: 3 }
  expect perfect_of(Design { ..jazz_night, required: [:saxophone, :sextant] })
    == Score { bare: 2, cases: 2 }
}

test "fewer cases break a tie" {
  rack: List<Case> = [:boots, :carpetbag, :antlers, :hatbox]
  expect perfect_of(Design { ..jazz_night, height: 4, rack, required: [:boots] })
    == Score { bare: 7, cases: 2 }
}

test "walls can hold what the rack can't, and a case that doesn't fit is never held" {
  hatbox = Design { ..jazz_night, rack: [:hatbox, :valise], required: [:hatbox] }
  expect perfect_of(hatbox) is none
  expect perfect_of(Design { ..hatbox, walls: [Cell(1, 0), Cell(0, 1)] })
    == Score { bare: 9, cases: 1 }
  expect perfect_of(Design { ..hatbox, walls: (Floor { width: 4, height: 3 }).open_cells() })
    is none
  expect perfect_of(Design { ..hatbox, width: 3, rack: [:skis], required: [:skis] }) is none
}

test "each leg's perfect is found, with a fiftieth of the work that's allowed" {
  for leg in legs {
    expect perfect_of(Design.copy_of(leg)) == leg.perfect_score()
    expect solve(finished(Design.copy_of(leg)).puzzle, work_limit / 50) is :perfect(_)
  }
}

test "with too little work the solver says so, and never gives another answer" {
  design = Design { ..jazz_night, rack: jazz_night.rack[..each(3, 4)], width: each(4, 6) }
  puzzle = finished(design).puzzle
  answer = solve(puzzle, work_limit)
  outcomes = List.filled_by(200, limit => solve(puzzle, 3 * limit))
  needed = outcomes.find(answer) else panic("it's never settled")
  expect needed > 0 and outcomes[..needed].all(outcome => outcome == :too_hard)
  expect outcomes[needed..].all(outcome => outcome == answer)
}

// Half of the floors have no walls, and the others have up to a third of their squares as walls.
fn random_design(seed: Int, widest: Int, deepest: Int, cases: Int) -> Design {
  var rng = random.new(seed), rack: List<Case> = Case.all
  rng.shuffle(edit rack)
  (width, height) = (3 + rng.below(widest - 2), 3 + rng.below(deepest - 2))
  walls = List.filled_by(
    rng.below(2) * rng.below(width * height / 3),
    _ => Cell(rng.below(width), rng.below(height)),
  )

  Design {
    name: "Any",
    width,
    height,
    walls,
    rack: rack[..cases],
    required: rack[..1 + rng.below(2)],
  }
}

test "the solver agrees with riding every possible layout of a small car" {
  set_time_limit(120s)
  design = random_design(each(0..400), 5, 4, 4)
  floor = finished(design).puzzle.floor()
  var layouts: List<Layout> = [Layout(floor)]
  for piece in design.rack.flat_map(case => every_piece(case, floor)) {
    roomy = layouts.filter(it => not it.has(piece.case) and it.fits(piece))
    layouts.append(roomy.map(it => Layout.of(floor, it.pieces + [piece])))
  }

  scores = layouts.filter_map(it => Ride(it, design.required).score)
  expect perfect_of(design) == scores.max_by(score => (score.bare, -score.cases))
}

test "on floors of every size, the search that checks the legs finds nothing better" {
  set_time_limit(120s)

  // That search is slow, so the larger racks go with the smaller floors.
  (widest, deepest, cases) = each((9, 6, 5), (8, 5, 6), (7, 4, 7))
  design = random_design(each(0..100), widest, deepest, cases)
  floor = finished(design).puzzle.floor()
  rows = List.filled_by(floor.height, y => {
    List.filled_by(floor.width, x => if floor.is_open(Cell(x, y)) { "." } else { "#" }).join("")
  })

  spares = design.rack[design.required.size..]
  leg = Leg { ..legs[0], required: design.required, spares, plan: rows.join("\n") }
  perfect = perfect_of(design) else {
    expect not can_score(leg, 99, 99)
    return
  }

  area = floor.open_cells().size - perfect.bare
  expect not can_score(leg, 99, area - 1) and not can_score(leg, perfect.cases - 1, area)
}
