import ./helpers/fixtures { finished, id_of, jazz_night }
import ./route { legs }

test "a sentence says all that's missing" {
  expect (Design {}).what_is_missing() == "It still needs a name, and a case that must travel."
  expect (Design { ..jazz_night, required: [] }).what_is_missing()
    == "It still needs a case that must travel."
  expect (Design { ..jazz_night, rack: Case.all[12..20] }).what_is_missing()
    == "It still needs a rack of at most 7 cases."
  expect (Design { ..jazz_night, rack: Case.all[12..19] }).what_is_missing() is none
}

test "a name has 1 to 30 characters after trimming, in any script" {
  character = each("a", "列", "e\u{301}", "कि", "👨‍👩‍👧‍👦")
  longest = character.repeat(30)
  expect finished(Design { ..jazz_night, name: " \u{3000}{longest}\t" }).name == longest
  expect finished(Design { ..jazz_night, name: character }).name == character
  for name in [longest + character, "a" + "\u{301}".repeat(1_000)] {
    expect (Design { ..jazz_night, name }).what_is_missing()
      == "It still needs a name of at most 30 characters."
  }

  for name in ["", "   ", "\u{3000}\u{a0}"] {
    expect (Design { ..jazz_night, name }).what_is_missing() == "It still needs a name."
  }
}

test "a design can be made exactly when nothing is said to be missing" (design: Design) {
  expect (design.proposal() is none) == (design.what_is_missing() is not none)
}

test "the name, the order of choosing and walls outside the floor don't change the puzzle" {
  first = Design { ..jazz_night, walls: [Cell(1, 0), Cell(0, 2)] }
  second = Design {
    ..first,
    name: "Other",
    walls: [Cell(0, 2), Cell(4, 0), Cell(1, 0)],
    rack: first.rack.reversed(),
  }

  expect id_of(first) == id_of(second)
}

test "the floor, the rack and what must travel each make a different puzzle" {
  designs: List<Design> = [
    jazz_night,
    Design { ..jazz_night, width: 3, height: 4 },
    Design { ..jazz_night, walls: [Cell(1, 0)] },
    Design { ..jazz_night, walls: [Cell(0, 1)] },
    Design { ..jazz_night, rack: jazz_night.rack[..3] },
    Design { ..jazz_night, required: [:sextant] },
    Design { ..jazz_night, required: [:sextant, :saxophone] },
  ]

  expect Set.of(designs.map(design => id_of(design))).size == designs.size
}

test "a case that leaves the rack comes back as a spare" {
  var design = jazz_night
  for _ in 0..2 { design.toggle_on_rack(:saxophone) }
  expect design.rack.has(:saxophone) and design.required.is_empty()
}

test "a copy of any leg is ready to make, with that leg's name, floor and cases" {
  for leg in legs {
    Proposal { name, puzzle } = finished(Design.copy_of(leg))
    expect name == leg.station and puzzle.floor() == leg.floor()
    expect puzzle.required == leg.required.sorted_by(case => Int(case))
    expect puzzle.spares == leg.spares.sorted_by(case => Int(case))
  }
}
