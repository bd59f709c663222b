import ./helpers/layouts { Attempt, crowded, packed, piece }
import ./helpers/search { every_piece }

test "a drop snaps to the nearest room, but not to room that's far away" {
  layout = packed(6, 2, [piece(:trunk, 0, 0)])
  expect nearest(layout, :hatbox, 0, 4.4, 0.6) == piece(:hatbox, 4, 1)
  expect nearest(layout, :hatbox, 0, 2.0, 0.0) == piece(:hatbox, 3, 0)
  expect nearest(layout, :hatbox, 0, 1.0, 0.0) is none
}

test "four turns on an open floor bring a case back to where it was" {
  start = piece(Case.all[each(0..Case.all.size)], 3, 3)
  var now = start
  for count in 1..=4 {
    now = turned(packed(9, 9, [now]), now) else panic("there's room")
    expect now.turns == count % 4
  }

  expect now == start
}

test "a case that can't lie across the car turns right round, and a wedged one doesn't turn" {
  telescope = piece(:telescope, 0, 0)
  expect turned(packed(4, 2, [telescope]), telescope) == piece(:telescope, 0, 0, turns: 2)
  expect turned(packed(4, 2, [telescope, piece(:hatbox, 0, 1)]), telescope) is none
}

test "a case is turned to get it aboard, if it can be" {
  expect anywhere(packed(1, 4, []), :skis, 0) == piece(:skis, 0, 0, turns: 1)
  expect anywhere(packed(3, 3, []), :skis, 0) is none
}

test "a case is refused a place only if there's no room for it anywhere, any way round" (
  attempts: [Attempt; 20],
  case: Case,
  turns: Turns,
) {
  layout = crowded(attempts)
  expect (anywhere(layout, case, turns) is not none)
    == every_piece(case, layout.floor).any(it => layout.fits(it))
}

test "a nudge hops over a case, and stops at a wall" {
  hatbox = piece(:hatbox, 0, 0)
  layout = packed(5, 1, [hatbox, piece(:valise, 1, 0)])
  expect nudged(layout, hatbox, :front) == piece(:hatbox, 3, 0)
  expect nudged(layout, hatbox, :rear) is none
}

test "going on to the following place reaches every place with room" (attempts: [Attempt; 8]) {
  layout = crowded(attempts)
  var now = layout.pieces.first() else return
  var seen = Set<Piece>()
  while not seen.has(now) {
    seen.add(now)
    now = following(layout, now)
  }

  expect every_piece(now.case, layout.floor).all(it => seen.has(it) == layout.fits(it))
}
