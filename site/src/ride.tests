import ./grid { Cell }
import ./helpers/layouts { packed, piece }

// The propeller reaches three walls by itself, and the hatbox wedges it against the fourth. But
// nothing holds the hatbox in a bend.
fn wedged() -> Layout {
  packed(4, 3, [piece(:propeller, 0, 0), piece(:hatbox, 3, 1)])
}

// Each of these spans the car's width, and together they span its length.
fn secure() -> Layout {
  packed(5, 2, [piece(:satchel, 0, 0), piece(:trombone, 2, 0)])
}

test "a layout that's braced every way scores its bare floor" {
  expect Ride(secure(), [:trombone]).score == Score { bare: 3, cases: 2 }
}

test "a layout doesn't score without the passenger's cases, even though nothing moves" {
  ride = Ride(secure(), [:trombone, :hatbox])
  expect ride.score is none and ride.left_behind == [:hatbox]
  expect Ride(packed(5, 2, []), [:hatbox]).score is none
  expect Ride(wedged(), [:tuba, :hatbox, :skis]).left_behind == [:tuba, :skis]
}

test "one loose case spoils the score" {
  ride = Ride(wedged(), [])
  expect ride.score is none
  expect ride.slides.map(slide => slide.moved()) == [[], [], [:hatbox], [:hatbox]]
  expect ride.slides.map(slide => slide.distances()) == [[0, 0], [0, 0], [0, 1], [0, 2]]
}

test "each lurch finds the cases where the last one left them" {
  // The pillar is in the hatbox's way in a bend only if that starts from where it was packed.
  ride = Ride(packed(4, 4, [piece(:hatbox, 1, 1)], walls: [Cell(1, 2)]), [])
  expect ride.slides.map(slide => slide.after.pieces[0].at)
    == [Cell(3, 1), Cell(0, 1), Cell(0, 3), Cell(0, 0)]
  expect ride.slides.map(slide => slide.distances()) == [[2], [3], [2], [3]]
}

test "a case that slides away and back again hasn't stayed put" {
  layout = packed(3, 1, [piece(:valise, 0, 0)])
  ride = Ride(layout, [])
  expect ride.slides[3].after == layout and ride.score is none
}

test "bare floor counts first, and then fewer cases" {
  expect Score { bare: 9, cases: 5 }.beats(Score { bare: 8, cases: 2 })
  expect Score { bare: 9, cases: 2 }.beats(Score { bare: 9, cases: 3 })
  expect not Score { bare: 9, cases: 2 }.beats(Score { bare: 9, cases: 2 })
}
