import ./grid { Cell }
import ./helpers/layouts { packed, piece }

test "a chain runs through other cases to the wall, in that direction alone" {
  layout = packed(7, 3, [piece(:hatbox, 1, 1), piece(:valise, 2, 1), piece(:golf, 4, 1)])
  expect chains(layout, :front) == [[0, 1, 2], [1, 2], [2]]
  for direction in [Direction.rear, :left, :right] {
    expect chains(layout, direction) == [[], [], []]
  }
}

test "touching side by side, or corner to corner, holds nothing" {
  layout = packed(5, 3, [piece(:golf, 2, 1), piece(:valise, 2, 0), piece(:hatbox, 1, 2)])
  expect chains(layout, :front) == [[0], [], []]
}

test "two cases that block each other are still loose together" {
  (saddle, hatbox) = (piece(:saddle, 1, 0), piece(:hatbox, 2, 0))
  expect saddle.next(:front).overlaps(hatbox) and hatbox.next(:front).overlaps(saddle)
  expect chains(packed(5, 2, [saddle, hatbox]), :front) == [[], []]
}

test "a case that's hooked round a pillar is held by it both ways" {
  layout = packed(5, 4, [piece(:saddle, 1, 1)], walls: [Cell(2, 1)])
  expect Direction.all.filter(direction => chains(layout, direction) == [[]]) == [:right]
}

expect chains(packed(3, 3, []), :front).is_empty()
