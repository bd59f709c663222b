import ./grid { Cell }
import ./helpers/layouts { Attempt, crowded, packed, piece }

test "loose cases close up against the wall, each going as far as it can" {
  layout = packed(8, 2, [piece(:hatbox, 0, 0), piece(:valise, 3, 0), piece(:golf, 5, 1)])
  expect slide(layout, :front).pieces
    == [piece(:hatbox, 5, 0), piece(:valise, 6, 0), piece(:golf, 5, 1)]
  expect slide(layout, :rear).pieces
    == [piece(:hatbox, 0, 0), piece(:valise, 1, 0), piece(:golf, 0, 1)]
}

test "cases that are locked together slide as a group" {
  layout = packed(6, 2, [piece(:saddle, 0, 0), piece(:hatbox, 1, 0)])
  expect slide(layout, :front).pieces == [piece(:saddle, 3, 0), piece(:hatbox, 4, 0)]
}

test "a pillar stops a case partway" {
  layout = packed(2, 6, [piece(:valise, 0, 0)], walls: [Cell(1, 3)])
  expect slide(layout, :right).pieces == [piece(:valise, 0, 2)]
}

// This model knows nothing of chains. It tries every group of cases, until one can be pushed along.
fn push_any_group(layout: Layout, pieces: [Piece], direction: Direction) -> List<Piece>? {
  for group in 1..(1 << pieces.size) {
    moved = List.filled_by(pieces.size, i => if ((group >> i) & 1) == 1 {
      pieces[i].next(direction)
    } else {
      pieces[i]
    })

    cells = moved.flat_map(it => it.cells())
    if cells.all(cell => layout.floor.is_open(cell)) and Set.of(cells).size == cells.size {
      return moved
    }
  }

  none
}

test "a slide ends where pushing any group that will go ends" (
  attempts: [Attempt; 20],
  direction: Direction,
) {
  layout = crowded(attempts)
  var pieces = layout.pieces
  while push_any_group(layout, pieces, direction) is some(moved) { pieces = moved }
  expect slide(layout, direction).pieces == pieces
}
