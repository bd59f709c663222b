// An exhaustive search for scoring layouts, with a bit for each cell of the floor.
//
// Any scoring layout can be grown from a part of itself. If a group in that part is loose, the rest
// must have a case just ahead of the group, so only those places need to be tried.
import ../grid { Cell, Direction, Floor }
import ../leg { Leg }
import ../luggage { Case, Piece }

const wall: u64 = 1 << 63

// `ahead` has the cells that it would cover after a step in each direction.
data Place { cells: u64, ahead: List<u64> }

// The required cases come first in `places` and `areas`.
type Search { places: List<List<Place>>, areas: List<Int>, required: Int }

// A position in the rack, and one in that case's places.
data Choice { case: Int, place: Int }

// Every different way for a case to stand on a floor.
pub fn every_piece(case: Case, floor: Floor) -> List<Piece> {
  var pieces = Map<List<Cell>, Piece>()
  for turns in 0..4 {
    for at in (Floor { ..floor, walls: [] }).open_cells() {
      piece = Piece { case, turns, at }
      if piece.is_on(floor) { pieces[piece.cells()] = piece }
    }
  }

  pieces.values()
}

fn bits(piece: Piece, floor: Floor) -> u64 {
  var mask: u64 = 0
  for cell in piece.cells() {
    mask |= if floor.is_open(cell) { u64(1) << (cell.y * floor.width + cell.x) } else { wall }
  }

  mask
}

// Whether some layout scores with at most this many cases, on at most this many squares.
pub fn can_score(leg: Leg, cases: Int, area: Int) -> Bool {
  floor = leg.floor()
  expect floor.width * floor.height < 64
  places = leg.rack().map(case => every_piece(case, floor).map(piece => Place {
    cells: bits(piece, floor),
    ahead: Direction.all.map(direction => bits(piece.next(direction), floor)),
  }))

  search = Search {
    places,
    areas: leg.rack().map(case => case.area()),
    required: leg.required.size,
  }

  search.can_finish([], cases - leg.required.size, area - leg.required.sum(case => case.area()))
}

fn Search.place(self, choice: Choice) -> read Place { @places[choice.case][choice.place] }

fn Search.can_finish(self, chosen: List<Choice>, spare_cases: Int, spare_area: Int) -> Bool {
  if spare_cases < 0 or spare_area < 0 { return false }
  unused = List.filled_by(@places.size, i => i).filter(i => chosen.all(it => it.case != i))
  gap = @gap_to_fill(chosen)
  if gap is none and unused.all(i => i >= @required) { return true }

  covered = chosen.sum(choice => @place(choice).cells)
  for case in if gap is none { unused[..1] } else { unused[..] } {
    cost = if case < @required { 0 } else { 1 }
    (cases_left, area_left) = (spare_cases - cost, spare_area - cost * @areas[case])
    if cases_left < 0 or area_left < 0 { continue }
    for i, place in @places[case] {
      if (place.cells & covered) != 0 or (place.cells & (gap else ~wall)) == 0 { continue }
      if @can_finish(chosen + [Choice { case, place: i }], cases_left, area_left) { return true }
    }
  }

  false
}

// The empty cells just ahead of some loose group, or none if nothing is loose.
fn Search.gap_to_fill(self, chosen: [Choice]) -> u64? {
  for direction in 0..4 {
    for start in chosen {
      var group: u64 = 0, reach = @place(start).cells
      while chosen.first_where(it => (@place(it).cells & reach & ~group) != 0) is some(pushed) {
        group |= @place(pushed).cells
        reach |= @place(pushed).ahead[direction]
      }

      if (reach & wall) == 0 { return reach & ~group }
    }
  }

  none
}
