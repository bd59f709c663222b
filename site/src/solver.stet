// Works out a puzzle's perfect layout.
//
// Every choice of cases is tried, from the one that would score best, until one can be wedged in.
// A layout is grown a case at a time. If a group in it is loose, one of the cases still to come has
// to go just ahead of that group, so only those places need to be tried.
import ./grid { Cell, Direction, Floor }
import ./luggage { Case, Piece, Turns }
import ./puzzle { Puzzle, most_cases }

// How many times a search may put a case down. A link that opened once has to open after an
// update, so this may never fall, and no change to the search may make a puzzle take more.
pub const work_limit = 10_000_000

pub type Outcome = perfect(List<Piece>) | impossible | too_hard

type OutOfWork {}

// A set of the floor's squares, with a bit for each in reading order.
type Squares = u64

// A case, one way round. Its squares are `offsets` bits on from its top left corner.
data Stance { case: Case, turns: Turns, offsets: List<Int> }

// For each stance, the squares where its corner may go.
type Places = [Squares; 4 * most_cases]

const nowhere: Places = [0; 4 * most_cases]

// A case that has been put down.
data Move { stance: Int, corner: Int, squares: Squares }

type Search {
  floor: Floor,
  // For each direction, the open squares that have a wall next to them that way.
  by_wall: List<Squares>,
  work_left: Int,
  stances: List<Stance> = [],
  moves: List<Move> = [],
}

export fn solve(puzzle: Puzzle, limit: Int) -> Outcome {
  var search = Search(puzzle.floor(), limit)
  for cases in choices(puzzle) {
    found = search.wedge(cases) catch OutOfWork(_) { return :too_hard }
    if found is some(pieces) { return :perfect(pieces) }
  }

  :impossible
}

// Each set of cases that has the required ones, with those that would score best first.
fn choices(puzzle: Puzzle) -> List<List<Case>> {
  var sets: List<List<Case>> = [puzzle.required]
  for spare in puzzle.spares { sets.append(sets.map(cases => cases + [spare])) }
  sets.sorted_by(cases => (cases.sum(case => case.area()), cases.size))
}

fn squares_where(floor: Floor, is_wanted: fn(Cell) -> Bool) -> Squares {
  var squares: Squares = 0
  for cell in (Floor { ..floor, walls: [] }).open_cells() {
    if is_wanted(cell) { squares |= u64(1) << (cell.y * floor.width + cell.x) }
  }

  squares
}

fn Search.new(floor: Floor, limit: Int) -> Search {
  by_wall = Direction.all.map(
    direction => squares_where(floor, it => not floor.is_open(it.next(direction)))
  )
  Search { floor, by_wall, work_left: limit }
}

// A layout of exactly these cases in which none can slide, if there is one.
fn Search.wedge(edit self, cases: [Case]) -> List<Piece>? {
  width = @floor.width
  var places = nowhere
  @stances.clear()
  for case in cases {
    for turns in 0..4 {
      shape = case.shape(turns)

      // Its other turns only repeat these.
      if turns > 0 and shape == case.shape(0) { break }
      places[@stances.size] = squares_where(@floor, at => Piece { case, turns, at }.is_on(@floor))
      @stances.push(Stance { case, turns, offsets: shape.cells.map(it => it.y * width + it.x) })
    }
  }

  if not @can_finish(places, cases.size) { return none }
  @moves.map(move => Piece {
    case: @stances[move.stance].case,
    turns: @stances[move.stance].turns,
    at: Cell(move.corner % width, move.corner / width),
  })
}

// Whether the cases that are left can go in these places so that everything is held. If so, they're
// left in `moves`.
// allow(may-not-terminate): each call puts down another of at most seven cases.
fn Search.can_finish(edit self, take places: Places, cases_left: Int) -> Bool fails OutOfWork {
  options = @fewest_options(places, cases_left) else return true
  for stance in 0..@stances.size {
    var corners = options[stance]
    while corners != 0 {
      corner = corners.trailing_zeros()
      corners &= corners - 1
      if @work_left == 0 { fail OutOfWork {} }
      @work_left -= 1

      squares = @stances[stance].squares_from(corner)
      @moves.push(Move { stance, corner, squares })
      if @can_finish(@places_after(places, @stances[stance].case, squares), cases_left - 1) {
        return true
      }

      // Every layout with this move has now been ruled out, so no later branch tries it again.
      _ = @moves.pop()
      places[stance] &= ~(u64(1) << corner)
    }
  }

  false
}

fn Search.places_after(self, places: Places, case: Case, taken: Squares) -> Places {
  var left = nowhere
  for i, stance in @stances {
    if places[i] != 0 and stance.case != case { left[i] = places[i] & ~stance.corners_over(taken) }
  }

  left
}

// Some places of which any finished layout has to use one, and as few as can be found. It's none if
// the layout is already finished.
fn Search.fewest_options(self, places: Places, cases_left: Int) -> Places? {
  var best: Places? = none, least = Int.max_value()
  for direction in Direction.all {
    for move in @moves {
      gap = @gap_ahead(move.squares, direction) else continue
      var options = nowhere, count = 0

      // The last case has to fill every gap.
      from = if cases_left == 1 { best else places } else { places }
      for i, stance in @stances {
        if from[i] == 0 { continue }
        options[i] = from[i] & stance.corners_over(gap)
        count += options[i].count_ones()
      }

      if count == 0 { return nowhere }
      if count < least {
        best = options
        least = count
      }
    }
  }

  if best is not none or cases_left == 0 { return best }

  // Nothing is loose yet, so the next case may go anywhere.
  next = @stances.first_where(it => @moves.all(move => @stances[move.stance].case != it.case))?.case
  var options = nowhere
  for i, stance in @stances {
    if stance.case == next { options[i] = places[i] }
  }

  options
}

// The bare squares that a case would slide onto, with all that it pushes. It's none if it's held.
fn Search.gap_ahead(self, case: Squares, direction: Direction) -> Squares? {
  step = direction.dy * @floor.width + direction.dx
  var group = case
  loop {
    if (group & @by_wall[Int(direction)]) != 0 { return none }
    ahead = group.rotate_left(step & 63) & ~group
    pushed = @moves.first_where(move => (move.squares & ahead) != 0) else return ahead
    group |= pushed.squares
  }
}

fn Stance.squares_from(self, corner: Int) -> Squares {
  @offsets.sum(offset => u64(1) << (corner + offset))
}

// The corners from which it would cover any of these squares.
fn Stance.corners_over(self, squares: Squares) -> Squares {
  var corners: Squares = 0
  for offset in @offsets { corners |= squares >> offset }
  corners
}
