// One puzzle: a car, a passenger, a rack of cases, and the best that can be done with them.
import ./grid { Cell, Floor }
import ./layout { Layout }
import ./luggage { Case, Piece }
import ./puzzle { Proposal }
import ./ride { Score }

// A layout this many squares short of perfect still earns two stars.
pub const two_star_margin = 1

pub type Stars = Int where 0 <= it <= 3
pub type Landscape = meadow | orchard | forest | snow

// With no case required, an empty car would score, and would count as a record that nobody had
// ridden.
type Required = List<Case> where it.size >= 1
type Plan = Text where it.lines().size >= 1

pub data Leg {
  key station: Text,
  landscape: Landscape,
  passenger: Text,
  remark: Text,
  required: Required,
  spares: List<Case>,
  // The floor with a perfect layout on it. A # is a wall, and the rack's cases are a, b, c and so
  // on.
  plan: Plan,
  // What it was made from, if it's a charter. Its station is then the charter's name.
  charter: Proposal? = none,
}

// What its saves are filed under. Charters may share a name, so theirs go by the puzzle.
pub fn Leg.id(self) -> Text { @charter?.puzzle.id() else @station }

pub fn Leg.rack(self) -> List<Case> { @required + @spares }

pub fn Leg.floor(self) -> Floor {
  rows = @plan.lines()
  Floor { width: rows[0].size, height: rows.size, walls: grid.marked_cells(rows, '#') }
}

pub fn Leg.perfect_layout(self) -> Layout {
  claim result.floor == @floor() and every piece in result.pieces { @rack().has(piece.case) }

  var pieces = List<Piece>()
  for i, case in @rack() {
    invariant every piece in pieces { @rack().has(piece.case) }

    cells = grid.marked_cells(@plan.lines(), u8(Int('a') + i))
    if not cells.is_empty() { pieces.push(piece_covering(case, cells)) }
  }

  Layout.of(@floor(), pieces)
}

fn piece_covering(case: Case, cells: [Cell]) -> Piece {
  for turns in 0..4 {
    first = case.shape(turns).cells[0]
    piece = Piece { case, turns, at: Cell(cells[0].x - first.x, cells[0].y - first.y) }
    if piece.cells() == cells { return piece }
  }

  panic("a plan draws a case in the wrong shape")
}

pub fn Leg.perfect_score(self) -> Score { Score.of(@perfect_layout()) }

pub fn Leg.stars(self, score: Score?) -> Stars {
  claim (result == 0) == (score is none)
  claim if score is some(ridden) and @perfect_score() returns best {
    (result >= 2) == (ridden.bare >= best.bare - 1)
      and if ridden.bare <= best.bare {
        (result == 3) == (ridden.bare == best.bare and ridden.cases <= best.cases)
      }
  }

  earned = score else return 0
  perfect = @perfect_score()
  if not perfect.beats(earned) { return 3 }
  if perfect.bare - earned.bare <= two_star_margin { 2 } else { 1 }
}

// A new record never costs a player a star.
pub proof fn better_rides_earn_no_less(leg: Leg, better: Score, worse: Score) {
  claim if better.beats(worse)
      and leg.stars(better) returns more
      and leg.stars(worse) returns fewer {
    more >= fewer
  }
}
