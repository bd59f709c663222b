// A whole ride: the four lurches in order, and what the layout scores.
import ./bracing { is_braced }
import ./grid { Direction }
import ./layout { Layout }
import ./luggage { Case }
import ./sliding

// A bend throws the cases toward its outside.
pub table Lurch | direction: Direction | label: Str {
  brake         | :front               | "Braking"
  surge         | :rear                | "Speeding up"
  left_bend     | :right               | "Left bend"
  right_bend    | :left                | "Right bend"
}

pub data Slide { key lurch: Lurch, before: Layout, after: Layout }

// How many cells each piece goes.
pub fn Slide.distances(self) -> List<Int> {
  List.filled_by(
    @before.pieces.size,
    i => sliding.distance(@before.pieces[i], @after.pieces[i], @lurch.direction),
  )
}

pub fn Slide.moved(self) -> List<Case> {
  @before.pieces.filter(piece => not @after.pieces.has(piece)).map(piece => piece.case)
}

pub data Score { bare: Int, cases: Int }

pub fn Score.of(layout: Layout) -> Score {
  Score { bare: layout.bare_cells().size, cases: layout.pieces.size }
}

// More bare floor wins, and fewer cases break a tie.
pub fn Score.beats(self, other: Score) -> Bool {
  @bare > other.bare or (@bare == other.bare and @cases < other.cases)
}

pub type Ride {
  pub readonly slides: List<Slide>,
  pub readonly left_behind: List<Case>,
  pub readonly score: Score?,
}

pub spec fn is_secure(layout: Layout) -> Bool {
  every direction: Direction {
    every i, _ in layout.pieces { is_braced(layout, direction, i) }
  }
}

// Each lurch finds the cases where the last one left them.
pub fn Ride.new(layout: Layout, required: [Case]) -> Ride {
  claim (result.score is not none)
    == (is_secure(layout) and every case in required {
      any piece in layout.pieces { piece.case == case }
    })

  // Nobody is rewarded for a ride on which anything moved, even if it slid back again.
  claim if result.score is not none {
    every slide in result.slides { slide.after == layout }
  }

  brake = Slide(layout, :brake)
  surge = Slide(brake.after, :surge)
  left_bend = Slide(surge.after, :left_bend)
  right_bend = Slide(left_bend.after, :right_bend)
  slides: List<Slide> = [brake, surge, left_bend, right_bend]

  left_behind = required.filter(case => not layout.has(case))
  does_score = left_behind.is_empty() and slides.all(slide => slide.after == layout)
  Ride { slides, left_behind, score: if does_score { Score.of(layout) } else { none } }
}

pub fn Slide.new(layout: Layout, lurch: Lurch) -> Slide {
  claim (result.after == layout)
    == every i, _ in layout.pieces { is_braced(layout, lurch.direction, i) }

  Slide { lurch, before: layout, after: sliding.slide(layout, lurch.direction) }
}
