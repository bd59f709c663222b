// A whole ride: the four lurches in order, and what the layout scores.
import ./bracing { is_braced }
import ./grid { Direction }
import ./layout { Layout }
import ./luggage { Case }
import ./sliding { has_clear_way, has_only_slid, progress }

// A bend throws the cases toward its outside.
pub table Lurch | direction: Direction | label: Str {
  brake         | :front               | "Braking"
  surge         | :rear                | "Speeding up"
  left_bend     | :right               | "Left bend"
  right_bend    | :left                | "Right bend"
}

// The train lurches all four ways.
claim every direction: Direction {
  any lurch: Lurch { lurch.direction == direction }
}

// These claims hold for every slide that the page shows, whether in a ride or before one.
pub type Slide {
  pub readonly key lurch: Lurch,
  pub readonly before: Layout,
  pub readonly after: Layout,
}
  claim @after.floor == @before.floor and @after.pieces.size == @before.pieces.size
  claim every i, piece in @before.pieces {
    has_only_slid(piece, @after.pieces[i], @lurch.direction)
  }
  claim every i, piece in @before.pieces {
    (@after.pieces[i] == piece) == is_braced(@before, @lurch.direction, i)
  }
  claim every i, _ in @after.pieces { is_braced(@after, @lurch.direction, i) }
  claim has_clear_way(@before, @after, @lurch.direction)

pub fn Slide.new(layout: Layout, lurch: Lurch) -> Slide {
  claim result.lurch == lurch and result.before == layout
  claim (result.after == layout)
    == every i, _ in layout.pieces { is_braced(layout, lurch.direction, i) }

  Slide { lurch, before: layout, after: sliding.slide(layout, lurch.direction) }
}

// How many cells each piece goes.
pub fn Slide.distances(self) -> List<Int> {
  claim result.size == @before.pieces.size
  claim every i, cells in result {
    cells == progress(@before.pieces[i], @after.pieces[i], @lurch.direction)
      and cells >= 0
      and (cells == 0) == is_braced(@before, @lurch.direction, i)
  }

  List.filled_by(
    @before.pieces.size,
    i => sliding.distance(@before.pieces[i], @after.pieces[i], @lurch.direction),
  )
}

spec fn finds_loose(slide: Slide, case: Case) -> Bool {
  any i, piece in slide.before.pieces {
    piece.case == case and not is_braced(slide.before, slide.lurch.direction, i)
  }
}

pub fn Slide.moved(self) -> List<Case> {
  claim every case: Case { result.has(case) == finds_loose(self, case) }
  claim every i, a in result {
    every j, b in result { i == j or a != b }
  }

  @before.pieces.filter(piece => not @after.pieces.has(piece)).map(piece => piece.case)
}

pub data Score { bare: Int, cases: Int }

pub fn Score.of(layout: Layout) -> Score {
  Score { bare: layout.bare_cells().size, cases: layout.pieces.size }
}

// More bare floor wins, and fewer cases break a tie.
pub fn Score.beats(self, other: Score) -> Bool {
  claim result == if @bare == other.bare { @cases < other.cases } else { @bare > other.bare }

  @bare > other.bare or (@bare == other.bare and @cases < other.cases)
}

pub type Ride {
  pub readonly slides: List<Slide>,
  pub readonly left_behind: List<Case>,
  pub readonly score: Score?,
}
  claim @slides.map(slide => slide.lurch) == Lurch.all
  // Each lurch finds the cases where the last one left them.
  claim every i in 1..@slides.size { @slides[i].before == @slides[i - 1].after }
  // No player is refused a score without a case to blame, and none who scores has one.
  claim (@score is none)
    == (@left_behind.size > 0 or any slide in @slides {
      any piece in slide.before.pieces { finds_loose(slide, piece.case) }
    })

pub spec fn is_secure(layout: Layout) -> Bool {
  every direction: Direction {
    every i, _ in layout.pieces { is_braced(layout, direction, i) }
  }
}

pub fn Ride.new(layout: Layout, required: [Case]) -> Ride {
  claim terminates
  claim result.slides[0].before == layout
  claim result.left_behind
    == required.filter(case => every piece in layout.pieces { piece.case != case })
  claim (result.score is not none)
    == (is_secure(layout) and every case in required {
      any piece in layout.pieces { piece.case == case }
    })

  claim if result.score is some(score) {
    score.bare == layout.bare_cells().size and score.cases == layout.pieces.size
  }

  // However rough the ride, no case is lost, swapped or turned.
  claim every slide in result.slides {
    slide.after.floor == layout.floor
      and slide.after.pieces.size == layout.pieces.size
      and every i, piece in slide.after.pieces {
        piece.case == layout.pieces[i].case and piece.turns == layout.pieces[i].turns
      }
  }

  // Nobody is rewarded for a ride on which anything moved, even if it slid back again.
  claim if result.score is not none {
    every slide in result.slides { slide.after == layout }
  }

  brake = Slide(layout, :brake)
  surge = Slide(brake.after, :surge)
  left_bend = Slide(surge.after, :left_bend)
  right_bend = Slide(left_bend.after, :right_bend)
  slides: List<Slide> = [brake, surge, left_bend, right_bend]

  left_behind = required.filter(case => not layout.has(case))
  does_score = left_behind.is_empty() and slides.all(slide => slide.after == layout)
  Ride { slides, left_behind, score: if does_score { Score.of(layout) } else { none } }
}

// Whether the case slid in any of the lurches, even if it ended up back in its place.
pub fn Ride.has_moved(self, case: Case) -> Bool {
  claim result == any slide in @slides { finds_loose(slide, case) }

  @slides.any(slide => slide.moved().has(case))
}
