// The cases on the car's floor.
import ./case_art { CaseArt }
import ./hand
import ./journey
import ./keys
import ./luggage { Case, Piece }
import ./outline { unit }
import ./packing
import ./ride { Lurch, Ride }
import ./timetable
import ./words

var last_focused: Case? = none

pub view PackedCases() {
  for piece in packing.aboard.pieces {
    case = piece.case
    <g
      id="floor-{case.name}"
      class="piece packed"
      transform={placement(piece)}
      role="button"
      tabindex="0"
      aria-label={words.whereabouts(piece)}
      class.lifted={hand.lifted == case}
      on.focus={@last_focused = case}
      on.pointerdown={hand.press(event, case)}
      on.pointermove={hand.move(event)}
      on.click={keys.click_on_floor_case(event, case)}
      on.keydown={keys.press_on_case(event, case)}
    >
      <CaseArt case={case} turns={piece.turns} is_tagged={packing.leg.required.has(case)}/>
    </g>
  }
}

// Takes the origin to the middle of the piece, once that's shifted by this many cells.
fn placement(piece: Piece, dx: F64 = 0.0, dy: F64 = 0.0) -> Text {
  x = (F64(piece.at.x) + F64(piece.shape().width) / 2.0 + dx) * F64(unit)
  y = (F64(piece.at.y) + F64(piece.shape().height) / 2.0 + dy) * F64(unit)
  "translate({x.to_fixed(0)} {y.to_fixed(0)})"
}

pub view Landing() {
  piece = hand.landing else return

  <path class="landing" fill={piece.case.color} d={outline.path(piece.cells())}/>
}

// This goes over the chalk, which would hide it. It shows only while a case has the focus.
pub view FocusRing() {
  piece = packing.aboard.pieces.first_where(it => it.case == @last_focused) else return

  <path class="focus-ring" d={outline.path(piece.cells())}/>
}

// The case that's being dragged is drawn over the whole page, so that it can leave the picture.
pub view CaseInHand() {
  held = hand.grip else return

  if not held.is_lifted { return }

  pixels = hand.cell_pixels(held)
  (x, y) = (held.now.x + held.offset.x * pixels, held.now.y + held.offset.y * pixels)

  <svg class="in-hand" aria-hidden="true">
    <g transform="translate({x} {y}) scale({pixels / F64(unit)})">
      <CaseArt case={held.case} turns={held.turns} is_tagged={packing.leg.required.has(held.case)}/>
    </g>
  </svg>
}

// During a ride the cases can't be touched, and are drawn partway through the latest slide.
pub view RidingCases(ride: Ride) {
  live slide = journey.slides.last() else ride.slides[0]
  live distances = @slide.distances()

  for i, piece in @slide.before.pieces {
    <g
      id="riding-{piece.case.name}"
      class="piece"
      transform={sliding_placement(piece, @slide.lurch, @distances[i])}
    >
      <CaseArt
        case={piece.case}
        turns={piece.turns}
        is_tagged={packing.leg.required.has(piece.case)}
      />
    </g>
  }
}

fn sliding_placement(piece: Piece, lurch: Lurch, distance: Int) -> Text {
  cells = min(timetable.cells_slid(lurch, journey.time), F64(distance))
  placement(piece, dx: cells * F64(lurch.direction.dx), dy: cells * F64(lurch.direction.dy))
}
