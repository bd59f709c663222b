// The cases on the car's floor.
import ./case_art { CaseArt }
import ./hand
import ./keys
import ./luggage { Piece }
import ./outline { unit }
import ./packing

pub view PackedCases() {
  for piece in packing.aboard.pieces {
    case = piece.case
    <g
      id="floor-{case.name}"
      class="piece packed"
      transform={placement(piece)}
      role="button"
      tabindex="0"
      aria-label={describe(piece)}
      class.lifted={hand.lifted == case}
      on.pointerdown={hand.press(event, case)}
      on.pointermove={hand.move(event)}
      on.keydown={keys.press_on_case(event, case)}
    >
      <CaseArt case={case} turns={piece.turns} is_tagged={packing.leg.required.has(case)}/>
    </g>
  }
}

fn placement(piece: Piece) -> Text {
  x = piece.at.x * unit + piece.shape().width * unit / 2
  y = piece.at.y * unit + piece.shape().height * unit / 2
  "translate({x} {y})"
}

fn describe(piece: Piece) -> Text {
  "{piece.case.label}, column {piece.at.x + 1}, row {piece.at.y + 1}, turned {piece.turns * 90}°"
}

pub view Landing() {
  piece = hand.landing else return

  <path class="landing" fill={piece.case.color} d={outline.path(piece.cells())}/>
}

// The case that's being dragged is drawn over the whole page, so that it can leave the picture.
pub view CaseInHand() {
  held = hand.grip else return

  if not held.is_lifted { return }

  pixels = hand.cell_pixels(held)
  (x, y) = (held.now.x + held.offset.x * pixels, held.now.y + held.offset.y * pixels)

  <svg class="in-hand" aria-hidden="true">
    <g transform="translate({x} {y}) scale({pixels / F64(unit)})">
      <CaseArt case={held.case} turns={held.turns} is_tagged={packing.leg.required.has(held.case)}/>
    </g>
  </svg>
}
