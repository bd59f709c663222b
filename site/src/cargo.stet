// The cases on the car's floor.
import ./case_art { CaseArt }
import ./keys
import ./luggage { Piece }
import ./outline { unit }
import ./packing

pub view PackedCases() {
  for piece in packing.aboard.pieces {
    case = piece.case
    <g
      id="floor-{case.name}"
      class="piece packed"
      transform={placement(piece)}
      role="button"
      tabindex="0"
      aria-label={describe(piece)}
      on.keydown={keys.press_on_case(event, case)}
    >
      <CaseArt case={case} turns={piece.turns} is_tagged={packing.leg.required.has(case)}/>
    </g>
  }
}

fn placement(piece: Piece) -> Text {
  x = piece.at.x * unit + piece.shape().width * unit / 2
  y = piece.at.y * unit + piece.shape().height * unit / 2
  "translate({x} {y})"
}

fn describe(piece: Piece) -> Text {
  "{piece.case.label}, column {piece.at.x + 1}, row {piece.at.y + 1}, turned {piece.turns * 90}°"
}
