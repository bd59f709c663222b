// The porter chalks a perfect layout on the floor, one case at a time.
import ./luggage { Piece }
import ./outline
import ./packing
import ./words

var given = 0

live plan = packing.leg.perfect_layout().pieces

// A hint is only drawn until its case is in place.
live chalked = @plan[..min(@given, @plan.size)].filter(piece => not is_in_place(piece))

pub live has_more = @plan[min(@given, @plan.size)..].any(piece => not is_in_place(piece))

fn is_in_place(piece: Piece) -> Bool { packing.aboard.find(piece.case)?.cells() == piece.cells() }

pub fn give() {
  while @plan.get(@given) is some(piece) {
    @given += 1
    if not is_in_place(piece) { return }
  }
}

task rub_out {
  restart on packing.leg_id

  @given = 0
}

pub view Hints() {
  <g class="hints" aria-live="polite">
    for piece in @chalked {
      <g class="hint" role="img" aria-label="Hint: {words.whereabouts(piece)}">
        <path
          class="patch"
          fill={piece.case.color}
          stroke={piece.case.color}
          d={outline.path(piece.cells(), inset: 8)}
        />
        <path class="dashes" d={outline.path(piece.cells(), inset: 8)}/>
        <text transform={outline.centered_on(piece.cells()[0])} y="6">
          {piece.case.label.cut(' ').0}
        </text>
      </g>
    }
  </g>
}
