// The marks that are drawn over the cases to show who blocks whom.
import ./bracing
import ./grid { Cell, Direction }
import ./outline { unit }
import ./ride { Slide }
import ./trail

pub table degrees(direction: Direction) -> Int {
  :front => 0
  :right => 90
  :rear  => 180
  :left  => 270
}

fn pointing(cell: Cell, direction: Direction) -> Text {
  "{outline.centered_on(cell)} rotate({degrees(direction)})"
}

fn line_through(cells: [Cell]) -> Text {
  "M " + cells.map(cell => "{cell.x * unit + unit / 2} {cell.y * unit + unit / 2}").join(" L ")
}

pub view Chains(slide: Slide) {
  direction = slide.lurch.direction
  chains = bracing.chains(slide.before, direction).filter(chain => not chain.is_empty())
  lines =
    chains.map(chain => line_through(trail.cells_along(slide.before, direction, chain))).join(" ")

  <g class="chalk">
    <path class="halo" d={lines}/>
    <path class="chain" d={lines}/>
    for chain in chains key chain[0] {
      <g
        class="contact"
        transform={pointing(trail.contacts(slide.before, direction, chain)[0], direction)}
      >
        <path d="M 0 -5 h 24 v -12 l 22 15 v -26 h 10 v 56 h -10 v -26 l -22 15 v -12 h -24 z"/>
        <circle r="11"/>
      </g>
    }
  </g>
}

// Marks each loose case, and outlines where it would stop.
pub view LooseCases(slide: Slide) {
  <g class="chalk">
    for i, piece in slide.before.pieces if slide.after.pieces[i] != piece {
      <path class="resting-place" d={outline.path(slide.after.pieces[i].cells(), inset: 9)}/>
      <path class="loose" d={outline.path(piece.cells())}/>
      for j, cell in piece.cells() key j {
        <path
          class="chevron"
          transform={pointing(cell, slide.lurch.direction)}
          d="M -20 -24 h 20 l 24 24 l -24 24 h -20 l 24 -24 z"
        />
      }
    }
  </g>
}

// Counts out the bare floor, a square at a time.
pub view BareFloor(cells: [Cell]) {
  for i, cell in cells key i {
    <g transform={outline.centered_on(cell)}>
      <g class="bare" style.animation-delay="{i * 30}ms">
        <circle r="33"/>
        <text y="12">"{i + 1}"</text>
      </g>
    </g>
  }
}
