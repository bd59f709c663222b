// How a case looks from above.
import icons { Icon }
import ./grid { Cell }
import ./luggage { Case, Turns }
import ./outline { unit }

// A browser eases between two matrices by the short way, where it would spin back from 270° to 0°.
table rotation(turns: Turns) -> Str {
  0    => "matrix(1 0 0 1 0 0)"
  1    => "matrix(0 1 -1 0 0 0)"
  2    => "matrix(-1 0 0 -1 0 0)"
  else => "matrix(0 -1 1 0 0 0)"
}

table emblem(case: Case) -> icons.Drawing {
  :hatbox    => icons.crown
  :valise    => icons.shirt
  :golf      => icons.flag
  :satchel   => icons.book_open
  :skis      => icons.snowflake
  :hamper    => icons.apple
  :banjo     => icons.guitar
  :carpetbag => icons.umbrella
  :boots     => icons.footprints
  :trombone  => icons.music
  :easel     => icons.palette
  :tuba      => icons.megaphone
  :saddle    => icons.trophy
  :propeller => icons.plane
  :accordion => icons.piano
  :sextant   => icons.compass
  :camera    => icons.camera
  :antlers   => icons.tree_pine
  :saxophone => icons.music_2
  :telescope => icons.telescope
  :trunk     => icons.anchor
}

// The middle of the case's box is at the origin. A passenger's own case has a tag.
pub view CaseArt(case: Case, turns: Turns, is_tagged: Bool) {
  shape = case.shape(0)
  cells = shape.cells
  centering = "translate({-shape.width * unit / 2} {-shape.height * unit / 2})"

  <g transform="translate(3 6)">
    <g class="turning" transform={rotation(turns)}>
      <path class="shadow" transform={centering} d={outline.path(cells)}/>
    </g>
  </g>
  <g class="turning case-art" transform={rotation(turns)}>
    <g transform={centering}>
      <path class="leather" fill={case.color} d={outline.path(cells)}/>
      <path class="lid" d={outline.path(cells, inset: 15, radius: 9)}/>
      <path class="straps" d={straps(cells)}/>
      for cell in cells if cells.has(cell.next(:front)) key (cell.x, cell.y) {
        <rect
          class="buckle"
          transform={outline.centered_on(cell)}
          x="41"
          y="-8"
          width="18"
          height="16"
          rx="3"
        />
      }
      for i, corner in outline.corners(cells).filter(it => it.is_outer()) key i {
        <path class="corner" d={corner_guard(corner)}/>
      }
      <g transform={outline.centered_on(cells[0])}>
        <rect class="handle" x="-19" y="-49" width="38" height="11" rx="5"/>
        <circle class="sticker" r="25"/>
        <g class="emblem" transform="rotate({-90 * turns - 8}) translate(-16 -16)">
          <Icon name={emblem(case)}/>
        </g>
      </g>
      if is_tagged {
        <Tag cell={cells[cells.size - 1]} is_aside={cells.size == 1}/>
      }
    </g>
  </g>
}

// On the smallest case, the tag is moved aside to leave room for the sticker.
view Tag(cell: Cell, is_aside: Bool) {
  aside = if is_aside { "translate(25 26) scale(0.7)" } else { "" }

  <g class="tag" transform="{outline.centered_on(cell)} {aside} rotate(-35)">
    <path d="M -29 0 l 15 -17 h 40 v 34 h -40 z"/>
    <path class="writing" d="M -16 0 h 0.1 M -5 -6 h 22 M -5 6 h 15"/>
  </g>
}

// A strap crosses the case wherever two of its cells are side by side.
fn straps(cells: [Cell]) -> Text {
  joined = cells.filter(cell => cells.has(cell.next(:front)))
  joined
    .map(cell => {
      top = cell.y * unit + if joined.has(cell.next(:left)) { 0 } else { 4 }
      bottom = (cell.y + 1) * unit - if joined.has(cell.next(:right)) { 0 } else { 4 }
      "M {(cell.x + 1) * unit} {top} V {bottom}"
    })
    .join(" ")
}

fn corner_guard(corner: outline.Corner) -> Text {
  (x, y) = corner.inset(6)
  (arriving, leaving) = (corner.arriving, corner.leaving)
  "M {x - arriving.x * 20} {y - arriving.y * 20} Q {x} {y} {x + leaving.x * 20} {y + leaving.y * 20} Z"
}
