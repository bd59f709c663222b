// The luggage car with its roof off. The top left corner of its floor is at the origin.
import ./grid { Cell, Floor }
import ./outline { unit }

pub const wall_thickness = 32

pub view Car(floor: Floor) {
  (width, height) = (floor.width * unit, floor.height * unit)
  (outer_width, outer_height) = (width + 2 * wall_thickness, height + 2 * wall_thickness)

  <g transform="translate({-wall_thickness} {-wall_thickness})">
    <rect class="shadow" x="10" y="18" width={outer_width} height={outer_height} rx="34"/>
    <rect class="walls" width={outer_width} height={outer_height} rx="30"/>
  </g>
  <rect class="lining" x="-16" y="-16" width={width + 32} height={height + 32} rx="16"/>
  for x in 0..floor.width {
    for y in [-22, height + 10] {
      <rect class="window" x={x * unit + 22} y={y} width="56" height="12" rx="5"/>
    }
  }
  <rect id="floor" width={width} height={height}/>
  for cell in floor.open_cells() key (cell.x, cell.y) { <Parquet cell={cell}/> }
  <path class="wall-shadow" d="M 4 {height} V 5 H {width}"/>
  for cell in floor.walls key (cell.x, cell.y) {
    <Fixture cell={cell} rows={floor.height}/>
  }
}

pub view Parquet(cell: Cell) {
  is_crosswise = (cell.x + cell.y) % 2 == 1

  <g class="parquet" class.crosswise={is_crosswise} transform={outline.centered_on(cell)}>
    <rect x="-48.5" y="-48.5" width="97" height="97"/>
    <path
      d={if is_crosswise { "M -16 -48 v 96 M 16 -48 v 96" } else { "M -48 -16 h 96 M -48 16 h 96" }}
    />
  </g>
}

pub view Fixture(cell: Cell, rows: Int) {
  is_pillar = 0 < cell.y < rows - 1

  <g class="fixture" transform={outline.centered_on(cell)}>
    <rect x="-51" y="-51" width="102" height="102" rx={if is_pillar { 8 } else { 0 }}/>
    if is_pillar {
      <circle class="lining" r="35"/>
      <circle class="brass" r="23"/>
    } else {
      <rect class="lining" x="-35" y="-35" width="70" height="70" rx="5"/>
      <path class="lining" d="M 0 -35 v 70"/>
      for x in [-10, 10] { <circle class="brass" cx={x} r="4"/> }
    }
  </g>
}
