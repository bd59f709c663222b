// Turns a set of cells into an SVG path around them.
import ./grid { Cell }

// A cell's side, in the units of every drawing.
pub const unit = 100

// A point of the grid, where an outline that's walked clockwise changes its heading.
pub data Corner { at: Cell, arriving: Cell, leaving: Cell }

fn right_of(heading: Cell) -> Cell { Cell(-heading.y, heading.x) }

pub fn Corner.is_outer(self) -> Bool { @leaving == right_of(@arriving) }

// Where the corner is drawn, if the outline runs this far inside the cells' edges.
pub fn Corner.inset(self, depth: Int) -> (Int, Int) {
  inward = right_of(@arriving).plus(right_of(@leaving))
  (@at.x * unit + inward.x * depth, @at.y * unit + inward.y * depth)
}

// The cells must be in reading order and in one piece, with no holes.
pub fn corners(cells: [Cell]) -> List<Corner> {
  headings = edge_headings(cells)
  var found = List<Corner>(), at = cells[0], arriving = Cell(0, -1)
  for _ in 0..headings.size {
    leaving = headings.get(at) else panic("an outline has a gap")
    if leaving != arriving { found.push(Corner { at, arriving, leaving }) }
    at = at.plus(leaving)
    arriving = leaving
  }

  found
}

// Which way the outline leaves each point that it passes.
fn edge_headings(cells: [Cell]) -> Map<Cell, Cell> {
  var headings = Map<Cell, Cell>()
  for cell in cells {
    (x, y) = (cell.x, cell.y)
    if not cells.has(Cell(x, y - 1)) { headings[Cell(x, y)] = Cell(1, 0) }
    if not cells.has(Cell(x + 1, y)) { headings[Cell(x + 1, y)] = Cell(0, 1) }
    if not cells.has(Cell(x, y + 1)) { headings[Cell(x + 1, y + 1)] = Cell(-1, 0) }
    if not cells.has(Cell(x - 1, y)) { headings[Cell(x, y + 1)] = Cell(0, -1) }
  }

  headings
}

pub fn path(cells: [Cell], inset: Int = 4, radius: Int = 16) -> Text {
  curves = corners(cells).map(corner => {
    (x, y) = corner.inset(inset)
    from = "{x - corner.arriving.x * radius} {y - corner.arriving.y * radius}"
    to = "{x + corner.leaving.x * radius} {y + corner.leaving.y * radius}"
    "{from} Q {x} {y} {to}"
  })

  "M " + curves.join(" L ") + " Z"
}

// A transform that takes the origin to the middle of a cell.
pub fn centered_on(cell: Cell) -> Text {
  "translate({cell.x * unit + unit / 2} {cell.y * unit + unit / 2})"
}
