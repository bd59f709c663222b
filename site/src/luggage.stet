// The cases, their shapes, and how one stands on a floor.
import json { Json }
import ./geometry
import ./grid { Cell, Direction, Floor }

// In a drawing, a slash begins the next row.
pub table Case | label: Str        | drawing: Str  | color: Literal {
  hatbox       | "hatbox"          | "#"           | "#e58fa6"
  valise       | "valise"          | "##"          | "#c98544"
  golf         | "golf bag"        | "###"         | "#4f9a62"
  satchel      | "satchel"         | "#./##"       | "#dba62f"
  skis         | "ski bag"         | "####"        | "#4aa3c9"
  hamper       | "hamper"          | "##/##"       | "#b9a04a"
  banjo        | "banjo case"      | "###/.#."     | "#8c62b3"
  carpetbag    | "carpetbag"       | ".##/##."     | "#c2485f"
  boots        | "boot box"        | "##./.##"     | "#7d9440"
  trombone     | "trombone case"   | "..#/###"     | "#e0763a"
  easel        | "easel"           | "#../###"     | "#4d74bd"
  tuba         | "tuba case"       | "##./###"     | "#2f8f8a"
  saddle       | "saddle trunk"    | "#.#/###"     | "#a2583a"
  propeller    | "propeller crate" | ".#./###/.#." | "#788ca0"
  accordion    | "accordion"       | "#../##./.##" | "#d14f3d"
  sextant      | "sextant case"    | "#../#../###" | "#3f5f8f"
  camera       | "camera case"     | "###/.#./.#." | "#65596f"
  antlers      | "antler crate"    | ".##/##./.#." | "#3e7650"
  saxophone    | "saxophone case"  | "##./.#./.##" | "#a8498f"
  telescope    | "telescope"       | "####/.#.."   | "#5b56b0"
  trunk        | "steamer trunk"   | "###/###"     | "#8e3346"
}

Case is Json

// Quarter turns, clockwise.
pub type Turns = Int where 0 <= it <= 3

pub fn next_turn(turns: Turns) -> Turns { (turns + 1) % 4 }

// The cells are in reading order, and count from the top left corner of the box around them.
pub data Shape { cells: List<Cell>, width: Int, height: Int }

fn Shape.drawn(drawing: Str) -> Shape {
  rows = drawing.split('/').list()
  Shape { cells: grid.marked_cells(rows, '#'), width: rows[0].size, height: rows.size }
}

fn Shape.turned(self, turns: Int) -> Shape {
  if turns == 0 { return self }
  cells = @cells.map(cell => Cell(@height - 1 - cell.y, cell.x)).sorted_by(cell => (cell.y, cell.x))
  Shape { cells, width: @height, height: @width }.turned(turns - 1)
}

const shapes: List<List<Shape>> =
  Case.all.map(case => List.filled_by(4, turns => Shape.drawn(case.drawing).turned(turns)))

pub fn Case.shape(self, turns: Turns) -> read Shape {
  // A shape reaches the left and the top of its box, so the corner of a case aboard is in the car.
  claim (any cell in result.cells { cell.x == 0 }) and any cell in result.cells { cell.y == 0 }

  shapes[Int(self)][turns]
}

// How many squares of floor it covers.
pub fn Case.area(self) -> Int { @shape(0).cells.size }

// A case that has been put down, with the top left corner of its shape at `at`.
pub data Piece { key case: Case, turns: Turns, at: Cell }

// An entry is read apart from its logbook, so this is what has Stet guard a piece's saved form.
Piece is Json { is_saved = true }

pub fn Piece.shape(self) -> read Shape { @case.shape(@turns) }

pub fn Piece.cells(self) -> List<Cell> {
  claim every cell: Cell { result.has(cell) == geometry.covers(self, cell) }

  @shape().cells.map(cell => cell.plus(@at))
}

pub fn Piece.next(self, direction: Direction) -> Piece { Piece { ..self, at: @at.next(direction) } }

pub fn Piece.is_on(self, floor: Floor) -> Bool {
  claim result == geometry.stands_on(self, floor, 0, 0)

  @shape().cells.all(cell => floor.is_open(cell.plus(@at)))
}

pub fn Piece.overlaps(self, other: Piece) -> Bool {
  claim result == geometry.collides(self, other, 0, 0)

  @shape().cells
    .any(mine => other.shape().cells.any(theirs => mine.plus(@at) == theirs.plus(other.at)))
}
