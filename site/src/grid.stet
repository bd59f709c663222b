// Squares, directions and floors, as seen from above with the front of the train to the right.
import json { Json }

pub data Cell { x: Int, y: Int }
Cell is Json

// Left and right are the train's own, so its left wall is at the top of the picture.
pub table Direction | dx: Int | dy: Int {
  front             | 1       | 0
  rear              | -1      | 0
  left              | 0       | -1
  right             | 0       | 1
}

pub fn Cell.new(x: Int, y: Int) -> Cell { Cell { x, y } }

pub fn Cell.plus(self, other: Cell) -> Cell { Cell(@x + other.x, @y + other.y) }

pub fn Cell.next(self, direction: Direction) -> Cell { Cell(@x + direction.dx, @y + direction.dy) }

// The cells of a drawing that show `mark`, in reading order.
pub fn marked_cells(rows: [Str], mark: u8) -> List<Cell> {
  var cells = List<Cell>()
  for y, row in rows {
    for x, byte in row.bytes {
      if byte == mark { cells.push(Cell(x, y)) }
    }
  }

  cells
}

// A rectangle that's walled all round. `walls` has the partitions and pillars inside it.
pub data Floor { width: Int, height: Int, walls: List<Cell> = [] }

pub fn Floor.is_open(self, cell: Cell) -> Bool {
  0 <= cell.x < @width and 0 <= cell.y < @height and not @walls.has(cell)
}

// In such a list, no cell comes twice.
pub spec fn is_in_reading_order(cells: [Cell]) -> Bool {
  every i, a in cells {
    every j, b in cells {
      if i < j { a.y < b.y or (a.y == b.y and a.x < b.x) }
    }
  }
}

pub fn Floor.open_cells(self) -> List<Cell> {
  claim every cell: Cell { result.has(cell) == @is_open(cell) }
  claim is_in_reading_order(result)

  var cells = List<Cell>()
  for y in 0..@height {
    for x in 0..@width {
      if @is_open(Cell(x, y)) { cells.push(Cell(x, y)) }
    }
  }

  cells
}
