// What a charter asks of a player, and the limits that it keeps to.
import json { Json }
import unicode
import ./grid { Cell, Floor }
import ./luggage { Case }

pub const most_cases = 7
pub const longest_name = 30

pub type Columns = Int where 3 <= it <= 9
pub type Rows = Int where 3 <= it <= 6

// The walls are in reading order and the cases in the game's, so a puzzle has only one form.
pub data Puzzle {
  width: Columns,
  height: Rows,
  walls: List<Cell>,
  required: List<Case>,
  spares: List<Case>,
}
  where walls == walls_within(width, height, walls)
    and required == in_order(required)
    and spares == in_order(spares, without: required)
    and required.size >= 1
    and required.size + spares.size <= most_cases

Puzzle is Json { is_saved = true }

pub fn walls_within(width: Columns, height: Rows, walls: [Cell]) -> List<Cell> {
  (Floor { width, height }).open_cells().filter(cell => walls.has(cell))
}

pub fn in_order(cases: [Case], without: [Case] = []) -> List<Case> {
  Case.all.filter(case => cases.has(case) and not without.has(case))
}

pub fn Puzzle.floor(self) -> Floor { Floor { width: @width, height: @height, walls: @walls } }

// A charter's saves are filed under this, so it has to stay the same in every version.
pub fn Puzzle.id(self) -> Text { "charter:{json.encode(self)}" }

// Two charters share their saves exactly when they have the same floor, the same cases that must
// travel and the same spares.
pub proof fn same_id_is_same_puzzle(a: Puzzle, b: Puzzle) {
  claim if a.id() returns first
      and b.id() returns second
      and json.try_decode<Puzzle>(json.encode(a)) returns again {
    again == a
      and (first == second)
        == (a.width == b.width
          and a.height == b.height
          and (every cell: Cell { a.walls.has(cell) == b.walls.has(cell) })
          and every case: Case {
            a.required.has(case) == b.required.has(case)
              and a.spares.has(case) == b.spares.has(case)
          })
  }

  if every cell: Cell { a.walls.has(cell) == b.walls.has(cell) } {
    cells = (Floor { width: a.width, height: a.height }).open_cells()
    filter_same(cells, cell => a.walls.has(cell), cell => b.walls.has(cell))
  }

  if every case: Case { a.required.has(case) == b.required.has(case) } {
    same_order(a.required, b.required, [])
  }

  if every case: Case { a.spares.has(case) == b.spares.has(case) } {
    same_order(a.spares, b.spares, a.required)
  }
}

proof fn same_order(a: [Case], b: [Case], without: [Case]) {
  require every case: Case { a.has(case) == b.has(case) }
  claim in_order(a, without: without) == in_order(b, without: without)

  filter_same(
    Case.all,
    case => a.has(case) and not without.has(case),
    case => b.has(case) and not without.has(case),
  )
}

pub type Name = Text where 1 <= length_of(it) <= longest_name and unicode.trim(it) == it

// No script needs this much for one character. A letter can carry any number of accents, though,
// so without it one name in a link could fill the storage that every leg saves to.
const bytes_in_a_character = 64

// Counts what a reader would take for characters, such as a letter with its accents.
pub fn length_of(name: Str) -> Int {
  max(unicode.grapheme_count(name), name.size.ceil_div(bytes_in_a_character))
}

// A charter whose perfect hasn't been worked out. It's all that a link holds.
pub data Proposal { name: Name, puzzle: Puzzle }
Proposal is Json { is_saved = true }
