// What a charter asks of a player, and the limits that it keeps to.
import json { Json }
import unicode
import ./grid { Cell, Floor }
import ./luggage { Case }

pub const most_cases = 7
pub const longest_name = 30

pub type Columns = Int where 3 <= it <= 9
pub type Rows = Int where 3 <= it <= 6

// The walls are in reading order and the cases in the game's, so a puzzle has only one form.
pub data Puzzle {
  width: Columns,
  height: Rows,
  walls: List<Cell>,
  required: List<Case>,
  spares: List<Case>,
}
  where walls == walls_within(width, height, walls)
    and required == in_order(required)
    and spares == in_order(spares, without: required)
    and required.size >= 1
    and required.size + spares.size <= most_cases

Puzzle is Json { is_saved = true }

pub fn walls_within(width: Columns, height: Rows, walls: [Cell]) -> List<Cell> {
  (Floor { width, height }).open_cells().filter(cell => walls.has(cell))
}

pub fn in_order(cases: [Case], without: [Case] = []) -> List<Case> {
  Case.all.filter(case => cases.has(case) and not without.has(case))
}

pub fn Puzzle.floor(self) -> Floor { Floor { width: @width, height: @height, walls: @walls } }

// A charter's saves are filed under this, so it has to stay the same in every version.
pub fn Puzzle.id(self) -> Text { json.encode(self) }

pub type Name = Text where 1 <= length_of(it) <= longest_name and unicode.trim(it) == it

// No script needs this much for one character. A letter can carry any number of accents, though,
// so without it one name in a link could fill the storage that every leg saves to.
const bytes_in_a_character = 64

// Counts what a reader would take for characters, such as a letter with its accents.
pub fn length_of(name: Str) -> Int {
  max(unicode.grapheme_count(name), name.size.ceil_div(bytes_in_a_character))
}

// A charter whose perfect hasn't been worked out. It's all that a link holds.
pub data Proposal { name: Name, puzzle: Puzzle }
Proposal is Json { is_saved = true }
