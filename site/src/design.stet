// A charter as it stands in the workshop, where it may be unfinished.
import unicode
import ./grid { Cell }
import ./leg { Leg }
import ./luggage { Case }
import ./puzzle { Columns, Name, Proposal, Puzzle, Rows, longest_name, most_cases }

// A wall that a smaller floor leaves outside is ignored, and comes back if the floor grows again.
pub data Design {
  name: Text = "",
  width: Columns = 6,
  height: Rows = 4,
  walls: List<Cell> = [],
  rack: List<Case> = [],
  required: List<Case> = [],
}

pub fn Design.copy_of(leg: Leg) -> Design {
  floor = leg.floor()
  Design {
    name: leg.station,
    width: floor.width,
    height: floor.height,
    walls: floor.walls,
    rack: leg.rack(),
    required: leg.required,
  }
}

pub fn Design.toggle_wall(edit self, cell: Cell) { toggle(edit @walls, cell) }

pub fn Design.toggle_required(edit self, case: Case) { toggle(edit @required, case) }

pub fn Design.toggle_on_rack(edit self, case: Case) {
  toggle(edit @rack, case)
  @required.retain(other => other != case)
}

fn toggle<T: Equal + Copy + Owned>(edit items: List<T>, item: T) {
  if items.has(item) { items.retain(other => other != item) } else { items.push(item) }
}

// It's none while anything is missing.
pub fn Design.proposal(self) -> Proposal? {
  claim if result?.puzzle is some(made) {
    made.width == @width
      and made.height == @height
      and (every cell: Cell {
        made.walls.has(cell)
          == (@walls.has(cell) and 0 <= cell.x < @width and 0 <= cell.y < @height)
      })
      and every case: Case {
        made.required.has(case) == (@rack.has(case) and @required.has(case))
          and made.spares.has(case) == (@rack.has(case) and not @required.has(case))
      }
  }

  name = try Name.of(Text(unicode.trim(@name)))
  required = puzzle.in_order(@required.filter(case => @rack.has(case)))
  spares = puzzle.in_order(@rack, without: required)
  if required.is_empty() or required.size + spares.size > most_cases { return none }
  walls = puzzle.walls_within(@width, @height, @walls)
  Proposal { name, puzzle: Puzzle { width: @width, height: @height, walls, required, spares } }
}

// A sentence that says what's still missing, if anything is.
pub fn Design.what_is_missing(self) -> Text? {
  var needs = List<Text>()
  length = puzzle.length_of(unicode.trim(@name))
  if length == 0 { needs.push("a name") }
  if length > longest_name { needs.push("a name of at most {longest_name} characters") }
  if not @required.any(case => @rack.has(case)) { needs.push("a case that must travel") }
  if puzzle.in_order(@rack).size > most_cases { needs.push("a rack of at most {most_cases} cases") }
  if needs.is_empty() { none } else { "It still needs {needs.join(", and ")}." }
}
