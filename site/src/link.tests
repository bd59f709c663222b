import ./design { Design }
import ./grid { Cell }
import ./helpers/fixtures { finished, forged, jazz_night }
import ./luggage

const walled = Design { ..jazz_night, name: "Zoë's <b>#1</b> & 50% 列車", walls: [Cell(3, 2)] }

const sound = `{"name":"Jazz","puzzle":{"width":4,"height":3,"walls":[{"x":3,"y":2}],`
  + `"required":["saxophone"],"spares":["hatbox","valise","sextant"]}}`

test "any name and puzzle are read back, from a link that needs no escapes" (
  name: Text,
  width: puzzle.Columns,
  height: puzzle.Rows,
  walls: List<(puzzle.Columns, puzzle.Rows)>,
  required: luggage.Case,
  spares: [luggage.Case; 6],
) {
  cells = walls.map(((x, y)) => Cell(x - 3, y - 3))
  design = Design {
    name,
    width,
    height,
    walls: cells,
    rack: spares + [required],
    required: [required],
  }

  proposal = design.proposal() else finished(Design { ..design, name: walled.name })
  text = write(proposal)
  expect read(text) == proposal
  expect text.bytes.all(byte => byte is 'a'..='z' | 'A'..='Z' | '0'..='9' | '-' | '_' | '.')
}

test "a link that's cut short anywhere is seen to be a link, and is refused" {
  text = write(finished(walled))
  for size in 1..text.size {
    expect is_attempted(text[..size]) and read(text[..size]) is none
  }

  expect not is_attempted("") and not is_attempted("top")
}

test "a link with any one character changed, dropped or added is refused" {
  text = write(finished(walled))
  for at in 0..text.size {
    (before, after) = (text[..at], text[at + 1..])
    expect read(before + after) is none
    for other in ["0", "1", "A", "Q", "a", "g", "z", "-", "."] {
      if other != text[at..at + 1] { expect read(before + other + after) is none }
      expect read(before + text[at..at + 1] + other + after) is none
    }
  }
}

test "a link that breaks a limit, or holds anything more, is refused though its checksum is right" {
  expect read(forged(sound)) == finished(Design { ..walled, name: "Jazz" })
  (from, to) = each(
    (`"width":4`, `"width":2`),
    (`"width":4`, `"width":10`),
    (`"width":4`, `"width":9223372036854775807`),
    (`"height":3`, `"height":2`),
    (`"height":3`, `"height":7`),
    (`"x":3`, `"x":4`),
    (`"y":2`, `"y":-1`),
    (`{"x":3,"y":2}`, `{"x":3,"y":2},{"x":3,"y":2}`),
    (`["saxophone"]`, `[]`),
    (`"saxophone"`, `"harp"`),
    (`"saxophone"`, `"hatbox"`),
    (`"valise"`, `"hatbox"`),
    (`"valise"`, `"valise","golf","satchel","skis","hamper"`),
    (`"Jazz"`, `""`),
    (`"Jazz"`, `"   "`),
    (`"Jazz"`, `"1234567890123456789012345678901"`),
    (`"Jazz"`, `"Jazz","perfect":{"bare":9,"cases":1}`),
  )

  expect read(forged(sound.replace(from, to))) is none
}
