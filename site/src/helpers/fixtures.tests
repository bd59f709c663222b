// The designs that tests share, and ways to make one into a proposal, a charter or a link.
import codec
import crc
import ../charter
import ../design { Design }
import ../grid { Cell }
import ../leg { Leg }
import ../link
import ../logbook { Logbook }
import ../luggage { Piece }
import ../puzzle { Proposal }
import ../solver
import ./layouts { piece }

pub const jazz_night = Design {
  name: "Jazz Night",
  width: 4,
  height: 3,
  rack: [:saxophone, :hatbox, :valise, :sextant],
  required: [:saxophone],
}

// A perfect packing for Jazz Night.
pub const jazz_packing: List<Piece> = [
  piece(:saxophone, 0, 0, turns: 1),
  piece(:hatbox, 1, 2),
  piece(:valise, 2, 2),
]

pub const jazz_duet = Design { ..jazz_night, name: "Jazz Duet", required: [:saxophone, :sextant] }

pub const nook = Design {
  name: "Nook",
  width: 4,
  height: 3,
  walls: [Cell(1, 0), Cell(0, 1)],
  rack: [:hatbox, :valise],
  required: [:hatbox],
}

pub const pantry = Design {
  name: "Pantry",
  width: 3,
  height: 3,
  rack: [:hatbox, :valise, :golf, :satchel],
  required: [:hatbox],
}

// It would take over twice the work that's allowed.
pub const too_hard = Design {
  name: "Knotty",
  width: 9,
  height: 6,
  rack: [:hamper, :banjo, :valise, :golf, :satchel, :trombone, :easel],
  required: [:hamper, :banjo],
}

pub fn finished(design: Design) -> Proposal { design.proposal() else panic("it's unfinished") }

pub fn id_of(design: Design) -> Text { finished(design).puzzle.id() }

pub fn perfect_pieces(design: Design) -> List<Piece> {
  outcome = solver.solve(finished(design).puzzle, solver.work_limit)
  :perfect(pieces) = outcome else panic("it's refused")
  pieces
}

// Returns the charter that the book then has for this design.
pub fn add_charter(edit book: Logbook, design: Design) -> Leg {
  proposal = finished(design)
  _ = charter.add(edit book, proposal, perfect_pieces(design))
  charter.find(book, proposal.puzzle.id()) else panic("it isn't read back")
}

pub fn address_of(design: Design) -> Text { "/#{link.write(finished(design))}" }

// A link with a true checksum, whatever it holds.
pub fn forged(body: Str) -> Text {
  "charter-{codec.base64_url(body)}.{crc.crc32(0, body).hex(8)}"
}
