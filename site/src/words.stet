// Helpers for the page's sentences, which begin with ASCII letters.
import ./luggage { Case, Piece }

pub fn capitalized(text: Str) -> Text {
  first = text.first_bytes(1)
  first.upper_ascii() + text[first.size..]
}

expect capitalized("ski bag") == "Ski bag"

// Names some cases, as in "the hatbox, the valise and the easel".
pub fn listed(cases: [Case]) -> Text {
  names = cases.map(case => "the {case.label}")
  if names.size < 2 { return names.join("") }
  names[..names.size - 1].join(", ") + " and " + names[names.size - 1]
}

expect listed([:easel]) == "the easel"
expect listed([:hatbox, :valise, :easel]) == "the hatbox, the valise and the easel"

pub fn whereabouts(piece: Piece) -> Text {
  "{piece.case.label}, column {piece.at.x + 1}, row {piece.at.y + 1}, turned {piece.turns * 90}°"
}
