// A charter is a leg that a player has made. These are the rules for a logbook of them, oldest
// first. The browser holds several such books, which shelves.stet reads and writes.
import json { Json }
import ./grid { Cell }
import ./layout { Layout }
import ./leg { Landscape, Leg }
import ./logbook { Logbook }
import ./luggage { Case, Piece }
import ./puzzle { Proposal, Puzzle }
import ./ride { Ride }
import ./route

data Entry { proposal: Proposal, perfect: List<Piece> }
Entry is Json { is_saved = true }

// The leg sets just this puzzle, and a layout that scores on it reaches its perfect.
spec fn is_sound(leg: Leg, proposal: Proposal) -> Bool {
  leg.charter == proposal
    and leg.station == proposal.name
    and leg.floor() == proposal.puzzle.floor()
    and leg.required == proposal.puzzle.required
    and leg.spares == proposal.puzzle.spares
    and if leg.perfect_layout() returns layout and leg.perfect_score() returns score {
      score == ride.Score.of(layout)
        and layout.floor == leg.floor()
        and (every piece in layout.pieces { leg.rack().has(piece.case) })
        and ride.is_secure(layout)
        and every case in leg.required { layout.has(case) }
    }
}

// It's none unless the layout that's given as perfect really scores.
pub fn leg_for(proposal: Proposal, perfect: [Piece]) -> Leg? {
  claim if result is some(leg) { is_sound(leg, proposal) }

  puzzle = proposal.puzzle
  floor = puzzle.floor()
  rack = puzzle.required + puzzle.spares
  layout = Layout.of_stored(floor, rack, perfect)

  leg = Leg {
    station: proposal.name,
    landscape: Landscape.all[(floor.width + floor.height) % Landscape.all.size],
    passenger: "Mr. Bespoke",
    remark: "I have hired the whole car, and should like to see as much of its floor as I can.",
    required: puzzle.required,
    spares: puzzle.spares,
    plan: plan_of(layout, rack),
    charter: proposal,
  }

  does_score = leg.floor() == floor and Ride(leg.perfect_layout(), leg.required).score is not none
  if does_score { leg } else { none }
}

fn plan_of(layout: Layout, rack: [Case]) -> Text {
  var plan = ""
  for y in 0..layout.floor.height {
    for x in 0..layout.floor.width {
      cell = Cell(x, y)
      plan.add(match rack.find_where(case => layout.find(case)?.cells().has(cell) == true) {
        some(i) => "abcdefg"[i..i + 1]
        none => if layout.floor.is_open(cell) { "." } else { "#" }
      })
    }

    plan.add("\n")
  }

  plan
}

// An entry that can't be read stays in the book, but is no charter.
pub fn find(book: Logbook, id: Str) -> Leg? {
  claim if result is some(leg) {
    leg.charter is some(proposal) and leg.id() == id and is_sound(leg, proposal)
  }

  claim if not book.by_id.has(id) { result is none }

  entry = try entry_at(book, id)
  if entry.proposal.puzzle.id() != id { return none }
  leg_for(entry.proposal, entry.perfect)
}

fn entry_at(book: Logbook, id: Str) -> Entry? {
  json.try_decode<Entry>((try book.by_id.get(id)).text())
}

pub fn all(book: Logbook) -> List<Leg> { book.by_id.keys().filter_map(id => find(book, id)) }

// One book with the charters of all these. Each has the place where it first comes, and the first
// of its entries that can be read.
pub fn gather(books: [Logbook]) -> Logbook {
  // No charter is lost, and none is made up.
  claim every book in books {
    every id, _ in book.by_id { result.by_id.has(id) }
  }

  claim every id, entry in result.by_id {
    any book in books { book.by_id.get(id) == entry }
  }

  var whole = Logbook {}
  for at, book in books {
    for id, entry in book.by_id {
      invariant every earlier in books[..at] {
        every other, _ in earlier.by_id { whole.by_id.has(other) }
      }

      invariant every other, _ in book.by_id { _rest.has(other) or whole.by_id.has(other) }

      if find(whole, id) is none { whole.by_id[id] = copy entry }
    }
  }

  whole
}

// Returns false if the book already has this puzzle, which then stays as it was.
pub fn add(edit book: Logbook, proposal: Proposal, perfect: [Piece]) -> Bool {
  claim result == (find(old book, proposal.puzzle.id()) is none)
  claim if not result { identical(book, old book) }
  claim every other: Text {
    other == proposal.puzzle.id() or book.by_id.get(other) == (old book).by_id.get(other)
  }

  id = proposal.puzzle.id()
  if find(book, id) is not none { return false }
  book.by_id[id] = json.encode_raw(Entry { proposal, perfect })
  true
}

// Why an edit can't be saved. The charter is no longer in the book, or another has the new puzzle,
// and that one may be unreadable.
pub type Clash = gone | taken(name: Text) | taken_unreadably

pub fn Clash.sentence(self) -> Text {
  match self {
    :gone => "This charter has been changed or removed in another tab."
    :taken(name) => "You already have this puzzle, as “{name}”."
    :taken_unreadably =>
      "You already have this puzzle, but it can't be read. Making it afresh will bring it back."
  }
}

// Gives the proposal's name to the charter that has its puzzle.
pub fn rename(edit book: Logbook, proposal: Proposal) {
  claim succeeds == (find(old book, proposal.puzzle.id()) is not none)
  claim if fails { identical(book, old book) }
  claim book.by_id.keys() == (old book).by_id.keys()
  claim every other: Text {
    other == proposal.puzzle.id() or book.by_id.get(other) == (old book).by_id.get(other)
  }

  // It can still be read, and only its name is different.
  claim if find(old book, proposal.puzzle.id()) is some(before)
      and before.charter?.puzzle == proposal.puzzle
      and find(book, proposal.puzzle.id()) returns after {
    after == Leg { ..before, station: proposal.name, charter: proposal }
  }

  id = proposal.puzzle.id()
  if find(book, id) is none { fail Clash.gone }
  entry = entry_at(book, id) else panic("a charter has no entry")
  spec was = entry
  renamed = Entry { ..entry, proposal }
  book.by_id[id] = json.encode_raw(renamed)
  prove if entry_at(book, id) returns again { again == renamed }
  proof only_the_name_differs(was.proposal, proposal, was.perfect)
}

proof fn only_the_name_differs(was: Proposal, now: Proposal, perfect: [Piece]) {
  claim if was.puzzle == now.puzzle
      and leg_for(was, perfect) is some(before)
      and leg_for(now, perfect) returns after {
    after == Leg { ..before, station: now.name, charter: now }
  }
}

// Whatever has been saved, a charter under a new name has the same packing, best and stars.
pub proof fn a_name_costs_nothing(leg: Leg, proposal: Proposal, saves: Logbook) {
  spec renamed = Leg { ..leg, station: proposal.name, charter: proposal }
  claim if leg.id() == proposal.puzzle.id()
      and saves.layout(leg) returns packed
      and saves.layout(renamed) returns still_packed
      and leg.stars(saves.score(leg)) returns stars
      and renamed.stars(saves.score(renamed)) returns stars_now {
    still_packed == packed and stars_now == stars
  }
}

// Fails unless the charter with this id can be given this other puzzle.
pub fn check_replacing(book: Logbook, id: Str, puzzle: Puzzle) {
  if find(book, id) is none { fail Clash.gone }
  if find(book, puzzle.id()) is some(other) { fail Clash.taken(other.station) }
  if book.by_id.has(puzzle.id()) { fail Clash.taken_unreadably }
}

// Puts a charter with another puzzle in the place of the one with this id.
pub fn replace(edit book: Logbook, id: Str, proposal: Proposal, perfect: [Piece]) {
  spec before = (old book).by_id
  spec new_id = proposal.puzzle.id()
  claim succeeds == (find(old book, id) is not none and not before.has(new_id))
  claim if fails { identical(book, old book) }
  claim if succeeds {
    book.by_id.keys() == before.keys().map(key => if key == id { new_id } else { key })
  }

  // A new name alone never starts a charter again.
  claim if new_id == id { fails }

  // No other charter is lost or overwritten, whether or not it can be read.
  claim every other, entry in before { other == id or book.by_id.get(other) == entry }

  check_replacing(book, id, proposal.puzzle)
  entry = json.encode_raw(Entry { proposal, perfect })
  book.by_id = with_replaced(book.by_id, id, proposal.puzzle.id(), entry)
}

fn with_replaced(
  entries: Map<Text, json.RawJson>,
  from: Str,
  to: Str,
  value: json.RawJson,
) -> Map<Text, json.RawJson> {
  proved require not entries.has(to)
  claim result.keys() == entries.keys().map(key => if key == from { Text(to) } else { key })
  claim every key, entry in entries { key == from or result.get(key) == entry }

  var kept = Map<Text, json.RawJson>()
  keys = entries.keys()
  for at, key in keys {
    invariant kept.keys() == keys[..at].map(key => if key == from { Text(to) } else { key })

    if key == from { kept[to] = copy value } else { kept[key] = copy entries[key] }
  }

  kept
}

// No charter's saves are filed where a leg of the line keeps its own, whatever it's named.
pub proof fn is_apart_from_the_line(puzzle: Puzzle) {
  claim if puzzle.id() returns id {
    every leg in route.legs { leg.id() != id }
  }
}
