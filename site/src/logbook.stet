// An entry for each leg, as it's kept in the browser. In the books of packings and of bests, which
// the methods here read, an entry is a list of pieces. In a book of charters it's a charter.Entry.
//
// Scores aren't kept, but are earned again from the layouts, so whatever is in storage, none can
// break the rules.
import format
import json { Json }
import ./layout { Layout }
import ./leg { Leg }
import ./luggage { Piece }
import ./ride { Ride, Score }

// A leg's id is its station, or a charter's puzzle. An entry may be damaged, or from another
// version, so it's held as it was written, and is read only when its own leg is asked for.
pub data Logbook { by_id: Map<Text, json.RawJson> = Map() }

// Saves call the entries "by_station", whatever their ids are.
pub Logbook is Json {
  fn put_to(self, edit out: json.Out, _: format.Levels) {
    out.put_json((edit text) => text.add(json.fill(`{"by_station":?}`, @by_id)))
  }

  fn get_from<I: format.Reader of json.In>(edit input: I, _: format.Levels) -> Logbook? {
    input.json(text => split_into_entries(text) catch json.Error(_) { none })
  }
}

// Any JSON will do for an entry, and if a leg has two, the later one stands. So nothing that's
// saved for one leg can spoil the whole text.
fn split_into_entries(text: Str) -> Logbook? {
  doc = json.parse_with(text, json.Options { allow_duplicates: true, keep_deeper_raw: true })
  var book = Logbook {}
  for entry in doc.at("by_station").entries() { book.by_id[entry.name] = entry.value.raw() }
  book
}

// A slot's own reader would respell an entry, and give up on the whole text if one were very deep.
pub fn read(text: Str) -> Logbook? {
  json.decode_saved<Logbook>(text) catch json.Error(_) { none }
}

// A layout would have been kept for a leg that it doesn't belong to. Only a bug can cause that.
pub type WrongLeg {}

// It's in this leg's car, and has only cases from this leg's rack.
spec fn is_for(layout: Layout, leg: Leg) -> Bool {
  layout.floor == leg.floor() and every piece in layout.pieces { leg.rack().has(piece.case) }
}

spec fn differs_only_at(before: Logbook, after: Logbook, leg: Leg) -> Bool {
  every id: Text {
    id == leg.id() or after.by_id.get(id) == before.by_id.get(id)
  }
}

pub fn Logbook.layout(self, leg: Leg) -> Layout {
  claim is_for(result, leg)
  claim if not @by_id.has(leg.id()) { result.pieces.is_empty() }

  // An entry that can't be read starts afresh.
  claim if @by_id.get(leg.id()) is some(entry) and not result.pieces.is_empty() {
    any pieces: List<Piece> { json.means(entry.text(), pieces) }
  }

  floor = leg.floor()
  entry = @by_id.get(leg.id()) else return Layout(floor)
  pieces = json.try_decode<List<Piece>>(entry.text()) else return Layout(floor)
  Layout.of_stored(floor, leg.rack(), pieces)
}

// Nothing that's saved for one leg can cost a player another leg's packing, and so its score.
pub proof fn only_its_own_entry_counts(book: Logbook, other: Logbook, leg: Leg) {
  claim if book.by_id.get(leg.id()) == other.by_id.get(leg.id())
      and book.layout(leg) returns here
      and other.layout(leg) returns there {
    here == there
  }
}

pub fn Logbook.score(self, leg: Leg) -> Score? {
  claim if @layout(leg) returns kept {
    (result is not none) == (ride.is_secure(kept) and every case in leg.required { kept.has(case) })
      and if result is some(score) { score == Score.of(kept) }
  }

  // Nobody has a score for a leg on which nothing was kept.
  claim if not @by_id.has(leg.id()) { result is none }

  Ride(@layout(leg), leg.required).score
}

fn Logbook.keep(edit self, leg: Leg, layout: Layout) {
  claim succeeds == is_for(layout, leg)
  claim if fails { identical(self, old self) }
  claim if succeeds and @layout(leg) returns kept { kept == layout }
  claim differs_only_at(old self, self, leg)

  if layout.floor != leg.floor() or layout.pieces.any(piece => not leg.rack().has(piece.case)) {
    fail WrongLeg {}
  }

  @by_id[leg.id()] = json.encode_raw(layout.pieces)
}

// Keeps a move that turned `from` into `to`. Returns false if the leg has been repacked since.
pub fn Logbook.keep_move(edit self, leg: Leg, from: Layout, to: Layout) -> Bool {
  // No move replaces a packing that the player who made it hadn't seen.
  claim if succeeds { result == (old @layout(leg) == from) }
  claim if is_for(to, leg) { succeeds }
  claim if fails or not result { identical(self, old self) }
  claim if succeeds and result and @layout(leg) returns kept { kept == to }
  claim differs_only_at(old self, self, leg)

  if @layout(leg) != from { return false }
  @keep(leg, to)
  true
}

pub fn Logbook.keep_if_best(edit self, leg: Leg, layout: Layout) {
  spec is_record = Ride(layout, leg.required).score is some(ridden)
    and if old @score(leg) is some(record) {
      ridden.bare > record.bare or (ridden.bare == record.bare and ridden.cases < record.cases)
    }

  claim fails == (is_record and not is_for(layout, leg))
  claim if fails or not is_record { identical(self, old self) }
  claim if succeeds and is_record and @layout(leg) returns kept { kept == layout }
  claim differs_only_at(old self, self, leg)

  // No ride costs a player the record that they had.
  claim if old @score(leg) is some(had) and @score(leg) returns standing {
    standing is some(now) and not had.beats(now)
  }

  earned = Ride(layout, leg.required).score else return
  if @score(leg) is some(best) and not earned.beats(best) { return }
  @keep(leg, layout)
}

pub fn Logbook.forget(edit self, leg: Leg) {
  claim not @by_id.has(leg.id())
  claim differs_only_at(old self, self, leg)

  id = leg.id()
  @by_id.retain((other, _) => other != id)
}
