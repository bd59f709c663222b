// What the browser remembers between visits.
import json
import storage
import ./layout { Layout }
import ./leg { Leg }
import ./logbook { Logbook }
import ./route { legs }

live station = storage.slot<Text>("station", "")
live drafts = storage.slot("drafts", Logbook {}, from_text: read_logbook)
live records = storage.slot("records", Logbook {}, from_text: read_logbook)

// A slot's own reader would respell an entry, and give up on the whole text if one were very deep.
fn read_logbook(text: Str) -> Logbook? {
  json.decode_saved<Logbook>(text) catch json.Error(_) { none }
}

// This has an item for each leg. Views show journey's, which doesn't spoil a ride.
pub live best_scores = legs.map(leg => @records.value.score(leg))

pub fn last_leg() -> Int { legs.find_where(leg => leg.station == @station.value) else 0 }

pub fn draft(leg: Leg) -> Layout { @drafts.value.layout(leg) }

pub fn best_layout(leg: Leg) -> Layout { @records.value.layout(leg) }

pub fn keep_leg(leg: Leg) { @station.set(leg.station) }

pub fn keep_move(leg: Leg, from: Layout, to: Layout) -> Bool {
  @drafts.change(it => it.keep_move(leg, from, to)) catch _ { panic("a move is for another leg") }
}

pub fn keep_if_best(leg: Leg, layout: Layout) {
  @records.change(it => it.keep_if_best(leg, layout)) catch _ { panic("a ride is for another leg") }
}
