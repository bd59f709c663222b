// What the browser remembers between visits.
import storage
import ./layout { Layout }
import ./leg { Leg }
import ./logbook { Logbook }
import ./route { legs }

live station = storage.slot<Text>("station", "")
live drafts = storage.slot("drafts", Logbook {})
live records = storage.slot("records", Logbook {})

// These have an item for each leg.
pub live best_scores = legs.map(leg => @records.value.score(leg))
pub live stars = List.filled_by(legs.size, i => Int(legs[i].stars(@best_scores[i])))

pub fn last_leg() -> Int { legs.find_where(leg => leg.station == @station.value) else 0 }

pub fn draft(leg: Leg) -> Layout { @drafts.value.layout(leg) }

pub fn best_layout(leg: Leg) -> Layout { @records.value.layout(leg) }

pub fn keep_leg(leg: Leg) { @station.set(leg.station) }

pub fn keep_move(leg: Leg, from: Layout, to: Layout) -> Bool {
  @drafts.change(it => it.keep_move(leg, from, to)) catch _ { panic("a move is for another leg") }
}

pub fn keep_if_best(leg: Leg, layout: Layout) {
  @records.change(it => it.keep_if_best(leg, layout)) catch _ { panic("a ride is for another leg") }
}
