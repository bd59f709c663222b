// What the browser remembers of play: the leg that was last open, and each leg's packing and best.
// Charters themselves are kept by shelves.stet.
import storage
import ./layout { Layout }
import ./leg { Leg }
import ./logbook { Logbook }
import ./ride { Score }
import ./route { legs }

live station = storage.slot<Text>("station", "", shows_notice: false)
live drafts = storage.slot("drafts", Logbook {}, from_text: logbook.read, shows_notice: false)
live records = storage.slot("records", Logbook {}, from_text: logbook.read, shows_notice: false)

pub live has_failed = @station.has_failed or @drafts.has_failed or @records.has_failed

live best_on_the_line = legs.map(leg => @records.value.score(leg))

// Views show journey's, which doesn't spoil a ride.
pub fn best_score(leg: Leg) -> Score? {
  index = legs.find(leg) else return @records.value.score(leg)
  @best_on_the_line[index]
}

// A tab that was asleep may not have heard what others saved.
pub fn read_again() {
  @drafts.read_again()
  @records.read_again()
}

pub fn has_stars(leg: Leg) -> Bool {
  @records.read_again()
  best_score(leg) is not none
}

pub fn last_leg_id() -> Text { @station.value }

pub fn draft(leg: Leg) -> Layout { @drafts.value.layout(leg) }

pub fn best_layout(leg: Leg) -> Layout { @records.value.layout(leg) }

pub fn keep_leg(leg: Leg) { @station.set(leg.id()) }

pub fn keep_move(leg: Leg, from: Layout, to: Layout) -> Bool {
  @drafts.change(it => it.keep_move(leg, from, to)) catch _ { panic("a move is for another leg") }
}

pub fn keep_if_best(leg: Leg, layout: Layout) {
  @records.change(it => it.keep_if_best(leg, layout)) catch _ { panic("a ride is for another leg") }
}

// Drops its packing and its best.
pub fn forget(leg: Leg) {
  @drafts.change(it => it.forget(leg))
  @records.change(it => it.forget(leg))
}
