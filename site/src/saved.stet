// What the browser remembers of play: the leg that was last open, and each leg's packing and best.
// Charters themselves are kept by shelves.stet.
import storage
import ./layout { Layout }
import ./leg { Leg }
import ./logbook { Logbook }
import ./ride { Score }
import ./route { legs }

// The keys are those that players' saves are already under.
live station = storage.slot<Text>("station", "", shows_notice: false)
live packings = storage.slot("drafts", Logbook {}, from_text: logbook.read, shows_notice: false)
live bests = storage.slot("records", Logbook {}, from_text: logbook.read, shows_notice: false)

pub live has_failed = @station.has_failed or @packings.has_failed or @bests.has_failed

live best_on_the_line = legs.map(leg => @bests.value.score(leg))

// Views show journey's, which doesn't spoil a ride.
pub fn best_score(leg: Leg) -> Score? {
  index = legs.find(leg) else return @bests.value.score(leg)
  @best_on_the_line[index]
}

// A tab that was asleep may not have heard what others saved.
pub fn read_again() {
  @packings.read_again()
  @bests.read_again()
}

pub fn has_stars(leg: Leg) -> Bool {
  @bests.read_again()
  best_score(leg) is not none
}

pub fn last_leg_id() -> Text { @station.value }

pub fn packing(leg: Leg) -> Layout { @packings.value.layout(leg) }

pub fn best_layout(leg: Leg) -> Layout { @bests.value.layout(leg) }

pub fn keep_leg(leg: Leg) { @station.set(leg.id()) }

pub fn keep_move(leg: Leg, from: Layout, to: Layout) -> Bool {
  @packings.change(it => it.keep_move(leg, from, to)) catch _ { panic("a move is for another leg") }
}

pub fn keep_if_best(leg: Leg, layout: Layout) {
  @bests.change(it => it.keep_if_best(leg, layout)) catch _ { panic("a ride is for another leg") }
}

// Drops its packing and its best.
pub fn forget(leg: Leg) {
  @packings.change(it => it.forget(leg))
  @bests.change(it => it.forget(leg))
}
