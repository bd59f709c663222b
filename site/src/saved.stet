// What the browser remembers between visits.
import storage
import ./charter
import ./layout { Layout }
import ./leg { Leg }
import ./logbook { Logbook }
import ./luggage { Piece }
import ./puzzle { Proposal, Puzzle }
import ./ride { Score }
import ./route { legs }
import ./shelves

live station = storage.slot<Text>("station", "", shows_notice: false)
live drafts = storage.slot("drafts", Logbook {}, from_text: logbook.read, shows_notice: false)
live records = storage.slot("records", Logbook {}, from_text: logbook.read, shows_notice: false)

pub live has_failed =
  @station.has_failed or @drafts.has_failed or @records.has_failed or shelves.has_failed

live best_on_the_line = legs.map(leg => @records.value.score(leg))

// Views show journey's, which doesn't spoil a ride.
pub fn best_score(leg: Leg) -> Score? {
  index = legs.find(leg) else return @records.value.score(leg)
  @best_on_the_line[index]
}

pub fn all_charters() -> List<Leg> { charter.all(shelves.book) }

pub fn find(id: Str) -> Leg? {
  if legs.first_where(leg => leg.id() == id) is some(leg) { return leg }
  charter.find(shelves.book, id)
}

// A tab that was asleep may not have heard that a charter was made or removed.
pub fn find_afresh(id: Str) -> Leg? {
  shelves.read_again_for(id)
  @drafts.read_again()
  @records.read_again()
  find(id)
}

pub fn is_removed(leg: Leg) -> Bool { leg.charter is not none and find_afresh(leg.id()) is none }

pub fn has_stars(leg: Leg) -> Bool {
  @records.read_again()
  best_score(leg) is not none
}

pub fn last_leg() -> Leg { find(@station.value) else legs[0] }

pub fn draft(leg: Leg) -> Layout { @drafts.value.layout(leg) }

pub fn best_layout(leg: Leg) -> Layout { @records.value.layout(leg) }

pub fn keep_leg(leg: Leg) { @station.set(leg.id()) }

pub fn keep_move(leg: Leg, from: Layout, to: Layout) -> Bool {
  @drafts.change(it => it.keep_move(leg, from, to)) catch _ { panic("a move is for another leg") }
}

pub fn keep_if_best(leg: Leg, layout: Layout) {
  @records.change(it => it.keep_if_best(leg, layout)) catch _ { panic("a ride is for another leg") }
}

// Returns false if this puzzle is already a charter.
pub fn add_charter(proposal: Proposal, perfect: List<Piece>) -> Bool {
  shelves.add(proposal, perfect)
}

pub fn rename_charter(proposal: Proposal) {
  _ = shelves.change(proposal.puzzle.id(), it => charter.rename(edit it, proposal))
}

pub fn check_replacing(leg: Leg, puzzle: Puzzle) {
  shelves.read_again()
  charter.check_replacing(shelves.book, leg.id(), puzzle)
}

// Returns the charter that has taken this one's place, with an empty car and no stars.
pub fn replace_charter(leg: Leg, proposal: Proposal, perfect: List<Piece>) -> Leg {
  next = charter.leg_for(proposal, perfect) else panic("a perfect layout doesn't score")
  check_replacing(leg, proposal.puzzle)
  is_saved = shelves.change(leg.id(), it => charter.replace(edit it, leg.id(), proposal, perfect))
  forget_saves(next)

  // If the browser had no room for the edit, the old charter will be back after a reload.
  if is_saved {
    shelves.forget(leg)
    forget_saves(leg)
  }

  next
}

// The charter goes first, so that other tabs have left it before its packing goes.
pub fn remove_charter(leg: Leg) {
  require leg.charter is not none

  shelves.forget(leg)
  forget_saves(leg)
}

fn forget_saves(leg: Leg) {
  @drafts.change(it => it.forget(leg))
  @records.change(it => it.forget(leg))
}
