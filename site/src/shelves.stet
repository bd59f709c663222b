// Keeps the player's charters in the browser, by the rules in charter.stet.
//
// A browser has no lock on its storage, so if tabs added to one list at the same moment, only the
// last one's charter would stay. So each new charter gets a shelf, which is a logbook under a key
// that no other tab can choose. Earlier versions had only the first shelf.
import json
import page
import storage
import ./charter { Clash }
import ./leg { Leg }
import ./logbook { Logbook }
import ./luggage { Piece }
import ./puzzle { Proposal, Puzzle }
import ./saved

const first_key = "charters"
const key_prefix = "{first_key}/"

// `stored` is the text that its key last held, which isn't its book if the browser refused that.
data Shelf { book: Logbook, stored: Text? = none, is_saved: Bool = true }

// They're in the order of their keys, which is oldest first.
var shelves = read_shelves(Map())

// A watch hears every key that begins with the one it's given, as each shelf's does.
live other_tabs = storage.watch(first_key, on.outside_change: read_again())

live gathered = charter.gather(@shelves.values().map(shelf => shelf.book))
pub live has_failed = @shelves.any((_, shelf) => not shelf.is_saved)

pub fn all() -> List<Leg> { charter.all(@gathered) }

pub fn find(id: Str) -> Leg? { charter.find(@gathered, id) }

// A tab that was asleep may not have heard that a charter was made, or removed with its saves.
pub fn find_afresh(id: Str) -> Leg? {
  read_again_for(id)
  saved.read_again()
  find(id)
}

pub fn is_removed(leg: Leg) -> Bool { leg.charter is not none and find_afresh(leg.id()) is none }

// Returns false if this puzzle is already a charter.
pub fn add(proposal: Proposal, perfect: [Piece]) -> Bool {
  read_again()
  var book = with_shown_entry(Logbook {}, proposal.puzzle.id())
  if not charter.add(edit book, proposal, perfect) { return false }
  key = new_key()
  @shelves[key] = Shelf { book, is_saved: false }
  save()
  true
}

pub fn rename(proposal: Proposal) {
  _ = change(proposal.puzzle.id(), it => charter.rename(edit it, proposal))
}

pub fn check_replacing(leg: Leg, puzzle: Puzzle) {
  read_again()
  charter.check_replacing(@gathered, leg.id(), puzzle)
}

// Returns the charter that has taken this one's place, with an empty car and no stars.
pub fn replace(leg: Leg, proposal: Proposal, perfect: [Piece]) -> Leg {
  next = charter.leg_for(proposal, perfect) else panic("a perfect layout doesn't score")
  check_replacing(leg, proposal.puzzle)
  is_saved = change(leg.id(), it => charter.replace(edit it, leg.id(), proposal, perfect))
  saved.forget(next)

  // If the browser had no room for the edit, the old charter will be back after a reload.
  if is_saved { remove(leg) }
  next
}

// The charter goes first, so that other tabs have left it before its packing goes.
pub fn remove(leg: Leg) {
  require leg.charter is not none

  read_again()
  for key in keys_with(leg.id()) {
    @shelves[key].book.forget(leg)
    @shelves[key].is_saved = false
  }

  save()
  saved.forget(leg)
}

// Changes a charter on the shelf that gives it its place. Returns false if the browser refused
// that.
fn change(id: Str, make_change: fn(edit Logbook) fails Clash) -> Bool {
  read_again()
  key = keys_with(id).first() else fail Clash.gone
  var changed = with_shown_entry(@shelves[key].book, id)
  make_change(edit changed)
  @shelves[key].book = changed
  @shelves[key].is_saved = false
  save()
  @shelves[key].is_saved
}

// A rule is given one shelf's book, but has to judge the entry that the player sees, which may be
// on another. A new shelf has none, and the one that gives a charter its place may have an entry
// that can't be read.
fn with_shown_entry(take book: Logbook, id: Str) -> Logbook {
  if @gathered.by_id.get(id) is some(entry) { book.by_id[id] = copy entry }
  book
}

// There are several if it arrived in two tabs at once, or was made again when it couldn't be read.
fn keys_with(id: Str) -> List<Text> {
  @shelves.keys().filter(key => @shelves[key].book.by_id.has(id))
}

// It sorts after every key that this tab has seen, whatever the clock says.
fn new_key() -> Text {
  numbers = @shelves.keys().filter_map(key => {
    u32.of(try (try key.strip_prefix(key_prefix)).cut('-').0.to_int())
  })

  "{key_prefix}{(Int(numbers.max() else 0) + 1).zero_pad(10)}-{page.uuid()}"
}

fn read_shelves(known: Map<Text, Shelf>) -> Map<Text, Shelf> {
  in_storage = Storage.keys(:local).filter(key => key == first_key or key.starts_with(key_prefix))
  unsaved = known.keys().filter(key => not known[key].is_saved)
  var found = Map<Text, Shelf>()
  for key in (in_storage + unsaved).sorted() {
    stored = Storage.get(:local, key)
    if known.get(key) is some(shelf) and shelf.stored == stored {
      found[key] = shelf
    } else if stored is some(text) {
      found[key] = Shelf { book: logbook.read(text) else Logbook {}, stored }
    }
  }

  found
}

fn read_again() { @shelves = read_shelves(@shelves) }

// Every move asks for this, so it reads the other shelves only if this charter's may have changed.
fn read_again_for(id: Str) {
  keys = keys_with(id)
  if keys.is_empty() or keys.any(key => Storage.get(:local, key) != @shelves[key].stored) {
    read_again()
  }
}

// This also tries again any shelf that was refused before.
fn save() {
  for key in @shelves.keys().filter(it => not @shelves[it].is_saved) {
    unsaved = copy @shelves[key].book
    stored: Text? = if unsaved.by_id.is_empty() { none } else { json.encode(unsaved) }
    if Storage.set(:local, key, stored) { @shelves[key] = Shelf { book: unsaved, stored } }
  }
}
