// Where the charters are kept. A browser has no lock on its storage, so if tabs added to one list
// at the same moment, only the last one's charter would stay. So each new charter gets a shelf,
// which is a logbook under a key that no other tab can choose. Earlier versions had only the first
// shelf.
import json
import page
import storage
import ./charter { Clash }
import ./leg { Leg }
import ./logbook { Logbook }
import ./luggage { Piece }
import ./puzzle { Proposal }

const first_key = "charters"
const key_prefix = "charters/"

// `stored` is the text that its key last held, which isn't its book if the browser refused that.
data Shelf { book: Logbook, stored: Text? = none, is_saved: Bool = true }

// They're in the order of their keys, which is oldest first.
var shelves = read_shelves(Map())
live other_tabs = storage.watch(first_key, on.outside_change: read_again())

pub live book = charter.gather(@shelves.values().map(shelf => shelf.book))
pub live has_failed = @shelves.any((_, shelf) => not shelf.is_saved)

fn read_shelves(known: Map<Text, Shelf>) -> Map<Text, Shelf> {
  in_storage = Storage.keys(:local).filter(key => key == first_key or key.starts_with(key_prefix))
  unsaved = known.keys().filter(key => not known[key].is_saved)
  var found = Map<Text, Shelf>()
  for key in (in_storage + unsaved).sorted() {
    stored = Storage.get(:local, key)
    if known.get(key) is some(shelf) and shelf.stored == stored {
      found[key] = shelf
    } else if stored is some(text) {
      found[key] = Shelf { book: logbook.read(text) else Logbook {}, stored }
    }
  }

  found
}

pub fn read_again() { @shelves = read_shelves(@shelves) }

// Every move asks for this, so it reads the other shelves only if this charter's may have changed.
pub fn read_again_for(id: Str) {
  keys = keys_with(id)
  if keys.is_empty() or keys.any(key => Storage.get(:local, key) != @shelves[key].stored) {
    read_again()
  }
}

// It sorts after every key that this tab has seen, whatever the clock says.
fn new_key() -> Text {
  numbers = @shelves.keys().filter_map(key => {
    u32.of(try (try key.strip_prefix(key_prefix)).cut('-').0.to_int())
  })

  "{key_prefix}{(Int(numbers.max() else 0) + 1).zero_pad(10)}-{page.uuid()}"
}

// Returns false if this puzzle is already a charter.
pub fn add(proposal: Proposal, perfect: [Piece]) -> Bool {
  read_again()
  var added = copy @book
  if not charter.add(edit added, proposal, perfect) { return false }
  (id, key) = (proposal.puzzle.id(), new_key())
  added.by_station.retain((other, _) => other == id)
  @shelves[key] = Shelf { book: added, is_saved: false }
  save()
  true
}

// There are several if it arrived in two tabs at once, or was made again when it couldn't be read.
fn keys_with(id: Str) -> List<Text> {
  @shelves.keys().filter(key => @shelves[key].book.by_station.has(id))
}

// Changes a charter on the shelf that gives it its place. Returns false if the browser refused
// that.
pub fn change(id: Str, make_change: fn(edit Logbook) fails Clash) -> Bool {
  read_again()
  key = keys_with(id).first() else fail Clash.gone
  var changed = copy @shelves[key].book
  changed.by_station[id] = copy @book.by_station[id]
  make_change(edit changed)
  @shelves[key].book = changed
  @shelves[key].is_saved = false
  save()
  @shelves[key].is_saved
}

pub fn forget(leg: Leg) {
  read_again()
  for key in keys_with(leg.id()) {
    @shelves[key].book.forget(leg)
    @shelves[key].is_saved = false
  }

  save()
}

// This also tries again any shelf that was refused before.
fn save() {
  for key in @shelves.keys().filter(it => not @shelves[it].is_saved) {
    unsaved = copy @shelves[key].book
    stored: Text? = if unsaved.by_station.is_empty() { none } else { json.encode(unsaved) }
    if Storage.set(:local, key, stored) { @shelves[key] = Shelf { book: unsaved, stored } }
  }
}
