// Steps and questions that the page tests of charters share.
import json
import test_tabs { BrowserTab, css, open_blank_tab, wait }
import ../design { Design }
import ../logbook { Logbook }
import ../luggage { Piece }
import ../words
import ./fixtures { add_charter, jazz_night, jazz_packing, nook }
import ./page_steps { click_all, pack, ride_to_the_end, saved_text }

// Opens a browser that has these charters as an earlier version stored them, all on the first
// shelf. To give one a shelf of its own, as this version does, use `make_charter` or `follow`.
//
// It's on the first of them. That has been ridden with the cases that are given, and they're still
// aboard, unless others have been packed.
pub fn open_with_old_charters(
  designs: [Design],
  ridden: [Piece] = [],
  packed: [Piece] = [],
  browser: Str = "tab",
) -> BrowserTab {
  var book = Logbook {}
  made = designs.map(design => add_charter(edit book, design))
  tab = open_blank_tab(browser: browser)
  tab.store(:local, "charters", json.encode(book))
  tab.store(:local, "station", json.encode(made[0].id()))
  if not ridden.is_empty() {
    for key in ["drafts", "records"] { tab.store(:local, key, saved_text(made[0].id(), ridden)) }
  }

  if not packed.is_empty() {
    tab.store(:local, "drafts", saved_text(made[0].id(), packed))
  }

  tab.visit("/")
  tab
}

// Jazz Night is open, and has its three stars and its perfect packing. Nook has neither.
pub fn open_jazz_and_nook() -> BrowserTab {
  open_with_old_charters([jazz_night, nook], ridden: jazz_packing)
}

pub fn follow(tab: BrowserTab, address: Str) {
  tab.visit(address)
  wait(100ms)
}

// Goes from the train to the workshop, and enters this design there.
pub fn enter_design(tab: BrowserTab, design: Design) {
  click_all(tab, ["Charters", "Workshop"])
  fill_in(tab, design)
}

// Replaces whatever is in the workshop with this design.
pub fn fill_in(tab: BrowserTab, design: Design) {
  click_all(tab, ["Start from", "An empty car"])
  tab.type("Name", design.name)
  tab.type("Columns", "{design.width}")
  tab.type("Rows", "{design.height}")
  for cell in design.walls { tab.click("Wall at column {cell.x + 1}, row {cell.y + 1}") }
  for case in design.rack { tab.click(words.capitalized(case.label)) }
  for case in design.required { tab.click("The {case.label} must travel") }
}

pub fn press_make(tab: BrowserTab) {
  tab.click("Make charter")
  wait(100ms)
}

pub fn make_charter(tab: BrowserTab, design: Design) {
  enter_design(tab, design)
  press_make(tab)
}

pub fn start_editing(tab: BrowserTab, name: Str) { click_all(tab, ["Charters", "Edit {name}"]) }

pub fn press_save(tab: BrowserTab) {
  tab.click("Save changes")
  wait(100ms)
}

pub fn edit_charter(tab: BrowserTab, name: Str, new_name: Str, columns: Int? = none) {
  start_editing(tab, name)
  tab.type("Name", new_name)
  if columns is some(count) { tab.type("Columns", "{count}") }
  press_save(tab)
}

pub fn station(tab: BrowserTab) -> Text { tab.texts(css("aside h2")).join("") }

// The bare squares and the cases of the perfect that the ticket gives.
pub fn perfect(tab: BrowserTab) -> List<Int?> {
  tab.texts(css(".figures .muted")).map(text => text.strip_prefix("perfect: ")?.to_int())
}

// Each charter's name and stars.
pub fn listing(tab: BrowserTab) -> List<(Text, Int)> {
  tab.click("Charters")
  names = tab.texts(css(".charters b"))
  rows = List.filled_by(names.size, i => {
    (names[i], tab.count(css(".charters li:nth-child({i + 1}) .earned")))
  })

  tab.click("Back to the train")
  rows
}

// Rides these cases alone, which have to be unturned on the rack, and returns the stars they earn.
pub fn ride(tab: BrowserTab, pieces: [Piece]) -> Int {
  pack(tab, pieces)
  ride_to_the_end(tab)
  stars = tab.count(css(".award .earned"))
  tab.click("Repack")
  stars
}

// The texts that are in storage. `charters` has every shelf's, one after another.
pub data Saves { charters: Text?, packings: Text?, bests: Text? }

pub fn Saves.packings_and_bests(self) -> (Text?, Text?) { (@packings, @bests) }

pub fn saves(tab: BrowserTab) -> Saves {
  shelves = everything_saved(tab).filter(it => it.0.starts_with("charters")).filter_map(it => it.1)
  charters: Text? = if shelves.is_empty() { none } else { shelves.join("") }
  Saves { charters, packings: tab.stored(:local, "drafts"), bests: tab.stored(:local, "records") }
}

pub fn everything_saved(tab: BrowserTab) -> List<(Text, Text?)> {
  tab.stored_keys(:local).map(key => (key, tab.stored(:local, key)))
}

// The rows count from 1.
pub fn remove_charter(tab: BrowserTab, row: Int) {
  tab.click("Charters")
  tab.click(css(".charters li:nth-child({row}) [aria-label^=Remove]"))
  tab.click(css("dialog.confirm .danger"))
  tab.click("Back to the train")
}
