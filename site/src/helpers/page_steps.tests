// Steps and questions that the page tests share.
import json
import test_tabs { BoundingBox, BrowserTab, css, open_blank_tab, open_tab, wait }
import ../luggage { Case, Piece }
import ../route

pub fn open_leg(station: Str) -> BrowserTab {
  tab = open_tab("/")
  tab.click(css("nav [aria-label^=\"{station}\"]"))
  tab
}

// The text that's saved for a leg's packing, or its best ride, if no other leg has one.
pub fn saved_text(station: Str, pieces: [Piece]) -> Text {
  `{"by_station":{` + "{json.encode(station)}:{json.encode(pieces)}" + "\}\}"
}

// Opens a leg that was left with these cases aboard. It's much quicker than dragging them there.
pub fn open_packed(station: Str, pieces: [Piece]) -> BrowserTab {
  tab = open_blank_tab()
  tab.store(:local, "station", json.encode(station))
  tab.store(:local, "drafts", saved_text(station, pieces))
  tab.visit("/")
  expect tab.count(css(".piece")) == pieces.size
  tab
}

// The stars that the page gives for the whole line.
pub fn total(tab: BrowserTab) -> Int? {
  [text] = tab.texts(css(".total")) else return none
  earned = try text.strip_suffix(" / {route.stars_on_offer}")
  (try earned.strip_prefix("★ ")).to_int()
}

// What the board says during a ride, and after it.
pub fn call(tab: BrowserTab) -> List<Text> { tab.texts(css(".call > *")) }

pub fn on_rack(case: Case) -> Text { css("#rack-{case.name}") }

pub fn on_floor(case: Case) -> Text { css("#floor-{case.name}") }

// Where the page says that a case is.
pub fn place_of(tab: BrowserTab, case: Case) -> Text {
  if tab.count(on_floor(case)) == 0 { return "rack" }
  tab.name_of(on_floor(case)).replace("{case.label}, ", "")
}

pub fn click_all(tab: BrowserTab, targets: [Str]) {
  for target in targets { tab.click(target) }
}

pub fn press_all(tab: BrowserTab, keys: Str) {
  for key in keys.split(' ') { tab.press(key) }
}

// Points at a place on the floor, which is measured in cells.
pub fn point(tab: BrowserTab, x: F64, y: F64) { tab.point_at(css("#train"), x * 100.0, y * 100.0) }

pub fn lift_from_rack(tab: BrowserTab, case: Case, x: F64, y: F64) {
  tab.hover(on_rack(case))
  tab.pointer_down()
  point(tab, x, y)
}

// Turns each case on the rack, which must have it unturned, and drags it to its place.
pub fn pack(tab: BrowserTab, pieces: [Piece]) {
  for piece in pieces {
    for _ in 0..piece.turns { tab.click(on_rack(piece.case)) }
    x = F64(piece.at.x) + F64(piece.shape().width) / 2.0
    y = F64(piece.at.y) + F64(piece.shape().height) / 2.0
    lift_from_rack(tab, piece.case, x, y)
    tab.pointer_up()
  }
}

pub fn ride_to_the_end(tab: BrowserTab) {
  tab.click("Depart")
  wait(1s)
  tab.click("Skip ahead")
}

pub fn is_within(box: BoundingBox, outer: BoundingBox) -> Bool {
  outer.x <= box.x
    and box.x + box.width <= outer.x + outer.width
    and outer.y <= box.y
    and box.y + box.height <= outer.y + outer.height
}

// Returns the window's box.
pub fn resize(tab: BrowserTab, width: Int, height: Int) -> BoundingBox {
  tab.resize(width, height)
  BoundingBox { x: 0.0, y: 0.0, width: F64(width), height: F64(height) }
}
