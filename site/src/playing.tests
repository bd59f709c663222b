// Steps and questions that the page tests share.
import test_tabs { BrowserTab, css, open_tab, wait }
import ./luggage { Case, Piece }

pub fn open_leg(station: Str) -> BrowserTab {
  tab = open_tab("/")
  tab.click(css("nav [aria-label^=\"{station}\"]"))
  tab
}

pub fn on_rack(case: Case) -> Text { css("#rack-{case.name}") }

pub fn on_floor(case: Case) -> Text { css("#floor-{case.name}") }

// Where the page says that a case is.
pub fn place_of(tab: BrowserTab, case: Case) -> Text {
  if tab.count(on_floor(case)) == 0 { return "rack" }
  tab.name_of(on_floor(case)).replace("{case.label}, ", "")
}

pub fn press_all(tab: BrowserTab, keys: Str) {
  for key in keys.split(' ') { tab.press(key) }
}

// Points at a place on the floor, which is measured in cells.
pub fn point(tab: BrowserTab, x: F64, y: F64) { tab.point_at(css("#train"), x * 100.0, y * 100.0) }

pub fn lift_from_rack(tab: BrowserTab, case: Case, x: F64, y: F64) {
  tab.hover(on_rack(case))
  tab.pointer_down()
  point(tab, x, y)
}

// Turns each case on the rack, which must have it unturned, and drags it to its place.
pub fn pack(tab: BrowserTab, pieces: [Piece]) {
  for piece in pieces {
    for _ in 0..piece.turns { tab.click(on_rack(piece.case)) }
    x = F64(piece.at.x) + F64(piece.shape().width) / 2.0
    y = F64(piece.at.y) + F64(piece.shape().height) / 2.0
    lift_from_rack(tab, piece.case, x, y)
    tab.pointer_up()
  }
}

pub fn ride_to_the_end(tab: BrowserTab) {
  tab.click("Depart")
  wait(1s)
  tab.click("Skip ahead")
}
