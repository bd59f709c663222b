// Making charters.
import test_tabs { BrowserTab, css, open_tab, wait }
import ./helpers/charter_steps {
  enter_design, listing, make_charter, perfect, press_make, remove_charter, ride, saves, station,
}
import ./helpers/fixtures { jazz_night, jazz_packing, too_hard }
import ./helpers/layouts { piece }
import ./helpers/page_steps { click_all, place_of, total }
import ./luggage { Case, Piece }
import ./route { legs }

with test_tabs

// The reload unturns the cases on the rack.
fn clear(tab: BrowserTab) {
  tab.click("Clear")
  tab.reload()
}

fn copy_leg(tab: BrowserTab, name: Str) {
  click_all(tab, ["Charters", "Workshop", "Start from", css("[role=menuitem]", text: name)])

  press_make(tab)
}

// Goes back to the list, which has to be empty, and returns to the workshop.
fn expect_no_charter(tab: BrowserTab) {
  tab.click("Back")
  expect tab.has_text(css("dialog"), "You have none yet.") and saves(tab).charters is none
  tab.click("Workshop")
}

// Reads a hint such as "Hint: boot box, column 1, row 3, turned 90°".
fn hinted(label: Str) -> Piece {
  case = Case.all.first_where(it => label.starts_with("Hint: {it.label},")) else panic("no case")
  numbers = label.replace("°", "").replace(",", "").words().list().filter_map(word => word.to_int())
  piece(case, numbers[0] - 1, numbers[1] - 1, turns: numbers[2] / 90)
}

test "Jazz Night has stars of its own, and outlasts a reload" {
  set_time_limit(120s)
  tab = open_tab("/")
  make_charter(tab, jazz_night)
  expect station(tab) == "Jazz Night"
    and perfect(tab) == [4, 3]
    and tab.count(css(".piece, dialog, .toast")) == 0
  expect ride(tab, [piece(:saxophone, 0, 0, turns: 1), piece(:sextant, 1, 0, turns: 3)]) == 1
  expect tab.is_visible("Your best: 2 bare, with 2 cases.")
  clear(tab)
  expect ride(tab, jazz_packing) == 3 and total(tab) == 0
  tab.reload()
  expect station(tab) == "Jazz Night" and tab.count(css(".piece")) == 3
  expect listing(tab) == [("Jazz Night", 3)]
}

test "a case too many costs a star, and the hints earn all three" {
  set_time_limit(120s)
  tab = open_tab("/")
  rack: List<Case> = [:boots, :carpetbag, :antlers, :hatbox]
  make_charter(tab, Design { name: "Boots", width: 4, height: 4, rack, required: [:boots] })
  expect perfect(tab) == [7, 2]
  expect ride(tab, [piece(:boots, 0, 2), piece(:carpetbag, 2, 0, turns: 1), piece(:hatbox, 2, 2)])
    == 2
  expect tab.is_visible("Your best: 7 bare, with 3 cases.")
  clear(tab)
  var hints = List<Piece>()
  while tab.is_enabled("Hint") {
    tab.click("Hint")
    hints.push(hinted(tab.name_of(css(".hint:last-child"))))
  }

  expect ride(tab, hints) == 3
}

test "a design that nothing can hold is refused, and stays to be mended" {
  tab = open_tab("/")
  make_charter(tab, Design { ..jazz_night, rack: [:hatbox, :valise], required: [:hatbox] })
  expect tab.is_visible("Nothing can hold this luggage still.")
  expect_no_charter(tab)
  for square in ["2, row 1", "1, row 2"] { tab.click("Wall at column {square}") }
  expect tab.is_visible("It's ready to be made.")
  press_make(tab)
  expect perfect(tab) == [9, 1] and tab.count(css(".fixture")) == 2

  make_charter(tab, Design { ..jazz_night, width: 3, rack: [:skis], required: [:skis] })
  expect tab.is_visible("Nothing can hold this luggage still.")
}

test "an unfinished design can't be made, by the button or by Enter" {
  (design, reason) = each(
    (Design { ..jazz_night, required: [] }, "It still needs a case that must travel."),
    (Design { ..jazz_night, name: "   " }, "It still needs a name."),
  )

  tab = open_tab("/")
  enter_design(tab, design)
  tab.press_in("Name", "enter")
  wait(100ms)
  expect tab.is_disabled("Make charter") and tab.is_visible(reason)
  expect_no_charter(tab)
}

test "a leg, its copy and another charter of the same name keep their own stars and packing" {
  set_time_limit(120s)
  tab = open_tab("/")
  expect ride(tab, legs[0].perfect_layout().pieces) == 3
  before = saves(tab).packings_and_bests()
  copy_leg(tab, "Little Wobbling")
  expect station(tab) == "Little Wobbling" and tab.is_visible("A charter, to")
  expect perfect(tab) == [4, 2] and tab.count(css(".piece, .best")) == 0

  make_charter(tab, Design { ..jazz_night, name: "Little Wobbling" })
  expect ride(tab, jazz_packing) == 3
  expect listing(tab) == [("Little Wobbling", 0), ("Little Wobbling", 3)]
  remove_charter(tab, 1)
  expect listing(tab) == [("Little Wobbling", 3)] and tab.count(css(".piece")) == 3
  remove_charter(tab, 1)
  expect total(tab) == 3 and place_of(tab, :boots) == "column 3, row 1, turned 90°"
  expect saves(tab).packings_and_bests() == before
}

test "a copy of any leg has that leg's perfect" {
  set_time_limit(120s)
  tab = open_tab("/")
  var perfects = List<List<Int?>>()
  for leg in legs {
    copy_leg(tab, leg.station)
    perfects.push(perfect(tab))
    expect perfect(tab) == [leg.perfect_score().bare, leg.perfect_score().cases]
  }

  expect perfects[11] == [25, 5] and perfects[10] == [35, 4]
}

test "making a puzzle that I have opens mine, and one more case to travel makes another" {
  set_time_limit(120s)
  tab = open_tab("/")
  make_charter(tab, jazz_night)
  expect ride(tab, jazz_packing) == 3
  tab.click("Teeter Cross, 0 stars")
  make_charter(tab, Design { ..jazz_night, name: "Encore", rack: jazz_night.rack.reversed() })
  expect tab.is_visible("You already have this puzzle, as “Jazz Night”.")
  expect station(tab) == "Jazz Night" and tab.count(css(".piece")) == 3
  expect listing(tab) == [("Jazz Night", 3)]

  click_all(tab, ["Charters", "Copy Jazz Night", "The sextant case must travel"])

  press_make(tab)
  expect perfect(tab) == [2, 2] and tab.count(css(".piece")) == 0
  expect listing(tab) == [("Jazz Night", 3), ("Jazz Night", 0)]
}

test "Stop makes no charter and leaves the design, and so does changing it or going back" {
  tab = open_tab("/")
  enter_design(tab, jazz_night)
  tab.click("Make charter")
  expect tab.is_visible("Working out its perfect…")
  way = each("Stop", "Banjo case", "Back")
  tab.click(way)
  wait(1s)
  if way == "Back" { tab.click("Workshop") }
  expect_no_charter(tab)
  expect tab.value("Name") == "Jazz Night"
  tab.double_click("Make charter")
  wait(100ms)
  expect station(tab) == "Jazz Night"
}

test "a design that's past the limit of work is refused, and stays" {
  set_time_limit(180s)
  tab = open_tab("/")
  make_charter(tab, too_hard)
  expect tab.is_visible("This one is too hard to check.")
  expect_no_charter(tab)
  expect tab.value("Name") == "Knotty" and tab.count(css(".chosen")) == 7
}

test "tabs that make charters at the same time lose none, and keep a puzzle once" {
  set_time_limit(120s)
  tabs = List.filled_by(3, _ => open_tab("/"))
  enter_design(tabs[0], jazz_night)
  enter_design(tabs[1], Design { ..jazz_night, name: "Twin" })
  enter_design(tabs[2], Design.copy_of(legs[0]))
  for tab in tabs { tab.click("Make charter") }
  wait(100ms)
  expect tabs.map(tab => station(tab)) == ["Jazz Night", "Jazz Night", "Little Wobbling"]
  for tab in tabs {
    expect listing(tab) == [("Jazz Night", 0), ("Little Wobbling", 0)]
  }
}

test "a charter can still be made and played when the browser won't save it" {
  tab = open_tab("/")
  tab.set_storage_full(true)
  make_charter(tab, jazz_night)
  expect ride(tab, jazz_packing) == 3 and listing(tab) == [("Jazz Night", 3)]
  expect tab.is_visible("Your changes couldn't be saved on this device.")
}

test "a charter that's made again starts afresh, even in a tab that slept through its removal" {
  tab = open_tab("/")
  make_charter(tab, jazz_night)
  tab.press_in(css("#rack-hatbox"), "enter")
  for key in tab.stored_keys(:local).filter(it => it.starts_with("charters") or it == "drafts") {
    tab.store(:local, key, none, is_heard: false)
  }

  make_charter(tab, Design { ..jazz_night, name: "Encore" })
  expect station(tab) == "Encore" and tab.count(css(".piece, .toast")) == 0
}

test "the focus isn't lost on the way out of the workshop" {
  tab = open_tab("/")
  for target in ["Charters", "Workshop"] { tab.press_in(target, "enter") }
  for _ in 0..2 { tab.press("escape") }
  expect tab.is_focused("Charters")
  enter_design(tab, jazz_night)
  tab.press_in("Name", "enter")
  wait(100ms)
  expect station(tab) == "Jazz Night" and tab.is_focused("Charters")
}
