// Listing, opening, playing and removing charters on the page.
import test_tabs { BrowserTab, css, open_tab, wait }
import ./design { Design }
import ./helpers/charter_steps {
  Saves, listing, open_with_old_charters, perfect, remove_charter, ride, saves, station,
}
import ./helpers/fixtures { jazz_night, jazz_packing }
import ./helpers/page_steps { click_all, on_floor, on_rack, pack, place_of, total }
import ./route { legs }

with test_tabs

const empty_book = `{"by_station":{}}`

test "the list begins empty" {
  tab = open_tab("/")
  tab.click("Charters")
  expect tab.has_text(css("dialog"), "You have none yet.") and tab.count(css(".charters li")) == 0
}

test "the list is oldest first, says what each is, and opens the one that's chosen" {
  tab = open_with_old_charters([jazz_night, Design { ..Design.copy_of(legs[4]), name: "Another" }])
  tab.click("Charters")
  expect tab.texts(css(".charters b")) == ["Jazz Night", "Another"]
  expect tab.texts(css(".charters small"))
    == ["4 by 3, for the saxophone case", "6 by 4, for the hatbox and the saddle trunk"]
  tab.click(css(".charters li:nth-child(2) .open"))
  expect station(tab) == "Another" and perfect(tab) == [10, 4] and tab.count(css("dialog")) == 0
  expect tab.count(css(".stop[aria-current=step]")) == 0 and tab.is_visible("A charter, to")
}

test "a charter's stars show only once its ride is over, and it has no Next leg" {
  set_time_limit(120s)
  tab = open_with_old_charters([jazz_night])
  other = open_tab("/")
  pack(tab, jazz_packing)
  expect place_of(other, :valise) == "column 3, row 3, turned 0°"
  tab.click("Depart")
  expect listing(tab) == [("Jazz Night", 0)] and tab.count(css(".best")) == 0
  expect listing(other) == [("Jazz Night", 3)]
  tab.click("Skip ahead")
  expect tab.texts(css(".choices button")) == ["Repack"] and tab.count(css(".call p")) == 1
  expect listing(tab) == [("Jazz Night", 3)] and total(tab) == 0

  tab.click("Repack")
  tab.click("Clear")
  tab.click("Undo")
  expect tab.count(css(".piece")) == 3
  tab.click("Clear")
  tab.click("Restore")
  expect tab.count(css(".piece")) == 3
}

test "a spare that's too long for the car stays on the rack" {
  tab = open_with_old_charters([
    Design { ..jazz_night, width: 3, rack: [:propeller, :skis], required: [:propeller] },
  ])
  tab.press_in(on_rack(:skis), "enter")
  expect tab.is_visible("There's no room for the ski bag.") and perfect(tab) == [4, 1]
}

test "Remove asks first, and then drops the charter, its packing and its best" {
  set_time_limit(120s)
  tab = open_with_old_charters([jazz_night])
  expect ride(tab, jazz_packing) == 3
  before = saves(tab)
  tab.click("Charters")
  tab.click("Remove Jazz Night")
  expect tab.is_visible("Remove “Jazz Night”?")
  tab.click("Cancel")
  tab.click("Back to the train")
  expect saves(tab) == before and station(tab) == "Jazz Night"

  remove_charter(tab, 1)
  expect station(tab) == "Little Wobbling" and listing(tab) == []
  expect saves(tab) == Saves { charters: none, packings: empty_book, bests: empty_book }
}

test "any tab that's on a removed charter goes to the first leg, even from a ride" {
  set_time_limit(120s)
  riding = open_with_old_charters([jazz_night])
  pack(riding, jazz_packing)
  (packer, elsewhere) = (open_tab("/"), open_tab("/"))
  elsewhere.click("Teeter Cross, 0 stars")
  riding.click("Depart")
  wait(1s)
  remove_charter(elsewhere, 1)
  for tab in [riding, packer] {
    expect station(tab) == "Little Wobbling" and tab.count(css(".piece, .board")) == 0
  }

  expect station(elsewhere) == "Teeter Cross"
  expect saves(riding) == Saves { charters: none, packings: empty_book, bests: empty_book }
}

test "a tab that slept through a removal saves nothing for that charter" {
  tab = open_with_old_charters([jazz_night])
  is_packed = each(false, true)
  if is_packed { pack(tab, jazz_packing) }
  for key in ["charters", "drafts", "records"] {
    tab.store(:local, key, empty_book, is_heard: false)
  }

  if is_packed { tab.click("Depart") } else { tab.press_in(on_rack(:hatbox), "enter") }
  expect station(tab) == "Little Wobbling" and tab.count(on_floor(:hatbox)) == 0
  expect saves(tab) == Saves { charters: empty_book, packings: empty_book, bests: empty_book }
}

fn rename_elsewhere(tab: BrowserTab, from: Str, to: Str) {
  tab.store(:local, "charters", (tab.stored(:local, "charters") else "").replace(from, to))
}

test "a tab shows its charter's new name, and keeps its hints, its lurch, its turns and its Undo" {
  tab = open_with_old_charters([jazz_night])
  tab.press_in(on_rack(:hatbox), "enter")
  tab.press_in(on_rack(:valise), "r")
  click_all(tab, ["Hint", css(".lurches button:first-child")])
  before = (tab.screen(), tab.name_of(css(".hint")))
  rename_elsewhere(tab, "Jazz Night", "Blues")
  expect station(tab) == "Blues" and tab.screen() == before.0.replace("Jazz Night", "Blues")
  expect tab.name_of(css(".hint")) == before.1
  tab.click("Undo")
  expect tab.count(css(".piece")) == 0
  tab.press_in(on_rack(:valise), "enter")
  expect place_of(tab, :valise).ends_with("turned 90°")
}

test "a ride goes on to the new name, and its stars still don't show early" {
  set_time_limit(120s)
  tab = open_with_old_charters([jazz_night])
  pack(tab, jazz_packing)
  click_all(tab, ["Depart", "Charters"])
  always(
    () => tab.count(css(".charters .earned")) == 0,
    () => { rename_elsewhere(tab, "Jazz Night", "Blues") },
  )

  tab.click("Back to the train")
  expect tab.is_visible("The next stop is Blues.")
  tab.click("Skip ahead")
  expect tab.count(css(".award .earned")) == 3 and listing(tab) == [("Blues", 3)]
}

test "a charter that can't be read costs no other, and stays in storage as it was" {
  tab = open_with_old_charters([jazz_night, Design.copy_of(legs[0]), Design.copy_of(legs[1])])
  spoiled = (tab.stored(:local, "charters") else "").replace(`"case":"saxophone"`, `"case":"harp"`)
  tab.store(:local, "charters", spoiled)
  tab.reload()
  expect tab.is_visible("Leg 1 of 12, to")
  remove_charter(tab, 1)
  expect listing(tab) == [("Teeter Cross", 0)]
  expect (tab.stored(:local, "charters") else "").contains(`"case":"harp"`)

  tab.store(:local, "charters", "[oops")
  tab.reload()
  expect listing(tab) == []
}

test "on a phone either way up, a long list leaves its buttons in view, and no name is cut off" {
  set_time_limit(120s)
  tab = open_with_old_charters(legs[..6].map(leg => Design {
    ..Design.copy_of(leg),
    name: "W".repeat(30),
  }))

  (width, height) = each((320, 568), (667, 375))
  tab.resize(width, height)
  expect not tab.overflows_horizontally(css("html"))
  tab.click("Charters")
  workshop = tab.bounding_box("Workshop")
  expect workshop.y + workshop.height <= F64(height)
    and not tab.overflows_horizontally(css(".charters"))
  tab.click(css(".charters li:nth-child(6) .open"))
  expect perfect(tab) == [22, 3]
}
