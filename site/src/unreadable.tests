// Saves that another version wrote, or that were damaged.
import test_tabs { BrowserTab, css, open_blank_tab }
import ./helpers/page_steps { on_floor, pack, place_of, ride_to_the_end, total }
import ./route { legs }

with test_tabs

const wobbling = `"Little Wobbling":[{"case":"trombone","turns":2,"at":{"x":0,"y":0}},`
  + `{"case":"boots","turns":1,"at":{"x":2,"y":0}}]`

const harp = `[{"case":"harp","turns":0,"at":{"x":0,"y":0}}]`

// Little Wobbling's perfect packing, and this entry for Teeter Cross.
fn beside(entry: Str) -> Text {
  `{"by_station":{` + wobbling + `,"Teeter Cross":` + entry + `}}`
}

fn open_with(key: Str, text: Str) -> BrowserTab {
  tab = open_blank_tab()
  tab.store(:local, key, text)
  tab.visit("/")
  tab
}

fn ride_perfectly(tab: BrowserTab, leg: Int) {
  tab.click("{legs[leg].station}, 0 stars")
  pack(tab, legs[leg].perfect_layout().pieces)
  ride_to_the_end(tab)
  tab.reload()
}

test "a best that can't be read costs only its own leg's stars, and stays until it's replaced" {
  set_time_limit(120s)
  tab = open_with("records", beside(harp))
  expect total(tab) == 3 and tab.is_visible("Teeter Cross, 0 stars")
  ride_perfectly(tab, 2)
  expect total(tab) == 6
  expect (tab.stored(:local, "records") else "").contains(`"Teeter Cross":` + harp)
  ride_perfectly(tab, 1)
  expect total(tab) == 9
}

test "a packing that can't be read empties only its own leg's car" {
  entry = each(harp, "7", `[{"case":"hatbox","turns":9,"at":{"x":0,"y":0}}]`)
  tab = open_with("drafts", beside(entry))
  expect place_of(tab, :trombone) == "column 1, row 1, turned 180°"
    and place_of(tab, :boots) == "column 3, row 1, turned 90°"
  tab.click("Teeter Cross, 0 stars")
  expect tab.texts(css("h2")) == ["Teeter Cross"] and tab.count(css(".piece")) == 0
}

// These are the extremes that logbook.tests doesn't draw.
const odd_entries: List<Text> = [
  "null",
  `{"stet_version":2,"z":[],"10":1,"2":1,"__proto__":{}}`,
  `[{"case":"hatbox","turns":0,"at":{"x":123456789012345678901234567890,"y":0}}]`,
  `[{"case":"hatbox","turns":0,"at":{"x":9223372036854775807,"y":-9223372036854775808}}]`,
  `[{"case":"hatbox","turns":1e999,"at":{"x":0.10,"y":-0}}]`,
  `[{"case":"hatbox","case":"harp","turns":0,"at":{"x":0,"y":0}}]`,
  `["\ud800","\u0000"]`,
  "[".repeat(3_000) + "]".repeat(3_000),
  "[".repeat(20_000) + "]".repeat(20_000),
]

test "the page plays on around any entry, and leaves it in storage as it was" {
  set_time_limit(120s)
  entry = odd_entries[each(0..odd_entries.size)]
  others = `"Teeter Cross":` + entry + `,"Nether Sidings":` + entry
  tab = open_with("drafts", `{"by_station":{` + "{wobbling},{others}" + `}}`)
  tab.store(:local, "records", `{"by_station":{` + others + `}}`)
  tab.click("Sound")
  ride_to_the_end(tab)
  tab.click("Repack")
  tab.press_in(on_floor(:boots), "delete")
  tab.click("Teeter Cross, 0 stars")
  tab.reload()
  expect total(tab) == 3 and tab.count(css(".piece")) == 0
  for key in ["drafts", "records"] { expect (tab.stored(:local, key) else "").contains(others) }
}

test "a station that was saved twice costs no other leg its stars" {
  expect total(open_with("records", beside(harp + `,"Teeter Cross":7`))) == 3
}
