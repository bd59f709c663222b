import json
import test_tabs { css, open_blank_tab }
import ./helpers/layouts { piece }
import ./helpers/page_steps { on_rack, open_leg, pack, place_of, press_all, ride_to_the_end }

with test_tabs

test "a half-packed car is as it was left, after another leg or a reload" {
  tab = open_leg("Jostle Green")
  tab.press_in(on_rack(:banjo), "enter")
  press_all(tab, "up left ctrl+z")
  tab.reload()
  expect place_of(tab, :banjo) == "column 2, row 1, turned 0°"
  tab.click("Swerve Hollow, 0 stars")
  expect place_of(tab, :banjo) == "rack"
  tab.click("Jostle Green, 0 stars")
  expect place_of(tab, :banjo) == "column 2, row 1, turned 0°"
}

test "a move in a tab that was left open doesn't erase what was packed in another" {
  (old_tab, new_tab) = (open_leg("Jostle Green"), open_leg("Jostle Green"))
  new_tab.press_in(on_rack(:banjo), "enter")
  old_tab.press_in(on_rack(:satchel), "enter")
  new_tab.reload()
  expect place_of(new_tab, :banjo) == "column 2, row 2, turned 0°"
  expect place_of(new_tab, :satchel) != "rack"
}

test "a worse ride in another tab doesn't cost the best one, which can be brought back" {
  (first, second) = (open_leg("Little Wobbling"), open_leg("Little Wobbling"))
  pack(first, legs[0].perfect_layout().pieces)
  first.click("Depart")
  second.click("Clear")
  pack(second, [piece(:trombone, 0, 0, turns: 1), piece(:saddle, 2, 0, turns: 3)])
  second.click("Depart")
  first.click("Skip ahead")
  second.click("Skip ahead")
  second.reload()
  expect second.is_visible("Little Wobbling, 3 stars")
    and second.is_visible("Your best: 4 bare, with 2 cases.")
  expect second.texts(css(".total")) == ["★ 3 / 36"]
  second.click("Restore")
  expect place_of(second, :boots) == "column 3, row 1, turned 90°"
    and place_of(second, :saddle) == "rack"
}

test "a saved record earns stars only if it would score today" {
  var book = Logbook {}
  book.by_id["Little Wobbling"] = json.encode_raw([piece(:trombone, 0, 0)])
  book.by_id["Teeter Cross"] = json.encode_raw(legs[1].perfect_layout().pieces)
  tab = open_leg("Little Wobbling")
  tab.store(:local, "records", json.encode(book))
  expect tab.is_visible("Teeter Cross, 3 stars") and tab.texts(css(".total")) == ["★ 3 / 36"]
  expect tab.count(css(".best")) == 0
}

test "the game starts afresh if what was saved can't be read" {
  tab = open_blank_tab()
  for key in ["station", "drafts", "records"] { tab.store(:local, key, "[oops") }
  tab.visit("/")
  expect tab.texts(css("h2")) == ["Little Wobbling"] and tab.texts(css(".total")) == ["★ 0 / 36"]
}

test "the whole line can be played to full marks" {
  set_time_limit(180s)
  tab = open_leg("Little Wobbling")
  tab.set_frame_rate(4)
  for i, leg in legs {
    if i > 0 { tab.click("Next leg") }
    pack(tab, leg.perfect_layout().pieces)
    ride_to_the_end(tab)
    expect tab.texts(css(".total")) == ["★ {3 * (i + 1)} / 36"]
  }

  expect tab.texts(css(".choices button")) == ["Repack"]
  expect tab.is_visible("That's the end of the line, and you have 36 of its 36 stars.")
}
