// Sharing a charter, and opening its link.
import test_tabs { css, open_tab, wait }
import ./design { Design }
import ./helpers/charter_steps {
  everything_saved, follow, listing, open_with_old_charters, perfect, remove_charter, ride, station,
}
import ./helpers/fixtures { address_of, forged, jazz_night, jazz_packing, too_hard }
import ./helpers/page_steps { open_leg }

with test_tabs

const odd_name = "Zoë's <b>#1</b> & 50% 列車"

test "a link gives a friend the puzzle and its name alone, and only once" {
  set_time_limit(120s)
  mine = open_with_old_charters([Design { ..jazz_night, name: odd_name }])
  expect ride(mine, jazz_packing) == 3
  mine.click("Share")
  shown = mine.value("The link")
  expect mine.copied() == shown and mine.is_visible("The link has been copied.")
  address = address_of(Design { ..jazz_night, name: odd_name })
  expect shown.starts_with("http")
    and shown.ends_with(address)
    and shown.split('/').list().size == 4

  friend = open_tab(address, browser: "friend")
  wait(100ms)
  expect station(friend) == odd_name and perfect(friend) == [4, 3]
  expect friend.texts(css(".slot span")) == ["Saxophone case", "Hatbox", "Valise", "Sextant case"]
  expect friend.texts(css(".slot.required span")) == ["Saxophone case"]
  expect friend.count(css(".parquet")) == 12 and friend.attribute(css("#floor"), "width") == "400"
  expect friend.count(css(".piece, .best")) == 0 and listing(friend) == [(odd_name, 0)]

  friend.click("Teeter Cross, 0 stars")
  friend.reload()
  wait(100ms)
  expect station(friend) == "Teeter Cross"
  remove_charter(friend, 1)
  friend.reload()
  wait(100ms)
  expect listing(friend) == []
}

test "a link to a puzzle that I have opens mine" {
  set_time_limit(120s)
  tab = open_with_old_charters([jazz_night])
  expect ride(tab, jazz_packing) == 3
  tab.click("Teeter Cross, 0 stars")
  follow(tab, address_of(Design { ..jazz_night, name: odd_name }))
  expect station(tab) == "Jazz Night" and tab.count(css(".piece")) == 3
  expect tab.is_visible("You already have this puzzle, as “Jazz Night”.")
  expect listing(tab) == [("Jazz Night", 3)] and tab.address() == "/"
}

fn expect_refusal(address: Str, sentence: Str) {
  first = open_leg("Teeter Cross")
  before = everything_saved(first)
  tab = open_tab(address)
  wait(1m)
  expect tab.is_visible(sentence) and tab.address() == "/"
  expect station(tab) == "Teeter Cross" and listing(tab) == [] and everything_saved(tab) == before
}

test "a link that's cut short saves nothing, and leaves me on my leg" {
  address = address_of(Design { ..jazz_night, name: odd_name })
  size = each(address.size - 1, address.size - 5, 40, 3)
  expect_refusal(address[..size], "This link isn't a whole charter.")
}

test "a link that breaks a limit, or is nonsense, saves nothing, and leaves me on my leg" {
  text = each(
    forged(
      `{"name":"Wide","puzzle":{"width":10,"height":3,"walls":[],"required":["hatbox"],"spares":[]}}`
    ),
    forged(`{"deep":` + "[".repeat(20_000) + "]".repeat(20_000) + "}"),
    "charter-%E5%88",
  )

  expect_refusal("/#{text}", "This link isn't a whole charter.")
}

test "a link whose puzzle is refused saves nothing, and leaves me on my leg" {
  set_time_limit(180s)
  (design, sentence) = each(
    (Design { ..jazz_night, rack: [:saxophone] }, "Nothing can hold this luggage still."),
    (too_hard, "This one is too hard to check."),
  )

  expect_refusal(address_of(design), sentence)
}

test "a link that's stopped, by Stop or Escape, saves nothing, and leaves me on my leg" {
  tab = open_leg("Teeter Cross")
  before = everything_saved(tab)
  tab.visit(address_of(jazz_night))
  expect tab.is_visible("Working out its perfect…")
  if each(true, false) { tab.click("Stop") } else { tab.press("escape") }
  wait(1s)
  expect tab.count(css("dialog")) == 0
  tab.reload()
  wait(1s)
  expect station(tab) == "Teeter Cross" and everything_saved(tab) == before
}

test "going back or forward doesn't bring back a charter that was removed" {
  tab = open_tab("/")
  follow(tab, address_of(jazz_night))
  expect station(tab) == "Jazz Night"
  remove_charter(tab, 1)
  tab.back()
  tab.forward()
  wait(1s)
  expect listing(tab) == []
}

test "any charter in the list can be shared, but not a leg of the line" {
  other = Design { ..jazz_night, name: "Other", width: 5 }
  tab = open_with_old_charters([jazz_night, other])
  tab.click("Teeter Cross, 0 stars")
  expect not tab.is_visible("Share")
  tab.click("Charters")
  tab.click("Share Other")
  expect tab.value("The link").ends_with(address_of(other))
    and tab.copied() == tab.value("The link")
  tab.click("Done")
  expect tab.is_focused("Share Other")
}
