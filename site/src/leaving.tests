// What a ride earns, however it ends.
import random
import test_tabs { BrowserTab, becomes_true, css, open_tab, wait }
import ./helpers/layouts { piece }
import ./helpers/page_steps { on_floor, open_leg, open_packed, pack, place_of, saved_text, total }
import ./luggage { Piece }

with test_tabs

const perfect: List<Piece> = [piece(:trombone, 0, 0, turns: 2), piece(:boots, 2, 0, turns: 1)]
const bulky: List<Piece> = [piece(:trombone, 0, 0, turns: 1), piece(:saddle, 2, 0, turns: 3)]

type WayOut = arrive | skip | escape | same_leg | other_leg | reload | close

// Returns the tab that the player is then looking at, on Little Wobbling.
fn leave(tab: BrowserTab, way: WayOut) -> BrowserTab {
  match way {
    :arrive => wait(11s)
    :skip => tab.click("Skip ahead")
    :escape => tab.press("escape")
    :same_leg => tab.click(css(".stop:first-child"))
    :other_leg => for stop in [2, 1] { tab.click(css(".stop:nth-child({stop})")) }
    :reload => tab.reload()
    :close => {
      tab.close()
      return open_tab("/")
    }
  }

  tab
}

fn best(tab: BrowserTab) -> List<Text> { tab.texts(css(".best span")) }

test "a perfect ride that's left early earns three stars, which don't show until then" {
  set_time_limit(120s)
  tab = open_packed("Little Wobbling", perfect)
  tab.set_frame_rate(4)
  tab.click("Depart")
  wait(1s)
  if each(false, true) {
    expect becomes_true(10s, () => tab.is_visible("Pulling in…"))
  }

  expect total(tab) == 0 and best(tab).is_empty()

  after = leave(tab, each(WayOut.escape, WayOut.other_leg, WayOut.reload, WayOut.close))
  expect total(after) == 3 and best(after) == ["Your best: 4 bare, with 2 cases."]
}

test "a packing that never departed earns nothing, and nor does one that was going to slide" {
  tab = open_leg("Little Wobbling")
  pack(tab, perfect)
  tab.reload()
  expect total(tab) == 0
  tab.press_in(on_floor(:boots), "delete")
  tab.click("Depart")
  expect tab.is_visible("All aboard!")
  tab.press("escape")
  expect total(tab) == 0
}

test "a ride that's left early replaces the best only if it's better" {
  tab = open_leg("Little Wobbling")
  for (pieces, stars, bare) in [(bulky, 2, 3), (perfect, 3, 4), (bulky, 3, 4)] {
    // This unturns the cases on the rack.
    tab.reload()
    if tab.is_enabled("Clear") { tab.click("Clear") }
    pack(tab, pieces)
    tab.click("Depart")
    tab.press("escape")
    expect total(tab) == stars and best(tab) == ["Your best: {bare} bare, with 2 cases."]
  }

  tab.click("Restore")
  expect place_of(tab, :trombone) == "column 1, row 1, turned 180°"
    and place_of(tab, :boots) == "column 3, row 1, turned 90°"
    and place_of(tab, :saddle) == "rack"
}

// Each packing, with the stars that it earns and what the ticket then says.
const outcomes: List<(List<Piece>, Int, List<Text>)> = [
  ([piece(:trombone, 0, 0)], 0, []),
  (bulky, 2, ["Your best: 3 bare, with 2 cases."]),
  (perfect, 3, ["Your best: 4 bare, with 2 cases."]),
]

fn expect_to_show(tab: BrowserTab, outcome: Int) {
  (_, stars, words) = outcomes[outcome]
  expect total(tab) == stars and best(tab) == words
  expect tab.count(css(".stop .earned")) == stars
  expect tab.is_visible("Little Wobbling, {stars.with_noun("star", "stars")}")
}

test "however and whenever a ride ends, the old best shows until then, and the better one after" {
  set_time_limit(120s)
  way = WayOut.all[each(0..WayOut.all.size)]
  var rng = random.new(Int(way)), tab = open_leg("Little Wobbling")
  tab.click("Sound")
  for had in 0..outcomes.size {
    for ridden in 0..outcomes.size {
      tab.store(:local, "records", saved_text("Little Wobbling", outcomes[had].0))
      tab.store(:local, "drafts", saved_text("Little Wobbling", outcomes[ridden].0))
      tab.set_frame_rate(4)
      tab.click("Depart")
      for _ in 0..rng.below(6) {
        expect_to_show(tab, had)
        wait(2s)
      }

      expect_to_show(tab, had)
      tab = leave(tab, way)
      expect_to_show(tab, max(had, ridden))
      tab.press("escape")
    }
  }
}

test "a ride holds back only its own stars, and only in its own tab" {
  riding = open_packed("Little Wobbling", bulky)
  riding.click("Sound")
  other = open_tab("/")
  riding.click("Depart")
  expect total(riding) == 0 and total(other) == 2

  other.store(:local, "drafts", saved_text("Little Wobbling", perfect))
  other.click("Depart")
  expect riding.is_visible("All aboard!") and total(riding) == 3 and total(other) == 2
}
