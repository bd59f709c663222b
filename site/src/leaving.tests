// What a ride earns, however it ends.
import test_tabs { BrowserTab, becomes_true, css, open_tab, wait }
import ./helpers { piece }
import ./luggage { Piece }
import ./playing { open_leg, open_packed, on_floor, pack, place_of, total }

with test_tabs

const perfect: List<Piece> = [piece(:trombone, 0, 0, turns: 2), piece(:boots, 2, 0, turns: 1)]
const bulky: List<Piece> = [piece(:trombone, 0, 0, turns: 1), piece(:saddle, 2, 0, turns: 3)]

type WayOut = arrive | skip | escape | same_leg | other_leg | reload | close

// Returns the tab that the player is then looking at, on Little Wobbling.
fn leave(tab: BrowserTab, way: WayOut) -> BrowserTab {
  match way {
    :arrive => wait(11s)
    :skip => tab.click("Skip ahead")
    :escape => tab.press("escape")
    :same_leg => tab.click(css(".stop:first-child"))
    :other_leg => for stop in [2, 1] { tab.click(css(".stop:nth-child({stop})")) }
    :reload => tab.reload()
    :close => {
      tab.close()
      return open_tab("/")
    }
  }

  tab
}

fn best(tab: BrowserTab) -> List<Text> { tab.texts(css(".best span")) }

test "a perfect ride that's left early earns three stars, which don't show until then" {
  set_time_limit(120s)
  tab = open_packed("Little Wobbling", perfect)
  tab.set_frame_rate(4)
  tab.click("Depart")
  wait(1s)
  if each(false, true) {
    expect becomes_true(10s, () => tab.is_visible("Pulling in…"))
  }

  expect total(tab) == 0 and best(tab).is_empty()

  after = leave(tab, each(WayOut.escape, WayOut.other_leg, WayOut.reload, WayOut.close))
  expect total(after) == 3 and best(after) == ["Your best: 4 bare, with 2 cases."]
}

test "a packing that never departed earns nothing, and nor does one that was going to slide" {
  tab = open_leg("Little Wobbling")
  pack(tab, perfect)
  tab.reload()
  expect total(tab) == 0
  tab.press_in(on_floor(:boots), "delete")
  tab.click("Depart")
  expect tab.is_visible("All aboard!")
  tab.press("escape")
  expect total(tab) == 0
}

test "a ride that's left early replaces the best only if it's better" {
  tab = open_leg("Little Wobbling")
  for (pieces, stars, bare) in [(bulky, 2, 3), (perfect, 3, 4), (bulky, 3, 4)] {
    // This unturns the cases on the rack.
    tab.reload()
    if tab.is_enabled("Clear") { tab.click("Clear") }
    pack(tab, pieces)
    tab.click("Depart")
    tab.press("escape")
    expect total(tab) == stars and best(tab) == ["Your best: {bare} bare, with 2 cases."]
  }

  tab.click("Restore")
  expect place_of(tab, :trombone) == "column 1, row 1, turned 180°"
    and place_of(tab, :boots) == "column 3, row 1, turned 90°"
    and place_of(tab, :saddle) == "rack"
}
