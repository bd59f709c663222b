import json
import test_tabs { BrowserTab, css, open_tab }
import ./helpers { piece }
import ./logbook { Logbook }
import ./playing { on_floor, on_rack, open_packed, place_of }

with test_tabs

const cases: List<Case> = [:banjo, :satchel]

type Deed = move_banjo | move_satchel | undo | redo | clear | depart | return_to_platform
data Step { is_in_first_tab: Bool, deed: Deed }

fn places(tab: BrowserTab) -> List<Text> { cases.map(case => place_of(tab, case)) }

fn is_riding(tab: BrowserTab) -> Bool { tab.count(css(".board")) > 0 }

fn perform(tab: BrowserTab, deed: Deed) {
  match deed {
    :move_banjo => move_on(tab, :banjo)
    :move_satchel => move_on(tab, :satchel)
    :undo => tab.press("ctrl+z")
    :redo => tab.press("ctrl+shift+z")
    :clear => if tab.is_enabled("Clear") { tab.click("Clear") }
    :depart => tab.press("d")
    :return_to_platform => tab.press("escape")
  }
}

fn move_on(tab: BrowserTab, case: Case) {
  if is_riding(tab) { return }
  tab.press_in(if place_of(tab, case) == "rack" { on_rack(case) } else { on_floor(case) }, "enter")
}

test "two tabs pack one car, and neither can undo the other's move" (steps: [Step; 10]) {
  set_time_limit(120s)
  first = open_packed("Jostle Green", [piece(:banjo, 0, 0)])
  first.click("Sound")
  second = open_tab("/")
  var car = places(first)
  for step in steps {
    (here, there) = if step.is_in_first_tab { (first, second) } else { (second, first) }
    perform(here, step.deed)
    if is_riding(here) { continue }

    now = places(here)
    if step.deed is :move_satchel | :depart | :return_to_platform { expect now[0] == car[0] }
    if step.deed is :move_banjo | :depart | :return_to_platform { expect now[1] == car[1] }
    if not is_riding(there) { expect places(there) == now }
    if now != car {
      expect there.is_disabled("Undo") and there.is_disabled("Redo")
    }

    car = now
  }

  first.reload()
  expect places(first) == car
}

test "a tab that slept through another's move shows that move, and doesn't save over it" {
  tab = open_packed("Jostle Green", [])
  move_on(tab, :banjo)
  move_on(tab, :banjo)
  tab.click("Undo")

  var drafts = Logbook {}
  drafts.by_station["Jostle Green"] = [piece(:satchel, 0, 0)]
  tab.store(:local, "drafts", json.encode(drafts), is_heard: false)
  perform(tab, each(Deed.move_banjo, Deed.move_satchel, Deed.undo, Deed.redo, Deed.clear))
  expect places(tab) == ["rack", "column 1, row 1, turned 0°"] and tab.is_disabled("Undo")
  expect tab.is_visible("This car was repacked in another tab.")
  expect tab.stored(:local, "drafts") == json.encode(drafts)
}
