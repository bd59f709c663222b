import random
import test_tabs { BrowserTab, css, open_tab }
import ./helpers/layouts { piece }
import ./helpers/page_steps {
  click_all, on_floor, on_rack, open_leg, open_packed, pack, place_of, ride_to_the_end, saved_text,
  total,
}

with test_tabs

const cases: List<Case> = [:banjo, :satchel]

type Deed = move_banjo | move_satchel | undo | redo | clear | depart | return_to_platform

fn places(tab: BrowserTab) -> List<Text> { cases.map(case => place_of(tab, case)) }

fn is_riding(tab: BrowserTab) -> Bool { tab.count(css(".board")) > 0 }

fn perform(tab: BrowserTab, deed: Deed) {
  match deed {
    :move_banjo => move_on(tab, :banjo)
    :move_satchel => move_on(tab, :satchel)
    :undo => tab.press("ctrl+z")
    :redo => tab.press("ctrl+shift+z")
    :clear => if tab.is_enabled("Clear") { tab.click("Clear") }
    :depart => tab.press("d")
    :return_to_platform => tab.press("escape")
  }
}

fn move_on(tab: BrowserTab, case: Case) {
  if is_riding(tab) { return }
  tab.press_in(if place_of(tab, case) == "rack" { on_rack(case) } else { on_floor(case) }, "enter")
}

// Opening a page is slow, so this draws a few long sessions instead of many short ones.
test "two tabs pack one car, and neither can undo the other's move" {
  set_time_limit(120s)
  var rng = random.new(each(0..4))
  first = open_packed("Jostle Green", [piece(:banjo, 0, 0)])
  first.click("Sound")
  second = open_tab("/")
  var car = places(first)
  for _ in 0..60 {
    (here, there) = if rng.below(2) == 0 { (first, second) } else { (second, first) }
    deed = Deed.all[rng.below(Deed.all.size)]
    perform(here, deed)
    if is_riding(here) { continue }

    now = places(here)
    if deed is :move_satchel | :depart | :return_to_platform { expect now[0] == car[0] }
    if deed is :move_banjo | :depart | :return_to_platform { expect now[1] == car[1] }
    if not is_riding(there) { expect places(there) == now }
    if now != car {
      expect there.is_disabled("Undo") and there.is_disabled("Redo")
    }

    car = now
  }

  first.reload()
  expect places(first) == car
}

test "a tab that slept through another's move shows that move, and doesn't save over it" {
  tab = open_packed("Jostle Green", [])
  move_on(tab, :banjo)
  move_on(tab, :banjo)
  tab.click("Undo")

  drafts = saved_text("Jostle Green", [piece(:satchel, 0, 0)])
  tab.store(:local, "drafts", drafts, is_heard: false)
  perform(tab, each(Deed.move_banjo, Deed.move_satchel, Deed.undo, Deed.redo, Deed.clear))
  expect places(tab) == ["rack", "column 1, row 1, turned 0°"] and tab.is_disabled("Undo")
  expect tab.is_visible("This car was repacked in another tab.")
  expect tab.stored(:local, "drafts") == drafts
}

test "a move on another leg, in another tab, leaves this one's car and its Undo alone" {
  first = open_packed("Jostle Green", [piece(:banjo, 0, 0)])
  move_on(first, :banjo)
  second = open_tab("/")
  second.click("Swerve Hollow, 0 stars")
  move_on(second, :banjo)
  expect place_of(first, :banjo) == "column 2, row 1, turned 0°"
  first.click("Undo")
  expect place_of(first, :banjo) == "column 1, row 1, turned 0°"
}

test "cases can still be packed, and moves undone, when the browser won't save them" {
  tab = open_packed("Jostle Green", [piece(:banjo, 0, 0)])
  tab.set_storage_full(true)
  for _ in 0..2 { move_on(tab, :banjo) }
  tab.click("Undo")
  move_on(tab, :satchel)
  expect place_of(tab, :banjo) == "column 2, row 1, turned 0°" and place_of(tab, :satchel) != "rack"
  expect tab.is_visible("Your changes couldn't be saved on this device.")
}

test "Restore is a move that can be undone, and Undo doesn't outlast a reload" {
  tab = open_leg("Little Wobbling")
  tab.resize(1280, 720)
  pack(tab, [piece(:trombone, 0, 0, turns: 2), piece(:boots, 2, 0, turns: 1)])
  ride_to_the_end(tab)
  click_all(tab, ["Repack", "Clear", "Restore"])
  expect place_of(tab, :trombone) == "column 1, row 1, turned 180°"
  expect place_of(tab, :boots) == "column 3, row 1, turned 90°"
  tab.click("Undo")
  expect tab.count(css(".piece")) == 0 and tab.is_enabled("Undo") and tab.is_enabled("Redo")
  tab.reload()
  expect tab.count(css(".piece")) == 0 and tab.is_disabled("Undo") and tab.is_disabled("Redo")
  expect total(tab) == 3
}
