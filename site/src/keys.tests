import random
import test_tabs { BrowserTab, css, open_tab }
import ./helpers/layouts { piece }
import ./helpers/page_steps {
  lift_from_rack, on_floor, on_rack, open_leg, open_packed, place_of, press_all, ride_to_the_end,
}
import ./outline
import ./ride { Lurch }
import ./route { legs }

with test_tabs

test "a case is loaded, moved, turned and put back by the keys, and the focus goes with it" {
  tab = open_leg("Jostle Green")
  tab.press_in(on_rack(:banjo), "enter")
  expect place_of(tab, :banjo) == "column 2, row 2, turned 0°"
  expect tab.is_focused(on_floor(:banjo))
  press_all(tab, "right right up r")
  expect place_of(tab, :banjo) == "column 3, row 1, turned 90°"
  expect tab.attribute(on_floor(:banjo), "transform") == "translate(300 150)"
  expect tab.attribute(css("#floor-banjo .case-art"), "transform") == "matrix(0 1 -1 0 0 0)"
  press_all(tab, "down left left enter")
  expect place_of(tab, :banjo) == "column 2, row 2, turned 90°"
  tab.press("delete")
  expect place_of(tab, :banjo) == "rack" and tab.is_focused(on_rack(:banjo))
}

test "Space loads a case and Backspace puts it back, where it keeps its turn" {
  tab = open_leg("Jostle Green")
  tab.press_in(on_rack(:banjo), "space")
  expect place_of(tab, :banjo) == "column 2, row 2, turned 0°"
  press_all(tab, "r backspace")
  expect place_of(tab, :banjo) == "rack" and tab.is_focused(on_rack(:banjo))
  tab.press("space")
  expect place_of(tab, :banjo) == "column 2, row 1, turned 90°"
}

test "the page says so when a case has no room" {
  tab = open_leg("Little Wobbling")
  tab.press_in(on_rack(:saddle), "enter")
  tab.press_in(on_rack(:tuba), "enter")
  expect place_of(tab, :tuba) == "rack" and tab.is_visible("There's no room for the tuba case.")
}

test "Undo takes back a move or a Clear, skips a move that did nothing, and stays on its leg" {
  tab = open_leg("Jostle Green")
  expect tab.is_disabled("Undo") and tab.is_disabled("Clear")
  tab.press_in(on_rack(:banjo), "enter")
  press_all(tab, "up up up")
  tab.click("Clear")
  expect place_of(tab, :banjo) == "rack"
  tab.click("Undo")
  tab.press("ctrl+z")
  expect place_of(tab, :banjo) == "column 2, row 2, turned 0°"
  tab.click("Redo")
  expect place_of(tab, :banjo) == "column 2, row 1, turned 0°"
  tab.click(css(".stop:first-child"))
  expect tab.is_disabled("Undo") and tab.is_disabled("Redo")
}

test "the page says so when a case has no room to turn" {
  tab = open_packed("Teeter Cross", [
    piece(:camera, 0, 0), piece(:skis, 2, 2), piece(:tuba, 3, 0), piece(:hatbox, 0, 2),
  ])
  tab.press_in(on_floor(:camera), "r")
  expect tab.is_visible("There's no room to turn the camera case there.")
  expect place_of(tab, :camera) == "column 1, row 1, turned 0°"
}

test "a move that's redone by the keys is still there after a reload" {
  tab = open_packed("Jostle Green", [piece(:banjo, 0, 0)])
  tab.focus(on_floor(:banjo))
  press_all(tab, "down ctrl+z ctrl+shift+z")
  tab.reload()
  expect place_of(tab, :banjo) == "column 1, row 2, turned 0°"
}

test "D departs, but not with an empty car" {
  tab = open_leg("Jostle Green")
  tab.press_in(on_rack(:banjo), "d")
  expect not tab.is_visible("All aboard!")
  press_all(tab, "enter d")
  expect tab.is_visible("All aboard!")
}

test "a case that was turned on one leg's rack is unturned on another's" {
  tab = open_leg("Little Wobbling")
  tab.press_in(on_rack(:saddle), "r")
  expect tab.attribute(css("#rack-saddle .case-art"), "transform") == "matrix(0 1 -1 0 0 0)"
  tab.click("Jostle Green, 0 stars")
  expect tab.attribute(css("#rack-saddle .case-art"), "transform") == "matrix(1 0 0 1 0 0)"
}

test "the focus shows on a loose case, when a failed ride has left it marked in red" {
  tab = open_packed("Teeter Cross", [piece(:hatbox, 1, 0), piece(:tuba, 2, 0)])
  ride_to_the_end(tab)
  press_all(tab, "enter tab")
  expect tab.is_focused(on_floor(:hatbox)) and tab.count(css(".loose")) == 2
  expect tab.is_visible(css(".chalk ~ .focus-ring"))
}

test "whatever is chalked, the last thing drawn in the car is a ring round the focused case" {
  (hatbox, skis) = (piece(:hatbox, 1, 0), piece(:skis, 0, 2, turns: 2))
  tab = open_packed("Teeter Cross", [hatbox, skis])
  while tab.is_enabled("Hint") { tab.click("Hint") }
  ring = css(".piece ~ .focus-ring:last-child")
  for lurch in Lurch.all {
    tab.press_in(css(".lurch", showing: lurch.label), "enter")
    expect not tab.is_visible(ring)
    for it in [hatbox, skis] {
      for (key, place) in [("right", it.next(:front)), ("left", it)] {
        tab.press_in(on_floor(it.case), key)
        expect tab.is_visible(ring) and tab.attribute(ring, "d") == outline.path(place.cells())
      }
    }
  }
}

// A click that no pointer made, as from a screen reader, has a count of 0.
fn click_without_pointer(tab: BrowserTab, target: Str) {
  tab.fire_event(target, "click", detail: "0")
}

test "a click that no pointer made loads a case, and then moves it on, one place at a time" {
  tab = open_leg("Little Wobbling")
  click_without_pointer(tab, on_rack(:trombone))
  expect place_of(tab, :trombone) == "column 1, row 1, turned 0°"
  click_without_pointer(tab, on_floor(:trombone))
  expect place_of(tab, :trombone) == "column 2, row 1, turned 0°"
  click_without_pointer(tab, on_floor(:trombone))
  expect place_of(tab, :trombone) == "column 1, row 2, turned 0°"
  tab.click("Undo")
  expect place_of(tab, :trombone) == "column 2, row 1, turned 0°"
}

test "on any case, wherever it is, a click that no pointer made does just what Enter does" {
  set_time_limit(120s)
  index = each(0, 4, 11)
  (clicked, keyed) = (open_tab("/", browser: "clicked"), open_tab("/", browser: "keyed"))
  for tab in [clicked, keyed] { tab.click("{legs[index].station}, 0 stars") }
  rack = legs[index].rack()
  var rng = random.new(index)
  for _ in 0..30 {
    case = rack[rng.below(rack.size)]
    target = if place_of(keyed, case) == "rack" { on_rack(case) } else { on_floor(case) }
    click_without_pointer(clicked, target)
    keyed.press_in(target, "enter")
    if place_of(keyed, case) != "rack" { expect clicked.is_focused(on_floor(case)) }
    if rng.below(4) == 0 {
      for tab in [clicked, keyed] { tab.press("ctrl+z") }
    }

    for it in rack { expect place_of(clicked, it) == place_of(keyed, it) }
  }
}

test "neither Enter nor a click that no pointer made moves a case while another is in the hand" {
  tab = open_packed("Jostle Green", [piece(:banjo, 0, 0)])
  lift_from_rack(tab, :satchel, 4.0, 3.0)
  tab.press_in(on_floor(:banjo), "enter")
  click_without_pointer(tab, on_floor(:banjo))
  tab.pointer_up()
  expect place_of(tab, :banjo) == "column 1, row 1, turned 0°"
  expect place_of(tab, :satchel) == "column 4, row 3, turned 0°"
}

test "a tap by mouse or finger only turns a case, on the rack or the floor" {
  tab = open_packed("Jostle Green", [piece(:banjo, 0, 0)])
  by_finger = each(false, true)
  for target in [on_rack(:trombone), on_floor(:banjo)] {
    if by_finger { tab.tap(target) } else { tab.click(target) }
  }

  expect place_of(tab, :trombone) == "rack"
    and place_of(tab, :banjo) == "column 1, row 1, turned 90°"
  expect tab.attribute(css("#rack-trombone .case-art"), "transform") == "matrix(0 1 -1 0 0 0)"
}
