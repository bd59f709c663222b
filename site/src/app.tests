import test_tabs { css, open_tab }
import ./helpers/layouts { piece }
import ./helpers/page_steps { on_floor, open_packed, press_all }

with test_tabs

test "each stop on the line has its own car and rack" {
  tab = open_tab("/")
  expect tab.texts(css("h2")) == ["Little Wobbling"]
  expect tab.texts(css(".slot span")) == ["Trombone case", "Boot box", "Tuba case", "Saddle trunk"]
  expect tab.texts(css(".slot small")) == ["must travel", "4 squares", "5 squares", "5 squares"]
  expect tab.count(css(".parquet")) == 12 and tab.count(css(".slot .tag")) == 1

  tab.click("Pillar's End, 0 stars")
  expect tab.is_visible("Leg 6 of 12, to") and tab.count(css(".parquet")) == 34
  expect tab.attribute(css(".fixture"), "transform") == "translate(350 250)"
}

test "the first screen says what to do, and the instructions open and close" {
  tab = open_tab("/")
  expect tab.has_text(css(".welcome"), "Drag them aboard")
  tab.click("How to play")
  expect tab.has_text(css("dialog"), "Cupboards and pillars count as walls.")
  tab.click("Back to the train")
  expect tab.count(css("dialog")) == 0
}

test "on a phone, the widest car, its rack and Depart are all on the first screen" {
  tab = open_tab("/")
  tab.resize(375, 720)
  tab.click("St. Vertigo, 0 stars")
  expect not tab.overflows_horizontally(css("html"))
  expect tab.bounding_box(css("#floor")).width / 9.0 >= 35.0
  depart = tab.bounding_box("Depart")
  expect depart.y + depart.height <= 720.0
}

test "in a small window, going back from Depart doesn't leave Clear hidden behind the car" {
  tab = open_packed("St. Vertigo", [piece(:trunk, 0, 0)])
  tab.resize(853, 533)
  tab.focus("Depart")
  press_all(tab, "shift+tab shift+tab")
  expect tab.is_focused("Clear")
  expect not tab.bounding_box("Clear").overlaps(tab.bounding_box(css(".stage")))
}

test "in any window, each control is in full view when Tab or Shift+Tab reaches it" {
  set_time_limit(120s)
  (width, height) = each((320, 568), (640, 400), (853, 533), (932, 430))
  tab = open_packed("St. Vertigo", [piece(:trunk, 0, 0)])
  tab.resize(width, height)
  tab.focus(on_floor(:trunk))
  for (key, last) in [("tab", "Depart"), ("shift+tab", "valise, on the rack")] {
    while not tab.is_focused(last) {
      tab.press(key)
      (control, stage) = (tab.bounding_box(css(":focus")), tab.bounding_box(css(".stage")))
      expect not control.overlaps(stage)
      expect control.y >= 0.0 and control.y + control.height <= F64(height)
    }
  }
}

test "random steps don't make the page panic" {
  set_time_limit(120s)
  tab = open_tab("/")
  tab.set_frame_rate(4)
  tab.press_in(css("#rack-trombone"), "enter")
  tab.run_random_steps(60)
}

test "the sound stays off after a reload" {
  tab = open_tab("/")
  expect tab.attribute("Sound", "aria-pressed") == "true"
  tab.click("Sound")
  tab.reload()
  expect tab.attribute("Sound", "aria-pressed") == "false"
}
