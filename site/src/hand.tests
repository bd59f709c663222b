import test_tabs { BrowserTab, css }
import ./helpers/page_steps { lift_from_rack, on_rack, open_leg, place_of, point }

with test_tabs

// The banjo lies along the top left of a floor that's 5 by 4.
fn with_banjo() -> BrowserTab {
  tab = open_leg("Jostle Green")
  lift_from_rack(tab, :banjo, 1.6, 1.2)
  tab.pointer_up()
  expect place_of(tab, :banjo) == "column 1, row 1, turned 0°"
  tab
}

test "a dragged case lands on its outline, and is carried by the spot that was pressed" {
  tab = with_banjo()
  point(tab, 0.3, 0.3)
  tab.pointer_down()
  point(tab, 2.4, 1.2)
  expect (tab.attribute(css(".landing"), "d") else "").starts_with("M 204 120 Q 204 104 ")
  tab.pointer_up()
  expect place_of(tab, :banjo) == "column 3, row 2, turned 0°"
  expect tab.count(css(".landing, .in-hand")) == 0
}

test "a click turns a case once, on the rack or the floor, and R turns it in the hand" {
  tab = open_leg("Jostle Green")
  tab.click(on_rack(:satchel))
  expect tab.attribute(css("#rack-satchel .case-art"), "transform") == "matrix(0 1 -1 0 0 0)"
  lift_from_rack(tab, :satchel, 2.0, 2.0)
  tab.press("r")
  tab.pointer_up()
  expect place_of(tab, :satchel) == "column 2, row 2, turned 180°"
  point(tab, 1.5, 1.5)
  tab.pointer_down()
  tab.pointer_up()
  expect place_of(tab, :satchel) == "column 2, row 2, turned 270°"
}

test "a case in the hand turns about the spot that it's held by" {
  tab = with_banjo()
  point(tab, 0.5, 0.5)
  tab.pointer_down()
  point(tab, 2.5, 1.5)
  tab.press("r")
  tab.pointer_up()
  expect place_of(tab, :banjo) == "column 2, row 2, turned 90°"
}

test "the keys act on a case that has just been dropped" {
  tab = with_banjo()
  tab.press("right")
  expect place_of(tab, :banjo) == "column 2, row 1, turned 0°"
}

test "a case that's dragged out of the car goes back on the rack, unless Escape is pressed" {
  tab = with_banjo()
  for escapes in [true, false] {
    point(tab, 1.5, 0.5)
    tab.pointer_down()
    point(tab, 1.5, 5.0)
    if escapes { tab.press("escape") }
    tab.pointer_up()
    expect place_of(tab, :banjo) == if escapes { "column 1, row 1, turned 0°" } else { "rack" }
  }
}

test "a drop where there's no room changes nothing, and says why" {
  tab = open_leg("Little Wobbling")
  tab.press_in(on_rack(:saddle), "enter")
  lift_from_rack(tab, :tuba, 1.5, 1.0)
  tab.pointer_up()
  expect place_of(tab, :tuba) == "rack"
  expect tab.is_visible("There's no room for the tuba case there.")
}

test "a finger drags, a second one is ignored, and an interrupted touch changes nothing" {
  tab = with_banjo()
  tab.finger_down(css("#train"), 150.0, 50.0)
  tab.finger_move(css("#train"), 350.0, 250.0)
  expect tab.count(css(".in-hand")) == 1
  tab.cancel_touch()
  expect place_of(tab, :banjo) == "column 1, row 1, turned 0°" and tab.count(css(".in-hand")) == 0

  tab.finger_down(on_rack(:satchel), 40.0, 40.0)
  tab.finger_move(css("#train"), 400.0, 300.0)
  tab.finger_down(css("#train"), 150.0, 50.0, finger: 2)
  tab.finger_up(finger: 2)
  tab.finger_up()
  expect place_of(tab, :satchel) == "column 4, row 3, turned 0°"
  expect place_of(tab, :banjo) == "column 1, row 1, turned 0°"
}

test "a held case isn't carried over to another leg" {
  tab = open_leg("Jostle Green")
  lift_from_rack(tab, :banjo, 1.5, 1.0)
  tab.press_in(css(".stop:first-child"), "enter")
  tab.pointer_up()
  expect tab.texts(css("h2")) == ["Little Wobbling"] and tab.count(css(".piece")) == 0
}

test "a click on the slot that a case has left doesn't turn that case on the floor" {
  tab = with_banjo()
  (rack, slot) = (tab.bounding_box(css(".rack")), tab.bounding_box(on_rack(:banjo)))
  tab.point_at(css(".rack"), slot.x - rack.x + 40.0, slot.y - rack.y + 40.0)
  tab.pointer_down()
  tab.pointer_up()
  expect place_of(tab, :banjo) == "column 1, row 1, turned 0°"
}

test "a case that's in the hand when the train leaves can't be dropped aboard" {
  tab = with_banjo()
  lift_from_rack(tab, :satchel, 4.0, 3.0)
  expect tab.count(css(".landing")) == 1
  tab.press_in("Depart", "enter")
  tab.pointer_up()
  tab.press("escape")
  expect place_of(tab, :satchel) == "rack" and place_of(tab, :banjo) == "column 1, row 1, turned 0°"
}

test "a palm that the screen rejects doesn't knock a case out of the hand" {
  tab = open_leg("Jostle Green")
  lift_from_rack(tab, :satchel, 4.0, 3.0)
  tab.finger_down(css("aside"), 100.0, 50.0)
  tab.cancel_touch()
  tab.pointer_up()
  expect place_of(tab, :satchel) == "column 4, row 3, turned 0°"
}

type Stray = lifts | slides_and_lifts | is_called_off

test "a drag ends where its own pointer leaves it, whatever another pointer does meanwhile" {
  set_time_limit(120s)
  tab = with_banjo()
  for (target, x, y) in [
    (css("#train"), 150.0, 50.0), (on_rack(:easel), 40.0, 40.0), (css("aside"), 100.0, 50.0),
  ] {
    for stray in Stray.all {
      lift_from_rack(tab, :satchel, 4.0, 3.0)
      tab.finger_down(target, x, y)
      if stray == :slides_and_lifts { tab.finger_move(css("#train"), 100.0, 300.0) }
      if stray == :is_called_off { tab.cancel_touch() } else { tab.finger_up() }
      tab.pointer_up()
      expect tab.count(css(".piece")) == 2
      expect place_of(tab, :satchel) == "column 4, row 3, turned 0°"
      expect place_of(tab, :banjo) == "column 1, row 1, turned 0°"
      tab.click("Undo")
    }
  }
}
