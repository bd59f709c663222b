// A phone that's on its side.
import test_tabs { BoundingBox, BrowserTab, css, open_tab }

with test_tabs

fn is_within(box: BoundingBox, outer: BoundingBox) -> Bool {
  outer.x <= box.x
    and box.x + box.width <= outer.x + outer.width
    and outer.y <= box.y
    and box.y + box.height <= outer.y + outer.height
}

fn resize(tab: BrowserTab, width: Int, height: Int) -> BoundingBox {
  tab.resize(width, height)
  BoundingBox { x: 0.0, y: 0.0, width: F64(width), height: F64(height) }
}

test "at 844 by 390, Corkscrew Summit's floor, its rack and Depart are all on the first screen" {
  tab = open_tab("/")
  window = resize(tab, 844, 390)
  tab.click("Corkscrew Summit, 0 stars")
  expect tab.texts(css(".slot span")).size == 7
  expect tab.bounding_box(css("#floor")).width >= 276.0
  for box in tab.bounding_boxes(css("#floor, .slot, .slot span, .depart")) {
    expect is_within(box, window)
  }
}
