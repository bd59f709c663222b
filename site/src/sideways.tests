// A phone that's on its side.
import test_tabs { BoundingBox, BrowserTab, css, open_tab }
import ./design { Design }
import ./helpers/charter_steps { open_with_old_charters }
import ./helpers/page_steps { is_within, open_packed, resize }
import ./luggage { Case }
import ./route { legs }

with test_tabs

test "at 844 by 390, Corkscrew Summit's floor, its rack and Depart are all on the first screen" {
  tab = open_tab("/")
  window = resize(tab, 844, 390)
  tab.click("Corkscrew Summit, 0 stars")
  expect tab.texts(css(".slot span")).size == 7
  expect tab.bounding_box(css("#floor")).width >= 276.0
  for box in tab.bounding_boxes(css("#floor, .slot, .slot span, .depart")) {
    expect is_within(box, window)
  }
}

// Each phone's width and height, and how high a picture the floor has to be big enough for.
const phones: List<(Int, Int, F64)> = [
  (667, 375, 210.0), (740, 360, 201.6), (844, 390, 218.4), (915, 412, 280.0), (932, 430, 280.0),
]

// These are all inside the window, and none covers another.
fn expect_in_view(tab: BrowserTab, window: BoundingBox, selector: Str) {
  boxes = tab.bounding_boxes(css(selector))
  for i, box in boxes {
    expect is_within(box, window) and boxes[..i].all(other => not other.overlaps(box))
  }
}

test "on any phone and any leg, the car, the rack's names and Depart are in view, and not small" {
  set_time_limit(120s)
  (width, height, picture) = phones[each(0..phones.size)]
  tab = open_tab("/")
  window = resize(tab, width, height)
  for leg in legs {
    tab.click("{leg.station}, 0 stars")
    expect_in_view(tab, window, "header, .walls, .welcome, .rack, .tools, .depart")
    expect_in_view(tab, tab.bounding_box(css(".rack")), ".slot > *")
    expect tab.texts(css(".slot span")).size == leg.rack().size
    expect is_within(tab.bounding_box(css(".walls")), tab.bounding_box(css(".stage")))
    expect not tab.overflows_horizontally(css("html"))

    // The picture has 2.1 squares of margin, and a square never needs over a tenth of the height.
    square = min(picture / (F64(leg.floor().height) + 2.1), F64(height) / 10.0)
    expect tab.bounding_box(css("#floor")).width.ceil() >= square * F64(leg.floor().width)
  }
}

test "on any phone, Skip ahead and then the whole verdict are in view beside the car" {
  set_time_limit(120s)
  (width, height, _) = phones[each(0..phones.size)]

  // The last leg's verdict is the longest.
  last = legs[legs.size - 1]
  tab = open_packed(last.station, last.perfect_layout().pieces)
  window = resize(tab, width, height)
  tab.click("Depart")
  expect_in_view(tab, window, ".stage, .call, .depart")
  tab.click("Skip ahead")
  expect_in_view(tab, window, ".stage, .call, .choices")
}

test "on any phone, a charter's car, rack and Depart are in view, with long names and odd floors" {
  set_time_limit(120s)
  rack: List<Case> = [:trombone, :saddle, :propeller, :sextant, :antlers, :saxophone, :trunk]
  (columns, rows) = each((3, 6), (9, 3))
  tab = open_with_old_charters([
    Design { name: "Odd", width: columns, height: rows, rack, required: [:propeller] },
  ])
  for (width, height, _) in phones {
    window = resize(tab, width, height)
    expect_in_view(tab, window, "header, .walls, .rack, .tools, .depart")
    expect_in_view(tab, tab.bounding_box(css(".rack")), ".slot > *")
  }
}
