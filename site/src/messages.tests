// Where messages go.
import test_tabs { BoundingBox, BrowserTab, css, wait }
import ./design { Design }
import ./helpers/charter_steps { open_with_old_charters, start_editing }
import ./helpers/fixtures { address_of, jazz_night, jazz_packing }
import ./helpers/page_steps { click_all, is_within, on_rack, resize }
import ./luggage { Case }

with test_tabs

const windows: List<(Int, Int)> = [(1280, 720), (375, 667), (844, 390)]

// The newest message can be read whole, and no message lies over any of these.
fn expect_clear_of(tab: BrowserTab, window: BoundingBox, selector: Str) {
  area = tab.bounding_box(css(".toasts"))
  expect is_within(area, window) and is_within(tab.bounding_box(css(".toast:first-child")), area)
  expect tab.bounding_boxes(css(selector)).all(box => not box.overlaps(area))
}

test "a message about a link covers neither the floor, the buttons nor the verdict" {
  set_time_limit(120s)
  (width, height) = windows[each(0..windows.size)]
  tab = open_with_old_charters([jazz_night], packed: jazz_packing)
  window = resize(tab, width, height)
  address = address_of(jazz_night)
  tab.visit(address)
  expect tab.is_visible("You already have this puzzle, as “Jazz Night”.")
  expect_clear_of(tab, window, "#floor, .toolbar button")

  tab.visit(address[..address.size - 5])
  wait(10s)
  click_all(tab, ["Depart", "Skip ahead"])
  expect tab.texts(css(".toast > span")) == ["This link isn't a whole charter."]
  expect tab.count(css(".award .earned")) == 3 and tab.is_visible("Repack")
  expect_clear_of(tab, window, "#floor, .toolbar button, .board")
  expect tab.bounding_boxes(css(".board > *")).all(box => is_within(box, window))
}

test "however many messages there are, on any floor, the newest shows and none covers the game" {
  set_time_limit(120s)
  long_rack: List<Case> = [:propeller, :trombone, :saddle, :sextant, :antlers, :saxophone, :trunk]
  (columns, rows, rack) =
    each((3, 6, long_rack), (9, 3, long_rack), (9, 6, long_rack[..1] + [:skis, :golf, :telescope]))
  design = Design {
    name: "W".repeat(30),
    width: columns,
    height: rows,
    rack,
    required: [:propeller],
  }

  tab = open_with_old_charters([design])
  address = address_of(design)
  tab.set_storage_full(true)
  tab.press_in(on_rack(:propeller), "enter")
  for i, size in [address.size, 9, 10, 11, address.size] {
    tab.visit(address[..size])
    expect tab.count(css(".toast")) == i + 2
    expect tab.has_text(css(".toast:first-child"), design.name) == (size == address.size)
    for (width, height) in windows {
      expect_clear_of(tab, resize(tab, width, height), "#floor, .toolbar button, .rack")
    }
  }
}

test "a message that's still up leaves the workshop's fields and its footer clear" {
  tab = open_with_old_charters([jazz_night])
  tab.visit("/#charter-")
  start_editing(tab, "Jazz Night")
  for (width, height) in windows + [(1280, 800), (900, 600)] {
    expect_clear_of(
      tab,
      resize(tab, width, height),
      ".particulars :is(input, select), footer button",
    )
  }
}
