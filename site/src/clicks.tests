// Double clicks and double taps. The numbers are those of the cases in the ticket about them.
import test_tabs { BoundingBox, BrowserTab, css, wait }
import ./chartering { open_chartered }
import ./design { jazz_night }
import ./helpers { piece }
import ./playing { on_floor, place_of }

with test_tabs

table Pointer | width: Int | height: Int {
  mouse       | 1280       | 720
  finger      | 375        | 667
}

// Clicks or taps whatever is at this point of the window.
fn press(tab: BrowserTab, pointer: Pointer, x: F64, y: F64) {
  layers = [css("dialog.confirm"), css("dialog:has(.sharing)"), css("dialog")]
  front = layers.first_where(it => tab.count(it) == 1) else css("html")
  corner = tab.bounding_box(front)
  if pointer == :finger {
    tab.finger_down(front, x - corner.x, y - corner.y)
    tab.finger_up()
  } else {
    tab.point_at(front, x - corner.x, y - corner.y)
    tab.pointer_down()
    tab.pointer_up()
  }
}

fn press_twice(tab: BrowserTab, pointer: Pointer, x: F64, y: F64) {
  press(tab, pointer, x, y)
  wait(120ms)
  press(tab, pointer, x, y)
}

fn middle(box: BoundingBox) -> (F64, F64) { (box.x + box.width / 2.0, box.y + box.height / 2.0) }

test "6: a double click anywhere on a charter's row opens it as it was left" {
  set_time_limit(120s)
  pointer = each(Pointer.mouse, Pointer.finger)
  tab = open_chartered([jazz_night], packed: [piece(:saxophone, 0, 0, turns: 1)])
  tab.resize(pointer.width, pointer.height)
  for share in [0.05, 0.25, 0.5, 0.75, 0.95] {
    tab.click("Charters")
    row = tab.bounding_box(css(".charters .open"))
    press_twice(tab, pointer, row.x + row.width * share, row.y + 20.0)
    expect tab.count(css("dialog")) == 0
      and place_of(tab, :saxophone) == "column 1, row 1, turned 90°"
  }

  tab.reload()
  expect place_of(tab, :saxophone) == "column 1, row 1, turned 90°"
}

test "two quick taps on a case turn it twice" {
  pointer = each(Pointer.mouse, Pointer.finger)
  tab = open_chartered([jazz_night], packed: [piece(:hatbox, 1, 1)])
  (x, y) = middle(tab.bounding_box(on_floor(:hatbox)))
  press_twice(tab, pointer, x, y)
  expect place_of(tab, :hatbox) == "column 2, row 2, turned 180°"
}
