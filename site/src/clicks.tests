// Double clicks and double taps.
import random
import test_tabs { BoundingBox, BrowserTab, css, open_tab, wait }
import ./design { Design }
import ./helpers/charter_steps {
  enter_design, everything_saved, fill_in, listing, open_jazz_and_nook, open_with_old_charters,
  perfect, start_editing, station,
}
import ./helpers/fixtures { address_of, jazz_night, jazz_packing, nook }
import ./helpers/layouts { piece }
import ./helpers/page_steps { click_all, on_floor, on_rack, open_packed, place_of, press_all }
import ./luggage { Case }

with test_tabs

table Pointer | width: Int | height: Int {
  mouse       | 1280       | 720
  finger      | 375        | 667
}

fn resize_for(tab: BrowserTab, pointer: Pointer) { tab.resize(pointer.width, pointer.height) }

// The dialog that's on top, or else the page.
fn front_of(tab: BrowserTab) -> Text {
  layers = [css("dialog.confirm"), css("dialog:has(.sharing)"), css("dialog")]
  layers.first_where(it => tab.count(it) == 1) else css("html")
}

// Clicks or taps whatever is at this point of the window.
fn press(tab: BrowserTab, pointer: Pointer, x: F64, y: F64) {
  front = front_of(tab)
  corner = tab.bounding_box(front)
  if pointer == :finger {
    tab.finger_down(front, x - corner.x, y - corner.y)
    tab.finger_up()
  } else {
    tab.point_at(front, x - corner.x, y - corner.y)
    tab.pointer_down()
    tab.pointer_up()
  }
}

// The browser counts these two clicks as a run.
fn double_click_at(tab: BrowserTab, x: F64, y: F64) {
  front = front_of(tab)
  corner = tab.bounding_box(front)
  tab.point_at(front, x - corner.x, y - corner.y)
  tab.double_click(front)
}

fn press_twice(tab: BrowserTab, pointer: Pointer, x: F64, y: F64) {
  press(tab, pointer, x, y)
  wait(120ms)
  press(tab, pointer, x, y)
}

fn middle(box: BoundingBox) -> (F64, F64) { (box.x + box.width / 2.0, box.y + box.height / 2.0) }

// A browser counts the clicks of a mouse that's still, but may take each tap or click for a first.
type Double = counted | uncounted(Pointer)

fn double_click(tab: BrowserTab, how: Double, target: Str) {
  :uncounted(pointer) = how else return tab.double_click(target)
  (x, y) = middle(tab.bounding_box(target))
  press_twice(tab, pointer, x, y)
}

const hall = Design {
  name: "Hall",
  width: 9,
  height: 6,
  rack: [:carpetbag, :hatbox, :valise, :satchel, :hamper, :banjo, :boots],
  required: [:carpetbag],
}

test "a double click on Stop saves no edit, and leaves it in the workshop" {
  set_time_limit(120s)
  how = each(Double.counted, Double.uncounted(:mouse), Double.uncounted(:finger))
  tab = open_with_old_charters([jazz_night], packed: jazz_packing)
  before = everything_saved(tab)
  start_editing(tab, "Jazz Night")
  fill_in(tab, hall)
  tab.click("Save changes")
  double_click(tab, how, "Stop")
  wait(10s)
  expect tab.is_visible("It's ready to be saved.") and everything_saved(tab) == before
  expect tab.value("Columns") == "9" and tab.count(css(".chosen")) == 7
  tab.click("Back")
  tab.reload()
  expect station(tab) == "Jazz Night" and perfect(tab) == [4, 3]
  expect tab.count(css(".parquet")) == 12 and tab.count(css(".piece")) == 3
}

test "a double click on Stop makes no charter, but a double click on Make charter makes one" {
  set_time_limit(120s)
  tab = open_tab("/")
  enter_design(tab, hall)
  tab.click("Make charter")
  tab.double_click("Stop")
  wait(10s)
  expect tab.is_visible("It's ready to be made.") and everything_saved(tab) == []
  tab.double_click("Make charter")
  wait(10s)
  expect station(tab) == "Hall" and tab.count(css(".piece")) == 0 and listing(tab) == [("Hall", 0)]
}

test "a double click anywhere on a charter's row opens it as it was left" {
  set_time_limit(120s)
  pointer = each(Pointer.mouse, Pointer.finger)
  tab = open_with_old_charters([jazz_night], packed: [piece(:saxophone, 0, 0, turns: 1)])
  resize_for(tab, pointer)
  for share in [0.05, 0.25, 0.5, 0.75, 0.95] {
    tab.click("Charters")
    row = tab.bounding_box(css(".charters .open"))
    press_twice(tab, pointer, row.x + row.width * share, row.y + 20.0)
    expect tab.count(css("dialog")) == 0
      and place_of(tab, :saxophone) == "column 1, row 1, turned 90°"
  }

  tab.reload()
  expect place_of(tab, :saxophone) == "column 1, row 1, turned 90°"
}

test "two quick taps on a case turn it twice" {
  pointer = each(Pointer.mouse, Pointer.finger)
  tab = open_with_old_charters([jazz_night], packed: [piece(:hatbox, 1, 1)])
  (x, y) = middle(tab.bounding_box(on_floor(:hatbox)))
  press_twice(tab, pointer, x, y)
  expect place_of(tab, :hatbox) == "column 2, row 2, turned 180°"
}

// Each of these is the steps that lead to a panel, and last the button that closes it.
const ways_to_close: List<List<Text>> = [
  ["Charters", "Back to the train"],
  ["Charters", "Edit Nook"],
  ["Charters", "Share Nook", "Done"],
  ["Charters", "Remove Jazz Night", "Cancel"],
  ["Charters", "Remove Jazz Night", "Remove"],
  ["Charters", "Workshop", "Back"],
  ["Charters", "Copy Nook", "Start from", "An empty car"],
  ["Charters", "Copy Nook", "Make charter"],
  ["Charters", "Copy Nook", "Golf bag", "Make charter"],
  ["Charters", "Edit Nook", "Save changes"],
  ["Charters", "Edit Jazz Night", "Golf bag", "Save changes", "Cancel"],
  ["Charters", "Edit Jazz Night", "Golf bag", "Save changes", "Save and start again"],
  ["Share", "Done"],
  ["How to play", "Back to the train"],
  ["Depart", "Skip ahead", "Repack"],
  ["Charters", "Copy Jazz Night", "Make charter", "Dismiss"],
]

// The focus is part of it, since a click that's let through moves that even where it hits no
// button.
fn all_that_shows(tab: BrowserTab) -> (Text, List<Text>, List<(Text, Text?)>) {
  (tab.screen(), tab.texts(css(":focus")), everything_saved(tab))
}

fn expect_second_half_to_do_nothing(tab: BrowserTab, pointer: Pointer, x: F64, y: F64) {
  press(tab, pointer, x, y)
  wait(120ms)
  after_one = all_that_shows(tab)
  press(tab, pointer, x + 3.0, y - 2.0)
  expect all_that_shows(tab) == after_one
}

test "whichever button closes a panel, the second half of a double click does nothing" {
  set_time_limit(120s)
  (pointer, steps) =
    (each(Pointer.mouse, Pointer.finger), ways_to_close[each(0..ways_to_close.size)])
  tab = open_jazz_and_nook()
  resize_for(tab, pointer)
  for step in steps[..steps.size - 1] {
    tab.click(step)
    wait(600ms)
  }

  tab.hover(steps[steps.size - 1])
  (x, y) = middle(tab.bounding_box(steps[steps.size - 1]))
  expect_second_half_to_do_nothing(tab, pointer, x, y)
}

test "the second half of a double click does nothing on a panel's margin, or on a link's Stop" {
  set_time_limit(120s)
  pointer = each(Pointer.mouse, Pointer.finger)
  tab = open_jazz_and_nook()
  resize_for(tab, pointer)
  (x, y) = middle(tab.bounding_box("Sound"))
  tab.click("Charters")
  expect_second_half_to_do_nothing(tab, pointer, x, y)
  expect tab.count(css("dialog")) == 0

  tab.visit(address_of(Design { ..nook, width: 5 }))
  stop = middle(tab.bounding_box("Stop"))
  expect_second_half_to_do_nothing(tab, pointer, stop.0, stop.1)
}

test "a double click on Save changes doesn't press Clear, which was behind it" {
  set_time_limit(120s)
  tab = open_jazz_and_nook()
  tab.resize(1280, 720)
  clear = tab.bounding_box("Clear")
  start_editing(tab, "Jazz Night")
  tab.type("Name", "Blues")
  button = tab.bounding_box("Save changes")
  tab.point_at("Save changes", clear.x - button.x + 10.0, clear.y - button.y + 10.0)

  // The last of these comes too late to be part of a double click.
  for (pause, cases_left) in [(0s, 3), (200ms, 3), (1s, 0)] {
    wait(pause)
    tab.pointer_down()
    tab.pointer_up()
    expect station(tab) == "Blues" and tab.count(css(".piece")) == cases_left
    if cases_left > 0 { expect tab.is_focused("Charters") }
  }
}

test "a double click that closes a panel doesn't reach Undo or Redo, though a later press does" {
  set_time_limit(120s)
  how = each(Double.counted, Double.uncounted(:mouse), Double.uncounted(:finger))
  tab = open_with_old_charters([jazz_night], packed: [piece(:hatbox, 1, 1)])
  tab.focus(on_floor(:hatbox))
  press_all(tab, "r r ctrl+z")
  for (button, before, after) in [("Redo", 90, 180), ("Undo", 180, 90)] {
    (x, y) = middle(tab.bounding_box(button))
    tab.click("Charters")
    match how {
      :counted => double_click_at(tab, x, y)
      :uncounted(pointer) => press_twice(tab, pointer, x, y)
    }

    wait(1s)
    expect tab.count(css("dialog")) == 0
    expect place_of(tab, :hatbox) == "column 2, row 2, turned {before}°"
    tab.click(button)
    expect place_of(tab, :hatbox) == "column 2, row 2, turned {after}°"
  }
}

test "a double click on Depart doesn't press the map, which has scrolled under the pointer" {
  tab = open_jazz_and_nook()
  tab.resize(667, 260)
  stop = middle(tab.bounding_box(css(".stop:nth-child(10)")))
  tab.scroll_by(css(".rack"), 0.0, middle(tab.bounding_box("Depart")).1 - stop.1)
  press_twice(tab, each(Pointer.mouse, Pointer.finger), stop.0, stop.1)
  expect tab.is_visible("The next stop is Jazz Night.")
}

test "as a panel closes, a click elsewhere counts at once, and on that spot after half a second" {
  pointer = each(Pointer.mouse, Pointer.finger)
  tab = open_jazz_and_nook()
  resize_for(tab, pointer)
  (x, y) = middle(tab.bounding_box("Sound"))
  for (pause, spot) in [(0ms, middle(tab.bounding_box("How to play"))), (510ms, (x, y))] {
    tab.click("Charters")
    press(tab, pointer, x, y)
    wait(pause)
    press(tab, pointer, spot.0, spot.1)
    if pause == 0ms { tab.click("Back to the train") }
  }

  expect tab.attribute("Sound", "aria-pressed") == "false"
}

// Each of these is the steps that lead to a screen, and the buttons to try there. The first two
// tools are Undo and Redo, which count every press.
const screens: List<(List<Text>, Text)> = [
  ([], "header :is(.stop:first-child, button:not(.stop))"),
  ([], ".toolbar button:not(.tools > :nth-child(-n + 2))"),
  ([], ":is(.rack, aside) button:enabled"),
  (["Depart"], ".toolbar button:enabled"),
  (["Charters"], "dialog :is(li:last-child, footer) button"),
  (["Charters", "Edit Nook", "Golf bag"], "dialog footer button"),
  (["Charters", "Edit Nook", "Golf bag", "Save changes"], "dialog footer button"),
  (["Charters", "Remove Nook"], "dialog.confirm button"),
]

// Starts again from what was saved, with two moves to undo and two to redo, and takes these steps.
fn set_up(tab: BrowserTab, saved: [(Text, Text?)], steps: [Text]) {
  for key in tab.stored_keys(:local) { tab.store(:local, key, none, is_heard: false) }
  for (key, text) in saved { tab.store(:local, key, text, is_heard: false) }
  tab.reload()
  tab.focus(on_floor(:hatbox))
  press_all(tab, "r r r r ctrl+z ctrl+z")
  click_all(tab, steps)
}

test "a double click on any button but Undo and Redo saves just what a single click does" {
  set_time_limit(180s)
  (steps, buttons) = screens[each(0..screens.size)]
  tab = open_jazz_and_nook()
  resize_for(tab, :mouse)
  at_first = everything_saved(tab)
  set_up(tab, at_first, steps)
  for box in tab.bounding_boxes(css(buttons)) {
    outcomes = [false, true].map(is_double => {
      set_up(tab, at_first, steps)
      (x, y) = middle(box)
      if is_double { double_click_at(tab, x, y) } else { press(tab, :mouse, x, y) }
      wait(100ms)
      everything_saved(tab)
    })

    expect outcomes[1] == outcomes[0]
  }
}

const six_cases: List<Case> = [:trunk, :carpetbag, :hatbox, :valise, :boots, :trombone]

fn floor_and_storage(tab: BrowserTab) -> (List<Text>, List<(Text, Text?)>) {
  (six_cases.map(case => place_of(tab, case)), everything_saved(tab))
}

// Opening a page is slow, so this draws a few long sessions instead of many short ones. It presses
// spots and not buttons, since a run may go on after its button is disabled.
test "each press on Undo or Redo is one move, on the floor and saved, however soon it comes" {
  set_time_limit(120s)
  pointer = each(Pointer.mouse, Pointer.finger)
  var rng = random.new(each(0..2))
  tab = open_packed("Corkscrew Summit", [])
  var stages: List<(List<Text>, List<(Text, Text?)>)> = [floor_and_storage(tab)]
  for case in six_cases {
    tab.press_in(on_rack(case), "enter")
    stages.push(floor_and_storage(tab))
  }

  // These spots are so close that a press on one could be taken for a slip from the other.
  (undo, redo) = (tab.bounding_box("Undo"), tab.bounding_box("Redo"))
  var moves = six_cases.size
  for run in 0..4 {
    (x, step) = if run % 2 == 0 { (undo.x + undo.width - 2.0, -1) } else { (redo.x + 2.0, 1) }
    y = middle(undo).1
    for _ in 0..=rng.below(6) {
      presses = if pointer == :mouse { 1 + rng.below(2) } else { 1 }
      if presses == 2 { double_click_at(tab, x, y) } else { press(tab, pointer, x, y) }
      moves = (moves + step * presses).clamp(0, six_cases.size)
      expect floor_and_storage(tab) == stages[moves]
      wait([0ms, 200ms, 600ms][rng.below(3)])
    }
  }
}
