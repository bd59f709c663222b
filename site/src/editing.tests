// Editing a charter.
import test_tabs { BrowserTab, css, open_blank_tab, open_tab, wait }
import ./design { Design }
import ./helpers/charter_steps {
  edit_charter, fill_in, follow, listing, make_charter, open_jazz_and_nook, open_with_old_charters,
  perfect, press_make, press_save, remove_charter, ride, saves, start_editing, station,
}
import ./helpers/fixtures { id_of, jazz_duet, jazz_night, jazz_packing, nook, too_hard }
import ./helpers/page_steps { click_all, place_of, press_all, saved_text }
import ./luggage { Case }

with test_tabs

const question = "Start “Jazz Night” again?"
const accept = "Save and start again"
const sextant_travels = "The sextant case must travel"

// Goes as far as the question, if there is one.
fn have_the_sextant_travel(tab: BrowserTab) {
  start_editing(tab, station(tab))
  tab.click(sextant_travels)
  press_save(tab)
}

fn expect_jazz_as_it_began(tab: BrowserTab, name: Str) {
  expect station(tab) == name and perfect(tab) == [4, 3] and tab.count(css("dialog")) == 0
  cases: List<Case> = [:saxophone, :hatbox, :valise, :sextant]
  expect cases.map(case => place_of(tab, case)) == [
    "column 1, row 1, turned 90°",
    "column 2, row 3, turned 0°",
    "column 3, row 3, turned 0°",
    "rack",
  ]
  expect listing(tab) == [(name, 3), ("Nook", 0)]
}

test "a new name, or no change at all, keeps the packing, the stars and the place in the list" {
  tab = open_jazz_and_nook()
  tab.click("Teeter Cross, 0 stars")
  start_editing(tab, "Jazz Night")
  tab.type("Name", "  Jazz Morning ")
  expect tab.is_visible("Editing “Jazz Night”") and not tab.is_visible("Make charter")
  press_save(tab)
  expect_jazz_as_it_began(tab, "Jazz Morning")
  tab.reload()
  expect_jazz_as_it_began(tab, "Jazz Morning")

  before = saves(tab)
  start_editing(tab, "Jazz Morning")
  press_save(tab)
  expect_jazz_as_it_began(tab, "Jazz Morning")
  expect saves(tab) == before and tab.count(css(".toast")) == 0
}

test "a new puzzle costs the stars, and only once I've accepted that" {
  tab = open_jazz_and_nook()
  before = saves(tab)
  have_the_sextant_travel(tab)
  expect tab.is_visible(question) and not tab.is_visible("Stop") and saves(tab) == before
  if each(true, false) { tab.click("Cancel") } else { tab.press("escape") }
  expect tab.is_checked(sextant_travels) and tab.is_visible("It's ready to be saved.")
  expect saves(tab) == before and tab.count(css(".piece")) == 3

  press_save(tab)
  tab.click(accept)
  for _ in 0..2 {
    expect station(tab) == "Jazz Night" and perfect(tab) == [2, 2]
    expect tab.count(css(".piece, .best, dialog")) == 0 and tab.is_disabled("Undo")
    expect listing(tab) == [("Jazz Night", 0), ("Nook", 0)]
    tab.reload()
  }
}

test "a refused edit changes nothing, and a charter with no stars is saved without a question" {
  tab = open_jazz_and_nook()
  before = saves(tab)
  walls: List<Str> = ["Wall at column 2, row 1", "Wall at column 1, row 2"]
  start_editing(tab, "Nook")
  click_all(tab, walls)
  press_save(tab)
  expect tab.is_visible("Nothing can hold this luggage still.") and saves(tab) == before
  click_all(tab, walls)
  tab.type("Columns", "5")
  press_save(tab)
  expect station(tab) == "Nook" and perfect(tab) == [12, 1] and tab.count(css("dialog")) == 0
  expect listing(tab) == [("Jazz Night", 3), ("Nook", 0)]
    and saves(tab).packings_and_bests() == before.packings_and_bests()
}

test "going back drops the edit, and the workshop then makes a new charter" {
  tab = open_jazz_and_nook()
  before = saves(tab)
  start_editing(tab, "Jazz Night")
  tab.type("Name", "   ")
  tab.press_in("Name", "enter")
  expect tab.is_disabled("Save changes") and tab.is_visible("It still needs a name.")
  tab.type("Name", "Blues")
  click_all(tab, ["Back", "Back to the train"])
  expect_jazz_as_it_began(tab, "Jazz Night")
  expect saves(tab) == before

  click_all(tab, ["Charters", "Workshop"])
  expect tab.is_visible("The workshop") and tab.value("Name") == ""
  tab.type("Name", "Pantry")
  for field in ["Columns", "Rows"] { tab.type(field, "3") }
  click_all(tab, ["Hatbox", "Valise", "Golf bag", "Satchel", "The hatbox must travel"])
  press_make(tab)
  expect perfect(tab) == [0, 4] and listing(tab) == [("Jazz Night", 3), ("Nook", 0), ("Pantry", 0)]
}

// Returns the link from its path on.
fn share(tab: BrowserTab) -> Text {
  tab.click("Share")
  fragment = Text(tab.value("The link").cut('#').1 else panic("the link has no #"))
  tab.click("Done")
  "/#{fragment}"
}

test "each link gives the charter as it was when it was shared" {
  set_time_limit(120s)
  tab = open_jazz_and_nook()
  first = share(tab)
  start_editing(tab, "Jazz Night")
  tab.type("Name", "Jazz Duet")
  tab.click(sextant_travels)
  press_save(tab)
  tab.click(accept)
  second = share(tab)

  friend = open_tab(first, browser: "friend")
  wait(100ms)
  expect station(friend) == "Jazz Night" and perfect(friend) == [4, 3]
  follow(friend, second)
  expect station(friend) == "Jazz Duet" and perfect(friend) == [2, 2]
  expect listing(friend) == [("Jazz Night", 0), ("Jazz Duet", 0)]

  // The old puzzle's stars went with the edit.
  follow(tab, first)
  expect listing(tab) == [("Jazz Duet", 0), ("Nook", 0), ("Jazz Night", 0)]
  expect tab.count(css(".piece")) == 0
}

test "another tab shows a new name, and leaves a new puzzle for the first leg" {
  set_time_limit(120s)
  first = open_jazz_and_nook()
  second = open_tab("/")
  edit_charter(first, "Jazz Night", "Jazz Morning")
  expect_jazz_as_it_began(second, "Jazz Morning")
  have_the_sextant_travel(first)
  expect station(second) == "Jazz Morning"
  first.click(accept)
  expect station(second) == "Little Wobbling" and second.count(css(".piece")) == 0
  for _ in 0..2 {
    expect station(first) == "Jazz Morning" and perfect(first) == [2, 2]
    first.reload()
  }
}

test "if two tabs name a charter, the later name stands, with the packing and the best" {
  set_time_limit(120s)
  first = open_tab("/")
  first.resize(1280, 720)
  make_charter(first, jazz_night)
  expect ride(first, jazz_packing) == 3
  tabs = [first, open_tab("/")]
  for i, name in ["Blues", "Ragtime"] {
    start_editing(tabs[i], "Jazz Night")
    tabs[i].type("Name", name)
  }

  for tab in tabs { press_save(tab) }
  for tab in tabs {
    expect station(tab) == "Ragtime" and listing(tab) == [("Ragtime", 3)]
    expect tab.count(css(".piece")) == 3 and tab.is_visible("Your best: 4 bare, with 3 cases.")
  }
}

test "Stop saves nothing and leaves the edit, and so does changing it" {
  tab = open_jazz_and_nook()
  before = saves(tab)
  start_editing(tab, "Nook")
  tab.type("Columns", "5")
  tab.click("Save changes")
  expect tab.is_visible("Working out its perfect…")
  tab.click(each("Stop", "Banjo case"))
  wait(1s)
  expect saves(tab) == before and tab.is_visible("Editing “Nook”") and tab.value("Columns") == "5"
  press_save(tab)
  expect station(tab) == "Nook" and tab.count(css(".parquet")) == 13
}

test "an edit keeps to the limits on a name and on work" {
  set_time_limit(180s)
  tab = open_jazz_and_nook()
  longest = "a" + "\u{301}".repeat(959) + "a"
  edit_charter(tab, "Jazz Night", longest)
  expect longest.size == 1_920 and listing(tab) == [(longest, 3), ("Nook", 0)]
  before = saves(tab)
  start_editing(tab, longest)
  tab.type("Name", longest + "a")
  expect tab.is_disabled("Save changes")

  fill_in(tab, too_hard)
  press_save(tab)
  expect tab.is_visible("This one is too hard to check.") and saves(tab) == before
  expect tab.value("Name") == "Knotty" and tab.count(css("dialog.confirm")) == 0
}

test "every way of leaving drops the edit, even during its search" {
  tab = open_jazz_and_nook()
  before = saves(tab)
  start_editing(tab, "Nook")
  tab.type("Columns", "5")
  tab.click("Save changes")
  match each("Back", "escape", "reload") {
    "Back" => tab.click("Back")
    "escape" => tab.press("escape")
    else => {
      tab.reload()
      tab.click("Charters")
    }
  }

  wait(1s)
  tab.click("Edit Nook")
  expect saves(tab) == before and tab.value("Columns") == "4"
  click_all(tab, ["Back", "Copy Nook"])
  tab.type("Columns", "5")
  press_make(tab)
  expect listing(tab) == [("Jazz Night", 3), ("Nook", 0), ("Nook", 0)]
}

test "a design that I haven't made outlasts an edit, whether or not that's saved" {
  tab = open_jazz_and_nook()
  click_all(tab, ["Charters", "Workshop", "Ski bag", "The ski bag must travel"])
  tab.type("Name", "Half done")
  press_make(tab)
  click_all(tab, ["Back", "Edit Nook"])
  expect tab.is_visible("It's ready to be saved.")
  tab.type("Name", "Cranny")
  if each(true, false) { click_all(tab, ["Save changes", "Charters"]) } else { tab.click("Back") }
  tab.click("Workshop")
  expect tab.value("Name") == "Half done" and tab.texts(css(".chosen .pick")) == ["Ski bag"]
  expect tab.is_visible("Nothing can hold this luggage still.")
}

test "a design that's changed and changed back is the same puzzle" {
  tab = open_jazz_and_nook()
  start_editing(tab, "Jazz Night")
  tab.type("Columns", "5")
  click_all(tab, ["Wall at column 5, row 1", "Hatbox", "Hatbox"])
  tab.type("Columns", "4")
  press_save(tab)
  expect_jazz_as_it_began(tab, "Jazz Night")
}

test "an edit into another charter's puzzle is refused without a question, and costs neither" {
  tab = open_jazz_and_nook()
  before = saves(tab)
  (name, other) = each(("Jazz Night", "Nook"), ("Nook", "Jazz Night"))
  start_editing(tab, name)
  click_all(tab, ["Start from", css("[role=menuitem]", text: other)])
  press_save(tab)
  expect tab.is_visible("You already have this puzzle, as “{other}”.")
  expect tab.is_visible("Editing “{name}”") and saves(tab) == before
}

test "an edit into an unreadable charter's puzzle is refused, and its stars can still come back" {
  tab = open_with_old_charters([jazz_night, jazz_duet], ridden: jazz_packing)
  tab.store(
    :local,
    "charters",
    (saves(tab).charters else "").replace(`"name":"Jazz Night"`, `"name":7`),
  )
  before = saves(tab)
  start_editing(tab, "Jazz Duet")
  tab.click(sextant_travels)
  press_save(tab)
  expect tab.has_text(css(".refused"), "it can't be read.") and saves(tab) == before
  click_all(tab, ["Back", "Copy Jazz Duet", sextant_travels])
  press_make(tab)
  expect listing(tab) == [("Jazz Duet", 3), ("Jazz Duet", 0)]
}

test "a new puzzle starts afresh even if saves were left behind for it" {
  tab = open_with_old_charters([jazz_duet])
  left_behind = saved_text(id_of(jazz_night), jazz_packing)
  for key in ["drafts", "records"] { tab.store(:local, key, left_behind) }
  start_editing(tab, "Jazz Duet")
  tab.click(sextant_travels)
  press_save(tab)
  expect perfect(tab) == [4, 3] and tab.count(css(".piece, .best")) == 0
}

test "stars that another tab earns during the search are asked about, even if this one slept" {
  tab = open_with_old_charters([jazz_night])
  start_editing(tab, "Jazz Night")
  click_all(tab, [sextant_travels, "Save changes"])
  record = saved_text(id_of(jazz_night), jazz_packing)
  tab.store(:local, "records", record, is_heard: each(true, false))
  wait(100ms)
  expect tab.is_visible(question)
}

test "an edit doesn't undo another tab's Remove or new puzzle, however late that came" {
  set_time_limit(120s)
  tab = open_jazz_and_nook()
  other = open_tab("/")
  (is_removed, is_asking) = (each(true, false), each(true, false))
  start_editing(tab, "Jazz Night")
  tab.type("Name", "Blues")
  if is_asking {
    tab.click("Wall at column 1, row 1")
    press_save(tab)
  }

  if is_removed {
    remove_charter(other, 1)
  } else {
    have_the_sextant_travel(other)
    other.click(accept)
  }

  before = saves(other)
  if is_asking { tab.click(accept) } else { press_save(tab) }
  expect tab.is_visible("This charter has been changed or removed in another tab.")
  expect saves(tab) == before and tab.value("Name") == "Blues"
}

test "tabs that save edits at the same time lose no charter, and keep a puzzle once" {
  set_time_limit(120s)
  narrow = Design { ..nook, name: "Cranny", width: 3 }
  tabs = [open_with_old_charters([nook, jazz_night, narrow]), open_tab("/"), open_tab("/")]
  for (tab, name) in [(tabs[0], "Nook"), (tabs[1], "Cranny"), (tabs[2], "Jazz Night")] {
    start_editing(tab, name)
    tab.type("Name", "New {name}")
  }

  for tab in tabs[..2] { tab.type("Columns", "5") }
  for tab in tabs { tab.click("Save changes") }
  wait(100ms)
  expect tabs[1].is_visible("You already have this puzzle, as “New Nook”.")
  click_all(tabs[1], ["Back", "Back to the train"])
  for tab in tabs {
    expect listing(tab) == [("New Nook", 0), ("New Jazz Night", 0), ("Cranny", 0)]
  }
}

// A browser whose storage is really full still takes a text that's shorter than the last, which
// set_storage_full doesn't. Chromium has room for 5 MiB of keys and texts.
fn fill_storage(tab: BrowserTab) {
  _ = tab.bounding_box(css("html"))  // This moves the test to Chromium.
  used = tab.stored_keys(:local).sum(key => key.size + (tab.stored(:local, key) else "").size)
  tab.store(:local, "filler", "x".repeat(5 * 1024 * 1024 - used - "filler".size))
}

test "an edit that the browser has no room for leaves the stored charter its packing and stars" {
  set_time_limit(120s)
  tab = open_jazz_and_nook()
  fill_storage(tab)
  start_editing(tab, "Jazz Night")
  tab.type("Name", "👨‍👩‍👧‍👦".repeat(30))
  tab.click(sextant_travels)
  press_save(tab)
  tab.click(accept)
  expect perfect(tab) == [2, 2] and tab.is_visible("Your changes couldn't be saved on this device.")
  tab.reload()
  click_all(tab, ["Charters", css(".charters li:first-child .open")])
  expect_jazz_as_it_began(tab, "Jazz Night")
}

test "a charter is edited by keys alone, and the focus is never lost" {
  tab = open_jazz_and_nook()
  tab.press_in("Charters", "enter")
  press_all(tab, "tab tab tab")
  expect tab.is_focused("Edit Jazz Night")
  tab.press("enter")
  expect tab.is_focused(css("#workshop"))
  tab.press_in(sextant_travels, "space")
  for answer in ["enter", "tab enter"] {
    tab.press_in("Name", "enter")
    wait(100ms)
    expect tab.is_focused("Cancel")
    press_all(tab, answer)
    expect tab.is_focused(if answer == "enter" { "Name" } else { "Charters" })
  }

  expect perfect(tab) == [2, 2]
}

test "on a phone either way up, a finger can edit a charter, and no long name hides a button" {
  set_time_limit(120s)
  (width, height) = each((320, 568), (375, 720), (667, 375))
  name = "W".repeat(30)
  open_with_old_charters([Design { ..jazz_night, name }, nook], ridden: jazz_packing).close()
  tab = open_blank_tab()
  tab.add_touch_screen()
  tab.resize(width, height)
  tab.visit("/")
  tab.tap("Charters")
  row = tab.bounding_box(css(".charters li:first-child"))
  expect tab.bounding_boxes(css(".deeds button"))
    .all(box => row.x <= box.x and box.x + box.width <= row.x + row.width and box.width >= 44.0)
  tab.tap("Edit {name}")
  expect not tab.overflows_horizontally(css("dialog"))
  for target in [sextant_travels, "Save changes"] { tab.tap(target) }
  wait(100ms)
  expect not tab.overflows_horizontally(css("dialog.confirm"))
  tab.tap(accept)
  expect perfect(tab) == [2, 2]

  start_editing(tab, "Nook")
  click_all(tab, ["Start from", css("[role=menuitem]", text: name)])
  press_save(tab)
  expect tab.has_text(css(".refused"), name) and not tab.overflows_horizontally(css("dialog"))
}
