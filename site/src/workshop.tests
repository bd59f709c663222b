import test_tabs { BrowserTab, css, open_blank_tab, open_tab }
import ./helpers/charter_steps { open_with_old_charters }
import ./helpers/fixtures { jazz_night }

with test_tabs

fn open_workshop() -> BrowserTab {
  tab = open_tab("/")
  tab.click("Charters")
  tab.click("Workshop")
  tab
}

fn status(tab: BrowserTab) -> Text { tab.texts(css(".workshop [role=status]")).join("") }

fn walls(tab: BrowserTab) -> Int { tab.count(css(".square[aria-pressed=true] .fixture")) }

fn chosen(tab: BrowserTab) -> List<Text> { tab.texts(css(".pick[aria-pressed=true]")) }

test "a sentence says what's missing, until nothing is" {
  tab = open_workshop()
  expect status(tab) == "It still needs a name, and a case that must travel."
  expect tab.count(css(".pick")) == 21
  tab.type("Name", "Jazz Night")
  tab.click("Hatbox")
  expect status(tab) == "It still needs a case that must travel."
  tab.click("The hatbox must travel")
  expect status(tab) == "It's ready to be made."
  for case in Case.all[1..8] { tab.click(words.capitalized(case.label)) }
  expect status(tab) == "It still needs a rack of at most 7 cases."
  tab.click("Valise")
  tab.type("Name", "   ")
  expect status(tab) == "It still needs a name."
}

test "the floor has 3 to 9 columns and 3 to 6 rows, and any square can be a wall" {
  tab = open_workshop()
  expect tab.texts(css(".particulars option")).join("") == "3456789" + "3456"
  tab.type("Columns", "9")
  tab.type("Rows", "6")
  for square in ["9, row 6", "1, row 1", "2, row 1", "1, row 1"] {
    tab.click("Wall at column {square}")
  }

  expect tab.count(css(".square")) == 54 and walls(tab) == 2
  tab.type("Rows", "3")
  expect tab.count(css(".square")) == 27 and walls(tab) == 1
}

test "a wall that a narrower floor leaves out is back when the floor grows again" {
  tab = open_workshop()
  tab.click("Wall at column 6, row 4")
  tab.type("Columns", "5")
  expect walls(tab) == 0
  tab.type("Columns", "6")
  expect walls(tab) == 1 and tab.attribute("Wall at column 6, row 4", "aria-pressed") == "true"
}

test "a design starts from any leg or charter, or from an empty car, and outlasts the workshop" {
  tab = open_with_old_charters([jazz_night])
  tab.click("Charters")
  tab.click("Copy Jazz Night")
  expect chosen(tab) == ["Hatbox", "Valise", "Sextant case", "Saxophone case"]
  expect tab.value("Name") == "Jazz Night" and tab.is_checked("The saxophone case must travel")

  tab.click("Start from")
  expect tab.texts(css("[role=menuitem]"))
    == ["An empty car"] + route.legs.map(leg => leg.station) + ["Jazz Night"]
  tab.click(css("[role=menuitem]", text: "St. Vertigo"))
  tab.press("escape")
  tab.click("Back to the train")
  tab.click("Charters")
  tab.click("Workshop")
  expect ["Name", "Columns", "Rows"].map(field => tab.value(field)) == ["St. Vertigo", "9", "6"]
  expect walls(tab) == 3 and chosen(tab).size == 7 and tab.count(css(".duty.required")) == 2

  tab.click("Start from")
  tab.click("An empty car")
  expect tab.value("Name") == "" and walls(tab) == 0 and chosen(tab) == []
}

test "Tab stops at one square, and the arrows reach the others" {
  tab = open_workshop()
  tab.focus("Rows")
  for key in ["tab", "left", "up", "right", "right", "down", "space", "left", "enter"] {
    tab.press(key)
  }

  for square in ["3, row 2", "2, row 2"] {
    expect tab.attribute("Wall at column {square}", "aria-pressed") == "true"
  }

  for key in ["tab", "space", "tab", "space"] { tab.press(key) }
  expect walls(tab) == 2 and tab.is_checked("The hatbox must travel")
}

test "on a phone either way up, a finger can reach every square and case, and nothing is cut off" {
  set_time_limit(120s)
  (width, height) = each((320, 568), (375, 720), (667, 375), (932, 430))
  tab = open_blank_tab()
  tab.add_touch_screen()
  tab.resize(width, height)
  tab.visit("/")
  for target in [
    "Charters",
    "Workshop",
    "Start from",
    css("[role=menuitem]", text: "St. Vertigo"),
  ] {
    tab.tap(target)
  }

  expect not tab.overflows_horizontally(css("dialog"))
  expect tab.bounding_boxes(css(".square"))
    .all(box => 30.0 <= box.width and (box.height - box.width).abs() < 1.0)
  for target in ["Wall at column 9, row 6", "Steamer trunk", "The hatbox must travel"] {
    tab.tap(target)
    footer = tab.bounding_box(css(".workshop footer"))
    expect footer.y + footer.height <= F64(height) + 0.5
  }

  expect walls(tab) == 4 and tab.texts(css(".offer:has(.required) .pick")) == ["Hatbox", "Valise"]
}

test "in a small window, the footer never covers the control that Tab reaches" {
  set_time_limit(120s)
  tab = open_workshop()
  (width, height) = each((320, 568), (667, 375))
  tab.resize(width, height)
  tab.focus("Rows")
  while not tab.is_focused("Steamer trunk") {
    tab.press("tab")
    expect not tab.bounding_box(css(":focus")).overlaps(tab.bounding_box(css(".workshop footer")))
  }
}
