import test_tabs { BrowserTab, css, wait }
import ./helpers/layouts { piece }
import ./helpers/page_steps { call, open_leg, pack, place_of }
import ./luggage { Piece }

with test_tabs

fn depart_with(pieces: [Piece]) -> BrowserTab {
  tab = open_leg("Little Wobbling")
  tab.set_frame_rate(10)
  pack(tab, pieces)
  tab.click("Depart")
  tab
}

test "a loose case is thrown to each wall in turn, and is back in its place afterward" {
  tab = depart_with([piece(:trombone, 0, 0)])
  expect call(tab) == ["All aboard!", "The next stop is Little Wobbling."]
  wait(800ms)
  for (lurch, middle) in [
    ("Braking", "250 100"), ("Speeding up", "150 100"), ("Left bend", "150 200"),
    ("Right bend", "150 100"),
  ] {
    wait(2s)
    expect call(tab) == ["{lurch}!", "There goes the trombone case."]
    expect tab.attribute(css("#riding-trombone"), "transform") == "translate({middle})"
  }

  wait(3s)
  expect call(tab) == ["What a clatter!", "The trombone case slid."]
  expect tab.texts(css(".choices button")) == ["Repack"] and tab.count(css(".bare")) == 0
  tab.click("Repack")
  expect place_of(tab, :trombone) == "column 1, row 1, turned 0°"
  expect tab.texts(css(".fates li")) == ["Trombone case slides 1 square"]
}

test "a perfect layout earns three stars, and leads on to the next leg" {
  tab = depart_with([piece(:trombone, 0, 0, turns: 2), piece(:boots, 2, 0, turns: 1)])
  wait(2s)
  expect call(tab) == ["Braking!", "Everything holds."]
  expect tab.attribute(css("#riding-trombone .case-art"), "transform") == "matrix(-1 0 0 -1 0 0)"
  expect tab.texts(css(".lurch small")) == ["all held", "–", "–", "–"]
  tab.click("Skip ahead")
  expect call(tab) == [
    "Perfectly packed!",
    "2 cases stayed put, with 4 squares of bare floor. Nobody could leave more.",
  ]
  expect tab.name_of(css(".award .stars")) == "3 stars" and tab.count(css(".bare")) == 4
  tab.click("Next leg")
  expect tab.texts(css("h2")) == ["Teeter Cross"] and tab.is_disabled("Depart")
}

test "a bulkier layout earns fewer stars" {
  tab = depart_with([piece(:trombone, 0, 0, turns: 1), piece(:saddle, 2, 0, turns: 3)])
  wait(11s)
  expect call(tab) == [
    "Very nearly perfect",
    "2 cases stayed put, with 3 squares of bare floor. It can be done with 4 bare.",
  ]
  expect tab.count(css(".award .earned")) == 2
}

test "a layout that stays put doesn't score without the passenger's case" {
  tab = depart_with([piece(:tuba, 0, 0, turns: 1), piece(:saddle, 2, 0, turns: 1)])
  wait(11s)
  expect call(tab) == ["Left on the platform!", "Mr. Oompah can't do without the trombone case."]
  expect tab.name_of(css(".award .stars")) == "0 stars"
}

test "nothing can be repacked during a ride, and choosing another leg ends it" {
  tab = depart_with([piece(:trombone, 0, 0)])
  tab.press("ctrl+z")
  expect tab.is_disabled("Undo")
    and tab.is_disabled("Clear")
    and tab.count(css(".slot:enabled")) == 0
  tab.press("escape")
  expect place_of(tab, :trombone) == "column 1, row 1, turned 0°"

  tab.double_click("Depart")
  expect call(tab)[0] == "All aboard!"
  tab.click(css(".stop:last-child"))
  wait(11s)
  expect tab.count(css(".board, .piece")) == 0
}

test "someone who asks for less motion goes straight to the verdict" {
  tab = open_leg("Little Wobbling")
  tab.set_reduced_motion(true)
  pack(tab, [piece(:trombone, 0, 0)])
  tab.click("Depart")
  expect call(tab)[0] == "What a clatter!"
}
