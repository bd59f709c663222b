import test_tabs { css, wait }
import ./helpers/layouts { piece }
import ./helpers/page_steps { open_leg, open_packed, pack }

with test_tabs

test "the page counts, lists and draws who blocks whom" {
  tab = open_leg("Teeter Cross")
  expect tab.texts(css(".lurch small")) == ["–", "–", "–", "–"]

  // .hssss
  // tt....
  // ttt...
  pack(tab, [piece(:hatbox, 1, 0), piece(:skis, 2, 0), piece(:tuba, 0, 1)])
  expect tab.texts(css(".lurch small")) == ["1 loose", "2 loose", "1 loose", "all held"]

  tab.click(css(".lurch", showing: "Braking"))
  expect tab.texts(css(".fates li"))
    == ["Hatbox → ski bag → wall", "Ski bag → wall", "Tuba case slides 3 squares"]
  expect tab.texts(css(".fates .slides")) == ["Tuba case slides 3 squares"]
  expect tab.attribute(css(".chain"), "d")
    == "M 150 50 L 250 50 L 350 50 L 450 50 L 550 50 M 550 50"
  expect (tab.attribute(css(".loose"), "d") else "").starts_with("M 4 120 ")
  expect (tab.attribute(css(".resting-place"), "d") else "").starts_with("M 309 125 ")
  expect tab.count(css(".piece .tag")) == 1 and tab.count(css("#floor-hatbox .tag")) == 1

  tab.click(css(".lurch", showing: "Left bend"))
  expect tab.texts(css(".fates li"))
    == ["Hatbox → tuba case → wall", "Ski bag slides 1 square", "Tuba case → wall"]
  expect tab.attribute(css(".contact:first-of-type"), "transform") == "translate(150 50) rotate(90)"
  expect tab.attribute(css(".chevron:last-child"), "transform") == "translate(550 50) rotate(90)"

  tab.click(css(".lurch", showing: "Left bend"))
  expect tab.count(css(".fates, .chalk")) == 0
}

test "during a ride, who blocks whom goes by where the last lurch left the cases" {
  tab = open_packed("Teeter Cross", [piece(:hatbox, 0, 0), piece(:tuba, 0, 1)])
  tab.set_frame_rate(20)
  tab.click(css(".lurch", showing: "Speeding up"))
  expect tab.texts(css(".fates li")) == ["Hatbox → wall", "Tuba case → wall"]

  tab.click("Depart")
  wait(3500ms)
  expect tab.texts(css(".fates li")) == ["Hatbox slides 5 squares", "Tuba case slides 3 squares"]

  // Loose cases are marked only until they set off.
  expect tab.count(css(".loose")) == 2
  wait(1s)
  expect tab.count(css(".loose")) == 0
}

test "the ticket counts the bare floor and the cases, beside a perfect layout's" {
  tab = open_leg("Cider Halt")
  expect tab.texts(css(".figures dd")) == ["24", "perfect: 12", "0", "perfect: 3"]
  pack(tab, [piece(:tuba, 2, 1), piece(:golf, 0, 3)])
  expect tab.texts(css(".figures dd")) == ["16", "perfect: 12", "2", "perfect: 3"]
}
