import test_tabs { css, wait }
import ./helpers/layouts { piece }
import ./helpers/page_steps { call, open_packed, ride_to_the_end }

with test_tabs

test "the verdict names every case that slid, however late and even if it slid back, and no other" {
  // ...ccc
  // ssssc.
  // ....ch
  tab = open_packed("Teeter Cross", [
    piece(:camera, 3, 0), piece(:skis, 0, 1), piece(:hatbox, 5, 2),
  ])
  tab.set_frame_rate(10)
  tab.click("Depart")
  for (heading, remark) in [
    ("Braking!", "Everything holds."),
    ("Speeding up!", "Everything holds."),
    ("Left bend!", "There goes the ski bag."),
    ("Right bend!", "There go the ski bag and the hatbox."),
    ("Pulling in…", "The next stop is Teeter Cross."),
    ("What a clatter!", "The hatbox and the ski bag slid."),
  ] {
    wait(2s)
    expect call(tab) == [heading, remark]
  }

  expect tab.texts(css(".lurch small")) == ["all held", "all held", "1 loose", "2 loose"]
  tab.click("Repack")
  expect tab.texts(css(".lurch[aria-pressed=true] b")) == ["Left bend"]
}

test "the verdict blames both a case left behind, and one that slid only as the train sped up" {
  tab = open_packed("Teeter Cross", [piece(:camera, 3, 0)])
  ride_to_the_end(tab)
  expect call(tab) == [
    "Left on the platform!",
    "Lady Fennimore can't do without the hatbox. The camera case slid.",
  ]
}

test "the verdict names each of the passenger's cases that's missing, and not the one aboard" {
  tab = open_packed("Rattle Gorge", [piece(:trombone, 0, 0)])
  ride_to_the_end(tab)
  expect call(tab)[1]
    == "The Switchback Trio can't do without the saxophone case and the accordion. "
      + "The trombone case slid."
}

test "a crowded car that stays put earns one star, and is told how much floor could be bare" {
  // ccctth
  // .c.ttt
  // .cssss
  pieces = [piece(:hatbox, 5, 0), piece(:skis, 2, 2), piece(:tuba, 3, 0), piece(:camera, 0, 0)]
  tab = open_packed("Teeter Cross", pieces)
  ride_to_the_end(tab)
  expect call(tab) == [
    "Safe and sound",
    "4 cases stayed put, with 3 squares of bare floor. It can be done with 8 bare.",
  ]
  expect tab.count(css(".award .earned")) == 1 and tab.texts(css(".bare text")) == ["1", "2", "3"]
  for middle in ["50 150", "250 150", "50 250"] {
    expect tab.count(css("[transform='translate({middle})'] > .bare")) == 1
  }

  expect tab.texts(css(".choices button")) == ["Repack", "Next leg"]
  expect tab.is_visible("Teeter Cross, 1 star")
    and tab.is_visible("Your best: 3 bare, with 4 cases.")
}
