import test_tabs { css, open_tab }

with test_tabs

test "each stop on the line has its own car and rack" {
  tab = open_tab("/")
  expect tab.texts(css("h2")) == ["Little Wobbling"]
  expect tab.texts(css(".slot span")) == ["Trombone case", "Boot box", "Tuba case", "Saddle trunk"]
  expect tab.texts(css(".slot small")) == ["must travel", "4 squares", "5 squares", "5 squares"]
  expect tab.count(css(".parquet")) == 12 and tab.count(css(".slot .tag")) == 1

  tab.click("Pillar's End, 0 stars")
  expect tab.is_visible("Leg 6 of 12, to") and tab.count(css(".parquet")) == 34
  expect tab.attribute(css(".fixture"), "transform") == "translate(350 250)"
}
