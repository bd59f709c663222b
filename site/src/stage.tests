import test_tabs { BrowserTab, css, open_tab }
import ./helpers/charter_steps { make_charter }
import ./helpers/fixtures { jazz_night }

with test_tabs

// The one that the train leaves, and then the one that it reaches.
fn platforms(tab: BrowserTab) -> List<Text> { tab.texts(css(".paving ~ text")) }

test "a leg leaves from the station before it, and a charter from the start of the line" {
  tab = open_tab("/")
  expect platforms(tab) == ["Level Junction", "Little Wobbling"]
  tab.click("Teeter Cross, 0 stars")
  expect platforms(tab) == ["Little Wobbling", "Teeter Cross"]
  make_charter(tab, jazz_night)
  expect platforms(tab) == ["Level Junction", "Jazz Night"]
}
