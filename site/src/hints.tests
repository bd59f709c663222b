import test_tabs { css }
import ./helpers/layouts { piece }
import ./helpers/page_steps { open_leg, pack }

with test_tabs

test "each hint chalks one more case that isn't yet in place, on this leg alone" {
  tab = open_leg("Teeter Cross")
  pack(tab, [piece(:hatbox, 0, 0, turns: 1)])
  tab.click("Hint")
  expect tab.name_of(css(".hint")) == "Hint: ski bag, column 3, row 1, turned 0°"
  tab.click("Hint")
  expect tab.texts(css(".hint text")) == ["ski", "antler"] and tab.is_disabled("Hint")
  pack(tab, [piece(:skis, 2, 0, turns: 2)])
  expect tab.texts(css(".hint text")) == ["antler"]
  tab.click(css(".stop:first-child"))
  expect tab.count(css(".hint")) == 0 and tab.is_enabled("Hint")
}
