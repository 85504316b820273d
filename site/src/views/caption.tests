import test_tabs { css }
import ../player { click_tile, open_morning }

with test_tabs

test "with the pointer off the map, the caption says what can be done" {
  tab = open_morning(1)
  expect tab.texts(css(".caption"))
    == ["Click a street to send Bruno by it. The numbers are minutes past seven."]
  click_tile(tab, 7, 3)
  tab.hover("Play the morning")
  expect tab.texts(css(".caption"))
    == ["Click a street to send Bruno by it. Drag a flag to move it, or click it to remove it."]
}
