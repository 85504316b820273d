import test_tabs { css }
import ../player { click_tile, open_morning, point }

with test_tabs

test "with the pointer off the map, the caption says what can be done" {
  tab = open_morning(1)
  expect tab.texts(css(".caption"))
    == ["Click a street to send Bruno by it. The numbers are minutes past seven."]
  click_tile(tab, 7, 3)
  tab.hover("Play the morning")
  expect tab.texts(css(".caption"))
    == ["Click a street to send Bruno by it. Drag a flag to move it, or click it to remove it."]
}

test "the caption says who passes a tile and when, or whose building it is" {
  tab = open_morning(1)
  click_tile(tab, 7, 3)
  point(tab, 6, 3)
  expect tab.is_visible("Passing here: Bruno at 7:07 and 7:09, Pip at 7:03.")
  point(tab, 3, 2)
  expect tab.is_visible("Pip the paperboy lives here.")
  point(tab, 5, 2)
  expect tab.is_visible("Bruno’s errand ends here, at the café.")
}
