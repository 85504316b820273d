import test_tabs { BrowserTab, css, wait }
import ../player { open_morning, stops, tile, times }

with test_tabs

test "hints come one person at a time, and start over for another morning" {
  tab = open_morning(4)
  tab.click("Hint")
  expect tab.texts(css(".hint p")) == ["Try Bruno → Wanda → …"]
  tab.click("Hint")
  expect tab.texts(css(".hint p")) == ["Try Bruno → Wanda → Pip → Viola"]
  expect tab.is_disabled("Hint")
  tab.click("Morning 1")
  expect tab.texts(css(".hint")) == ["Hint Nudge"] and tab.is_enabled("Hint")
}

fn is_on_screen(tab: BrowserTab, target: Str, height: Int) -> Bool {
  box = tab.bounding_box(target)
  0.0 <= box.y and box.y + box.height <= F64(height)
}

test "what a nudge says is brought into view, from the foot of the screen" {
  tab = open_morning(8)
  tab.resize(each(320, 1280), 600)
  before = times(tab, :sam)
  tab.focus("Nudge")
  button = tab.bounding_box("Nudge")
  tab.scroll_by(css("html"), 0.0, button.y + button.height - 600.0)
  tab.press("enter")
  wait(1s)
  expect is_on_screen(tab, css(".nudge"), 600)
  for key in ["tab", "enter"] { tab.press(key) }
  wait(1s)
  expect is_on_screen(tab, css(".nudge:has(#instruction)"), 600)
  for key in ["tab", "enter"] { tab.press(key) }
  wait(1s)
  expect times(tab, :sam) != before and tab.is_focused("Nudge") and is_on_screen(tab, "Nudge", 600)
}

test "on a phone, Show me brings the whole map, its sentence and Use it into view together" {
  set_time_limit(2m)
  tab = open_morning(8)
  (width, height) = each((360, 740), (320, 480), (740, 360), (991, 600))
  tab.resize(width, height)
  for control in ["Nudge", "Show me"] { tab.tap(control) }
  wait(1s)
  expect tab.attribute(css(".suggested-stop"), "transform") == tile(11, 4)
  expect tab.texts(css("#instruction"))
    == ["Have Sam leave at 7:00, with one stop, where it’s marked."]
  for target in [css("#town"), css(".suggested-stop"), css("#instruction"), "Use it"] {
    expect is_on_screen(tab, target, height)
  }

  (map, words) = (tab.bounding_box(css("#town")), tab.bounding_box(css("#instruction")))
  expect map.y + map.height <= words.y and not tab.overflows_horizontally(css("html"))
  tab.tap("Use it")
  expect stops(tab) == [tile(11, 4)]
}
