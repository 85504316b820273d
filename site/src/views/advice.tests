import test_tabs { css, wait }
import ../player { open_morning }

with test_tabs

test "what a nudge says is brought into view, from the foot of the screen" {
  tab = open_morning(8)
  tab.resize(each(320, 1280), 600)
  tab.focus("Nudge")
  button = tab.bounding_box("Nudge")
  tab.scroll_by(css("html"), 0.0, button.y + button.height - 600.0)
  for keys in [["enter"], ["tab", "enter"]] {
    for key in keys { tab.press(key) }
    wait(1s)
    nudge = tab.bounding_box(css(".nudge"))
    expect 0.0 <= nudge.y and nudge.y + nudge.height <= 600.0
  }

  expect tab.is_visible("Use it")
}
