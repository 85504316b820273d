import test_tabs
import ./player { clock, open_morning }

with test_tabs

test "the keys wind the clock within the morning, play it and mute it" {
  tab = open_morning(1)
  for key in [",", ".", ".", ".", ","] { tab.press(key) }
  expect clock(tab) == "7:02"
  tab.type("Clock", "15")
  for key in [".", ","] { tab.press(key) }
  expect clock(tab) == "7:14"
  for key in ["m", "p"] { tab.press(key) }
  expect tab.is_visible("Pause") and tab.is_visible("Unmute")
}
