import test_tabs { css }
import ./player { departures, open_morning, show_nudge, skip_through, times }

with test_tabs

test "changes are undone and redone one at a time, and the result is saved" {
  tab = open_morning(1)
  expect tab.is_disabled("Undo") and tab.is_disabled("Start over")
  tab.type("Pip leaves at", "3")
  tab.type("Bruno leaves at", "1")
  tab.click("Start over")
  expect departures(tab) == ["7:00", "7:00"]
  tab.click("Undo")
  expect departures(tab) == ["7:01", "7:03"]
  for key in ["ctrl+z", "ctrl+z", "ctrl+z", "ctrl+shift+z"] { tab.press(key) }
  tab.reload()
  expect departures(tab) == ["7:00", "7:03"]
}

test "Undo goes back 200 steps, and no further" {
  set_time_limit(5m)
  tab = open_morning(1)
  tab.focus("Pip leaves at")
  for _ in 0..2 { tab.press("right") }
  for _ in 0..100 {
    for key in ["right", "left"] { tab.press(key) }
  }

  for _ in 0..199 { tab.press("ctrl+z") }
  expect tab.is_enabled("Undo")
  tab.press("ctrl+z")
  expect times(tab, :pip) == "7:02 to 7:12" and tab.is_disabled("Undo")
}

test "starting untouched plans over stops a morning in every tab, and undoing that only in its own" {
  set_time_limit(2m)
  (tab, other) = (open_morning(1), open_morning(1))
  if each(true, false) { player.toggle_pin(tab, :bruno) }
  show_nudge(tab)
  for (control, does_other_play_on) in [("Start over", false), ("Undo", true)] {
    for either in [tab, other] { either.click("Play the morning") }
    tab.click(control)
    expect tab.is_visible("Play the morning") and other.is_visible("Pause") == does_other_play_on
  }
}

test "Undo takes back a win's ovation, and never reaches into another morning" {
  tab = open_morning(1)
  tab.type("Pip leaves at", "1")
  tab.type("Pip leaves at", "3")
  skip_through(tab)
  expect tab.count(css(".ovation")) == 1
  tab.click("Undo")
  expect tab.count(css(".ovation")) == 0
  tab.click("Morning 2")
  expect tab.is_disabled("Undo") and tab.is_disabled("Redo")
}
