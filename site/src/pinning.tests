import test_tabs { BrowserTab, becomes_true, css, wait }
import ./player {
  Pointer, Silent, arrange, choose, chosen, click_tile, flags, is_nudged, marks, open_morning, over,
  pinned, plans_win, play_through, point, press_keys, times, toggle_pin, track, track_y,
}
import ./rules/solutions { move }
import ./sound/speaker { Speaker }

with test_tabs, Speaker = Silent {}

// Waits for the words to go, so that the next try has to say them again.
fn expect_pip_refused(tab: BrowserTab) {
  expect tab.is_visible("Pip’s walk is pinned.")
  expect flags(tab) == 1 and times(tab, :pip) == "7:00 to 7:14"
  expect becomes_true(10s, () => not tab.is_visible("Pip’s walk is pinned."))
}

test "a pinned walker can be chosen, but no click, drag or key changes a stop" {
  set_time_limit(2m)
  tab = open_morning(1)
  arrange(tab, [move(:pip, 0, [(8, 5)]), move(:bruno, 0, [])])
  toggle_pin(tab, :pip)
  choose(tab, :pip)
  expect tab.is_visible("Unpin Pip in the errands to change this walk.")
  for (x, y) in [(5, 5), (8, 5)] {
    click_tile(tab, x, y)
    expect_pip_refused(tab)
  }

  tab.pointer_down()
  point(tab, 7, 5)
  tab.pointer_up()
  expect_pip_refused(tab)
  for keys in ["enter", "right space left"] {
    press_keys(tab, keys)
    expect_pip_refused(tab)
  }

  toggle_pin(tab, :pip)
  choose(tab, :pip)
  click_tile(tab, 8, 5)
  expect times(tab, :pip) == "7:00 to 7:10"
}

test "a pinned bar chooses its walker and doesn't slide, and the others still do" {
  tab = open_morning(1)
  arrange(tab, [move(:pip, 0, [(8, 5)]), move(:bruno, 0, [])])
  toggle_pin(tab, :pip)
  Pointer.mouse.drag_bar(tab, :pip, [7, 10])
  tab.press("right")
  expect tab.is_disabled("Pip leaves at") and times(tab, :pip) == "7:00 to 7:14"
  expect chosen(tab) == "Pip"
  Pointer.mouse.drag_bar(tab, :bruno, [3, 5])
  expect times(tab, :bruno) == "7:02 to 7:08"
}

test "a pin is one step to undo, and Start over takes it away along with the plans" {
  tab = open_morning(1)
  tab.type("Pip leaves at", "3")
  toggle_pin(tab, :pip)
  for (control, pins, departure) in [
    ("Start over", "", "7:00"),
    ("Undo", "Pip", "7:03"),
    ("Undo", "", "7:03"),
    ("Undo", "", "7:00"),
    ("Redo", "", "7:03"),
    ("Redo", "Pip", "7:03"),
  ] {
    tab.click(control)
    expect pinned(tab).join(" ") == pins and times(tab, :pip).starts_with(departure)
  }

  tab.click("Nudge")
  expect tab.is_visible(plans_win)
  play_through(tab)
  expect marks(tab) == [", solved"]
}

test "the keys pin and unpin, and can undo onto a pin from the bar itself" {
  tab = open_morning(1)
  tab.focus("Pip leaves at")
  for key in ["tab", "enter"] { tab.press(key) }
  expect pinned(tab) == ["Pip"] and tab.is_focused("Pin Pip’s walk")
  for key in ["space", "shift+tab"] { tab.press(key) }
  expect pinned(tab) == [] and tab.is_focused("Pip leaves at")
  for key in ["ctrl+z", "right"] { tab.press(key) }
  expect pinned(tab) == ["Pip"] and times(tab, :pip) == "7:00 to 7:10"
  tab.press("ctrl+z")
  expect pinned(tab) == [] and tab.is_disabled("Undo")
}

test "pinning, and undoing it, leave a morning playing, and a win's tunes and mark alone" {
  tab = open_morning(1)
  tab.type("Pip leaves at", "3")
  tab.click("Play the morning")
  wait(1s)
  hushes = Speaker.hush.calls.size
  for control in ["Pin Pip’s walk", "Undo", "Redo", "Pin Bruno’s walk"] { tab.click(control) }
  expect tab.is_visible("Pause") and Speaker.hush.calls.size == hushes
  tab.click("Skip to the end")
  tree = tab.texts(css(".family"))
  toggle_pin(tab, :pip)
  expect tab.texts(css(".family")) == tree and tab.count(css(".ovation")) == 1
  expect marks(tab) == [", solved"] and not is_nudged(tab)
}

test "a pin keeps a bar where another finger has slid it, and puts back a stop that's held" {
  tab = open_morning(1)
  (target, from, to, y, expected) = each(
    (track(:bruno), over(tab, 3), over(tab, 5), track_y, "7:02 to 7:08"),
    (css("#town"), 390.0, 450.0, 230.0, "7:00 to 7:06"),
  )

  tab.finger_down(target, from, y)
  tab.finger_move(target, to, y)
  expect times(tab, :bruno) != "7:00 to 7:06"
  tab.press_in("Pin Bruno’s walk", "enter")
  tab.finger_move(target, to + 60.0, y)
  tab.finger_up()
  expect pinned(tab) == ["Bruno"] and times(tab, :bruno) == expected
}

test "a finger can pin a walk on a small phone" {
  tab = open_morning(9)
  tab.resize(320, 740)
  expect tab.bounding_boxes(css(".pin")).all(pin => pin.width >= 32.0 and pin.height >= 32.0)
  tab.tap("Pin Lena’s walk")
  expect pinned(tab) == ["Lena"]
}

test "undoing a pin leaves a morning playing, after a bar has been slid away and back" {
  tab = open_morning(1)
  toggle_pin(tab, :bruno)
  Pointer.mouse.hold_bar(tab, :pip, [5, 6, 5])
  is_still_held = each(false, true)
  if not is_still_held { tab.pointer_up() }
  for key in ["p", "ctrl+z"] { tab.press(key) }
  expect pinned(tab) == [] and tab.is_visible("Pause")
}
