import test_tabs { BrowserTab, css, open_tab }
import ./player {
  Pointer, click_tile, departures, flags, open_morning, point, show_nudge, skip_through, times,
}

with test_tabs

test "changes are undone and redone one at a time, and the result is saved" {
  tab = open_morning(1)
  expect tab.is_disabled("Undo") and tab.is_disabled("Start over")
  tab.type("Pip leaves at", "3")
  tab.type("Bruno leaves at", "1")
  tab.click("Start over")
  expect departures(tab) == ["7:00", "7:00"]
  tab.click("Undo")
  expect departures(tab) == ["7:01", "7:03"]
  for key in ["ctrl+z", "ctrl+z", "ctrl+z", "ctrl+shift+z"] { tab.press(key) }
  tab.reload()
  expect departures(tab) == ["7:00", "7:03"]
}

test "Undo goes back 200 steps, and no further" {
  set_time_limit(5m)
  tab = open_morning(1)
  tab.focus("Pip leaves at")
  for _ in 0..2 { tab.press("right") }
  for _ in 0..100 {
    for key in ["right", "left"] { tab.press(key) }
  }

  for _ in 0..199 { tab.press("ctrl+z") }
  expect tab.is_enabled("Undo")
  tab.press("ctrl+z")
  expect times(tab, :pip) == "7:02 to 7:12" and tab.is_disabled("Undo")
}

test "starting untouched plans over stops a morning in every tab, and undoing that only in its own" {
  set_time_limit(2m)
  (tab, other) = (open_morning(1), open_morning(1))
  if each(true, false) { player.toggle_pin(tab, :bruno) }
  show_nudge(tab)
  for (control, does_other_play_on) in [("Start over", false), ("Undo", true)] {
    for either in [tab, other] { either.click("Play the morning") }
    tab.click(control)
    expect tab.is_visible("Play the morning") and other.is_visible("Pause") == does_other_play_on
  }
}

test "dragging a bar along the morning is one step to undo" {
  tab = open_morning(1)
  Pointer.mouse.hold_bar(tab, :bruno, [3, 4, 5, 7])
  expect times(tab, :bruno) == "7:04 to 7:10"
  tab.pointer_up()
  tab.click("Undo")
  expect times(tab, :bruno) == "7:00 to 7:06" and tab.is_disabled("Undo")
}

test "undoing in the middle of a drag abandons the drag" {
  tab = open_morning(1)
  click_tile(tab, 6, 3)
  tab.pointer_down()
  point(tab, 7, 3)
  tab.press("ctrl+z")
  point(tab, 8, 3)
  tab.pointer_up()
  expect times(tab, :bruno) == "7:00 to 7:06"
}

test "Undo takes back a win's ovation, and never reaches into another morning" {
  tab = open_morning(1)
  tab.type("Pip leaves at", "1")
  tab.type("Pip leaves at", "3")
  skip_through(tab)
  expect tab.count(css(".ovation")) == 1
  tab.click("Undo")
  expect tab.count(css(".ovation")) == 0
  tab.click("Morning 2")
  expect tab.is_disabled("Undo") and tab.is_disabled("Redo")
}

test "a bar stays where an interrupted touch left it, through later changes and a reload" {
  tab = open_morning(1)
  Pointer.finger.hold_bar(tab, :bruno, [3, 7])
  tab.cancel_touch()
  expect times(tab, :bruno) == "7:04 to 7:10"
  tab.type("Pip leaves at", "1")
  tab.reload()
  expect times(tab, :bruno) == "7:04 to 7:10"
}

test "two fingers can slide two bars at once" {
  tab = open_morning(1)
  Pointer.finger.hold_bar(tab, :bruno, [3, 7])
  Pointer.finger.hold_bar(tab, :pip, [5, 8], finger: 2)
  for finger in [1, 2] { tab.finger_up(finger: finger) }
  expect departures(tab) == ["7:04", "7:03"]
}

type Control = brunos_bar | pips_bar | town

fn hold(tab: BrowserTab, control: Control, finger: Int) {
  match control {
    :brunos_bar => Pointer.finger.hold_bar(tab, :bruno, [3, 5], finger: finger)
    :pips_bar => Pointer.finger.hold_bar(tab, :pip, [5, 8], finger: finger)
    :town => {
      tab.finger_down(css("#town"), 270.0, 230.0, finger: finger)
      tab.finger_move(css("#town"), 330.0, 230.0, finger: finger)
    }
  }
}

// A drag on the map is abandoned if a bar is slid meanwhile, or if it's interrupted.
test "whatever two fingers hold and however they end, each bar stays where it was slid" {
  set_time_limit(2m)
  (first, second) = (each(Control.all), each(Control.all))
  if first == second { return }
  tab = open_tab("/")
  hold(tab, first, 1)
  hold(tab, second, 2)
  (lifted, is_interrupted) = each((1, false), (2, false), (1, true), (2, true))
  tab.finger_up(finger: lifted)
  if is_interrupted { tab.cancel_touch() } else { tab.finger_up(finger: 3 - lifted) }

  expect flags(tab) == if second == :town and (lifted == 2 or not is_interrupted) { 1 } else { 0 }
  tab.reload()
  expect departures(tab) == [
    if [first, second].has(:brunos_bar) { "7:02" } else { "7:00" },
    if [first, second].has(:pips_bar) { "7:03" } else { "7:00" },
  ]
}
