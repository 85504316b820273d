// In the first morning, Bruno walks from (1, 1) to (5, 3), which takes six of the 15 minutes.
import random
import test_tabs { css, open_tab }
import ./player {
  Silent, arrange, choose, chosen, click_tile, flags, is_nudged, nudge_in, open_morning, open_saved,
  plans_win, point, press_keys, save_in, show_nudge, start_drag, stops, tile, times,
}
import ./rules/puzzles
import ./rules/solutions
import ./rules/town { Spot }
import ./sound/speaker { Speaker }

with test_tabs, Speaker = Silent {}

test "a click adds a stop, and a second click removes it" {
  tab = open_morning(1)
  click_tile(tab, 7, 3)
  expect flags(tab) == 1 and times(tab, :bruno) == "7:00 to 7:10"
  expect tab.texts(css(".minute")).join(" ") == "0 1 2 3 4 5 6 7,9 8 10"
  click_tile(tab, 7, 3)
  expect flags(tab) == 0 and times(tab, :bruno) == "7:00 to 7:06"
}

test "a stop that's too far, or across the river, is refused with the reason" {
  tab = open_morning(1)
  click_tile(tab, 11, 1)
  expect tab.is_visible("That would take Bruno 22 minutes, and there are only 15.")
  expect flags(tab) == 0
  tab.click("Morning 5")
  click_tile(tab, 6, 4)
  expect tab.is_visible("No street leads there from Bruno’s door.") and flags(tab) == 0
}

test "a dragged stop stays at the last tile that would do" {
  tab = open_morning(1)
  click_tile(tab, 7, 3)
  start_drag(tab, [(7, 3), (8, 3), (9, 3), (11, 1)])
  tab.pointer_up()
  expect stops(tab) == [tile(8, 3)]
  expect times(tab, :bruno) == "7:00 to 7:12"
  expect tab.is_visible("That would take Bruno 22 minutes, and there are only 15.")
}

test "a click that slips off the street still counts" {
  tab = open_morning(1)
  start_drag(tab, [(7, 3), (7, 4)])
  tab.pointer_up()
  expect flags(tab) == 1 and times(tab, :bruno) == "7:00 to 7:10"
}

test "a long walk leaves earlier, and dragging it back restores the departure" {
  tab = open_morning(1)
  tab.type("Bruno leaves at", "7")
  start_drag(tab, [(6, 3), (8, 3)])
  expect times(tab, :bruno) == "7:03 to 7:15"
  point(tab, 4, 3)
  tab.pointer_up()
  expect times(tab, :bruno) == "7:07 to 7:13"
}

test "a stop that's dropped on another merges with it" {
  tab = open_morning(1)
  click_tile(tab, 6, 1)
  click_tile(tab, 7, 3)
  start_drag(tab, [(7, 3), (6, 1)])
  tab.pointer_up()
  expect flags(tab) == 1 and times(tab, :bruno) == "7:00 to 7:08"
}

test "Escape abandons a drag" {
  tab = open_morning(1)
  start_drag(tab, [(6, 3), (8, 3)])
  expect flags(tab) == 1
  tab.press("escape")
  point(tab, 7, 3)
  tab.pointer_up()
  expect flags(tab) == 0 and times(tab, :bruno) == "7:00 to 7:06"
}

test "an interrupted touch, or a second finger, abandons a drag" {
  tab = open_morning(1)
  tab.finger_down(css("#town"), 390.0, 210.0)
  tab.finger_move(css("#town"), 510.0, 210.0)
  expect flags(tab) == 1
  if each(true, false) {
    tab.cancel_touch()
  } else {
    tab.finger_down(css("#town"), 390.0, 330.0, finger: 2)
  }

  expect flags(tab) == 0
}

test "undoing in the middle of a drag abandons the drag" {
  tab = open_morning(1)
  click_tile(tab, 6, 3)
  tab.pointer_down()
  point(tab, 7, 3)
  tab.press("ctrl+z")
  point(tab, 8, 3)
  tab.pointer_up()
  expect times(tab, :bruno) == "7:00 to 7:06"
}

test "another tab's change of plans abandons a drag" {
  (other, tab) = (open_morning(1), open_morning(1))
  start_drag(tab, [(6, 3), (7, 3)])
  expect times(tab, :bruno) == "7:00 to 7:10"
  other.type("Pip leaves at", "3")
  expect times(tab, :bruno) == "7:00 to 7:06" and times(tab, :pip) == "7:03 to 7:13"
  point(tab, 8, 3)
  tab.pointer_up()
  expect flags(tab) == 0 and tab.is_disabled("Undo")
}

test "a drag goes on through another tab's Show me" {
  (other, tab) = (open_morning(1), open_morning(1))
  start_drag(tab, [(6, 3), (7, 3)])
  show_nudge(other)
  expect is_nudged(tab) and stops(tab) == [tile(7, 3)]
  point(tab, 8, 3)
  tab.pointer_up()
  expect stops(tab) == [tile(8, 3)] and times(tab, :bruno) == "7:00 to 7:12"
  expect tab.is_enabled("Undo")
}

test "clicking someone, their home or their errand chooses them" {
  tab = open_morning(1)
  match each(0, 1, 2) {
    0 => tab.click(css(".outdoors.person-pip"))
    1 => click_tile(tab, 3, 2)
    else => click_tile(tab, 11, 0)
  }

  expect chosen(tab) == "Pip" and flags(tab) == 0
}

test "the keys add and remove a stop, and the cursor stays on the map" {
  tab = open_morning(1)
  press_keys(tab, "left left right right enter")
  expect stops(tab) == [tile(2, 1)]
  tab.press("enter")
  expect flags(tab) == 0
}

test "the keys can send someone down a street and back to a tile that they've passed" {
  tab = open_morning(1)
  choose(tab, :pip)
  press_keys(tab, "right right right enter right space left left left space")
  expect tab.texts(css(".minute"))[..5] == ["0", "1,5", "2,4,6", "3,7", "8"]
}

const arrows = [("right", 1, 0), ("left", -1, 0), ("down", 0, 1), ("up", 0, -1)]

test "the keys make the same plans as the pointer does, over any clicks and drags" {
  set_time_limit(3m)
  (by_pointer, by_keys) = (open_tab("/"), open_tab("/", browser: "keyboard"))
  var dice = random.new(each(1, 2))
  for _ in 0..15 {
    var x = 1 + dice.below(7), y = [1, 3][dice.below(2)]
    start_drag(by_pointer, [(x, y)])

    // After Escape, the cursor starts again from Bruno's doorstep.
    press_keys(by_keys, "escape left up")
    for _ in 0..x { by_keys.press("right") }
    for _ in 0..y { by_keys.press("down") }
    ending = ["space", "space", "enter", "escape", "click"][dice.below(5)]
    var would_remove = by_keys.count(css(".stop[transform='{tile(x, y)}']")) == 1
    if ending != "click" {
      by_keys.press("space")
      for _ in 0..dice.below(5) {
        (key, right, down) = arrows[dice.below(4)]
        (x, y) = ((x + right).clamp(0, 11), (y + down).clamp(0, 6))
        point(by_pointer, x, y)
        by_keys.press(key)
        if puzzles.all[0].setting.town.is_street(Spot { x, y }) { would_remove = false }
      }

      // The keys put back a stop that has been on no other street, where the pointer removes it.
      if ending == "escape" or would_remove { by_pointer.press("escape") }
    }

    by_pointer.pointer_up()
    by_keys.press(if ending == "click" { "enter" } else { ending })
    expect by_keys.texts(css(".minute")) == by_pointer.texts(css(".minute"))
    expect save_in(by_keys) == save_in(by_pointer)
  }

  expect flags(by_keys) > 1
}

test "a stop that the keys hold ignores the pointer, and is put back on leaving or playing" {
  tab = open_morning(1)
  press_keys(tab, "right space")
  expect tab.is_visible("Space puts the stop down, and Escape puts it back.")
  point(tab, 7, 3)
  tab.hover("Play the morning")
  tab.press("right")
  expect stops(tab) == [tile(3, 1)]
  tab.press(each("tab", "p"))
  expect flags(tab) == 0 and tab.is_disabled("Undo")
}

test "a key that's held down on the map acts once" {
  tab = open_morning(1)
  press_keys(tab, "right")
  key = each("enter", "space")
  tab.key_down(key)
  tab.key_repeat(key)
  tab.key_up(key)
  if key == "space" { tab.press(key) }
  expect flags(tab) == 1
}

test "Space puts a stop back down where it was, or was last on the street, with no step to undo" {
  tab = open_morning(2)
  arrange(tab, [solutions.move(:bruno, 0, [(5, 2)]), solutions.move(:flora, 3, [(9, 3)])])
  tab.reload()
  press_keys(tab, "right right right down")
  for keys in ["space space", "space right space"] {
    press_keys(tab, keys)
    expect stops(tab) == [tile(5, 2)] and tab.is_disabled("Undo")
  }

  tab.click("Nudge")
  expect nudge_in(tab) == [plans_win]
}

test "Space adds a stop where there's none, and moves it, and Enter removes it" {
  tab = open_morning(2)
  press_keys(tab, "right right right down space space")
  expect stops(tab) == [tile(5, 2)]
  press_keys(tab, "space up space")
  expect stops(tab) == [tile(5, 1)]
  press_keys(tab, "enter")
  expect flags(tab) == 0
}

// Bruno leaves as late as he can, so that a longer walk would have to leave earlier.
const two_stops = `{"last_opened": "twinkle", "plans": {"twinkle": {"bruno": `
  + `{"departure": 5, "stops": [{"x": 5, "y": 2}, {"x": 5, "y": 5}]}}}}`

test "however the keys carry a stop, it ends on its last street, and if that's its own, as it was" {
  set_time_limit(2m)
  tab = open_saved(two_stops)
  press_keys(tab, "right right right down p space")

  origin = Spot { x: 5, y: 2 }
  var spot = origin, last_street = origin, has_left = false
  for _ in 0..each(0, 1, 2) {
    (key, right, down) = each(arrows)
    tab.press(key)
    spot = spot.moved(right, down)
    if puzzles.all[1].setting.town.is_street(spot) { last_street = spot }
    if last_street != origin { has_left = true }
  }

  tab.press(each("space", "enter"))
  expect tab.is_visible("Pause") == not has_left
  expect tab.is_disabled("Undo") == (last_street == origin)
  if last_street == origin { expect save_in(tab) == two_stops }

  tab.reload()
  expect flags(tab) == 2
  expect stops(tab)[0] == tile(last_street.x, last_street.y)
}
