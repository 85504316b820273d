// Sliding the bars, by a mouse and by fingers.
import random
import test_tabs { BrowserTab, css, open_tab }
import ../player {
  Pointer, Silent, belongings, choose, chosen, departures, flags, minute_width, nudge_in,
  open_morning, open_on_phone, over, plans_win, point, scroll_until, show_nudge, times, toggle_pin,
  track, track_y,
}
import ../sound/speaker { Speaker }

with test_tabs, Speaker = Silent {}

test "a swipe up from a bar or its track scrolls the page, and leaves the walk and the nudge" {
  tab = open_on_phone(1)
  tab.type("Pip leaves at", "3")
  tab.click("Nudge")
  for minute in [0, 4, 12, 15] {
    scroll_until(tab, track(:pip), 600.0)
    before = tab.bounding_box(track(:pip)).y
    tab.finger_down(track(:pip), over(tab, minute), 15.0)
    tab.finger_move(track(:pip), over(tab, minute), 15.0 - 150.0)
    tab.finger_up()
    expect tab.bounding_box(track(:pip)).y < before - 100.0
    expect times(tab, :pip) == "7:03 to 7:13"
    expect nudge_in(tab) == [plans_win]
  }

  expect times(open_morning(1), :pip) == "7:03 to 7:13"
  tab.click("Undo")
  expect times(tab, :pip) == "7:00 to 7:10" and tab.is_disabled("Undo")
}

test "no swipe that scrolls changes anything, wherever it starts and however it wobbles or slants" {
  set_time_limit(3m)
  (number, pinned) = each((5, Person.flora), (9, Person.wanda))
  tab = open_on_phone(number)
  toggle_pin(tab, pinned)
  tab.reload()
  show_nudge(tab)
  tab.press("p")
  before = belongings(tab)
  expect before.has("Pause") and nudge_in(tab).size == 2

  places = [track(:bruno), track(pinned), track(:sam), track(:viola)][..]
    + [css(".timetable header"), css(".timetable li.person-sam"), css("#advice")]
  var dice = random.new(number)
  for _ in 0..16 {
    place = places[dice.below(places.size)]
    scroll_until(tab, place, 400.0)
    box = tab.bounding_box(place)
    (x, y) = (box.width * (0.02 + 0.96 * dice.float()), box.height * (0.2 + 0.6 * dice.float()))
    (wobble, slant) = (F64(dice.below(25) - 12), F64(dice.below(121) - 60))
    tab.finger_down(place, x, y)
    tab.finger_move(place, (x + wobble).clamp(0.0, box.width), y)
    expect belongings(tab) == before
    tab.finger_move(place, (x + slant).clamp(0.0, box.width), y + [-150.0, 150.0][dice.below(2)])
    tab.finger_up()
    expect (tab.bounding_box(place).y - box.y).abs() > 20.0
    expect belongings(tab) == before
  }
}

test "a bar moves as far as the pointer, wherever it's held, as one step to undo" {
  pointer = each(Pointer.all)
  tab = pointer.open(1)
  tab.type("Pip leaves at", "3")
  for (from, to, expected) in [
    (12, 11, "7:02 to 7:12"),
    (4, 5, "7:04 to 7:14"),
    (4, 15, "7:05 to 7:15"),
  ] {
    pointer.drag_bar(tab, :pip, [from, to])
    expect times(tab, :pip) == expected
    tab.click("Undo")
    expect times(tab, :pip) == "7:03 to 7:13"
  }
}

test "a click on a bar only chooses its walker, and one on the empty track moves it unless pinned" {
  pointer = each(Pointer.all)
  tab = pointer.open(1)
  tab.type("Pip leaves at", "3")
  for control in ["Nudge", "Play the morning"] { tab.press_in(control, "enter") }
  for minute in [4, 12] {
    choose(tab, :bruno)
    pointer.drag_bar(tab, :pip, [minute])
    expect chosen(tab) == "Pip" and times(tab, :pip) == "7:03 to 7:13"
    expect tab.is_visible("Pause") and nudge_in(tab).size == 1
  }

  pointer.drag_bar(tab, :pip, [15])
  expect times(tab, :pip) == "7:05 to 7:15"
  toggle_pin(tab, :pip)
  pointer.drag_bar(tab, :pip, [10, 7])
  choose(tab, :bruno)
  pointer.drag_bar(tab, :pip, [0])
  expect chosen(tab) == "Pip" and times(tab, :pip) == "7:05 to 7:15"
}

test "the keys go on from a bar that's been clicked or dragged" {
  tab = open_morning(1)
  Pointer.mouse.drag_bar(tab, :pip, [5])
  tab.press("right")
  expect times(tab, :pip) == "7:01 to 7:11"
  Pointer.mouse.drag_bar(tab, :pip, [6, 8])
  tab.press("right")
  expect times(tab, :pip) == "7:04 to 7:14"
}

fn departure(tab: BrowserTab, person: Person) -> Int {
  times(tab, person)[2..4].to_int() else panic("those are the minutes")
}

test "wherever a bar is held and wherever it's taken, it's as far on as the pointer, if that fits" {
  set_time_limit(3m)
  pointer = each(Pointer.all)
  (number, deadline, person, duration) = each((1, 15, Person.pip, 10), (5, 13, Person.wanda, 5))
  tab = pointer.open(number)
  scroll_until(tab, track(person), 400.0)
  (width, minute) = (tab.bounding_box(track(person)).width, minute_width(tab))
  var dice = random.new(number)
  for _ in 0..8 {
    before = departure(tab, person)
    start = (F64(before) + 0.1 + dice.float() * (F64(duration) + 0.8)) * minute
    pointer.press(tab, track(person), start, track_y)
    var expected = before, is_sliding = pointer == :mouse
    for _ in 0..=dice.below(3) {
      reach = [1.0, 6.0][dice.below(2)] * minute
      x = (start + (2.0 * dice.float() - 1.0) * reach).clamp(0.0, width)
      pointer.move(tab, track(person), x, track_y)
      wanted = F64(before) + (x - start) / minute
      expected = wanted.round().to_int_clamped(0, deadline - duration)
      if (x - start).abs() > 15.0 { is_sliding = true }
      if is_sliding { expect departure(tab, person) == expected }
    }

    pointer.lift(tab)
    expect departure(tab, person) == expected
    if expected == before { continue }
    tab.press("ctrl+z")
    expect departure(tab, person) == before
    tab.press("ctrl+shift+z")
  }
}

test "a held bar never moves against the pointer, even after something else has moved it" {
  tab = open_morning(1)
  Pointer.mouse.drag_bar(tab, :pip, [5])
  Pointer.mouse.hold_bar(tab, :pip, [5, 9])
  expect departure(tab, :pip) == 4
  open_morning(1).type("Pip leaves at", "1")
  expect departure(tab, :pip) == 1
  Pointer.mouse.move_over(tab, :pip, 8)
  expect departure(tab, :pip) == 0
}

test "turning the wheel moves no bar, even one that's held" {
  tab = open_morning(1)
  tab.resize(360, 740)
  tab.type("Pip leaves at", "3")
  scroll_until(tab, track(:pip), 600.0)
  Pointer.mouse.hold_bar(tab, :pip, [12])
  scroll_until(tab, track(:pip), 500.0)
  expect tab.bounding_box(track(:pip)).y < 550.0
  tab.pointer_up()
  expect times(tab, :pip) == "7:03 to 7:13"
}

test "a drag from the empty track brings the bar there and takes it on, as one step to undo" {
  pointer = each(Pointer.all)
  tab = pointer.open(1)
  pointer.drag_bar(tab, :bruno, [11, 8])
  expect times(tab, :bruno) == "7:05 to 7:11"
  tab.click("Undo")
  expect times(tab, :bruno) == "7:00 to 7:06" and tab.is_disabled("Undo")
}

test "a held bar goes on from where Undo has put it, as a new step" {
  tab = open_morning(1)
  Pointer.mouse.drag_bar(tab, :pip, [5, 8])
  Pointer.mouse.hold_bar(tab, :pip, [8, 10])
  expect times(tab, :pip) == "7:05 to 7:15"
  tab.press("ctrl+z")
  expect times(tab, :pip) == "7:00 to 7:10"
  Pointer.mouse.move_over(tab, :pip, 11)
  tab.pointer_up()
  expect times(tab, :pip) == "7:01 to 7:11" and tab.is_disabled("Redo")
  tab.click("Undo")
  expect times(tab, :pip) == "7:00 to 7:10" and tab.is_disabled("Undo")
}

test "the right mouse button does nothing on a track or a street" {
  tab = open_morning(1)
  tab.point_at(track(:pip), over(tab, 15), track_y)
  tab.right_click(track(:pip))
  point(tab, 7, 3)
  tab.right_click(css("#town"))
  expect tab.texts(css(".times")) == ["7:00 to 7:06", "7:00 to 7:10"]
  expect chosen(tab) == "Bruno" and tab.is_disabled("Undo")
}

test "dragging a bar along the morning is one step to undo" {
  tab = open_morning(1)
  Pointer.mouse.hold_bar(tab, :bruno, [3, 4, 5, 7])
  expect times(tab, :bruno) == "7:04 to 7:10"
  tab.pointer_up()
  tab.click("Undo")
  expect times(tab, :bruno) == "7:00 to 7:06" and tab.is_disabled("Undo")
}

test "a finger can pick a minute of the longest morning, on a small phone" {
  tab = open_morning(9)
  tab.resize(each(320, 360), 740)
  expect minute_width(tab) >= 12.0
  Pointer.finger.drag_bar(tab, :bruno, [5, 8])
  expect times(tab, :bruno) == "7:03 to 7:12"
}

test "a bar stays where an interrupted touch left it, through later changes and a reload" {
  tab = open_morning(1)
  Pointer.finger.hold_bar(tab, :bruno, [3, 7])
  tab.cancel_touch()
  expect times(tab, :bruno) == "7:04 to 7:10"
  tab.type("Pip leaves at", "1")
  tab.reload()
  expect times(tab, :bruno) == "7:04 to 7:10"
}

test "two fingers can slide two bars at once" {
  tab = open_morning(1)
  Pointer.finger.hold_bar(tab, :bruno, [3, 7])
  Pointer.finger.hold_bar(tab, :pip, [5, 8], finger: 2)
  for finger in [1, 2] { tab.finger_up(finger: finger) }
  expect departures(tab) == ["7:04", "7:03"]
}

type Control = brunos_bar | pips_bar | town

fn hold(tab: BrowserTab, control: Control, finger: Int) {
  match control {
    :brunos_bar => Pointer.finger.hold_bar(tab, :bruno, [3, 5], finger: finger)
    :pips_bar => Pointer.finger.hold_bar(tab, :pip, [5, 8], finger: finger)
    :town => {
      tab.finger_down(css("#town"), 270.0, 230.0, finger: finger)
      tab.finger_move(css("#town"), 330.0, 230.0, finger: finger)
    }
  }
}

// A drag on the map is abandoned if a bar is slid meanwhile, or if it's interrupted.
test "whatever two fingers hold and however they end, each bar stays where it was slid" {
  set_time_limit(2m)
  (first, second) = (each(Control.all), each(Control.all))
  if first == second { return }
  tab = open_tab("/")
  hold(tab, first, 1)
  hold(tab, second, 2)
  (lifted, is_interrupted) = each((1, false), (2, false), (1, true), (2, true))
  tab.finger_up(finger: lifted)
  if is_interrupted { tab.cancel_touch() } else { tab.finger_up(finger: 3 - lifted) }

  expect flags(tab) == if second == :town and (lifted == 2 or not is_interrupted) { 1 } else { 0 }
  tab.reload()
  expect departures(tab) == [
    if [first, second].has(:brunos_bar) { "7:02" } else { "7:00" },
    if [first, second].has(:pips_bar) { "7:03" } else { "7:00" },
  ]
}
