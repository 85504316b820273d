import test_tabs { BrowserTab, css, wait }
import ./player {
  Pointer, Silent, belongings, chosen, clock, flags, scroll_until, show_nudge, skip_through, times,
}
import ./sound/speaker { Speaker }

with test_tabs, Speaker = Silent {}

data Place { x: F64, y: F64 }

// Where the target's middle is on the screen.
fn middle(tab: BrowserTab, target: Str) -> Place {
  box = tab.bounding_box(target)
  Place { x: box.x + box.width / 2.0, y: box.y + box.height / 2.0 }
}

// Taps or clicks whatever is at this place on the screen.
fn press_at(tab: BrowserTab, pointer: Pointer, place: Place) {
  pointer.press(tab, css("html"), place.x, place.y - tab.bounding_box(css("html")).y)
  pointer.lift(tab)
}

fn open_narrow(pointer: Pointer, number: Int) -> BrowserTab {
  tab = pointer.open(number)
  tab.resize(360, 740)
  tab
}

// Returns where Show me was.
fn press_show_me_at_foot(tab: BrowserTab, pointer: Pointer) -> Place {
  scroll_until(tab, "Nudge", 740.0 - tab.bounding_box("Nudge").height)
  press_at(tab, pointer, middle(tab, "Nudge"))
  wait(1s)
  place = middle(tab, "Show me")
  press_at(tab, pointer, place)
  place
}

test "a double press of Show me shows the suggestion, and changes no walk" {
  pointer = each(Pointer.all)
  tab = open_narrow(pointer, 5)
  place = press_show_me_at_foot(tab, pointer)
  wait(200ms)
  press_at(tab, pointer, place)
  expect times(tab, :bruno) == "7:00 to 7:05" and tab.is_disabled("Undo")
  expect tab.is_visible("Have Wanda leave at 7:00, with one stop, where it’s marked.")
  for box in tab.bounding_boxes(css("#town, #instruction")) {
    expect 0.0 <= box.y and box.y + box.height <= 740.0
  }

  wait(1s)
  press_at(tab, pointer, middle(tab, "Use it"))
  expect chosen(tab) == "Wanda" and flags(tab) == 1
}

// In the first morning, this brings up the button, with a shown nudge or a win for it to take away.
fn lead_up_to(tab: BrowserTab, button: Str) {
  tab.type("Bruno leaves at", "1")
  match button {
    "Nudge" => {}
    "Show me" => tab.click("Nudge")
    "Next morning" => {
      for (name, minute) in [("Bruno", "0"), ("Pip", "3")] { tab.type("{name} leaves at", minute) }
      skip_through(tab)
    }
    else => show_nudge(tab)
  }

  wait(1s)
}

test "whichever button moves the page, and whatever that brings up, a second press does nothing" {
  set_time_limit(3m)
  button = each("Nudge", "Show me", "Use it", "Next morning", "Start over", "Pin Pip’s walk")
  (pointer, width, height, top) = each(
    (Pointer.finger, 740, 360, 150.0),
    (Pointer.finger, 360, 740, 700.0),
    (Pointer.mouse, 900, 600, 300.0),
  )

  tab = pointer.open(1)
  tab.resize(width, height)
  lead_up_to(tab, button)
  scroll_until(tab, button, top)
  place = middle(tab, button)
  press_at(tab, pointer, place)
  wait(450ms)
  (kept, words) = (belongings(tab), tab.texts(css(".board")))
  if tab.is_visible(button) and (middle(tab, button).y - place.y).abs() < 10.0 { return }
  press_at(tab, pointer, Place { x: place.x - 3.0, y: place.y + 3.0 })
  expect belongings(tab) == kept and tab.texts(css(".board")) == words
}

test "a second press of Show me does nothing at any height, even over the map or the clock" {
  set_time_limit(3m)
  (pointer, width, height) = each((Pointer.finger, 360, 560), (Pointer.mouse, 900, 600))
  tab = pointer.open(3)
  tab.resize(width, height)
  show_nudge(tab)
  before = belongings(tab) + [clock(tab)]
  for top in 150..height - 30 by 28 {
    wait(1s)
    scroll_until(tab, "Show me", F64(top))
    place = middle(tab, "Show me")
    for _ in 0..2 { press_at(tab, pointer, place) }
    expect belongings(tab) + [clock(tab)] == before
  }
}

test "after the page has moved, a press that's later or elsewhere counts, and so do the keys" {
  tab = open_narrow(:finger, 5)
  place = press_show_me_at_foot(tab, :finger)
  match each("later", "elsewhere", "keys") {
    "later" => {
      wait(510ms)
      press_at(tab, :finger, place)
      expect times(tab, :bruno) == "7:08 to 7:13"
    }
    "elsewhere" => {
      press_at(tab, :finger, Place { ..place, x: place.x - 60.0 })
      expect times(tab, :bruno) == "7:06 to 7:11"
    }
    else => {
      press_at(tab, :finger, place)
      for key in ["tab", "enter"] { tab.press(key) }
      expect chosen(tab) == "Wanda" and flags(tab) == 1
    }
  }
}

test "quick presses of a button that stays put all count, and so does one on its neighbor" {
  pointer = each(Pointer.all)
  tab = open_narrow(pointer, 1)
  for minute in ["1", "2", "3"] { tab.type("Pip leaves at", minute) }
  scroll_until(tab, "Undo", 300.0)
  (undo, redo) = (middle(tab, "Undo"), middle(tab, "Redo"))
  for _ in 0..3 { press_at(tab, pointer, Place { ..undo, x: undo.x + 8.0 }) }
  expect times(tab, :pip) == "7:00 to 7:10"
  press_at(tab, pointer, Place { ..redo, x: redo.x - 8.0 })
  expect times(tab, :pip) == "7:01 to 7:11"
}
