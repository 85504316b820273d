// The bars under a mouse and a finger. The first morning's tracks are 16 minutes long.
import test_tabs { BrowserTab, css }
import ./player { nudge_in, open_morning, open_on_phone, scroll_until, times, track }

with test_tabs

// The middle of a minute, in pixels along a track.
fn over(tab: BrowserTab, minute: Int) -> F64 {
  tab.bounding_box(track(:bruno)).width * (F64(minute) + 0.5) / 16.0
}

test "a swipe up from a bar or its track scrolls the page, and leaves the walk and the nudge" {
  tab = open_on_phone(1)
  tab.type("Pip leaves at", "3")
  tab.click("Nudge")
  for minute in [0, 4, 12, 15] {
    scroll_until(tab, track(:pip), 600.0)
    before = tab.bounding_box(track(:pip)).y
    tab.finger_down(track(:pip), over(tab, minute), 15.0)
    tab.finger_move(track(:pip), over(tab, minute), 15.0 - 150.0)
    tab.finger_up()
    expect tab.bounding_box(track(:pip)).y < before - 100.0
    expect times(tab, :pip) == "7:03 to 7:13"
    expect nudge_in(tab) == ["These plans win. Play the morning."]
  }

  expect times(open_morning(1), :pip) == "7:03 to 7:13"
  tab.click("Undo")
  expect times(tab, :pip) == "7:00 to 7:10" and tab.is_disabled("Undo")
}
