import test_tabs { BrowserTab, css, wait }
import ../player {
  arrange, choose, chosen, flags, minute_width, nudge_in, open_morning, show_nudge, tile, times,
}
import ../rules/solutions { move }

with test_tabs

fn drawings(tab: BrowserTab) -> Int {
  tab.count(css(".suggested-walk, .suggested-stop, .suggested-bar"))
}

test "Show me chooses the walker, and draws the suggested walk beside the present one" {
  tab = open_morning(2)
  choose(tab, :flora)
  tab.click("Nudge")
  expect drawings(tab) == 0
  tab.click("Show me")
  expect chosen(tab) == "Bruno"

  // From (3, 1) both ways round are equally short, so he goes on to the right.
  expect tab.attribute(css(".suggested-walk .dashes"), "points")
    == "159.0 99.0, 219.0 99.0, 279.0 99.0, 339.0 99.0, 339.0 159.0, 339.0 219.0, 339.0 279.0, "
      + "339.0 339.0, 279.0 339.0, 219.0 339.0"
  expect tab.attribute(css(".chosen .walk"), "points")
    == "142.0 82.0, 82.0 82.0, 82.0 142.0, 82.0 202.0, 82.0 262.0, 82.0 322.0, 142.0 322.0, "
      + "202.0 322.0"
  expect tab.attribute(css(".suggested-stop"), "transform") == tile(3, 1)
  expect tab.name_of(css("li.person-bruno .suggested-bar")) == "Suggested: 7:00 to 7:09"
  expect drawings(tab) == 3 and flags(tab) == 0
  tab.click("Use it")
  expect drawings(tab) == 0 and times(tab, :bruno) == "7:00 to 7:09"
}

test "the suggested bar spans its own minutes, and a finger can take the nudge on a phone" {
  tab = open_morning(1)
  tab.resize(each(320, 1280), 740)
  for control in ["Nudge", "Show me"] { tab.tap(control) }
  expect not tab.overflows_horizontally(css("html, .timetable"))
  (bar, suggested) = (tab.bounding_box("Pip leaves at"), tab.bounding_box(css(".suggested-bar")))
  expect (suggested.x - bar.x - 3.0 * minute_width(tab)).abs() < 0.5
  expect (suggested.width - 11.0 * minute_width(tab)).abs() < 0.5
  expect tab.count(css(".suggested-stop")) == 0

  // The test scrolls each button to the same place, where a tap at once would be a double press.
  wait(1s)
  tab.tap("Use it")
  expect times(tab, :pip) == "7:03 to 7:13"
}

test "a change in another tab takes away the nudge and its drawings, and doesn't use it" {
  (tab, other) = (open_morning(5), open_morning(5))
  arrange(tab, [move(:bruno, 0, [(7, 2)]), move(:sam, 0, [(6, 4)])])
  show_nudge(tab)
  expect nudge_in(tab) == [
    "Changing one walk can win. Look at Wanda’s.",
    "Have Wanda leave at 7:00, with one stop, where it’s marked.",
  ]
  expect tab.attribute(css(".suggested-stop"), "transform") == tile(5, 2)
  expect drawings(tab) == 3 and drawings(other) == 0
  other.type("Flora leaves at", "1")
  expect nudge_in(tab) == [] and drawings(tab) == 0
  expect chosen(tab) == "Wanda" and flags(tab) == 0
}
