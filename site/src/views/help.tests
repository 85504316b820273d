import test_tabs { css, role }
import ../player { open_morning }

with test_tabs

test "the three steps are in the errands of the first two mornings only" {
  tab = open_morning(1)
  steps: List<Text> = ["Plan.", "Meet.", "Listen."]
  for (number, expected) in [(1, steps), (2, steps), (3, [])] {
    tab.click("Morning {number}")
    expect tab.texts(css(".timetable .primer strong")) == expected
  }
}

test "the rules open and close" {
  tab = open_morning(1)
  tab.click("How to play")
  expect tab.has_text(role(:dialog), "the nearest is heard")
  tab.click("Close")
  expect tab.count(role(:dialog)) == 0
}

test "the rules say which way is taken, and what the tree's labels mean" {
  tab = open_morning(1)
  tab.click("How to play")
  expect tab.has_text(role(:dialog), "a step right on the map, then left, then down, then up")
  expect tab.has_text(role(:dialog), "“On course” means")
  expect tab.has_text(role(:dialog), "“No way through” means")
}

test "the rules explain nudges, and what they cost" {
  tab = open_morning(1)
  tab.click("How to play")
  expect tab.has_text(role(:dialog), "present stops, no stops or just one stop")
  expect tab.has_text(role(:dialog), "“Show me” makes the morning nudged.")
}

test "the rules explain pins" {
  tab = open_morning(1)
  tab.click("How to play")
  expect tab.has_text(role(:dialog), "nothing can change it until you press the pin again")
  expect tab.has_text(role(:dialog), "Nudges work around pinned walks.")
}
