// A morning's being nudged, through Undo, reloads and other tabs, and what a win earns then.
import test_tabs { css }
import ./player {
  Silent, is_nudged, marks, miss, nudge_in, open_morning, play_through, receive, show_nudge,
  skip_through, take_nudge, times,
}
import ./rules/puzzles
import ./sound/speaker { Speaker }

with test_tabs, Speaker = Silent {}

test "hints and a nudge's first sentence are free, and the cost of Show me is told first" {
  tab = open_morning(1)
  for control in ["Hint", "Nudge"] { tab.click(control) }
  expect tab.has_text(css(".nudge"), "“Show me” makes this morning nudged.")
  expect not is_nudged(tab) and tab.is_disabled("Start over")
  tab.click("Show me")
  expect is_nudged(tab) and tab.is_enabled("Start over") and tab.is_disabled("Undo")
  tab.click("Morning 2")
  expect not is_nudged(tab)
  tab.click("Morning 1")
  tab.reload()
  expect is_nudged(tab)
}

test "starting over takes away a suggestion, even when the plans were untouched" {
  (tab, other) = (open_morning(1), open_morning(1))
  show_nudge(tab)
  starter = each(tab, other)
  starter.click("Start over")
  expect nudge_in(tab) == [] and not is_nudged(tab) and not is_nudged(other)
  expect tab.is_disabled("Start over")
  starter.click("Undo")
  expect is_nudged(tab) and is_nudged(other)
}

test "of all the steps to undo and redo, only Start over clears it" {
  tab = open_morning(1)
  for minute in ["1", "0"] { tab.type("Bruno leaves at", minute) }
  tab.click("Undo")
  show_nudge(tab)
  for (control, expected) in [
    ("Redo", true),
    ("Undo", true),
    ("Undo", true),
    ("Start over", false),
    ("Undo", true),
    ("Redo", false),
    ("Undo", true),
  ] {
    tab.click(control)
    expect is_nudged(tab) == expected
  }
}

test "going back past an earlier Start over and forward again doesn't launder a nudge" {
  tab = open_morning(1)
  tab.type("Bruno leaves at", "1")
  tab.click("Start over")
  _ = take_nudge(tab)
  for control in ["Undo", "Undo", "Redo", "Redo"] { tab.click(control) }
  expect times(tab, :pip) == "7:03 to 7:13" and is_nudged(tab)
}

test "Show me in another tab nudges this one, and leaves its nudge, its clock and its Undo" {
  (tab, other) = (open_morning(1), open_morning(1))
  tab.type("Pip leaves at", "1")
  for control in ["Nudge", "Play the morning"] { tab.click(control) }
  show_nudge(other)
  expect is_nudged(tab) and nudge_in(tab).size == 1 and tab.is_visible("Pause")
  tab.click("Undo")
  expect is_nudged(tab) and is_nudged(other)
}

test "a tab that missed a Start over is nudged again by using its suggestion" {
  tab = open_morning(1)
  show_nudge(tab)
  miss(tab, `{}`)
  tab.click("Use it")
  tab.reload()
  expect times(tab, :pip) == "7:03 to 7:13" and is_nudged(tab)
}

test "Start over in a tab that missed a nudge's plan leaves that plan nudged" {
  tab = open_morning(1)
  show_nudge(tab)
  missed = `{"nudged": ["lamb"], "plans": {"lamb": {"pip": {"departure": 3}}}}`
  miss(tab, missed)
  tab.click("Start over")
  expect times(tab, :pip) == "7:03 to 7:13" and is_nudged(tab)
  tab.click("Start over")
  expect times(tab, :pip) == "7:00 to 7:10" and not is_nudged(tab)
}

test "a win while nudged has its own mark, and a later win earns a tick that's never lost" {
  set_time_limit(2m)
  tab = open_morning(1)
  show_nudge(tab)
  tab.type("Pip leaves at", "5")
  tab.reload()
  play_through(tab)
  expect marks(tab) == [", solved with a nudge"] and tab.count(css(".with-nudge")) == 1
  for control in ["Start over", "Undo"] { tab.click(control) }
  skip_through(tab)
  expect marks(tab) == [", solved with a nudge"]

  for control in ["Start over", "Nudge"] { tab.click(control) }
  expect marks(tab) == [", solved with a nudge"]
  tab.type("Pip leaves at", "3")
  skip_through(tab)
  expect marks(tab) == [", solved"] and tab.count(css(".with-nudge")) == 0

  tab.click("Start over")
  _ = take_nudge(tab)
  skip_through(tab)
  tab.reload()
  expect marks(tab) == [", solved"]
}

test "a morning that was solved before there were nudges keeps its tick" {
  tab = open_morning(1)
  receive(tab, `{"solved": ["lamb"]}`)
  _ = take_nudge(tab)
  skip_through(tab)
  expect marks(tab) == [", solved"]
}

test "a win earns no tick in a tab that missed another's Show me, or its Start over" {
  tab = open_morning(1)
  is_nudged_here = each(true, false)
  if is_nudged_here { show_nudge(tab) }
  tab.type("Pip leaves at", "3")
  missed = if is_nudged_here { `{}` } else { `{"nudged": ["lamb"]}` }
  miss(tab, missed)
  skip_through(tab)
  expect marks(tab) == [", solved with a nudge"]
}

test "a morning that's solved with a nudge counts toward having every song" {
  tab = open_morning(1)
  others = puzzles.all[1..].map(puzzle => `"` + puzzle.id + `"`).join(", ")
  receive(tab, `{"solved": [` + others + `]}`)
  _ = take_nudge(tab)
  skip_through(tab)
  expect tab.has_text(css(".ovation"), "every song")
}
