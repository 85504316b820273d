import random
import test_tabs { BrowserTab, css, open_tab }
import ./player {
  Silent, click_tile, departures, marks, miss, open_morning, open_saved, play_through, receive,
  skip_through, times,
}
import ./sound/speaker { Speaker }

with test_tabs, Speaker = Silent {}

// What a player who has planned every morning has in their browser. If one of these stops winning,
// so will theirs, so mend the change that did it and leave this file alone.
const winning_save: Str = embed "golden/winning_save.json"

test "winning plans that were saved by the first version still win" {
  set_time_limit(2m)
  tab = open_saved(winning_save)
  for number in 1..=9 {
    tab.click("Morning {number}")
    skip_through(tab)
    expect marks(tab).size == number
  }
}

test "if two tabs change the same morning, both changes are kept" {
  (tab, other) = (open_morning(1), open_morning(1))
  tab.type("Pip leaves at", "3")
  other.type("Bruno leaves at", "2")
  tab.reload()
  expect departures(tab) == ["7:02", "7:03"]
}

type Step = move_bruno | move_pip | undo | start_over | listen

// The model has one pair of departures for both tabs. Only the tab that last changed them can undo,
// and only as far back as the other's last change.
test "two tabs that take turns show the same plans, and neither undoes the other's" {
  set_time_limit(3m)
  tabs = [open_tab("/"), open_tab("/")]
  var planned = (0, 0), earlier = List<(Int, Int)>(), last_writer = 0
  var dice = random.new(each(1, 2))
  for _ in 0..40 {
    (writer, step, minute) = (dice.below(2), Step.all[dice.below(Step.all.size)], dice.below(6))
    tab = tabs[writer]
    var changed = planned
    match step {
      :move_bruno => {
        tab.type("Bruno leaves at", "{minute}")
        changed.0 = minute
      }
      :move_pip => {
        tab.type("Pip leaves at", "{minute}")
        changed.1 = minute
      }
      :start_over => if planned != (0, 0) {
        tab.click("Start over")
        changed = (0, 0)
      }
      :undo => if writer == last_writer and earlier.pop() is some(before) {
        tab.click("Undo")
        (planned, changed) = (before, before)
      }
      :listen => skip_through(tab)
    }

    if changed != planned {
      if writer != last_writer { earlier.clear() }
      earlier.push(planned)
      (planned, last_writer) = (changed, writer)
    }

    for i, either in tabs {
      expect departures(either) == ["7:0{planned.0}", "7:0{planned.1}"]
      expect either.is_enabled("Undo") == (i == last_writer and not earlier.is_empty())
    }
  }
}

test "no change in a tab that missed a save erases the plans that it didn't touch" {
  tab = open_morning(1)
  for minute in ["1", "2"] { tab.type("Bruno leaves at", minute) }
  tab.click("Undo")
  missed = `{"plans": {"lamb": {"bruno": {"departure": 1}, "pip": {"departure": 3}}}}`
  miss(tab, missed)
  (control, minute) = each(("Bruno leaves at", 4), ("Undo", 0), ("Redo", 2), ("Start over", 0))
  if control == "Bruno leaves at" { tab.type(control, "{minute}") } else { tab.click(control) }
  expect departures(tab) == ["7:0{minute}", "7:03"]
  expect tab.is_disabled("Undo") and tab.is_disabled("Redo")
  tab.reload()
  expect departures(tab) == ["7:0{minute}", "7:03"]
}

test "a win in a tab that missed a save counts, and leaves the newer plans alone" {
  tab = open_morning(1)
  tab.type("Pip leaves at", "3")
  missed = `{"plans": {"lamb": {"pip": {"departure": 1}}}}`
  miss(tab, missed)
  play_through(tab)
  expect marks(tab).size == 1 and times(tab, :pip) == "7:01 to 7:11"
}

test "work on another morning in another tab leaves this one playing, with its Undo" {
  (tab, other) = (open_morning(1), open_morning(3))
  tab.type("Pip leaves at", "3")
  tab.click("Play the morning")
  other.type("Pip leaves at", "1")
  expect tab.is_visible("Pause") and tab.is_enabled("Undo")
}

test "muting in another tab silences this one's song" {
  tab = open_morning(1)
  tab.click(css(".request button.person-viola"))
  hushes = Speaker.hush.calls.size
  receive(tab, `{"last_opened": "joy"}`)
  expect Speaker.hush.calls.size == hushes
  receive(tab, `{"is_muted": true}`)
  expect tab.is_visible("Unmute") and Speaker.hush.calls.size == hushes + 1
}

test "each morning keeps its plans, and a reload returns to the last one" {
  tab = open_morning(1)
  tab.type("Pip leaves at", "2")
  tab.click("Morning 2")
  click_tile(tab, 5, 2)
  tab.reload()
  expect tab.is_visible("The Long Way Round") and times(tab, :bruno) == "7:00 to 7:09"
  tab.click("Morning 1")
  expect tab.texts(css(".times")) == ["7:00 to 7:06", "7:02 to 7:12"]
}

test "only a win marks a morning as solved, and another tab's work doesn't undo that" {
  tab = open_morning(1)
  other = open_morning(3)
  tab.type("Pip leaves at", "3")
  expect marks(tab) == []
  skip_through(tab)
  other.type("Pip leaves at", "1")
  skip_through(other)
  tab.reload()
  expect marks(tab).size == 1
  expect tab.count(css("[role=tab]:first-of-type .solved")) == 1
}

fn solved_mornings(tab: BrowserTab) -> List<Int> {
  labels = tab.texts(css("[role=tab]"))
  List.filled_by(labels.size, i => i + 1).filter(number => labels[number - 1].contains("solved"))
}

test "muting in another morning keeps a win, and awards nothing" {
  tab = open_morning(1)
  tab.type("Pip leaves at", "3")
  skip_through(tab)
  for control in ["Morning 2", "Mute", "Unmute"] { tab.click(control) }
  tab.reload()
  expect solved_mornings(tab) == [1]
}

test "saved plans that break the rules are mended or left out" {
  bruno = `"bruno": {"departure": 2, "stops": [{"x": 9007199254740991, "y": -4}]}`
  pip = `"pip": {"departure": 99, "stops": []}`
  tab = open_saved(`{"last_opened": "gone", "plans": {"lamb": {` + "{bruno}, {pip}" + `}}}`)
  expect tab.texts(css(".times")) == ["7:00 to 7:06", "7:05 to 7:15"]
}

test "a save with a wrongly typed field starts afresh" {
  (field, solved) = each(("true", 1), ("7", 0))
  tab = open_saved(`{"solved": ["lamb"], "is_muted": ` + field + `}`)
  expect solved_mornings(tab).size == solved
}

test "the game can be played when nothing can be saved" {
  tab = open_morning(1)
  tab.set_storage_full(true)
  tab.click("Mute")
  tab.type("Pip leaves at", "3")
  skip_through(tab)
  expect tab.is_visible("Mary Had a Little Lamb") and Speaker.play.calls.is_empty()
}

test "plans that can't be saved stay on the page, and are saved once there's room" {
  tab = open_morning(1)
  tab.type("Bruno leaves at", "1")
  tab.set_storage_full(true)
  tab.type("Pip leaves at", "3")
  tab.type("Bruno leaves at", "2")
  expect departures(tab) == ["7:02", "7:03"]
  tab.set_storage_full(false)
  tab.click("Undo")
  tab.reload()
  expect departures(tab) == ["7:01", "7:03"]
}

test "muting silences the page until it's undone, and the morning plays on" {
  tab = open_morning(1)
  hushes = Speaker.hush.calls.size
  tab.click("Mute")
  expect Speaker.hush.calls.size == hushes + 1
  tab.reload()
  tab.type("Pip leaves at", "3")
  play_through(tab)
  expect tab.is_visible("Mary Had a Little Lamb") and Speaker.play.calls.is_empty()
  tab.click("Unmute")
  tab.click(css(".request button.person-bruno"))
  expect Speaker.play.calls.size == 1
}
