// Pins through reloads, and among tabs.
import random
import test_tabs { css, open_tab }
import ./player {
  Silent, is_nudged, marks, miss, nudge_in, open_morning, open_saved, pinned, show_nudge, times,
  toggle_pin,
}
import ./rules/person { Person }
import ./sound/speaker { Speaker }

with test_tabs, Speaker = Silent {}

test "each morning has its own pins, for its walkers alone, which tabs share and a reload keeps" {
  (tab, other) = (open_morning(5), open_morning(5))
  expect tab.count(css(".pin")) == 4
  for name in ["Bruno", "Flora", "Wanda", "Sam"] {
    expect tab.attribute("Pin {name}’s walk", "aria-pressed") == "false"
  }

  toggle_pin(tab, :flora)
  expect pinned(other) == ["Flora"] and other.is_disabled("Flora leaves at")
  expect other.is_enabled("Start over")
  tab.click("Morning 3")
  expect pinned(tab) == []
  tab.reload()
  tab.click("Morning 5")
  expect pinned(tab) == ["Flora"]
  other.click("Start over")
  expect pinned(tab) == [] and tab.is_disabled("Start over")
}

test "an older save has no pins, and a pin for someone who doesn't walk is left out" {
  pins = each("", `, "pins": {"lamb": ["viola", "flora", "nobody"]}`)
  save = `{"solved": ["lamb"], "plans": {"lamb": {"pip": {"departure": 3}}}` + pins + `}`
  tab = open_saved(save)
  expect pinned(tab) == [] and times(tab, :pip) == "7:03 to 7:13" and marks(tab).size == 1
  tab.type("Pip leaves at", "0")
  expect tab.is_disabled("Start over")
}

test "a pin in another tab takes away this one's nudge and its Undo, and leaves it playing" {
  (tab, other) = (open_morning(1), open_morning(1))
  tab.type("Pip leaves at", "1")
  for control in ["Nudge", "Play the morning"] { tab.click(control) }
  expect nudge_in(tab).size == 1
  toggle_pin(other, :pip)
  expect nudge_in(tab) == [] and tab.is_disabled("Undo") and tab.is_visible("Pause")
}

test "nothing that's done in a tab that missed a pin changes that walk" {
  tab = open_morning(1)
  for minute in ["1", "2"] { tab.type("Pip leaves at", minute) }
  tab.click("Undo")
  show_nudge(tab)
  miss(tab, `{"plans": {"lamb": {"pip": {"departure": 1}}}, "pins": {"lamb": ["pip"]}}`)
  control = each("Pip leaves at", "Undo", "Redo", "Use it", "Start over")
  if control == "Pip leaves at" { tab.type(control, "4") } else { tab.click(control) }
  expect pinned(tab) == ["Pip"] and times(tab, :pip) == "7:01 to 7:11"
  tab.reload()
  expect pinned(tab) == ["Pip"] and times(tab, :pip) == "7:01 to 7:11"
}

test "pinning in a tab that missed a save keeps the newer walks and pins, and nudges nothing" {
  tab = open_morning(1)
  show_nudge(tab)
  miss(tab, `{"plans": {"lamb": {"pip": {"departure": 2}}}, "pins": {"lamb": ["bruno"]}}`)
  toggle_pin(tab, :pip)
  expect pinned(tab) == ["Bruno", "Pip"] and times(tab, :pip) == "7:02 to 7:12"
  expect not is_nudged(tab)
}

data Walk { departure: Int = 0, is_pinned: Bool = false }

type Step = slide | pin | undo | redo | start_over

// The model has one pair of walks for both tabs, and steps to undo for the last that changed them.
test "two tabs that take turns to slide, pin and undo agree with a plain model" {
  set_time_limit(3m)
  (tabs, people) = ([open_tab("/"), open_tab("/")], [Person.bruno, Person.pip])
  untouched: List<Walk> = [Walk {}, Walk {}]
  var walks = untouched, earlier = List<List<Walk>>(), later = List<List<Walk>>(), last_writer = 0
  var dice = random.new(each(1, 2, 3))
  for _ in 0..50 {
    writer = if dice.below(4) == 0 { 1 - last_writer } else { last_writer }
    (tab, who, minute) = (tabs[writer], dice.below(2), dice.below(6))
    var changed = walks
    match Step.all[dice.below(Step.all.size)] {
      :slide => if not walks[who].is_pinned {
        tab.type("{people[who].title} leaves at", "{minute}")
        changed[who].departure = minute
      }
      :pin => {
        toggle_pin(tab, people[who])
        changed[who].is_pinned = not walks[who].is_pinned
      }
      :start_over => if walks != untouched {
        tab.click("Start over")
        changed = untouched
      }
      :undo => if writer == last_writer and earlier.pop() is some(before) {
        tab.click("Undo")
        later.push(walks)
        (walks, changed) = (before, before)
      }
      :redo => if writer == last_writer and later.pop() is some(after) {
        tab.click("Redo")
        earlier.push(walks)
        (walks, changed) = (after, after)
      }
    }

    if changed != walks {
      if writer != last_writer { earlier.clear() }
      earlier.push(walks)
      later.clear()
      (walks, last_writer) = (changed, writer)
    }

    for either in tabs {
      expect either.is_enabled("Start over") == (walks != untouched)
      for i, person in people {
        expect times(either, person).starts_with("7:0{walks[i].departure}")
        expect pinned(either).has(person.title) == walks[i].is_pinned
        expect either.is_disabled("{person.title} leaves at") == walks[i].is_pinned
      }
    }
  }
}
