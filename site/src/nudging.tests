import test_tabs { BrowserTab, css }
import ./player {
  Pointer, Silent, arrange, choose, click_tile, marks, nudge_in, open_morning, pinned, plans_win,
  play_through, show_nudge, skip_through, start_drag, stops, take_nudge, tile, times, toggle_pin,
}
import ./rules/solutions { move }
import ./sound/speaker { Speaker }

with test_tabs, Speaker = Silent {}

fn viola_mark(tab: BrowserTab) -> Text { tab.name_of(css("li.person-viola .lesson")) }

test "a nudge changes nothing until it's used, and then is one step to undo" {
  tab = open_morning(1)
  arrange(tab, [move(:pip, 0, [(8, 5)])])
  tab.click("Nudge")
  expect nudge_in(tab) == ["Changing one walk can win. Look at Pip’s."]
  expect not tab.is_visible("Use it")
  tab.click("Show me")
  expect nudge_in(tab)[1] == "Have Pip leave at 7:03, with no stops."
  expect stops(tab) == [tile(8, 5)] and times(tab, :pip) == "7:00 to 7:14"
  tab.click("Use it")
  expect times(tab, :pip) == "7:03 to 7:13" and stops(tab) == [] and nudge_in(tab) == []
  tab.click("Nudge")
  expect nudge_in(tab) == [plans_win] and not tab.is_visible("Show me")
  expect marks(tab) == [] and tab.count(css(".unheard")) == 2
  tab.click("Undo")
  expect stops(tab) == [tile(8, 5)] and times(tab, :pip) == "7:00 to 7:14"
}

test "two nudges get past a dead end" {
  tab = open_morning(2)
  expect take_nudge(tab) == [
    "Changing two walks can win. Start with Bruno’s.",
    "Have Bruno leave at 7:00, with one stop, where it’s marked.",
  ]
  expect stops(tab) == [tile(3, 1)]
  expect take_nudge(tab) == [
    "Changing one walk can win. Look at Flora’s.",
    "Have Flora leave at 7:00, with one stop, where it’s marked.",
  ]
  expect stops(tab) == [tile(3, 3)] and viola_mark(tab) == "Hears Flora at 7:11"
  skip_through(tab)
  expect tab.count(css(".ovation")) == 1
}

test "a nudge keeps a walker's stops if it can, however many there are" {
  tab = open_morning(2)
  arrange(tab, [move(:bruno, 0, [(5, 2)]), move(:flora, 0, [(9, 3), (8, 3)])])
  expect take_nudge(tab)
    == ["Changing one walk can win. Look at Flora’s.", "Have Flora leave at 7:03."]
  expect stops(tab) == [tile(9, 3), tile(8, 3)] and times(tab, :flora) == "7:03 to 7:13"
}

test "a nudge may move someone out of the way, and leaves the others' plans alone" {
  tab = open_morning(6)
  arrange(tab, [move(:bruno, 0, [(6, 4)]), move(:flora, 0, [(9, 6)])])
  before = tab.texts(css(".times"))[..2]
  expect take_nudge(tab)
    == ["Changing two walks can win. Start with Otto’s.", "Have Otto leave at 7:03."]
  expect take_nudge(tab)[1] == "Have Lena leave at 7:01, with one stop, where it’s marked."
  expect stops(tab) == [tile(6, 1)] and viola_mark(tab) == "Hears Flora at 7:08"
  skip_through(tab)
  expect tab.count(css(".ovation")) == 1 and tab.texts(css(".times"))[..2] == before
  choose(tab, :bruno)
  expect stops(tab) == [tile(6, 4)]
  choose(tab, :flora)
  expect stops(tab) == [tile(9, 6)]
}

test "a win by another line than the hint's counts" {
  tab = open_morning(8)
  expect take_nudge(tab) == [
    "Changing two walks can win. Start with Sam’s.",
    "Have Sam leave at 7:00, with one stop, where it’s marked.",
  ]
  expect stops(tab) == [tile(11, 4)]
  expect take_nudge(tab)[1] == "Have Lena leave at 7:01, with one stop, where it’s marked."
  expect stops(tab) == [tile(5, 1)] and viola_mark(tab) == "Hears Sam at 7:09"
  skip_through(tab)
  expect tab.texts(css(".to-window strong")).join(" ") == "Bruno Flora Lena Pip Sam Viola"
  expect tab.count(css(".ovation")) == 1
}

test "with a way to go, it takes no more nudges than there are walkers" {
  set_time_limit(2m)
  (number, walkers) = each((4, 3), (6, 4), (7, 5), (9, 6))
  tab = open_morning(number)
  tab.click("Nudge")
  expect nudge_in(tab)[0].starts_with("There’s a way to go yet. Start with ")
  for _ in 0..walkers {
    if nudge_in(tab) == [plans_win] { break }
    _ = take_nudge(tab)
    tab.click("Nudge")
  }

  expect nudge_in(tab) == [plans_win]
}

test "winding and playing the clock leave a nudge, and ignore its suggestion" {
  tab = open_morning(1)
  show_nudge(tab)
  tab.type("Clock", "4")
  play_through(tab)
  choose(tab, :bruno)
  tab.click("Nudge")
  expect nudge_in(tab) == ["Changing one walk can win. Look at Pip’s.", "Have Pip leave at 7:03."]
  expect tab.texts(css(".left-out .name")) == ["Pip", "Viola"] and marks(tab) == []
}

test "a nudge goes when the plans change in any way, or another morning opens" {
  set_time_limit(2m)
  tab = open_morning(1)
  for minute in ["1", "2"] { tab.type("Bruno leaves at", minute) }
  tab.click("Undo")
  show_nudge(tab)
  expect nudge_in(tab).size == 2
  match each("Undo", "Redo", "Start over", "Morning 2", "a bar", "a street", "another tab") {
    "a bar" => tab.type("Bruno leaves at", "5")
    "a street" => click_tile(tab, 4, 3)
    "another tab" => open_morning(1).type("Bruno leaves at", "5")
    control => tab.click(control)
  }

  expect nudge_in(tab) == []
}

test "a refused stop leaves a nudge, and a drag ends it before the stop is put down" {
  tab = open_morning(1)
  show_nudge(tab)
  click_tile(tab, 1, 1)
  expect times(tab, :pip) == "7:00 to 7:10" and nudge_in(tab).size == 2
  start_drag(tab, [(4, 3), (5, 3)])
  expect nudge_in(tab) == []
}

test "a nudge that's asked for while a bar is held goes by where the bar has got to" {
  tab = open_morning(1)
  Pointer.finger.hold_bar(tab, :pip, [5, 8])
  tab.press_in("Nudge", "enter")
  tab.finger_up()
  expect nudge_in(tab) == [plans_win] and times(tab, :pip) == "7:03 to 7:13"
}

test "a nudge can be taken by the keys alone, and the focus comes back for the next" {
  tab = open_morning(2)
  tab.focus("Hint")
  tab.press("tab")
  for _ in 0..2 {
    for key in ["enter", "tab", "enter", "tab", "enter"] { tab.press(key) }
    expect tab.is_focused("Nudge")
  }

  tab.press("enter")
  expect nudge_in(tab) == [plans_win]
}

test "a pin takes a nudge away, and the next one wins by another walk" {
  tab = open_morning(1)
  arrange(tab, [move(:pip, 0, [(8, 5)])])
  tab.click("Nudge")
  expect nudge_in(tab) == ["Changing one walk can win. Look at Pip’s."]
  toggle_pin(tab, :pip)
  expect nudge_in(tab) == []
  expect take_nudge(tab) == [
    "Changing one walk can win. Look at Bruno’s.",
    "Have Bruno leave at 7:00, with one stop, where it’s marked.",
  ]
  expect stops(tab) == [tile(8, 2)] and viola_mark(tab) == "Hears Pip at 7:11"
  skip_through(tab)
  choose(tab, :pip)
  expect tab.count(css(".ovation")) == 1 and pinned(tab) == ["Pip"] and stops(tab) == [tile(8, 5)]
}

test "two unpinned walks are changed where one pinned walk would have done" {
  tab = open_morning(3)
  arrange(tab, [move(:bruno, 1, []), move(:flora, 0, [(8, 2)])])
  tab.click("Nudge")
  expect nudge_in(tab) == ["Changing one walk can win. Look at Otto’s."]
  toggle_pin(tab, :otto)
  expect take_nudge(tab)
    == ["Changing two walks can win. Start with Bruno’s.", "Have Bruno leave at 7:00."]
  expect times(tab, :otto) == "7:00 to 7:07"
  expect take_nudge(tab)[1] == "Have Flora leave at 7:00, with one stop, where it’s marked."
  expect stops(tab) == [tile(9, 1)] and viola_mark(tab) == "Hears Flora at 7:06"
  expect times(tab, :otto) == "7:00 to 7:07"
}

test "with a way to go, nudges reach a win and never name a pinned walker" {
  set_time_limit(2m)
  tab = open_morning(9)
  toggle_pin(tab, :wanda)
  tab.click("Nudge")
  for _ in 0..5 {
    if nudge_in(tab) == [plans_win] { break }
    expect not take_nudge(tab).any(sentence => sentence.contains("Wanda"))
    tab.click("Nudge")
  }

  expect nudge_in(tab) == [plans_win]
  expect pinned(tab) == ["Wanda"] and times(tab, :wanda) == "7:00 to 7:09"
}

test "a nudge that finds no way round a pin says whose to take out, and has nothing to show" {
  tab = open_morning(1)
  toggle_pin(tab, :pip)
  if each(true, false) { toggle_pin(tab, :bruno) }
  tab.click("Nudge")
  expect nudge_in(tab) == ["No nudge can find a win with these pins. Try unpinning Pip’s walk."]
  expect not tab.is_visible("Show me") and pinned(tab).has("Pip")
  toggle_pin(tab, :pip)
  expect nudge_in(tab) == []
  expect take_nudge(tab) == ["Changing one walk can win. Look at Pip’s.", "Have Pip leave at 7:03."]
}
