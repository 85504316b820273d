import test_tabs { becomes_true, css, wait }
import ../player { Silent, arrange, hertz, open_morning, play_through, skip_through }
import ../rules/solutions { solutions }
import ../sound/speaker { Speaker }

with test_tabs, Speaker = Silent {}

test "every morning can be won with the page's own controls" {
  set_time_limit(3m)
  tab = open_morning(1)
  for i, moves in solutions {
    if i > 0 { tab.click("Next morning") }
    arrange(tab, moves)
    expect tab.count(css(".ovation")) == 0
    skip_through(tab)
    expect tab.texts(css(".ovation strong")) == [puzzles.all[i].song.title]
  }

  expect not tab.is_visible("Next morning") and tab.has_text(css(".ovation"), "every song")
}

test "Viola answers the right melody with the rest of the song, once, and again if asked" {
  tab = open_morning(1)
  tab.type("Pip leaves at", "3")
  play_through(tab)
  expect tab.is_visible("Viola hears Pip, and turns to her piano!")
  expect tab.has_text(css(".ovation"), "That’s the one!") and Speaker.play.calls.size == 3
  expect hertz(Speaker.play.calls[2].args.tones[..8]) == "659 587 523 587 659 659 659 587"
  tab.click("Stop")
  tab.click("Encore")
  expect Speaker.play.calls.size == 4 and tab.count(css(".flying")) > 0
  wait(15s)
  expect tab.is_visible("Encore") and tab.count(css(".flying")) == 0
}

test "a wrong tune gets a sigh, and no ovation" {
  tab = open_morning(3)
  tab.click("Play the morning")
  expect becomes_true(10s, () => tab.is_visible("Otto hears Bruno, and doubles every length."))
  expect becomes_true(30s, () => tab.is_visible("Viola hears Otto, and sighs: 4 wrong pitches."))
  expect tab.count(css(".ovation")) == 0
}

test "the ovation goes when the winning plan is changed" {
  tab = open_morning(1)
  tab.type("Pip leaves at", "3")
  skip_through(tab)
  expect tab.count(css(".ovation")) == 1
  tab.type("Pip leaves at", "0")
  expect tab.count(css(".ovation")) == 0
}

test "the banner covers neither the map nor the clock, on any screen" {
  tab = open_morning(1)
  tab.type("Pip leaves at", "3")
  skip_through(tab)
  for width in [320, 703, 704, 991, 992, 1280, 1920] {
    tab.resize(width, 740)
    banner = tab.bounding_box(css(".ovation"))
    expect tab.bounding_boxes(css("#town, .clock-bar")).all(it => it.y + it.height <= banner.y)
  }
}
