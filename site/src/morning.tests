import test_tabs { becomes_true, css, wait }
import ./player { Silent, clock, hertz, open_morning, play_through, tile }
import ./sound/speaker { Speaker }

with test_tabs, Speaker = Silent {}

test "winding the clock shows where everyone is, and who's whistling" {
  tab = open_morning(1)
  tab.type("Pip leaves at", "3")
  tab.type("Clock", "2")
  expect tab.attribute(css(".outdoors.person-bruno"), "transform") == tile(1, 3)
  expect tab.count(css(".indoors.person-pip")) == 1
  tab.type("Clock", "3")
  expect tab.count(css(".ripple")) == 1
  tab.type("Clock", "4")
  expect tab.attribute(css(".outdoors.person-pip"), "transform") == tile(4, 3)
  expect tab.count(css(".ripple")) == 2
  tab.type("Clock", "7")
  expect tab.count(css(".indoors.person-bruno")) == 1 and tab.count(css(".ripple")) == 1
  expect clock(tab) == "7:07" and Speaker.play.calls.is_empty()
}

test "someone who's indoors is drawn at home before their walk, and at their shop after it" {
  tab = open_morning(1)
  tab.type("Bruno leaves at", "1")
  expect tab.count(css(".indoors.person-bruno[transform^='translate(90.0 30.0)']")) == 1
  tab.type("Clock", "8")
  expect tab.count(css(".indoors.person-bruno[transform^='translate(330.0 150.0)']")) == 1
}

// A tile is 60 across, so a diagonal neighbor is 85 away, and the next nearest tile is 120.
test "a whistler's ring takes in just the tiles that are within earshot" {
  tab = open_morning(1)
  ring = css(".person-bruno[transform='translate(90.0 90.0)'] > .earshot")
  expect tab.attribute(ring, "r") == "90"
}

test "playing starts from seven, and sounds each version in turn from its side of town" {
  tab = open_morning(1)
  tab.type("Pip leaves at", "3")
  tab.type("Clock", "9")
  play_through(tab)
  expect Speaker.play.calls[..2].map(call => hertz(call.args.tones))
    == ["659 587 523 587 659 784", "659 587 523 587 659"]
  expect Speaker.play.calls[0].args.pan < Speaker.play.calls[1].args.pan < 0.0
  expect clock(tab) == "7:15"
}

test "the clock waits while a new version is whistled in a bubble" {
  tab = open_morning(1)
  tab.type("Pip leaves at", "3")
  tab.click("Play the morning")
  expect becomes_true(10s, () => tab.count(css(".bubble.person-pip")) == 1)
  wait(1s)
  expect clock(tab) == "7:03" and tab.texts(css(".bubble .note")).join("") == "EDCDE"
}

test "pausing holds the clock, and resuming goes on from there" {
  tab = open_morning(1)
  tab.click("Play the morning")
  expect becomes_true(10s, () => clock(tab) == "7:02")
  tab.click(each("Pause", css(".request button.person-viola")))
  wait(5s)
  expect clock(tab) == "7:02"
  tab.click("Resume")
  expect becomes_true(1s, () => clock(tab) == "7:03")
}

test "changing a plan or the puzzle stops the morning, and its sound" {
  tab = open_morning(1)
  tab.click("Play the morning")
  wait(500ms)
  hushes = Speaker.hush.calls.size
  if each(true, false) { tab.type("Pip leaves at", "3") } else { tab.click("Morning 6") }
  expect Speaker.hush.calls.size > hushes and tab.count(css(".sounding")) == 0
  wait(20s)
  expect tab.is_visible("Play the morning") and clock(tab) == "7:00"
  expect Speaker.play.calls.size == 1
}

test "opening a shorter morning winds the clock back" {
  tab = open_morning(9)
  tab.type("Clock", "16")
  tab.click("Morning 6")
  expect clock(tab) == "7:00"
}

test "the busiest morning plays to its end at the full frame rate" {
  set_time_limit(2m)
  tab = open_morning(9)
  tab.set_frame_rate(60)
  play_through(tab)
  expect clock(tab) == "7:16" and tab.count(css(".unheard")) == 0
}
