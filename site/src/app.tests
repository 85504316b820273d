import test_tabs { css, open_tab, wait }
import ./player { Silent, hertz, open_morning, skip_through }

with test_tabs

test "each morning has its own town" {
  tab = open_tab("/")
  expect tab.is_visible("One Note Too Many") and tab.texts(css(".home text")) == ["B", "P"]
  tab.click("Morning 4")
  expect tab.is_visible("Back to Front") and tab.texts(css(".home text")) == ["B", "P", "W"]
  expect tab.count(css(".shop")) == 3 and tab.count(css(".bridge")) == 2
}

test "both ends of the puzzle are drawn to their pitches and lengths" {
  tab = open_tab("/")
  expect tab.name_of(css(".request .person-bruno .tune")) == "E 3, D 1, C 2, D 2, E 2, G 2"
  expect tab.texts(css(".request .person-viola .note")) == ["E", "D", "C", "D", "E"]
  notes = [1, 2, 3].map(n => ".request .person-viola .note:nth-child({n})")
  expect notes.map(note => tab.attribute(css(note), "transform") else "")
    == ["translate(23 10)", "translate(53 15)", "translate(71 20)"]
  expect notes.map(note => tab.count(css("{note} circle"))) == [2, 0, 1]
}

test "pressing a tune plays it, and lights each note as it sounds" with Speaker = Silent {} {
  tab = open_tab("/")
  tab.click(css(".request button.person-viola"))
  expect tab.texts(css(".sounding")) == ["E"]
  wait(750ms)
  expect tab.texts(css(".sounding")) == ["C"]
  wait(2s)
  expect tab.count(css(".sounding")) == 0
  expect Speaker.play.calls.map(call => hertz(call.args.tones)) == ["659 587 523 587 659"]
}

test "the busiest morning fits a phone" {
  tab = open_morning(9)
  tab.resize(360, 740)
  skip_through(tab)
  expect not tab.overflows_horizontally(css("html"))
  expect not tab.overflows_horizontally(css(".tree"))
}

test "nothing breaks under random use" {
  set_time_limit(3m)
  open_morning(6).run_random_steps(60)
}
