import test_tabs { BrowserTab, becomes_true, css }
import ../player { Silent, arrange, hertz, open_morning, skip_through }
import ../rules/solutions { Move, move }
import ../sound/speaker { Speaker }

with test_tabs, Speaker = Silent {}

fn verdict_in(tab: BrowserTab) -> Text { tab.texts(css(".verdict"))[0] }

fn pupils_of(tab: BrowserTab, name: Str) -> List<Text> {
  tab.texts(css("[aria-label='Learned from {name}'] > li > .tune-card .name"))
}

fn played(number: Int, moves: [Move]) -> BrowserTab {
  tab = open_morning(number)
  arrange(tab, moves)
  skip_through(tab)
  tab
}

fn cards_in(tab: BrowserTab) -> List<Text> {
  (names, labels) = (tab.texts(css(".tree button .name")), tab.texts(css(".tree button .standing")))
  List.filled_by(names.size, i => "{names[i]} {labels[i]}")
}

test "the branches follow the plans, and each tune is shown once it has been heard" {
  tab = open_morning(1)
  expect verdict_in(tab) == "As planned, nobody whistles within earshot of Viola."
  expect tab.texts(css(".left-out .name")) == ["Pip", "Viola"]

  tab.type("Pip leaves at", "4")
  expect pupils_of(tab, "Bruno") == ["Pip 7:04"] and pupils_of(tab, "Pip") == ["Viola 7:11"]
  expect verdict_in(tab) == "A tune will reach Viola at 7:11. Play the morning to hear it."
  expect tab.count(css(".unheard")) == 2 and tab.count(css(".left-out")) == 0

  tab.click("Play the morning")
  expect becomes_true(10s, () => tab.count(css(".unheard")) == 1)
  expect tab.name_of(css(".tree button.person-pip .tune")) == "E 3, D 1, C 2, D 2, E 2"
  expect becomes_true(10s, () => verdict_in(tab) == "Every pitch and every length is right.")
}

test "those who hear nothing are apart from the tree, under a heading that goes when they do" {
  tab = open_morning(1)
  expect tab.texts(css(".tree .name")) == ["Bruno 7:00"]
  expect tab.texts(css(".family h3")) == ["Out of earshot"]
  expect tab.texts(css(".family h3 + ul .name")) == ["Pip", "Viola"]
  tab.resize(each(320, 1280), 740)
  tree = tab.bounding_box(css(".tree"))
  expect tab.bounding_box(css(".family h3")).y >= tree.y + tree.height
  tab.type("Pip leaves at", "3")
  expect tab.count(css(".family h3")) == 0
}

test "the map and the timetable mark where and when a tune is passed on" {
  tab = open_morning(1)
  tab.type("Pip leaves at", "3")
  expect tab.name_of(css(".handoff.person-bruno")) == "Pip hears Bruno at 7:03"
  expect tab.attribute(css(".handoff.person-bruno .arc"), "d")
    == "M 150.0 210.0 Q 180.0 162.0 210.0 210.0"
  expect tab.name_of(css(".timetable .person-pip .lesson")) == "Hears Bruno at 7:03"
}

test "the tree shows who led the melody astray, and plays each version" {
  tab = open_morning(4)
  skip_through(tab)
  expect tab.texts(css(".tree .person-pip .standing")) == ["Went astray here"]
  expect tab.texts(css(".tree .person-viola .standing")) == ["Already astray"]

  // She hears G2 E3 D1 C2 C3, and wants C3 C3 C2 D1 E3.
  expect verdict_in(tab)
    == "It reached Viola with 5 wrong pitches and 3 wrong lengths. "
      + "It went astray with Pip, and nobody could have mended it after that."
  tab.click(css(".tree button.person-pip"))
  expect Speaker.play.calls.last().map(call => hertz(call.args.tones)) == "784 659 587 523 523"
}

test "a tune that skips someone isn't finished, and its wrong notes are picked out" {
  tab = open_morning(3)
  skip_through(tab)
  expect pupils_of(tab, "Bruno")[0] == "Otto 7:00"
  expect tab.texts(css(".tree .standing"))[..3] == ["On course", "On course", "Not finished"]
  expect tab.texts(css(".tree .note.wrong")) == ["D", "C", "C", "D"]
  expect verdict_in(tab)
    == "It reached Viola with 4 wrong pitches. "
      + "It was on course, but needed to pass through someone else first."
}

test "a tune that could be mended, but never brought to Viola, has no way through" {
  tab = played(5, [move(:bruno, 0, [(7, 2)]), move(:sam, 0, [(6, 4)])])
  expect cards_in(tab) == [
    "Bruno 7:00 On course",
    "Coco 7:07 No way through",
    "Sam 7:08 Already astray",
    "Viola 7:13 Already astray",
    "Flora 7:04 Went astray here",
    "Wanda 7:04 On course",
  ]
  expect verdict_in(tab)
    == "It reached Viola with 7 wrong pitches and 3 wrong lengths. It went astray with Coco. "
      + "Others could mend it, but no walks would get it to Viola in time."
}

test "the same people are on course in an order that can be walked" {
  tab = played(5, [move(:bruno, 0, [(10, 1)]), move(:wanda, 3, [(7, 2)]), move(:sam, 0, [(6, 4)])])
  expect cards_in(tab)[..5] == [
    "Bruno 7:00 On course",
    "Wanda 7:06 On course",
    "Coco 7:07 On course",
    "Sam 7:08 On course",
    "Viola 7:13 Just right",
  ]
  expect tab.count(css("[role=tab]:nth-of-type(5) .solved")) == 1
}

test "a tune with no way through is blamed, and not Viola for hearing it unfinished" {
  tab = played(7, [move(:bruno, 0, [(5, 1)]), move(:zara, 2, [])])
  expect cards_in(tab)[1..5] == [
    "Zara 7:04 On course",
    "Otto 7:08 No way through",
    "Viola 7:10 Already astray",
    "Wanda 7:05 On course",
  ]
  expect verdict_in(tab)
    == "It reached Viola with 6 wrong pitches. It went astray with Otto. "
      + "Others could mend it, but no walks would get it to Viola in time."
}

test "one tree tells a fault of the map from a fault of the music" {
  tab = played(9, [move(:otto, 4, [])])
  expect cards_in(tab)[1..7] == [
    "Wanda 7:03 On course",
    "Otto 7:06 No way through",
    "Viola 7:14 Already astray",
    "Lena 7:05 On course",
    "Coco 7:05 On course",
    "Flora 7:07 Went astray here",
  ]
  expect verdict_in(tab)
    == "It reached Viola with 6 wrong pitches. It went astray with Otto. "
      + "Others could mend it, but no walks would get it to Viola in time."
}

test "a tune is on course however late it's learned, since the present plans don't count" {
  tab = played(9, [move(:bruno, 6, []), move(:otto, 0, [(0, 5)])])
  expect cards_in(tab)[1..3] == ["Otto 7:06 On course", "Viola 7:16 Not finished"]
  expect pupils_of(tab, "Otto").has("Coco 7:10") and cards_in(tab).has("Coco 7:10 On course")
  expect verdict_in(tab)
    == "It reached Viola with 6 wrong pitches. "
      + "It was on course, but needed to pass through someone else first."
}

test "a change of plan keeps the tunes that still come the same way, and hides the others" {
  tab = open_morning(3)
  skip_through(tab)
  tab.type("Otto leaves at", "1")
  expect tab.count(css(".tree button.person-otto")) == 1

  // By 7:03, Bruno is two tiles past Otto's door, and Pip is just around the corner.
  tab.type("Otto leaves at", "3")
  expect pupils_of(tab, "Pip") == ["Otto 7:03"]
  expect tab.count(css(".unheard.person-otto, .unheard.person-viola")) == 2
}

test "a tune that was heard in one morning isn't given away in another" {
  tab = open_morning(3)
  skip_through(tab)
  tab.click("Morning 6")
  expect pupils_of(tab, "Bruno") == ["Otto 7:00"] and tab.count(css(".unheard.person-otto")) == 1
}
