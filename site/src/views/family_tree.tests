import test_tabs { BrowserTab, becomes_true, css }
import ../player { Silent, hertz, open_morning, skip_through }
import ../sound/speaker { Speaker }

with test_tabs, Speaker = Silent {}

fn verdict_in(tab: BrowserTab) -> Text { tab.texts(css(".verdict"))[0] }

fn pupils_of(tab: BrowserTab, name: Str) -> List<Text> {
  tab.texts(css("[aria-label='Learned from {name}'] > li > .tune-card .name"))
}

test "the branches follow the plans, and each tune is shown once it has been heard" {
  tab = open_morning(1)
  expect verdict_in(tab) == "As planned, nobody whistles within earshot of Viola."
  expect tab.texts(css(".left-out .name")) == ["Pip", "Viola"]

  tab.type("Pip leaves at", "4")
  expect pupils_of(tab, "Bruno") == ["Pip 7:04"] and pupils_of(tab, "Pip") == ["Viola 7:11"]
  expect verdict_in(tab) == "A tune will reach Viola at 7:11. Play the morning to hear it."
  expect tab.count(css(".unheard")) == 2 and tab.count(css(".left-out")) == 0

  tab.click("Play the morning")
  expect becomes_true(10s, () => tab.count(css(".unheard")) == 1)
  expect tab.name_of(css(".tree button.person-pip .tune")) == "E 3, D 1, C 2, D 2, E 2"
  expect becomes_true(10s, () => verdict_in(tab) == "Every pitch and every length is right.")
}

test "the map and the timetable mark where and when a tune is passed on" {
  tab = open_morning(1)
  tab.type("Pip leaves at", "3")
  expect tab.name_of(css(".handoff.person-bruno")) == "Pip hears Bruno at 7:03"
  expect tab.attribute(css(".handoff.person-bruno .arc"), "d")
    == "M 150.0 210.0 Q 180.0 162.0 210.0 210.0"
  expect tab.name_of(css(".timetable .person-pip .lesson")) == "Hears Bruno at 7:03"
}

// Otto and Pip start three tiles apart, and walk toward each other.
test "the timetable's mark is at the minute of hearing, and shows the whistler" {
  tab = open_morning(3)
  style = tab.attribute(css(".timetable .person-pip .lesson"), "style") else ""
  expect style.replace(" ", "").replace(";", "") == "--at:1"
  expect tab.count(css(".timetable .person-pip .lesson .person-otto")) == 1
}

test "the tree shows who led the melody astray, and plays each version" {
  tab = open_morning(4)
  skip_through(tab)
  expect tab.texts(css(".tree .person-pip .standing")) == ["Went astray here"]
  expect tab.texts(css(".tree .person-viola .standing")) == ["Already astray"]

  // She hears G2 E3 D1 C2 C3, and wants C3 C3 C2 D1 E3.
  expect verdict_in(tab)
    == "It reached Viola with 5 wrong pitches and 3 wrong lengths. "
      + "It went astray with Pip, and nobody could have mended it after that."
  tab.click(css(".tree button.person-pip"))
  expect Speaker.play.calls.last().map(call => hertz(call.args.tones)) == "784 659 587 523 523"
}

test "a tune that skips someone isn't finished, and its wrong notes are picked out" {
  tab = open_morning(3)
  skip_through(tab)
  expect pupils_of(tab, "Bruno")[0] == "Otto 7:00"
  expect tab.texts(css(".tree .standing"))[..3] == ["On course", "On course", "Not finished"]
  expect tab.texts(css(".tree .note.wrong")) == ["D", "C", "C", "D"]
  expect verdict_in(tab)
    == "It reached Viola with 4 wrong pitches. "
      + "It was on course, but needed to pass through someone else first."
}

test "a change of plan keeps the tunes that still come the same way, and hides the others" {
  tab = open_morning(3)
  skip_through(tab)
  tab.type("Otto leaves at", "1")
  expect tab.count(css(".tree button.person-otto")) == 1

  // By 7:03, Bruno is two tiles past Otto's door, and Pip is just around the corner.
  tab.type("Otto leaves at", "3")
  expect pupils_of(tab, "Pip") == ["Otto 7:03"]
  expect tab.count(css(".unheard.person-otto, .unheard.person-viola")) == 2
}

test "a tune that was heard in one morning isn't given away in another" {
  tab = open_morning(3)
  skip_through(tab)
  tab.click("Morning 6")
  expect pupils_of(tab, "Bruno") == ["Otto 7:00"] and tab.count(css(".unheard.person-otto")) == 1
}
