import test_tabs { css }
import ../player { arrange, choose, chosen, open_morning, over }
import ../rules/puzzles
import ../rules/solutions { move }

with test_tabs

test "everyone is listed with their habit and their times" {
  tab = open_morning(5)
  expect tab.texts(css(".timetable li")) == [
    "Bruno the baker Starts the tune 7:00 to 7:05",
    "Flora the florist Swaps rises and falls 7:00 to 7:06",
    "Wanda the librarian Whistles it backwards 7:00 to 7:05",
    "Sam the fisherman Repeats the first note 7:00 to 7:09",
    "Coco the parrot Goes one step higher Stays on her perch",
    "Viola the pianist Keeps every note Listens at her window",
  ]
  expect tab.is_visible("All done by 7:13")
}

// Otto and Pip start three tiles apart, and walk toward each other.
test "the timetable's mark is at the minute of hearing, and shows the whistler" {
  tab = open_morning(3)
  style = tab.attribute(css(".timetable .person-pip .lesson"), "style") else ""
  expect style.replace(" ", "").replace(";", "") == "--at:1"
  expect tab.count(css(".timetable .person-pip .lesson .person-otto")) == 1
}

test "Coco's and Viola's rows mark when and from whom they learn, under the same minute of a bar" {
  tab = open_morning(5)
  expect tab.count(css(".at-home .lesson")) == 0
  arrange(tab, [move(:bruno, 0, [(7, 2)]), move(:sam, 0, [(6, 4)])])
  tab.resize(each(320, 1280), 740)
  bar = tab.bounding_box("Bruno leaves at")
  for (learner, label, minute) in [
    ("coco", "Hears Bruno at 7:07", 7),
    ("viola", "Hears Sam at 7:13", 13),
  ] {
    mark = css(".timetable li.person-{learner} .lesson")
    expect tab.name_of(mark) == label
    box = tab.bounding_box(mark)
    expect (box.x + box.width / 2.0 - bar.x - over(tab, minute)).abs() < 0.5
  }

  expect tab.count(css("li.person-coco .lesson .person-bruno, li.person-viola .lesson .person-sam"))
    == 2
}

test "a later departure moves that person's times, in the list and on the map" {
  tab = open_morning(1)
  tab.type("Pip leaves at", "3")
  expect tab.texts(css(".times")) == ["7:00 to 7:06", "7:03 to 7:13"]
  expect tab.texts(css(".minute")).join(" ") == "3 4 5 6 7 8 9 10 11 12 13"
  expect tab.attribute("Pip leaves at", "max") == "5"
}

test "the chosen person's walk is drawn from their door to their errand" {
  tab = open_morning(2)
  choose(tab, :flora)
  expect tab.attribute(css(".chosen .walk"), "points")
    == "394.0 94.0, 454.0 94.0, 514.0 94.0, 574.0 94.0, 634.0 94.0"
}

test "choosing someone, and then a morning that they aren't in, goes back to Bruno" {
  tab = open_morning(2)
  choose(tab, :flora)
  tab.click("Morning 1")
  expect chosen(tab) == "Bruno"
}

// Phones, tablets and desktops, with both sides of each width at which the layout changes.
const screen_widths = [320, 360, 430, 511, 512, 543, 544, 768, 991, 992, 1280, 1920]
const widest_phone = 430

test "on every screen, each morning's minutes are 12 pixels wide, and line up on all the bars" {
  set_time_limit(3m)
  tab = open_morning(1)
  var too_narrow = List<Text>()
  for i, puzzle in puzzles.all {
    tab.click("Morning {i + 1}")
    for width in screen_widths {
      tab.resize(width, 740)
      expect not tab.overflows_horizontally(css("html, .timetable"))
      bars = tab.bounding_boxes(css(".timetable input"))
      expect bars.all(bar => bar.x == bars[0].x and bar.width == bars[0].width)
      tracks = tab.bounding_boxes(css(".timetable .track"))
      expect tracks.size == puzzle.setting.residents.size
      expect tracks.all(track => track.x == bars[0].x and track.width == bars[0].width)
      if bars[0].width < 12.0 * F64(puzzle.deadline + 1) { too_narrow.push("{i + 1} at {width}") }
      if width > widest_phone { continue }
      for row, name in tab.bounding_boxes(css("button.who")) {
        expect bars[row].y >= name.y + name.height
      }
    }
  }

  expect too_narrow == []
}
