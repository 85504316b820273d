// What the page tests share: a speaker to listen in on, and the steps of playing the game.
import test_tabs { BrowserTab, becomes_true, css, open_blank_tab, open_tab, role }
import ./rules/person { Person }
import ./rules/solutions { Move }
import ./sound/score { Tone }
import ./sound/speaker { Speaker }

pub data Silent {}

pub Silent is Speaker {
  fn play(self, _tones: List<Tone>, _pan: F64) {}
  fn hush(self) {}
}

// The frequencies of some tones, to the nearest hertz.
pub fn hertz(tones: [Tone]) -> Text { tones.map(tone => tone.hertz.to_fixed(0)).join(" ") }

pub fn open_morning(number: Int) -> BrowserTab {
  tab = open_tab("/")
  tab.set_frame_rate(10)
  tab.click(css("[role=tab]:nth-of-type({number})"))
  tab
}

pub fn open_on_phone(number: Int) -> BrowserTab {
  tab = open_blank_tab()
  tab.add_touch_screen()
  tab.resize(360, 740)
  tab.visit("/")
  tab.set_frame_rate(10)
  tab.click("Morning {number}")
  tab
}

// Scrolls until the target's top is this far down the screen, or as near as the page allows.
pub fn scroll_until(tab: BrowserTab, target: Str, top: F64) {
  tab.scroll_by(css("html"), 0.0, tab.bounding_box(target).y - top)
}

pub fn track(person: Person) -> Text { css(".timetable .person-{person.name} .track") }

pub fn chosen(tab: BrowserTab) -> Text { tab.texts(css(".chosen .who strong"))[0] }

pub fn choose(tab: BrowserTab, person: Person) {
  tab.click(css(".timetable .person-{person.name} .who"))
}

pub fn toggle_pin(tab: BrowserTab, person: Person) { tab.click("Pin {person.title}’s walk") }

// The names of those whose pin buttons are pressed.
pub fn pinned(tab: BrowserTab) -> List<Text> {
  tab.texts(css(".timetable li:has(.pin[aria-pressed=true]) .who strong"))
}

pub fn play_through(tab: BrowserTab) {
  tab.click("Play the morning")
  expect becomes_true(1m, () => tab.is_visible("Play the morning"))
}

// This points near a tile's corner, clear of anyone who's standing on it.
pub fn point(tab: BrowserTab, x: Int, y: Int) {
  tab.point_at(css("#town"), F64(x * 60 + 4), F64(y * 60 + 54))
}

pub fn click_tile(tab: BrowserTab, x: Int, y: Int) {
  point(tab, x, y)
  tab.pointer_down()
  tab.pointer_up()
}

pub fn times(tab: BrowserTab, person: Person) -> Text {
  tab.texts(css(".timetable .person-{person.name} .times"))[0]
}

pub fn skip_through(tab: BrowserTab) {
  tab.click("Play the morning")
  tab.click("Skip to the end")
}

pub fn arrange(tab: BrowserTab, moves: [Move]) {
  for it in moves {
    choose(tab, it.person)
    for stop in it.plan.stops { click_tile(tab, stop.x, stop.y) }
    tab.type("{it.person.title} leaves at", "{it.plan.departure}")
  }
}

// The nudge's sentences: what it found, and after "Show me", what to do.
pub fn nudge_in(tab: BrowserTab) -> List<Text> { tab.texts(css(".nudge p")) }

pub fn show_nudge(tab: BrowserTab) {
  tab.click("Nudge")
  tab.click("Show me")
}

// Returns what the nudge said.
pub fn take_nudge(tab: BrowserTab) -> List<Text> {
  show_nudge(tab)
  said = nudge_in(tab)
  tab.click("Use it")
  said
}

pub fn is_nudged(tab: BrowserTab) -> Bool { tab.is_visible("Nudged") }

// All that a player could lose to a stray touch.
pub fn belongings(tab: BrowserTab) -> List<Text> {
  tab.texts(css(".times, .nudge p, .clock-bar .primary")) + [
    chosen(tab),
    "{tab.is_disabled(role(:button, "Undo"))}",
    tab.stored(:local, "whistled-across-town") else "",
  ]
}

pub type Pointer = mouse | finger

pub fn Pointer.open(self, number: Int) -> BrowserTab {
  if self == :mouse { open_morning(number) } else { open_on_phone(number) }
}

pub fn Pointer.press(self, tab: BrowserTab, target: Str, x: F64, y: F64) {
  if self == :finger {
    tab.finger_down(target, x, y)
  } else {
    tab.point_at(target, x, y)
    tab.pointer_down()
  }
}

pub fn Pointer.move(self, tab: BrowserTab, target: Str, x: F64, y: F64) {
  if self == :finger { tab.finger_move(target, x, y) } else { tab.point_at(target, x, y) }
}

pub fn Pointer.lift(self, tab: BrowserTab) {
  if self == :finger { tab.finger_up() } else { tab.pointer_up() }
}
