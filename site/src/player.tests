// What the page tests share: a speaker to listen in on, and the steps of playing the game.
import test_tabs { BrowserTab, becomes_true, css, open_blank_tab, open_tab, role }
import ./rules/person { Person }
import ./rules/solutions { Move }
import ./sound/score { Tone }
import ./sound/speaker { Speaker }

pub data Silent {}

pub Silent is Speaker {
  fn play(self, _tones: List<Tone>, _pan: F64) {}
  fn hush(self) {}
}

// The frequencies of some tones, to the nearest hertz.
pub fn hertz(tones: [Tone]) -> Text { tones.map(tone => tone.hertz.to_fixed(0)).join(" ") }

pub fn open_morning(number: Int) -> BrowserTab {
  tab = open_tab("/")
  tab.set_frame_rate(10)
  tab.click(css("[role=tab]:nth-of-type({number})"))
  tab
}

pub fn open_on_phone(number: Int) -> BrowserTab {
  tab = open_blank_tab()
  tab.add_touch_screen()
  tab.resize(360, 740)
  tab.visit("/")
  tab.set_frame_rate(10)
  tab.click("Morning {number}")
  tab
}

// Players' saves are under this key, so it's spelled out here and not taken from the page's code.
const save_key = "whistled-across-town"

pub fn open_saved(save: Str) -> BrowserTab {
  tab = open_blank_tab()
  tab.store(:local, save_key, save)
  tab.visit("/")
  tab
}

pub fn save_in(tab: BrowserTab) -> Text? { tab.stored(:local, save_key) }

// Another tab writes this save, and this one is told.
pub fn receive(tab: BrowserTab, save: Str) { tab.store(:local, save_key, save) }

// A tab that's frozen in the background isn't told what the others save.
pub fn miss(tab: BrowserTab, save: Str) { tab.store(:local, save_key, save, is_heard: false) }

// Scrolls until the target's top is this far down the screen, or as near as the page allows.
pub fn scroll_until(tab: BrowserTab, target: Str, top: F64) {
  tab.scroll_by(css("html"), 0.0, tab.bounding_box(target).y - top)
}

pub fn track(person: Person) -> Text { css(".timetable .person-{person.name} .track") }

pub fn chosen(tab: BrowserTab) -> Text { only_text(tab, css(".chosen .who strong")) }

pub fn clock(tab: BrowserTab) -> Text { only_text(tab, role(:timer)) }

fn only_text(tab: BrowserTab, target: Str) -> Text {
  texts = tab.texts(target)
  expect texts.size == 1
  texts[0]
}

// What each solved morning's tab says of its mark.
pub fn marks(tab: BrowserTab) -> List<Text> { tab.texts(css("[role=tab] .solved")) }

pub fn choose(tab: BrowserTab, person: Person) {
  tab.click(css(".timetable .person-{person.name} .who"))
}

pub fn toggle_pin(tab: BrowserTab, person: Person) { tab.click("Pin {person.title}’s walk") }

// The names of those whose pin buttons are pressed.
pub fn pinned(tab: BrowserTab) -> List<Text> {
  tab.texts(css(".timetable li:has(.pin[aria-pressed=true]) .who strong"))
}

pub fn play_through(tab: BrowserTab) {
  tab.click("Play the morning")
  expect becomes_true(1m, () => tab.is_visible("Play the morning"))
}

// This points near a tile's corner, clear of anyone who's standing on it.
pub fn point(tab: BrowserTab, x: Int, y: Int) {
  tab.point_at(css("#town"), F64(x * 60 + 4), F64(y * 60 + 54))
}

pub fn click_tile(tab: BrowserTab, x: Int, y: Int) {
  point(tab, x, y)
  tab.pointer_down()
  tab.pointer_up()
}

// Presses the mouse on the first of these tiles, and takes it over the rest.
pub fn start_drag(tab: BrowserTab, tiles: [(Int, Int)]) {
  for i, (x, y) in tiles {
    point(tab, x, y)
    if i == 0 { tab.pointer_down() }
  }
}

// Gives the map the focus, and presses each of these keys.
pub fn press_keys(tab: BrowserTab, keys: Str) {
  tab.focus(css("#town"))
  for key in keys.words() { tab.press(key) }
}

// The transform of whatever is drawn on this tile.
pub fn tile(x: Int, y: Int) -> Text { "translate({60 * x + 30}.0 {60 * y + 30}.0)" }

pub fn flags(tab: BrowserTab) -> Int { tab.count(css(".stop")) }

// The tiles of the chosen walker's flags.
pub fn stops(tab: BrowserTab) -> List<Text> {
  List.filled_by(flags(tab), i => {
    tab.attribute(css(":nth-child({i + 1} of .stop)"), "transform") else "nowhere"
  })
}

pub fn departures(tab: BrowserTab) -> List<Text> { tab.texts(css(".times strong")) }

pub fn times(tab: BrowserTab, person: Person) -> Text {
  tab.texts(css(".timetable .person-{person.name} .times"))[0]
}

pub fn skip_through(tab: BrowserTab) {
  tab.click("Play the morning")
  tab.click("Skip to the end")
}

pub fn arrange(tab: BrowserTab, moves: [Move]) {
  for it in moves {
    choose(tab, it.person)
    for stop in it.plan.stops { click_tile(tab, stop.x, stop.y) }
    tab.type("{it.person.title} leaves at", "{it.plan.departure}")
  }
}

pub const plans_win = "These plans win. Play the morning."

// The nudge's sentences: what it found, and after "Show me", what to do.
pub fn nudge_in(tab: BrowserTab) -> List<Text> { tab.texts(css(".nudge p")) }

pub fn show_nudge(tab: BrowserTab) {
  tab.click("Nudge")
  tab.click("Show me")
}

// Returns what the nudge said.
pub fn take_nudge(tab: BrowserTab) -> List<Text> {
  show_nudge(tab)
  said = nudge_in(tab)
  tab.click("Use it")
  said
}

pub fn is_nudged(tab: BrowserTab) -> Bool { tab.is_visible("Nudged") }

// All that a player could lose to a stray touch.
pub fn belongings(tab: BrowserTab) -> List<Text> {
  tab.texts(css(".times, .nudge p, .clock-bar .primary"))
    + [chosen(tab), "{tab.is_disabled(role(:button, "Undo"))}", save_in(tab) else ""]
}

pub type Pointer = mouse | finger

pub fn Pointer.open(self, number: Int) -> BrowserTab {
  if self == :mouse { open_morning(number) } else { open_on_phone(number) }
}

pub fn Pointer.press(self, tab: BrowserTab, target: Str, x: F64, y: F64, finger: Int = 1) {
  if self == :finger {
    tab.finger_down(target, x, y, finger: finger)
  } else {
    tab.point_at(target, x, y)
    tab.pointer_down()
  }
}

pub fn Pointer.move(self, tab: BrowserTab, target: Str, x: F64, y: F64, finger: Int = 1) {
  if self == :finger {
    tab.finger_move(target, x, y, finger: finger)
  } else {
    tab.point_at(target, x, y)
  }
}

pub fn Pointer.lift(self, tab: BrowserTab) {
  if self == :finger { tab.finger_up() } else { tab.pointer_up() }
}

// Every track has room for all of the clock's minutes, from 0 to its last.
pub fn minute_width(tab: BrowserTab) -> F64 {
  last_minute = tab.attribute("Clock", "max")?.to_float() else panic("the clock has an end")
  tab.bounding_box("Bruno leaves at").width / (last_minute + 1.0)
}

// The middle of a minute, in pixels along a track.
pub fn over(tab: BrowserTab, minute: Int) -> F64 { (F64(minute) + 0.5) * minute_width(tab) }

// How many pixels below a track's top it's pressed.
pub const track_y = 12.0

// Presses this walker's track over the first of these minutes, and goes over the rest.
pub fn Pointer.hold_bar(self, tab: BrowserTab, person: Person, minutes: [Int], finger: Int = 1) {
  @press(tab, track(person), over(tab, minutes[0]), track_y, finger: finger)
  for minute in minutes[1..] { @move_over(tab, person, minute, finger: finger) }
}

pub fn Pointer.move_over(self, tab: BrowserTab, person: Person, minute: Int, finger: Int = 1) {
  @move(tab, track(person), over(tab, minute), track_y, finger: finger)
}

// With just one minute, this is a click or a tap.
pub fn Pointer.drag_bar(self, tab: BrowserTab, person: Person, minutes: [Int]) {
  @hold_bar(tab, person, minutes)
  @lift(tab)
}
