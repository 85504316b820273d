// A walker's track, which hears the pointer for the slider in it. The browser's own slider would
// jump to any pointer that landed on it, so it's left only the keys.
import ../game
import ../rules/person { Person }
import ../rules/slide { Bar, Slide, per_minute }

// A finger can go this many pixels before Chromium decides whether it's scrolling the page.
const slop = 15.0

// `start` is the press. There's no slide for as long as a finger may yet scroll.
data Hold { start: PointerEvent, slide: Slide? = none }

// It's a label so that a click gives the slider the focus.
pub view Track(person: Person, children: view(), ...label) {
  var hold: Hold? = none

  // A finger that has lifted from the empty track. No click follows if it only stopped a scroll.
  var tap: PointerEvent? = none

  fn press(event: PointerEvent) {
    if event.button != 0 or (@hold is some(other) and other.start.id != event.id) { return }
    can_scroll = event.touch or event.pen
    @tap = none
    @hold = Hold { start: event, slide: if can_scroll { none } else { take_hold(person, event) } }
  }

  fn move(event: PointerEvent) {
    held = @hold else return
    if held.start.id != event.id { return }
    if held.slide is not none or has_gone_sideways(held.start, event) {
      @hold = follow(person, held, event)
    }
  }

  fn lift(event: PointerEvent) {
    held = @hold else return
    if held.start.id != event.id { return }
    @hold = none
    if held.slide is none and not bar_of(person).covers(place_of(held.start, held.start)) {
      @tap = held.start
      return
    }

    _ = follow(person, held, event)
    game.end_drag(:bar_released)
  }

  fn cancel(event: PointerEvent) {
    held = @hold else return
    if held.start.id != event.id { return }
    @hold = none
    if held.slide is not none { game.end_drag(:bar_released) }
  }

  fn click() {
    _ = take_hold(person, @tap.take() else return)
    game.end_drag(:bar_released)
  }

  <label
    role="presentation"
    on.pointerdown={press(event)}
    on.pointermove={move(event)}
    on.pointerup={lift(event)}
    on.pointercancel={cancel(event)}
    on.click={click()}
    // A slide never turns into a scroll, even where the browser takes longer to decide.
    on.touchmove={if @hold is some(held) and held.slide is not none { event.prevent_default() }}
    ...
  >
    children()
  </label>
}

fn has_gone_sideways(start: PointerEvent, now: PointerEvent) -> Bool {
  (now.client_x - start.client_x).abs() > max(slop, (now.client_y - start.client_y).abs())
}

fn take_hold(person: Person, start: PointerEvent) -> Slide {
  place = place_of(start, start)
  game.select(person)
  move_bar(person, bar_of(person).pressed_at(place))
  Slide(bar_of(person), place)
}

fn follow(person: Person, held: Hold, now: PointerEvent) -> Hold {
  var slide = held.slide else take_hold(person, held.start)
  move_bar(person, slide.follow(bar_of(person), place_of(held.start, now)))
  Hold { ..held, slide }
}

fn move_bar(person: Person, departure: Int) {
  if departure != bar_of(person).departure { game.try_departure(person, departure) }
}

fn bar_of(person: Person) -> Bar {
  outing = game.schedule.entry(person)?.outing else panic("a stranger has a track")
  latest = game.puzzle.deadline - outing.duration()
  Bar { departure: outing.departure, length: outing.path.size, latest }
}

// This goes by where the track was at the press, since a scroll bar that comes or goes shifts it.
fn place_of(start: PointerEvent, now: PointerEvent) -> Int {
  share = (start.x + now.client_x - start.client_x) / start.width
  (share * F64((game.puzzle.deadline + 1) * per_minute)).round().to_int()
    else panic("a track that's pressed has a width")
}
