// A walker's track, which hears the pointer for the slider in it. The browser's own slider would
// jump to any pointer that landed on it, so it's left only the keys.
import ../game
import ../rules/person { Person }
import ../rules/slide { Bar, Slide, per_minute }

// A finger can go this many pixels before Chromium decides whether it's scrolling the page.
const slop = 15.0

// How far a gesture has got, from the press at its `start`. A mouse slides at once, but a finger
// may yet scroll. One that has tapped the empty track waits for the browser's click, since none
// follows if it only stopped a scroll.
type Gesture =
  | idle
  | may_scroll(start: PointerEvent)
  | sliding(start: PointerEvent, slide: Slide)
  | awaiting_click(start: PointerEvent)

// The id of the pointer that's down on the track.
fn Gesture.pointer(self) -> Int? {
  match self {
    :may_scroll(start) | :sliding(start, _) => start.id
    :idle | :awaiting_click(_) => none
  }
}

// It's a label so that a click gives the slider the focus.
pub view Track(person: Person, children: view(), ...label) {
  var gesture = Gesture.idle

  fn press(event: PointerEvent) {
    if event.button != 0 or (@gesture.pointer() is some(id) and id != event.id) { return }
    if event.touch or event.pen { @gesture = :may_scroll(event) } else { start_slide(event) }
  }

  fn move(event: PointerEvent) {
    if @gesture.pointer() != event.id { return }
    if @gesture is :may_scroll(start) and has_gone_sideways(start, event) { start_slide(start) }
    slide_to(event)
  }

  fn lift(event: PointerEvent) {
    if @gesture.pointer() != event.id { return }
    if @gesture is :may_scroll(start) {
      if not bar_of(person).covers(place_of(start, start)) {
        @gesture = :awaiting_click(start)
        return
      }

      // A tap on the bar is a slide that was too short to tell from a scroll.
      start_slide(start)
    }

    slide_to(event)
    release_bar()
  }

  fn cancel(event: PointerEvent) {
    if @gesture.pointer() != event.id { return }
    if @gesture is :sliding(_, _) { release_bar() } else { @gesture = :idle }
  }

  fn click() {
    :awaiting_click(start) = @gesture else return
    choose_and_bring_bar(person, start)
    release_bar()
  }

  fn start_slide(start: PointerEvent) {
    choose_and_bring_bar(person, start)
    @gesture = :sliding(start, Slide(bar_of(person), place_of(start, start)))
  }

  fn slide_to(now: PointerEvent) {
    if edit @gesture is :sliding(start, slide) {
      move_bar(person, slide.follow(bar_of(person), place_of(start, now)))
    }
  }

  fn release_bar() {
    @gesture = :idle
    game.end_drag(:bar_released)
  }

  <label
    role="presentation"
    on.pointerdown={press(event)}
    on.pointermove={move(event)}
    on.pointerup={lift(event)}
    on.pointercancel={cancel(event)}
    on.click={click()}
    // A slide never turns into a scroll, even where the browser takes longer to decide.
    on.touchmove={if @gesture is :sliding(_, _) { event.prevent_default() }}
    ...
  >
    children()
  </label>
}

fn has_gone_sideways(start: PointerEvent, now: PointerEvent) -> Bool {
  (now.client_x - start.client_x).abs() > max(slop, (now.client_y - start.client_y).abs())
}

// The bar comes to a press on the empty track, and stays where it is for one on itself.
fn choose_and_bring_bar(person: Person, start: PointerEvent) {
  game.select(person)
  move_bar(person, bar_of(person).pressed_at(place_of(start, start)))
}

fn move_bar(person: Person, departure: Int) {
  if departure != bar_of(person).departure { game.try_departure(person, departure) }
}

fn bar_of(person: Person) -> Bar {
  outing = game.schedule.entry(person)?.outing else panic("a stranger has a track")
  latest = game.puzzle.deadline - outing.duration()
  Bar { departure: outing.departure, length: outing.path.size, latest }
}

// This goes by where the track was at the press, since a scroll bar that comes or goes shifts it.
fn place_of(start: PointerEvent, now: PointerEvent) -> Int {
  share = (start.x + now.client_x - start.client_x) / start.width
  (share * F64((game.puzzle.deadline + 1) * per_minute)).round().to_int()
    else panic("a track that's pressed has a width")
}
