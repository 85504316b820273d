// A walker's track, which hears the pointer for the slider in it. The browser's own slider would
// jump to any finger that landed on it, so it's left only the keys.
import ../game
import ../rules/schedule { Entry }

// A finger can go this many pixels before Chromium decides whether it's scrolling the page.
const slop = 15.0

// `start` is the press that took hold.
data Hold { start: PointerEvent, is_sliding: Bool }

// It's a label so that a click gives the slider the focus.
pub view Track(entry: Entry, children: view(), ...label) {
  var hold: Hold? = none

  // A finger that has lifted without sliding. No click follows if it only stopped a scroll.
  var tap: PointerEvent? = none

  live person = entry.resident.person

  fn slide_to(event: PointerEvent) {
    minutes = F64(game.puzzle.deadline + 1) * event.x / event.width
    left_end = minutes - F64(entry.outing.path.size) / 2.0
    game.select(@person)
    game.try_departure(@person, left_end.round().to_int_clamped(0, game.puzzle.deadline))
  }

  fn press(event: PointerEvent) {
    if event.button != 0 or (@hold is some(other) and other.start.id != event.id) { return }
    can_scroll = event.touch or event.pen
    @tap = none
    @hold = Hold { start: event, is_sliding: not can_scroll }
    if not can_scroll { slide_to(event) }
  }

  fn move(event: PointerEvent) {
    held = @hold else return
    if held.start.id != event.id { return }
    if not held.is_sliding and not has_gone_sideways(held.start, event) { return }
    @hold = Hold { ..held, is_sliding: true }
    slide_to(event)
  }

  fn let_go(event: PointerEvent, is_lifted: Bool) {
    held = @hold else return
    if held.start.id != event.id { return }
    @hold = none
    if held.is_sliding { game.finish_slide() } else if is_lifted { @tap = held.start }
  }

  fn click() {
    slide_to(@tap.take() else return)
    game.finish_slide()
  }

  <label
    role="presentation"
    on.pointerdown={press(event)}
    on.pointermove={move(event)}
    on.pointerup={let_go(event, true)}
    on.pointercancel={let_go(event, false)}
    on.click={click()}
    // A slide never turns into a scroll, even where the browser takes longer to decide.
    on.touchmove={if @hold?.is_sliding == true { event.prevent_default() }}
    ...
  >
    children()
  </label>
}

fn has_gone_sideways(start: PointerEvent, now: PointerEvent) -> Bool {
  (now.client_x - start.client_x).abs() > max(slop, (now.client_y - start.client_y).abs())
}
