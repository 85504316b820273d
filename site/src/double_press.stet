// Drops the second press of a double tap or click, if the button has gone from under it. Stet drops
// some of those by itself, but not one that lands on the map, or after every shift of the page.
import browser

// How many pixels apart two taps can be, and still be in the same place.
const reach = 24.0

// Its place is on the screen, since the window's coordinates shift as a zoomed page is scrolled.
data Click { button: Element, x: F64, y: F64 }

var recent: Click? = none

// Whether the latest press is being dropped, with the events that follow from it.
var is_dropping = false

// These hear each event before the element that it's meant for does.
task listen {
  window.on_pointerdown(event => press(event), capture: true)
  window.on_touchstart(event => drop_if_due(event), capture: true, passive: false)
  window.on_mousedown(event => drop_if_due(event), capture: true)
  window.on_click(event => click(event), capture: true)
  await until false
}

fn press(event: MouseEvent) {
  @is_dropping = @recent is some(first) and is_stray(first, event)
  drop_if_due(event)
}

fn click(event: MouseEvent) {
  // A key's click has no count.
  if event.detail == 0 { return }
  drop_if_due(event)
  if not @is_dropping and event.target_element?.closest("button") is some(button) {
    remember(Click { button, x: event.screen_x, y: event.screen_y })
  }
}

action remember(latest: Click) {
  restart if running

  @recent = latest
  await sleep(500ms)
  @recent = none
}

// The second press is in the same place as the first, and the button is under neither any more.
fn is_stray(first: Click, second: MouseEvent) -> Bool {
  if first.button.contains(second.target_element) { return false }
  (right, down) = (first.x - second.screen_x, first.y - second.screen_y)
  if right.hypot(down) > reach { return false }
  not first.button.contains(
    document.element_from_point(second.client_x + right, second.client_y + down)
  )
}

fn drop_if_due(event: Event) {
  if not @is_dropping { return }
  event.prevent_default()
  event.stop_immediate_propagation()
}
