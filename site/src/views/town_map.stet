// The map of the town, which hears the pointer and the keys.
import ../game
import ../jukebox
import ../morning
import ../nudging
import ../rules/town { Spot }
import ../steering
import ./geometry
import ./ovation { FlyingNotes }
import ./scenery { Scenery }
import ./suggestion { SuggestedStop, SuggestedWalk }
import ./townsfolk { Townsfolk }
import ./walks { Stops, Walks }

pub const key_guide = "The arrow keys move a cursor on the map, and Enter adds or removes a stop. "
  + "Space picks a stop up, and puts it down again."

pub view TownMap() {
  <svg
    id="town"
    viewBox="0 0 {geometry.width} {geometry.height}"
    role="application"
    aria-label="The town"
    aria-description={key_guide}
    tabindex="0"
    on.pointerdown={if event.button == 0 { steering.press_pointer(event.id, spot_under(event)) }}
    on.pointermove={steering.move_pointer(event.id, spot_under(event))}
    on.pointerup={steering.lift_pointer(event.id)}
    on.pointercancel={steering.escape()}
    on.pointerleave={steering.pointer_left()}
    on.blur={steering.escape()}
    on.keydown={press_key(event)}
  >
    <Scenery setting={game.puzzle.setting}/>
    if steering.cursor is some(spot) {
      <rect
        class="cursor person-{game.selected.name}"
        transform={geometry.center(spot).translation()}
        x="-26"
        y="-26"
        width="52"
        height="52"
        rx="14"
      />
    }
    <g class="plans" class.faint={morning.phase == :playing}>
      if nudging.suggestion is some(change) { <SuggestedWalk change={change}/> }
      <Walks/>
    </g>
    <Townsfolk/>
    if morning.phase != :playing { <Stops/> }
    if nudging.suggestion is some(change) { <SuggestedStop change={change}/> }
    if jukebox.is_reciting { <FlyingNotes/> }
  </svg>
}

fn spot_under(event: PointerEvent) -> Spot {
  geometry.spot_at(event.x / event.width, event.y / event.height)
}

fn press_key(event: KeyEvent) {
  match event.key {
    "ArrowLeft" => steering.press_arrow(-1, 0)
    "ArrowRight" => steering.press_arrow(1, 0)
    "ArrowUp" => steering.press_arrow(0, -1)
    "ArrowDown" => steering.press_arrow(0, 1)
    "Enter" => if not event.repeat { steering.press_enter() }
    " " => if not event.repeat { steering.press_space() }
    "Escape" => steering.escape()
    else => return
  }

  event.prevent_default()
}
