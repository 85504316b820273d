// The walk that a nudge suggests, dashed and highlighted to tell it from the present one.
import ../game
import ../rules/change { Change }
import ../rules/puzzle { clock_time }
import ./geometry { beside_lane, center }

pub view SuggestedWalk(change: Change) {
  live person = change.person()
  live points =
    change.entry().outing.path.map(spot => beside_lane(@person, spot).coordinates()).join(", ")

  <g class="suggested-walk person-{@person.name}">
    <polyline class="highlight" points={@points}/>
    <polyline class="dashes" points={@points}/>
  </g>
}

// Stops that are kept have their flags already.
pub view SuggestedStop(change: Change) {
  if change.stops(game.schedule) != :one_stop { return }

  stop = change.entry().plan.stops[0]

  <g
    class="suggested-stop person-{change.person().name}"
    transform={center(stop).translation()}
    role="img"
    aria-label="Suggested stop, in column {stop.x + 1} and row {stop.y + 1}"
  >
    <circle class="highlight" r="24"/>
    <circle class="dashes" r="24"/>
    <path d="M 0 15 l -9 -15 a 10.5 10.5 0 1 1 18 0 z"/>
    <circle class="eye" cy="-5" r="4"/>
  </g>
}

pub view SuggestedBar(change: Change) {
  live outing = change.entry().outing

  <span
    class="suggested-bar"
    style.--from={@outing.departure}
    style.--outdoors={@outing.path.size}
    role="img"
    aria-label="Suggested: {clock_time(@outing.departure)} to {clock_time(@outing.arrival())}"
  ></span>
}
