// Everyone's walks, drawn on the streets, with the meetings that they lead to.
import ../game
import ../rules/schedule { Entry }
import ./geometry { center, in_lane }
import ./handoffs { Handoffs }

pub view Walks() {
  for entry in game.schedule.entries key entry.resident.person {
    if entry.resident.is_walker() and entry.resident.person != game.selected {
      <Walk entry={entry}/>
    }
  }
  <g class="chosen person-{game.selected.name}">
    <Walk entry={game.selected_entry}/>
    <Handoffs/>
    <Minutes entry={game.selected_entry}/>
  </g>
}

view Walk(entry: Entry) {
  live person = entry.resident.person
  live points = entry.outing.path.map(spot => in_lane(@person, spot).coordinates())

  <polyline class="walk person-{@person.name}" points={@points.join(", ")}/>
}

// Marks each tile of a walk with the minutes when the walker is on it.
view Minutes(entry: Entry) {
  for i, spot in entry.outing.path key i {
    if entry.outing.path.find(spot) != i { continue }
    label = entry.outing.minutes_at(spot).map(minute => "{minute}").join(",")
    width = 10 + 6 * label.size
    <g class="minute" transform={in_lane(entry.resident.person, spot).translation()}>
      <rect x={-width / 2} y="-8" width={width} height="16" rx="8"/>
      <text y="4">{label}</text>
    </g>
  }
}

// A numbered flag for each of the selected person's stops. It stays inside its tile, since a press
// goes to the tile and not to the flag.
pub view Stops() {
  for i, stop in game.selected_entry.plan.stops key i {
    <g class="stop person-{game.selected.name}" transform={center(stop).translation()}>
      <rect x="-25" y="-25" width="50" height="50" rx="14"/>
      <path d="M 8 -4 v -24 h 20 l -4 7.5 l 4 7.5 h -20"/>
      <text x="16" y="-16.5">"{i + 1}"</text>
    </g>
  }
}
