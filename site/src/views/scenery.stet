// The parts of the town that never move. Each is drawn around the middle of its tile.
import ../rules/puzzle { Setting }
import ../rules/town { Spot, Town, all_spots }
import ./buildings { Building }
import ./geometry { center, network }

pub view Scenery(setting: Setting) {
  <g aria-hidden="true">
    <Ground town={setting.town}/>
    for i, spot in all_spots key i {
      <g transform={center(spot).translation()}>
        match setting.town.tiles.get(spot) {
          some(:building) => <Building spot={spot} residents={setting.residents}/>
          some(:trees) => <Trees spot={spot}/>
          some(:garden) => <Garden/>
          some(:water) => <Ripples spot={spot}/>
          some(:bridge) => <Bridge runs_across={setting.town.is_street(spot.moved(1, 0))}/>
          else => <circle class="paving" r="2"/>
        }
      </g>
    }
  </g>
}

view Ground(town: Town) {
  live water = network(all_spots.filter(spot => town.tiles.get(spot) is some(:water | :bridge)))
  live streets = network(all_spots.filter(spot => town.is_street(spot)))

  <rect class="grass" width={geometry.width} height={geometry.height}/>
  <path class="network bank" d={@water}/>
  <path class="network water" d={@water}/>
  <path class="network curb" d={@streets}/>
  <path class="network street" d={@streets}/>
}

view Trees(spot: Spot) {
  match (spot.x * 5 + spot.y * 7) % 3 {
    0 => <Tree transform="translate(0 2) scale(1.15)"/>
    1 => {
      <Tree transform="translate(-10 -4) scale(0.85)"/>
      <Fir transform="translate(12 5) scale(0.9)"/>
    }
    else => {
      <Fir transform="translate(-11 -2)"/>
      <Tree transform="translate(10 9) scale(0.7)"/>
    }
  }
}

view Tree(...g) {
  <g ...>
    <ellipse class="shade" cy="18" rx="14" ry="4"/>
    <rect class="trunk" x="-2.5" y="4" width="5" height="14" rx="2"/>
    <path class="leaves" d="M -10 9 a 9 9 0 0 1 -2 -17 a 12 12 0 0 1 24 0 a 9 9 0 0 1 -2 17 z"/>
    <circle class="sunlit" cx="3" cy="-10" r="6"/>
  </g>
}

view Fir(...g) {
  <g ...>
    <ellipse class="shade" cy="19" rx="11" ry="3.5"/>
    <rect class="trunk" x="-2" y="10" width="4" height="9"/>
    <path class="needles" d="M 0 -22 l 9 17 h -4 l 8 17 h -26 l 8 -17 h -4 z"/>
  </g>
}

view Garden() {
  <rect class="bed" x="-22" y="-19" width="44" height="38" rx="10"/>
  <path class="blooms pink" d="M -12 -9 h 0 m 24 0 h 0 m -18 9 h 0 m 6 9 h 0"/>
  <path class="blooms white" d="M 0 -9 h 0 m 6 9 h 0 m -18 9 h 0 m 24 0 h 0"/>
}

view Ripples(spot: Spot) {
  if (spot.x + spot.y) % 2 == 0 {
    <path class="ripples" d="M -14 -5 q 4 4 8 0 q 4 4 8 0 M 0 8 q 4 4 8 0 q 4 4 8 0"/>
  }
}

view Bridge(runs_across: Bool) {
  <g class="bridge" transform="rotate({if runs_across { 0 } else { 90 }})">
    <rect x="-30" y="-21" width="60" height="42"/>
    <path class="planks" d="M -20 -21 v 42 m 10 0 v -42 m 10 0 v 42 m 10 0 v -42 m 10 0 v 42"/>
    <path class="rails" d="M -31 -21 h 62 M -31 21 h 62"/>
  </g>
}
