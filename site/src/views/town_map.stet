// The map of the town.
import ../game
import ./geometry
import ./scenery { Scenery }
import ./townsfolk { Townsfolk }
import ./walks { Walks }

pub view TownMap() {
  <svg id="town" viewBox="0 0 {geometry.width} {geometry.height}" role="img" aria-label="The town">
    <Scenery setting={game.puzzle.setting}/>
    <Walks/>
    <Townsfolk/>
  </svg>
}
