// A small town that several files' tests share, and ways to name tiles.
import ./drawn_map
import ./town { Spot, Town, all_spots }

// The street at the bottom right is cut off from the rest.
pub const sample_town = drawn_map.read_town("""
  ^#########^^
  ......^^^^^^
  .~~~~=~~~~~~
  ......^^^^^^
  ^^^^^^^^^^^^
  ^^^^^^^^^^..
  ^^^^^^^^^^^^
  """)

pub fn spots(pairs: [(Int, Int)]) -> List<Spot> { pairs.map(((x, y)) => Spot { x, y }) }

// Generated choices of street, which suit any town.
pub type Pick = Int where 0 <= it < 84
pub type Picks = List<Pick> where it.size <= 8

pub fn picked_streets(layout: Town, picks: Picks) -> List<Spot> {
  streets = all_spots.filter(spot => layout.is_street(spot))
  picks.map(pick => streets[pick % streets.size])
}
