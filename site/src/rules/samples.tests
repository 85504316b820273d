// A small town that several files' tests share.
import ./drawn_map
import ./town { Spot }

// The street at the bottom right is cut off from the rest.
pub const sample_town = drawn_map.read_town("""
  ^#########^^
  ......^^^^^^
  .~~~~=~~~~~~
  ......^^^^^^
  ^^^^^^^^^^^^
  ^^^^^^^^^^..
  ^^^^^^^^^^^^
  """)

pub fn spots(pairs: [(Int, Int)]) -> List<Spot> { pairs.map(((x, y)) => Spot { x, y }) }
