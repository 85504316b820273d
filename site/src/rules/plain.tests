// A slow, plain retelling of README.md's rules, for tests to compare the game with.
import ./town { Spot, Town }

// The way from `from` to each tile that can be reached. It lists the walks from shortest to
// longest, trying right, left, down and up at each step, and keeps the first that gets to each
// tile.
pub fn ways_from(streets: Town, from: Spot) -> Map<Spot, List<Spot>> {
  var ways = Map<Spot, List<Spot>>(), walks: List<List<Spot>> = [[from]]
  while not walks.is_empty() {
    walk = walks.remove(0)
    end = walk[walk.size - 1]
    if ways.has(end) or streets.tiles.get(end) is not some(:street | :bridge) { continue }
    ways[end] = walk
    for (right, down) in [(1, 0), (-1, 0), (0, 1), (0, -1)] {
      walks.push(walk + [Spot { x: end.x + right, y: end.y + down }])
    }
  }

  ways
}

// Returns none if some goal can't be reached.
pub fn walk_through(streets: Town, from: Spot, goals: [Spot]) -> List<Spot>? {
  var walk: List<Spot> = [from]
  for goal in goals {
    ways = ways_from(streets, walk[walk.size - 1])
    walk.extend((try ways.get(goal))[1..])
  }

  walk
}
