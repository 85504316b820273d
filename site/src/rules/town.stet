// A town's tiles, and the way from one street tile to another.
import json { Json }

part proofs/town

pub const columns = 12
pub const rows = 7

pub data Spot { x: Int, y: Int }
Spot is Json

// Distances are compared by their squares, which keeps them exact.
pub fn Spot.squared_distance(self, other: Spot) -> Int {
  (@x - other.x) * (@x - other.x) + (@y - other.y) * (@y - other.y)
}

pub fn Spot.moved(self, right: Int, down: Int) -> Spot { Spot { x: @x + right, y: @y + down } }

// Every building faces the viewer, so its doorstep is the tile below it.
pub fn Spot.doorstep(self) -> Spot { @moved(0, 1) }

// Where two ways are equally short, this order decides between them.
pub fn Spot.neighbors(self) -> List<Spot> {
  claim every i, next in result { @is_beside(next) and rank(self, next) == i }
  claim every next: Spot {
    if @is_beside(next) { result.has(next) }
  }

  [@moved(1, 0), @moved(-1, 0), @moved(0, 1), @moved(0, -1)]
}

pub const all_spots = List.filled_by(columns * rows, i => Spot { x: i % columns, y: i / columns })

pub type Tile = street | bridge | water | trees | garden | building

pub data Town { tiles: Map<Spot, Tile> }

pub fn Town.is_street(self, spot: Spot) -> Bool { @tiles.get(spot) is some(:street | :bridge) }

// How many steps it takes to reach `goal`, from each street tile that's joined to it.
fn Town.steps_to(self, goal: Spot) -> Map<Spot, Int> {
  claim @counts_steps(result, goal)

  var steps = Map<Spot, Int>(), ring: List<Spot> = [goal], count = 0
  while not ring.is_empty() {
    invariant @is_counting(steps, goal, count, ring, [])

    var next_ring = List<Spot>()
    for done, spot in ring {
      invariant @is_counting(steps, goal, count, ring, next_ring)
      invariant every i in 0..done { steps.has(ring[i]) or not @is_street(ring[i]) }

      if steps.has(spot) or not @is_street(spot) { continue }
      steps[spot] = count
      next_ring.append(spot.neighbors())
    }

    (ring, count) = (next_ring, count + 1)
  }

  steps
}

// Lengthens a path by the shortest way to `goal`. Returns false if no street leads there.
pub fn Town.walk_on(self, edit path: List<Spot>, goal: Spot) -> Bool {
  spec start = old path.size - 1
  proved require path.size > 0 and @can_walk(path)
  claim path.size > start and path[..start + 1] == old path and @can_walk(path)
  claim if result { @is_best_way(path[start..], old path[start], goal) }
  claim if not result {
    every way: List<Spot> { not @is_way(way, old path[start], goal) }
  }

  steps = @steps_to(goal)
  while path[path.size - 1] != goal {
    invariant path.size > start and path[..start + 1] == old path and @can_walk(path)
    invariant every i in start + 1..path.size { @is_best_step(steps, path[i - 1], path[i]) }

    here = path[path.size - 1]
    left = steps.get(here) else {
      prove every way: List<Spot> { not @is_way(way, here, goal) } by {
        if @is_way(way, here, goal) { no_way_is_shorter(self, steps, way, goal, 0) }
      }

      return false
    }

    next = here.neighbors().first_where(it => @is_street(it) and steps.get(it) == left - 1)

    // So the panic below is never reached.
    prove next is some(best) and @is_best_step(steps, here, best)
    path.push(next else panic("a street that leads to the goal has a neighbor that's nearer"))
  }

  proof best_steps_make_the_best_way(self, steps, path[start..], goal)
  true
}

// For each minute up to `deadline`, the tiles that can be reached from `from` by then, and that
// leave time to get to `to`.
pub fn Town.spots_between(self, from: Spot, to: Spot, deadline: Size) -> List<List<Spot>> {
  claim result.size == deadline + 1
  claim every way: List<Spot> {
    every minute in 0..=deadline {
      every at in 0..way.size {
        if from != to
            and @is_way(way, from, to)
            and at <= minute
            and way.size - 1 - at <= deadline - minute {
          result[minute].has(way[at])
        }
      }
    }
  }

  (behind, ahead) = (@steps_to(from), @steps_to(to))
  prove every way: List<Spot> {
    every at in 0..way.size {
      if from != to and @is_way(way, from, to) {
        is_counted(behind, way[at], at) and is_counted(ahead, way[at], way.size - 1 - at)
      }
    }
  } by {
    counts_rise_slowly(self, behind, way, at)
    no_way_is_shorter(self, ahead, way, to, at)
  }

  streets = behind.keys().filter(spot => ahead.has(spot))
  spots = List.filled_by(deadline + 1, minute => {
    streets.filter(spot => behind[spot] <= minute and ahead[spot] <= deadline - minute)
  })

  prove every minute in 0..=deadline {
    every spot: Spot {
      if is_counted(behind, spot, minute) and is_counted(ahead, spot, deadline - minute) {
        streets.has(spot) and spots[minute].has(spot)
      }
    }
  }

  spots
}

// The rest of this file states the rules for the prover, and never runs.

pub spec fn Spot.is_beside(self, other: Spot) -> Bool {
  (@x - other.x).abs() + (@y - other.y).abs() == 1
}

pub spec fn Town.can_step(self, from: Spot, to: Spot) -> Bool {
  @is_street(from) and @is_street(to) and from.is_beside(to)
}

// Whether each step of a path goes from a street tile to one that's beside it.
pub spec fn Town.can_walk(self, path: [Spot]) -> Bool {
  every i in 1..path.size { @can_step(path[i - 1], path[i]) }
}

pub spec fn Town.is_way(self, way: [Spot], from: Spot, to: Spot) -> Bool {
  way.size > 0 and way[0] == from and way[way.size - 1] == to and @can_walk(way)
}

// No other way is shorter, and where one that's as short parts from it, this takes the preferred
// step.
pub spec fn Town.is_best_way(self, way: [Spot], from: Spot, to: Spot) -> Bool {
  @is_way(way, from, to) and every other: List<Spot> {
    if @is_way(other, from, to) { is_as_good(way, other) }
  }
}

spec fn is_as_good(way: [Spot], other: [Spot]) -> Bool {
  if way.size != other.size { return way.size < other.size }
  every i in 1..way.size {
    if way[i - 1] == other[i - 1] { rank(way[i - 1], way[i]) <= rank(way[i - 1], other[i]) }
  }
}

// A step right is preferred, then left, then down, then up.
spec fn rank(from: Spot, to: Spot) -> Int {
  if to.x > from.x { 0 } else if to.x < from.x { 1 } else if to.y > from.y { 2 } else { 3 }
}
