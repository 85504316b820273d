// A town's tiles, and the way from one street tile to another.
import json { Json }

pub const columns = 12
pub const rows = 7

pub data Spot { x: Int, y: Int }
Spot is Json

// Distances are compared by their squares, which keeps them exact.
pub fn Spot.squared_distance(self, other: Spot) -> Int {
  (@x - other.x) * (@x - other.x) + (@y - other.y) * (@y - other.y)
}

pub fn Spot.is_beside(self, other: Spot) -> Bool {
  (@x - other.x).abs() + (@y - other.y).abs() == 1
}

pub fn Spot.moved(self, right: Int, down: Int) -> Spot { Spot { x: @x + right, y: @y + down } }

// Every building faces the viewer, so its doorstep is the tile below it.
pub fn Spot.doorstep(self) -> Spot { @moved(0, 1) }

// Where two ways are equally short, this order decides between them.
fn Spot.neighbors(self) -> List<Spot> { [@moved(1, 0), @moved(-1, 0), @moved(0, 1), @moved(0, -1)] }

pub const all_spots = List.filled_by(columns * rows, i => Spot { x: i % columns, y: i / columns })

pub type Tile = street | bridge | water | trees | garden | building

pub data Town { tiles: Map<Spot, Tile> }

pub fn Town.is_street(self, spot: Spot) -> Bool { @tiles.get(spot) is some(:street | :bridge) }

// How many steps it takes to reach `goal`, from each street tile that's joined to it.
fn Town.steps_to(self, goal: Spot) -> Map<Spot, Int> {
  var steps = Map<Spot, Int>(), queue = Deque<(Spot, Int)>()
  queue.push_back((goal, 0))
  while queue.pop_front() is some((spot, count)) {
    if steps.has(spot) or not @is_street(spot) { continue }
    steps[spot] = count
    for next in spot.neighbors() { queue.push_back((next, count + 1)) }
  }

  steps
}

// Whether each step of a path goes to a street tile that's beside the last one.
pub spec fn Town.can_walk(self, path: [Spot]) -> Bool {
  every i in 1..path.size { @is_street(path[i]) and path[i].is_beside(path[i - 1]) }
}

// Lengthens a path by the shortest way to `goal`. Returns false if no street leads there.
pub fn Town.walk_on(self, edit path: List<Spot>, goal: Spot) -> Bool {
  proved require path.size > 0 and @can_walk(path)
  claim path.size > 0 and path[0] == old path[0] and @can_walk(path)
  claim if result { path[path.size - 1] == goal }

  steps = @steps_to(goal)
  while path[path.size - 1] != goal {
    here = path[path.size - 1]
    left = steps.get(here) else return false
    next = here.neighbors().first_where(it => @is_street(it) and steps.get(it) == left - 1)
    path.push(next else panic("a street that leads to the goal has a neighbor that's nearer"))
  }

  true
}
