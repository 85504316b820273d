// Turns what the player asks of one person into where that person is at each minute.
import json { Json }
import ./town { Spot, Town }

// The two doorsteps that a walk has to join, and the minute by which it has to be over.
pub data Errand { from: Spot, to: Spot, deadline: Int }

// The player's choices for one person.
pub data Plan { departure: Int = 0, stops: List<Spot> = [] }
Plan is Json

// Someone is at the start of their path at `departure`, and one tile further on each minute.
pub data Outing { departure: Int, path: List<Spot> }

pub type Refusal = no_way | too_long(minutes: Int)

// Returns none while the person is indoors.
pub fn Outing.spot_at(self, minute: Int) -> Spot? { @path.get(minute - @departure) }

pub fn Outing.minutes_at(self, spot: Spot) -> List<Int> {
  List.filled_by(@path.size, i => @departure + i).filter(minute => @spot_at(minute) == spot)
}

pub fn Outing.duration(self) -> Int { @path.size - 1 }

pub fn Outing.arrival(self) -> Int { @departure + @duration() }

// A walk that would end late leaves earlier instead, and is refused only if that can't help.
pub fn Errand.follow(self, town: Town, plan: Plan) -> Outing {
  claim if succeeds { result.path.first() == @from and result.path.last() == @to }
  claim if succeeds { town.can_walk(result.path) }
  claim if succeeds { 0 <= result.departure and result.arrival() <= @deadline }
  claim if succeeds and 0 <= plan.departure <= @deadline - result.duration() {
    result.departure == plan.departure
  }

  path = @path_through(town, plan.stops)
  duration = path.size - 1
  if duration > @deadline { fail Refusal.too_long(duration) }
  Outing { departure: plan.departure.clamp(0, @deadline - duration), path }
}

fn Errand.path_through(self, town: Town, stops: [Spot]) -> List<Spot> {
  var path: List<Spot> = [@from]
  for stop in stops {
    if not town.walk_on(edit path, stop) { fail Refusal.no_way }
  }

  if not town.walk_on(edit path, @to) { fail Refusal.no_way }
  path
}

// Where a new stop belongs among the others. One that's on the walk already keeps its place in the
// walk, so that it can be pulled aside from there. Any other comes last.
pub fn Errand.place_for_stop(self, town: Town, stops: [Spot], new_stop: Spot) -> Int {
  claim 0 <= result <= stops.size

  var path: List<Spot> = [@from]
  for i, stop in stops {
    if town.walk_on(edit path, stop) and path.has(new_stop) { return i }
  }

  stops.size
}
