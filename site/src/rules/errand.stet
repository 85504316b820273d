// Turns what the player asks of one person into where that person is at each minute.
import json { Json }
import ./town { Spot, Town, has_one_best_way }

// The two doorsteps that a walk has to join, and the minute by which it has to be over.
pub data Errand { from: Spot, to: Spot, deadline: Int }

// The player's choices for one person.
pub data Plan { departure: Int = 0, stops: List<Spot> = [] }
Plan is Json

// Someone is at the start of their path at `departure`, and one tile further on each minute.
pub data Outing { departure: Int, path: List<Spot> }

pub type Refusal = no_way | too_long(minutes: Int)

// Returns none while the person is indoors.
pub fn Outing.spot_at(self, minute: Int) -> Spot? { @path.get(minute - @departure) }

pub fn Outing.minutes_at(self, spot: Spot) -> List<Int> {
  List.filled_by(@path.size, i => @departure + i).filter(minute => @spot_at(minute) == spot)
}

pub fn Outing.duration(self) -> Int { @path.size - 1 }

pub fn Outing.arrival(self) -> Int { @departure + @duration() }

// A walk that would end late leaves earlier instead, and is refused only if that can't help.
pub fn Errand.follow(self, town: Town, plan: Plan) -> Outing {
  claim if succeeds { result.path.first() == @from and result.path.last() == @to }
  claim if succeeds { town.can_walk(result.path) }
  claim if succeeds { 0 <= result.departure and result.arrival() <= @deadline }
  claim if succeeds and 0 <= plan.departure <= @deadline - result.duration() {
    result.departure == plan.departure
  }

  claim if succeeds and plan.departure + result.duration() > @deadline {
    result.arrival() == @deadline
  }

  claim if succeeds and plan.departure < 0 { result.departure == 0 }
  claim if succeeds { is_best_tour(town, result.path, @from, plan.stops + [@to]) }

  // A plan is refused only if no walk at all could visit its stops in time.
  claim if fails {
    every walk: List<Spot> {
      if is_tour(town, walk, @from, plan.stops + [@to]) { walk.size - 1 > @deadline }
    }
  }

  path = path_through(town, @from, plan.stops + [@to])
  duration = path.size - 1
  if duration > @deadline { fail Refusal.too_long(duration) }
  Outing { departure: plan.departure.clamp(0, @deadline - duration), path }
}

fn path_through(town: Town, from: Spot, goals: [Spot]) -> List<Spot> {
  claim if succeeds { town.is_way(result, from, goals.last() else from) }
  claim if succeeds { is_best_tour(town, result, from, goals) }
  claim every walk: List<Spot> {
    if is_tour(town, walk, from, goals) { succeeds and result.size <= walk.size }
  }

  var path: List<Spot> = [from]
  for done, goal in goals {
    invariant is_best_tour(town, path, from, goals[..done])
    invariant every walk: List<Spot> {
      if is_tour(town, walk, from, goals[..done]) { path.size <= walk.size }
    }

    if not town.walk_on(edit path, goal) {
      proof stays_impossible(town, from, goals, done + 1)
      fail Refusal.no_way
    }
  }

  path
}

// Where a new stop belongs among the others. One that's on the walk already keeps its place in the
// walk, so that it can be pulled aside from there. Any other comes last.
pub fn Errand.place_for_stop(self, town: Town, stops: [Spot], new_stop: Spot) -> Int {
  claim 0 <= result <= stops.size

  var path: List<Spot> = [@from]
  for i, stop in stops {
    if town.walk_on(edit path, stop) and path.has(new_stop) { return i }
  }

  stops.size
}

// The rest of this file states the rules for the prover, and never runs.

// Whether a walk starts at `from` and goes along the streets to each goal in turn, ending at the
// last.
pub spec fn is_tour(town: Town, walk: [Spot], from: Spot, goals: [Spot]) -> Bool {
  decreases goals.size

  goal = goals.last() else return walk == [from]
  earlier = goals[..goals.size - 1]
  any turn in 0..walk.size {
    is_tour(town, walk[..turn + 1], from, earlier)
      and town.is_way(walk[turn..], earlier.last() else from, goal)
  }
}

// The same, where it takes the best way to each.
pub spec fn is_best_tour(town: Town, walk: [Spot], from: Spot, goals: [Spot]) -> Bool {
  decreases goals.size

  goal = goals.last() else return walk == [from]
  earlier = goals[..goals.size - 1]
  any turn in 0..walk.size {
    is_best_tour(town, walk[..turn + 1], from, earlier)
      and town.is_best_way(walk[turn..], earlier.last() else from, goal)
  }
}

proof fn stays_impossible(town: Town, from: Spot, goals: [Spot], count: Int) {
  require 0 <= count <= goals.size
  require every walk: List<Spot> { not is_tour(town, walk, from, goals[..count]) }
  decreases goals.size - count
  claim every walk: List<Spot> { not is_tour(town, walk, from, goals) }

  if count < goals.size { stays_impossible(town, from, goals, count + 1) }
}

pub proof fn best_tour_is_a_tour(town: Town, walk: [Spot], from: Spot, goals: [Spot]) {
  require is_best_tour(town, walk, from, goals)
  decreases goals.size
  claim is_tour(town, walk, from, goals)

  if goals.size == 0 { return }
  spec earlier = goals[..goals.size - 1]
  prove every turn in 0..walk.size {
    if is_best_tour(town, walk[..turn + 1], from, earlier) {
      is_tour(town, walk[..turn + 1], from, earlier)
    }
  } by {
    if is_best_tour(town, walk[..turn + 1], from, earlier) {
      best_tour_is_a_tour(town, walk[..turn + 1], from, earlier)
    }
  }
}

pub proof fn has_one_best_tour(town: Town, one: [Spot], other: [Spot], from: Spot, goals: [Spot]) {
  require is_best_tour(town, one, from, goals) and is_best_tour(town, other, from, goals)
  require one.size <= Size.max_items() and other.size <= Size.max_items()
  decreases goals.size
  claim one == other

  goal = goals.last() else return
  spec earlier = goals[..goals.size - 1]
  spec start = earlier.last() else from
  prove every i in 0..one.size {
    every j in 0..other.size {
      if is_best_tour(town, one[..i + 1], from, earlier)
          and is_best_tour(town, other[..j + 1], from, earlier)
          and town.is_best_way(one[i..], start, goal)
          and town.is_best_way(other[j..], start, goal) {
        one == other
      }
    }
  } by {
    has_one_best_tour(town, one[..i + 1], other[..j + 1], from, earlier)
    has_one_best_way(town, one[i..], other[j..], start, goal)
  }
}
