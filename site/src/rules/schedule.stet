// Everyone's plans for one puzzle. A Schedule can only hold walks that keep the rules.
import ./errand { Outing, Plan, best_tour_is_a_tour, has_one_best_tour, is_best_tour, is_tour }
import ./person { Person }
import ./puzzle { Puzzle, Resident }
import ./town { Spot }

pub data Entry { resident: Resident, plan: Plan, outing: Outing }

pub type Schedule { pub readonly puzzle: Puzzle, pub readonly entries: List<Entry> }
  // Everyone is there once, in the order that settles ties.
  claim @entries.size == @puzzle.setting.residents.size
  claim every i, entry in @entries { entry.resident == @puzzle.setting.residents[i] }
  claim every entry in @entries { runs_errand(@puzzle, entry) and stays_put(@puzzle, entry) }

// Whoever has an errand walks the streets from their own door to its door, within the morning.
// They leave when their plan says, and take the best way to each of its stops in turn.
spec fn runs_errand(puzzle: Puzzle, entry: Entry) -> Bool {
  destination = entry.resident.destination else return true
  path = entry.outing.path
  path.size > 0
    and is_below(path[0], entry.resident.home)
    and is_below(path[path.size - 1], destination)
    and puzzle.setting.town.can_walk(path)
    and 0 <= entry.outing.departure <= puzzle.deadline - (path.size - 1)
    and entry.outing.departure == entry.plan.departure
    and is_best_tour(puzzle.setting.town, path, path[0], entry.plan.stops + [path[path.size - 1]])
}

// Viola and Coco are at home from the first minute to the last.
spec fn stays_put(puzzle: Puzzle, entry: Entry) -> Bool {
  if entry.resident.person is not (:viola | :coco) { return true }
  entry.plan == Plan {}
    and entry.outing.departure == 0
    and entry.outing.path.size == puzzle.deadline + 1
    and every spot in entry.outing.path { spot == entry.resident.home }
}

// They have an errand, and no walk at all could do it by way of these stops within the morning.
spec fn is_impossible(puzzle: Puzzle, resident: Resident, stops: [Spot]) -> Bool {
  destination = resident.destination else return false
  every walk: List<Spot> {
    if 0 < walk.size <= puzzle.deadline + 1
        and is_below(walk[0], resident.home)
        and is_below(walk[walk.size - 1], destination) {
      not is_tour(puzzle.setting.town, walk, walk[0], stops + [walk[walk.size - 1]])
    }
  }
}

// Someone with an errand has the stops that were asked for, and the nearest departure that fits.
spec fn obeys(puzzle: Puzzle, entry: Entry, asked: Plan) -> Bool {
  if not entry.resident.is_walker() { return entry.plan == Plan {} }
  latest = puzzle.deadline - (entry.outing.path.size - 1)
  entry.plan.stops == asked.stops and entry.plan.departure == max(0, min(asked.departure, latest))
}

spec fn is_below(spot: Spot, building: Spot) -> Bool {
  spot.x == building.x and spot.y == building.y + 1
}

fn entry_for(puzzle: Puzzle, resident: Resident, plan: Plan) -> Entry {
  claim if succeeds { runs_errand(puzzle, result) and stays_put(puzzle, result) }
  claim if succeeds { result.resident == resident and obeys(puzzle, result, plan) }
  claim if fails { is_impossible(puzzle, resident, plan.stops) }

  errand = resident.errand(puzzle.deadline) else {
    outing = Outing { departure: 0, path: List.filled(puzzle.deadline + 1, resident.home) }
    return Entry { resident, plan: Plan {}, outing }
  }

  outing = errand.follow(puzzle.setting.town, plan)
  Entry { resident, plan: Plan { ..plan, departure: outing.departure }, outing }
}

// To begin with, everyone leaves at once and takes the shortest way.
pub fn Schedule.new(puzzle: Puzzle) -> Schedule {
  claim identical(result.puzzle, puzzle)
  claim every entry in result.entries { entry.plan == Plan {} }

  var entries = List<Entry>()
  for resident in puzzle.setting.residents {
    entries.push(entry_for(puzzle, resident, Plan {}) catch _ { panic("an errand is impossible") })
  }

  Schedule { puzzle, entries }
}

pub fn Schedule.entry(self, person: Person) -> Entry? {
  try @entries.first_where(entry => entry.resident.person == person)
}

// Fails with the Refusal if the plan can't be walked.
pub fn Schedule.set_plan(edit self, person: Person, plan: Plan) {
  claim if fails { identical(self, old self) }
  claim if fails {
    any entry in @entries {
      entry.resident.person == person and is_impossible(@puzzle, entry.resident, plan.stops)
    }
  }

  // This person gets the plan, and nothing else changes.
  claim identical(@puzzle, old @puzzle)
  claim if succeeds {
    every i, entry in @entries {
      if entry.resident.person == person {
        obeys(@puzzle, entry, plan)
      } else {
        entry == old @entries[i]
      }
    }
  }

  place = @entries.find_where(entry => entry.resident.person == person) else return
  @entries[place] = entry_for(@puzzle, @entries[place].resident, plan)
}

// This is far quicker than `set_plan`, which has to find the way again.
pub fn Schedule.set_departure(edit self, place: Int, departure: Int) {
  require 0 <= place < @entries.size and @entries[place].resident.is_walker()
  require 0 <= departure <= @puzzle.deadline - @entries[place].outing.duration()

  @entries[place].plan.departure = departure
  @entries[place].outing.departure = departure
}

// Someone's stops decide their path.
pub proof fn has_one_path(one: Schedule, other: Schedule, place: Int) {
  require identical(one.puzzle, other.puzzle) and 0 <= place < one.entries.size
  require one.entries[place].plan.stops == other.entries[place].plan.stops
  claim one.entries[place].outing.path == other.entries[place].outing.path

  spec entry = one.entries[place]
  spec path = entry.outing.path
  if not entry.resident.is_walker() { return }
  has_one_best_tour(
    one.puzzle.setting.town,
    path,
    other.entries[place].outing.path,
    path[0],
    entry.plan.stops + [path[path.size - 1]],
  )
}

// Stops that someone has in some schedule are never refused them.
pub proof fn stops_are_possible(plans: Schedule, place: Int) {
  require 0 <= place < plans.entries.size
  claim not is_impossible(
    plans.puzzle,
    plans.entries[place].resident,
    plans.entries[place].plan.stops,
  )

  spec entry = plans.entries[place]
  spec path = entry.outing.path
  if not entry.resident.is_walker() { return }
  best_tour_is_a_tour(
    plans.puzzle.setting.town,
    path,
    path[0],
    entry.plan.stops + [path[path.size - 1]],
  )
}
