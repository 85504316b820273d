// Everyone's plans for one puzzle. A Schedule can only hold walks that keep the rules.
import ./errand { Outing, Plan }
import ./person { Person }
import ./puzzle { Puzzle, Resident }
import ./town { Spot }

pub data Entry { resident: Resident, plan: Plan, outing: Outing }

pub type Schedule { pub readonly puzzle: Puzzle, pub readonly entries: List<Entry> }
  claim every entry in @entries { runs_errand(@puzzle, entry) }

// Whoever has an errand walks the streets from their own door to its door, within the morning.
spec fn runs_errand(puzzle: Puzzle, entry: Entry) -> Bool {
  destination = entry.resident.destination else return true
  path = entry.outing.path
  path.size > 0
    and is_below(path[0], entry.resident.home)
    and is_below(path[path.size - 1], destination)
    and puzzle.setting.town.can_walk(path)
    and 0 <= entry.outing.departure <= puzzle.deadline - (path.size - 1)
}

spec fn is_below(spot: Spot, building: Spot) -> Bool {
  spot.x == building.x and spot.y == building.y + 1
}

fn entry_for(puzzle: Puzzle, resident: Resident, plan: Plan) -> Entry {
  claim if succeeds { runs_errand(puzzle, result) }

  errand = resident.errand(puzzle.deadline) else {
    outing = Outing { departure: 0, path: List.filled(puzzle.deadline + 1, resident.home) }
    return Entry { resident, plan: Plan {}, outing }
  }

  outing = errand.follow(puzzle.setting.town, plan)
  Entry { resident, plan: Plan { ..plan, departure: outing.departure }, outing }
}

// To begin with, everyone leaves at once and takes the shortest way.
pub fn Schedule.new(puzzle: Puzzle) -> Schedule {
  var entries = List<Entry>()
  for resident in puzzle.setting.residents {
    entries.push(entry_for(puzzle, resident, Plan {}) catch _ { panic("an errand is impossible") })
  }

  Schedule { puzzle, entries }
}

pub fn Schedule.entry(self, person: Person) -> Entry? {
  try @entries.first_where(entry => entry.resident.person == person)
}

// Fails with the Refusal if the plan can't be walked.
pub fn Schedule.set_plan(edit self, person: Person, plan: Plan) {
  claim if fails { identical(self, old self) }

  place = @entries.find_where(entry => entry.resident.person == person) else return
  @entries[place] = entry_for(@puzzle, @entries[place].resident, plan)
}
