// The changes that a nudge may suggest, in the order that it prefers them.
import ./errand { Plan }
import ./person { Person }
import ./schedule { Entry, Schedule }
import ./town { Spot }

// A new plan for the walker at `place` in the errands, and everyone's plans once it's made.
pub data Change { place: Int, plans: Schedule } where 0 <= place < plans.entries.size

// What a change does to its walker's stops, from the most preferred to the least.
pub type Stops = kept | no_stops | one_stop

pub fn Change.entry(self) -> read Entry { @plans.entries[@place] }

pub fn Change.person(self) -> Person { @entry().resident.person }

pub fn Change.stops(self, before: Schedule) -> Stops {
  stops = @entry().plan.stops
  if stops == before.entries[@place].plan.stops { return :kept }
  if stops.is_empty() { :no_stops } else { :one_stop }
}

// Returns none unless the plan fits just as it is.
pub fn Change.of(before: Schedule, place: Int, plan: Plan) -> Change? {
  require 0 <= place < before.entries.size

  var plans = before
  plans.set_plan(before.entries[place].resident.person, plan) catch _ { return none }
  if plans.entries[place].plan == plan { Change { place, plans } } else { none }
}

// Each walker at each departure that fits, with their present stops, no stops, or just one stop.
pub fn all_to(plans: Schedule) -> List<Change> {
  town = plans.puzzle.setting.town
  streets = town.tiles.keys().filter(spot => town.is_street(spot))
  var found = List<Change>()
  for place, entry in plans.entries {
    if entry.resident.destination is none { continue }
    found.append(at_each_departure(plans, place, entry.plan.stops))
    found.append(at_each_departure(plans, place, []))
    for street in streets { found.append(at_each_departure(plans, place, [street])) }
  }

  found.sorted_by(change => preference(plans, change))
}

fn at_each_departure(before: Schedule, place: Int, stops: [Spot]) -> List<Change> {
  earliest = Change.of(before, place, Plan { stops }) else return []
  latest = before.puzzle.deadline - earliest.entry().outing.duration()
  List.filled_by(latest + 1, departure => {
    var plans = earliest.plans
    plans.set_departure(place, departure)
    Change { place, plans }
  })
}

// The least is preferred.
fn preference(before: Schedule, change: Change) -> (Int, Int, Int, Int, Int, Int) {
  plan = change.entry().plan
  shift = (plan.departure - before.entries[change.place].plan.departure).abs()
  stop = plan.stops.first() else Spot { x: 0, y: 0 }
  (Int(change.stops(before)), change.place, shift, plan.departure, stop.y, stop.x)
}
