// The changes that a nudge may suggest, in the order that it prefers them.
import ./errand { Plan }
import ./person { Person }
import ./schedule { Entry, Schedule, has_one_path, stops_are_possible }
import ./town { Spot }

// A new plan for the walker at `place` in the errands, and everyone's plans once it's made.
pub data Change { place: Int, plans: Schedule } where 0 <= place < plans.entries.size

// What a change does to its walker's stops, from the most preferred to the least.
pub type Stops = kept | no_stops | one_stop

pub fn Change.entry(self) -> read Entry { @plans.entries[@place] }

pub fn Change.person(self) -> Person { @entry().resident.person }

pub fn Change.stops(self, before: Schedule) -> Stops {
  stops = @entry().plan.stops
  if stops == before.entries[@place].plan.stops { return :kept }
  if stops.is_empty() { :no_stops } else { :one_stop }
}

// Returns none unless the plan fits just as it is.
pub fn Change.of(before: Schedule, place: Int, plan: Plan) -> Change? {
  require 0 <= place < before.entries.size
  claim if result is some(change) {
    change.place == place and change.entry().plan == plan and keeps_the_rest(before, change)
  }

  // It does fit if any schedule has this walker go by those stops, in the time that's left.
  claim every other: Schedule {
    if has_stops(other, before, place, plan.stops)
        and before.entries[place].resident.is_walker()
        and 0 <= plan.departure <= before.puzzle.deadline - other.entries[place].outing.duration() {
      result is some(change) and change.entry().outing.path == other.entries[place].outing.path
    }
  }

  var plans = before
  plans.set_plan(before.entries[place].resident.person, plan) catch _ {
    prove every other: Schedule { not has_stops(other, before, place, plan.stops) } by {
      if has_stops(other, before, place, plan.stops) { stops_are_possible(other, place) }
    }

    return none
  }

  prove every other: Schedule {
    if has_stops(other, before, place, plans.entries[place].plan.stops) {
      plans.entries[place].outing.path == other.entries[place].outing.path
    }
  } by {
    has_one_path(plans, other, place)
  }

  if plans.entries[place].plan == plan { Change { place, plans } } else { none }
}

// Each walker at each departure that fits, with their present stops, no stops, or just one stop.
pub fn all_to(plans: Schedule) -> List<Change> {
  claim every change in result { is_change(plans, change) }
  claim every change: Change {
    if is_change(plans, change) { is_listed(change, result) }
  }

  var found = List<Change>()
  for place, entry in plans.entries {
    invariant every change: Change {
      if is_change(plans, change) and change.place < place { is_listed(change, found) }
    }

    if entry.resident.is_walker() { found.append(to_walker(plans, place)) }
  }

  found.sorted_by(change => preference(plans, change))
}

fn to_walker(plans: Schedule, place: Int) -> List<Change> {
  proved require 0 <= place < plans.entries.size and plans.entries[place].resident.is_walker()
  claim every change in result { is_change(plans, change) }
  claim every change: Change {
    if is_change(plans, change) and change.place == place { is_listed(change, result) }
  }

  town = plans.puzzle.setting.town
  streets = town.tiles.keys().filter(spot => town.is_street(spot))
  kept = at_each_departure(plans, place, plans.entries[place].plan.stops)
  var found = kept + at_each_departure(plans, place, [])
  for done, street in streets {
    invariant every change: Change {
      if is_change(plans, change) and change.place == place {
        is_listed(change, found)
          or any i in done..streets.size { change.entry().plan.stops == [streets[i]] }
      }
    }

    found.append(at_each_departure(plans, place, [street]))
  }

  found
}

fn at_each_departure(before: Schedule, place: Int, stops: [Spot]) -> List<Change> {
  proved require 0 <= place < before.entries.size and before.entries[place].resident.is_walker()
  claim every change in result { gives_stops(before, change, place, stops) }
  claim every change: Change {
    if gives_stops(before, change, place, stops) { is_listed(change, result) }
  }

  earliest = Change.of(before, place, Plan { stops }) else return []
  latest = before.puzzle.deadline - earliest.entry().outing.duration()
  changes = List.filled_by(latest + 1, departure => {
    var plans = earliest.plans
    plans.set_departure(place, departure)
    Change { place, plans }
  })

  prove every change: Change {
    if gives_stops(before, change, place, stops) {
      0 <= change.entry().plan.departure <= latest
        and changes[change.entry().plan.departure].entry() == change.entry()
        and changes[change.entry().plan.departure].plans.entries == change.plans.entries
        and identical(changes[change.entry().plan.departure], change)
    }
  }

  changes
}

// The least is preferred.
fn preference(before: Schedule, change: Change) -> (Int, Int, Int, Int, Int, Int) {
  plan = change.entry().plan
  shift = (plan.departure - before.entries[change.place].plan.departure).abs()
  stop = plan.stops.first() else Spot { x: 0, y: 0 }
  (Int(change.stops(before)), change.place, shift, plan.departure, stop.y, stop.x)
}

// The rest of this file states the rules for the prover, and never runs.

// It gives one walker their present stops, no stops or just one stop, and changes nobody else. Its
// departure fits, since a Schedule can hold no other.
pub spec fn is_change(before: Schedule, change: Change) -> Bool {
  stops = change.entry().plan.stops
  keeps_the_rest(before, change)
    and change.entry().resident.is_walker()
    and (stops == before.entries[change.place].plan.stops
      or stops.size == 0
      or (stops.size == 1 and before.puzzle.setting.town.is_street(stops[0])))
}

pub spec fn keeps_the_rest(before: Schedule, change: Change) -> Bool {
  identical(change.plans.puzzle, before.puzzle)
    and every i, entry in change.plans.entries { i == change.place or entry == before.entries[i] }
}

spec fn has_stops(other: Schedule, before: Schedule, place: Int, stops: [Spot]) -> Bool {
  identical(other.puzzle, before.puzzle) and other.entries.get(place)?.plan.stops == stops
}

spec fn gives_stops(before: Schedule, change: Change, place: Int, stops: [Spot]) -> Bool {
  change.place == place and keeps_the_rest(before, change) and change.entry().plan.stops == stops
}

spec fn is_listed(change: Change, changes: [Change]) -> Bool {
  any listed in changes { identical(listed, change) }
}
