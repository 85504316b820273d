// A stop that the player has taken hold of, whether it's new or was on the walk already.
import ./errand { Plan }
import ./person { Person }
import ./schedule { Schedule }
import ./town { Spot }

// `without` is the person's plan with this stop left out, and `place` is where it goes back in.
pub data Grip { person: Person, without: Plan, place: Int, origin: Spot, is_new: Bool }

// Returns none if this person can't have a stop there.
pub fn Grip.at(schedule: Schedule, person: Person, spot: Spot) -> Grip? {
  claim if result is some(grip) {
    grip.person == person
      and grip.origin == spot
      and schedule.entry(person) is some(before)
      and grip.is_new == not before.plan.stops.has(spot)
      and grip.without.departure == before.plan.departure
      and grip.without.stops == before.plan.stops.filter(stop => stop != spot)
  }

  town = schedule.puzzle.setting.town
  entry = try schedule.entry(person)
  errand = try entry.resident.errand(schedule.puzzle.deadline)
  if not town.is_street(spot) { return none }

  stops = entry.plan.stops
  place = stops.find(spot) else errand.place_for_stop(town, stops, spot)
  without = Plan { ..entry.plan, stops: stops.filter(stop => stop != spot) }
  Grip { person, without, place, origin: spot, is_new: not stops.has(spot) }
}

// A stop that's dropped on another merges with it.
pub fn Grip.dropped_at(self, spot: Spot) -> Plan {
  claim only_adds(@without, result, spot)

  var plan = @without
  if not plan.stops.has(spot) { plan.stops.insert(@place, spot) }
  plan
}

// A click adds a stop, or removes the one that's there.
pub fn Grip.clicked(self) -> Plan {
  claim if @is_new { only_adds(@without, result, @origin) } else { result == @without }

  if @is_new { @dropped_at(@origin) } else { @without }
}

// The plan has this stop, and keeps its departure and its other stops, in their order.
spec fn only_adds(before: Plan, after: Plan, spot: Spot) -> Bool {
  if before.stops.has(spot) { return after == before }
  after.departure == before.departure and any i in 0..=before.stops.size {
    after.stops == before.stops[..i] + [spot] + before.stops[i..]
  }
}
