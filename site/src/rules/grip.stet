// A stop that the player has taken hold of, whether it's new or was on the walk already.
import ./errand { Plan }
import ./person { Person }
import ./schedule { Schedule }
import ./town { Spot }

// `without` is the person's plan with this stop left out, and `place` is where it goes back in.
pub data Grip { person: Person, without: Plan, place: Int, origin: Spot, is_new: Bool }

// Returns none if this person can't have a stop there.
pub fn Grip.at(schedule: Schedule, person: Person, spot: Spot) -> Grip? {
  town = schedule.puzzle.setting.town
  entry = try schedule.entry(person)
  errand = try entry.resident.errand(schedule.puzzle.deadline)
  if not town.is_street(spot) { return none }

  stops = entry.plan.stops
  place = stops.find(spot) else errand.place_for_stop(town, stops, spot)
  without = Plan { ..entry.plan, stops: stops.filter(stop => stop != spot) }
  Grip { person, without, place, origin: spot, is_new: not stops.has(spot) }
}

// A stop that's dropped on another merges with it.
pub fn Grip.dropped_at(self, spot: Spot) -> Plan {
  var plan = @without
  if not plan.stops.has(spot) { plan.stops.insert(@place, spot) }
  plan
}

// A click adds a stop, or removes the one that's there.
pub fn Grip.clicked(self) -> Plan {
  if @is_new { @dropped_at(@origin) } else { @without }
}
