import ./errand { Refusal }
import ./plain
import ./puzzles
import ./samples { Picks, picked_streets }

// The proofs say when a plan is refused, but not which reason the player is given.
test "a plan is walked, or refused with the right reason" (picks: Picks, departure: Int) {
  for morning in puzzles.all {
    layout = morning.setting.town
    plan = Plan { departure, stops: picked_streets(layout, picks) }
    var planned = Schedule(morning)
    for resident in morning.setting.residents {
      shop = resident.destination else continue
      match plain.walk_through(layout, resident.home.doorstep(), plan.stops + [shop.doorstep()]) {
        none => expect planned.set_plan(resident.person, plan) fails Refusal.no_way
        some(walk) if walk.size - 1 > morning.deadline =>
          expect planned.set_plan(resident.person, plan) fails Refusal.too_long(walk.size - 1)
        some(walk) => {
          planned.set_plan(resident.person, plan)
          expect planned.entry(resident.person)?.outing.path == walk
        }
      }
    }
  }
}
