// A slow, plain retelling of README.md's rules for nudges, which whistles every tune in full.
import ./earshot { Actor }
import ./errand { Outing, Plan }
import ./person { Person }
import ./plain { walk_through }
import ./schedule { Schedule }
import ./town { Spot, all_spots }

data Choice { place: Int, plan: Plan, outing: Outing }

// How many unpinned walks have to change, and the place and plan of the one to start with. Returns
// none if two aren't enough.
pub fn fewest_walks(plans: Schedule, pinned: [Person]) -> (Int, (Int, Plan)?)? {
  if wins_with(plans, []) { return (0, none) }
  choices = choices_in_order(plans, pinned)
  for choice in choices {
    if wins_with(plans, [choice]) { return (1, (choice.place, choice.plan)) }
  }

  // To save time, each walk is tried once, and with each other walk once.
  var untried = Map.of(choices, choice => ((choice.place, choice.outing), choice))
  for first in choices {
    if untried.swap_remove((first.place, first.outing)) is none { continue }
    if untried.any(
      (_, second) => second.place != first.place and wins_with(plans, [first, second])
    ) {
      return (2, (first.place, first.plan))
    }
  }

  none
}

fn choices_in_order(plans: Schedule, pinned: [Person]) -> List<Choice> {
  (town, deadline) = (plans.puzzle.setting.town, plans.puzzle.deadline)
  var choices = List<Choice>()
  for kind in ["present stops", "no stops", "one stop"] {
    for place, entry in plans.entries {
      shop = entry.resident.destination else continue
      if pinned.has(entry.resident.person) { continue }
      stop_lists: List<List<Spot>> = match kind {
        "present stops" => [entry.plan.stops]
        "no stops" => [[]]
        else => all_spots.map(spot => [spot])
      }

      walks = stop_lists.filter_map(stops => {
        (stops, try walk_through(town, entry.resident.home.doorstep(), stops + [shop.doorstep()]))
      })

      for shift in 0..=deadline {
        for departure in [entry.plan.departure - shift, entry.plan.departure + shift] {
          for (stops, path) in walks {
            if departure < 0 or departure + path.size - 1 > deadline { continue }
            plan = Plan { departure, stops }
            choices.push(Choice { place, plan, outing: Outing { departure, path } })
          }
        }
      }
    }
  }

  choices
}

fn wins_with(plans: Schedule, choices: [Choice]) -> Bool {
  var actors = plans.entries.map(entry => {
    person = entry.resident.person
    Actor { habit: person.habit, can_whistle: person != :viola, outing: entry.outing }
  })

  for choice in choices { actors[choice.place].outing = choice.outing }
  versions = earshot.spread(actors, plans.puzzle.first_tune, plans.puzzle.deadline)
  versions[actors.size - 1]?.tune == plans.puzzle.song.opening
}
