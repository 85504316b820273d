import random
import ./diagnosis { Recipes }
import ./errand { Plan }
import ./plain_nudge { fewest_walks }
import ./puzzles
import ./solutions { scheduled, solutions }
import ./town { all_spots }

expect solutions.size == puzzles.all.size

// `nudges_always_win` takes this for granted.
test "each morning's solution wins, with no more than one street as a stop on any walk" {
  index = each(0..puzzles.all.size)
  solution = scheduled(index, solutions[index])
  expect wins(solution)
  for entry in solution.entries {
    expect entry.plan.stops.size <= 1
    expect entry.plan.stops.all(stop => solution.puzzle.setting.town.is_street(stop))
  }
}

// The solution, with some walkers given random plans of up to three stops.
fn spoiled(index: Int, spoilers: Int, seed: u64) -> Schedule {
  var plans = scheduled(index, solutions[index]), dice = random.new(seed)
  var walkers = plans.entries.filter(entry => entry.resident.destination is not none)
  dice.shuffle(edit walkers)
  for walker in walkers[..min(spoilers, walkers.size)] {
    var plan = Plan { departure: dice.below(8) }
    plans.set_plan(walker.resident.person, plan)
    for _ in 0..dice.below(4) {
      longer = Plan { ..plan, stops: plan.stops + [all_spots[dice.below(all_spots.size)]] }
      plans.set_plan(walker.resident.person, longer) catch _ { continue }
      plan = longer
    }
  }

  plans
}

fn summary(nudge: Nudge) -> (Int, (Int, Plan)?)? {
  match nudge {
    :plans_win => (0, none)
    :one_walk(change) => (1, (change.place, change.entry().plan))
    :two_walks(change) => (2, (change.place, change.entry().plan))
    :way_to_go(_) => none
  }
}

// Takes nudges until the plans win, and compares each with the plain retelling.
fn expect_nudged_to_win(index: Int, start: Schedule) {
  (solution, recipes) = (scheduled(index, solutions[index]), Recipes.of(start.puzzle))
  var plans = start, allowed = start.entries.count(it => it.resident.destination is not none)
  loop {
    nudge = Nudge.of(plans, solution, recipes.walkable)
    expect summary(nudge) == fewest_walks(plans)
    change = nudge.change() else return
    expect allowed > 0
    allowed = min(allowed, summary(nudge)?.0 else allowed) - 1

    // Just one walker's walk changes, to one that the player could have planned.
    expect change.entry().outing != plans.entries[change.place].outing
    plans.set_plan(change.person(), change.entry().plan)
    expect plans == change.plans
  }
}

test "nudges lead from each untouched morning to a win, as a plain retelling says" {
  set_time_limit(3m)
  index = each(0..puzzles.all.size)
  expect_nudged_to_win(index, scheduled(index, []))
}

test "nudges lead from spoiled plans to a win, as a plain retelling says" {
  set_time_limit(3m)
  (index, spoilers) = (each(0..puzzles.all.size), each(1, 2, 3, 6))
  expect_nudged_to_win(index, spoiled(index, spoilers, u64(10 * index + spoilers)))
}
