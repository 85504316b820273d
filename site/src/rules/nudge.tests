import random
import ./diagnosis { Recipes }
import ./errand { Plan }
import ./plain_nudge { fewest_walks }
import ./puzzles
import ./solutions { Move, move, scheduled, solutions }
import ./town { all_spots }

expect solutions.size == puzzles.all.size

// `nudges_always_win` takes this for granted.
test "each morning's solution wins, with no more than one street as a stop on any walk" {
  index = each(0..puzzles.all.size)
  solution = scheduled(index, solutions[index])
  expect wins(solution)
  for entry in solution.entries {
    expect entry.plan.stops.size <= 1
    expect entry.plan.stops.all(stop => solution.puzzle.setting.town.is_street(stop))
  }
}

// The solution, with some walkers given random plans of up to three stops.
fn spoiled(index: Int, spoilers: Int, seed: u64) -> Schedule {
  var plans = scheduled(index, solutions[index]), dice = random.new(seed)
  var walkers = plans.entries.filter(entry => entry.resident.is_walker())
  dice.shuffle(edit walkers)
  for walker in walkers[..min(spoilers, walkers.size)] {
    var plan = Plan { departure: dice.below(8) }
    plans.set_plan(walker.resident.person, plan)
    for _ in 0..dice.below(4) {
      longer = Plan { ..plan, stops: plan.stops + [all_spots[dice.below(all_spots.size)]] }
      plans.set_plan(walker.resident.person, longer) catch _ { continue }
      plan = longer
    }
  }

  plans
}

fn summary(nudge: Nudge) -> (Int, (Int, Plan)?)? {
  match nudge {
    :plans_win => (0, none)
    :one_walk(change) => (1, (change.place, change.entry().plan))
    :two_walks(change) => (2, (change.place, change.entry().plan))
    :way_to_go(_) | :unpin(_) => none
  }
}

// Whether the solution, with the pinned walks put into it, is within two changes of a win.
fn has_way_round(index: Int, plans: Schedule, pinned: [Person]) -> Bool {
  kept = pinned.filter_map(person => Move { person, plan: (try plans.entry(person)).plan })
  fewest_walks(scheduled(index, solutions[index] + kept), pinned) is not none
}

// Takes nudges until the plans win, unpinning whoever they ask for, and compares each with the
// plain retelling.
fn expect_nudged_to_win(index: Int, start: Schedule, take pinned: List<Person> = []) {
  (solution, recipes) = (scheduled(index, solutions[index]), Recipes.of(start.puzzle))
  var plans = start, allowed = start.entries.count(it => it.resident.is_walker())
  loop {
    nudge = Nudge.of(plans, Set.of(pinned), solution, recipes.walkable)
    expect summary(nudge) == fewest_walks(plans, pinned)
    if nudge is :unpin(person) {
      expect plans == start and pinned.has(person) and not has_way_round(index, plans, pinned)
      pinned.retain(other => other != person)
      continue
    }

    change = nudge.change() else return
    expect allowed > 0 and not pinned.has(change.person())
    allowed = min(allowed, summary(nudge)?.0 else allowed) - 1

    // Just one walker's walk changes, to one that the player could have planned.
    expect change.entry().outing != plans.entries[change.place].outing
    plans.set_plan(change.person(), change.entry().plan)
    expect plans == change.plans
  }
}

test "nudges lead from each untouched morning to a win, as a plain retelling says" {
  set_time_limit(3m)
  index = each(0..puzzles.all.size)
  expect_nudged_to_win(index, scheduled(index, []))
}

test "nudges lead from spoiled plans to a win, as a plain retelling says" {
  set_time_limit(3m)
  (index, spoilers) = (each(0..puzzles.all.size), each(1, 2, 3, 6))
  expect_nudged_to_win(index, spoiled(index, spoilers, u64(10 * index + spoilers)))
}

test "nudges work around pins, as a plain retelling says, or ask for one to go before any change" {
  set_time_limit(3m)
  (index, pin_count) = (each(0..puzzles.all.size), each(1, 2, 6))
  seed = u64(10 * index + pin_count)
  start = spoiled(index, 4, seed)
  var people = start.puzzle.setting.residents.filter(it => it.is_walker()).map(it => it.person)
  var dice = random.new(seed + 100)
  dice.shuffle(edit people)
  expect_nudged_to_win(index, start, pinned: people[..min(pin_count, people.size)])
}

fn nudge_for(index: Int, moves: [Move], pinned: [Person]) -> Nudge {
  plans = scheduled(index, moves)
  solution = scheduled(index, solutions[index])
  Nudge.of(plans, Set.of(pinned), solution, Recipes.of(plans.puzzle).walkable)
}

test "a pinned walk that spoils the known solution is worked around, if two changes mend that" {
  set_time_limit(3m)
  untouched = scheduled(6, [])
  expect not wins(scheduled(6, solutions[6] + [move(:pip, 0, [])]))
  expect nudge_for(6, [], [:pip]) is :way_to_go(_) and has_way_round(6, untouched, [:pip])
  expect_nudged_to_win(6, untouched, pinned: [:pip])
}

test "the walk to unpin is one that could win alone, or else the highest that's off the solution" {
  moves = [move(:bruno, 1, []), move(:flora, 0, [(8, 2)])]
  expect nudge_for(2, moves, [:bruno, :pip, :flora, :otto]) == :unpin(:otto)
  expect nudge_for(3, [], [:wanda, :pip, :bruno]) == :unpin(:bruno)
  expect nudge_for(3, [move(:bruno, 0, [(7, 3)])], [:wanda, :pip, :bruno]) == :unpin(:pip)
  expect nudge_for(0, solutions[0], [:bruno, :pip]) == :plans_win
}
