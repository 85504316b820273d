// What to tell a player who's stuck, going by their present plans.
import ./change { Change, all_to, is_change, keeps_the_rest }
import ./family { Family, Lineage }
import ./person { Person }
import ./pins { Pins }
import ./rehearsal
import ./schedule { Schedule, has_one_path }

part proofs/nudge

pub type Nudge =
  | plans_win
  | one_walk(Change)
  | two_walks(Change)
  | way_to_go(Change)
  | unpin(Person)

// The next nudge toward a win that's no more than two changes away, and the plans that win then.
data NearWin { nudge: Nudge, winning_plans: Schedule }

// In this file, `solution` is the morning's known solution, and a `goal` is the win that nudges
// head for, which `goal_for` makes from it. `walkable` has every line that could win.
pub fn Nudge.of(plans: Schedule, pins: Pins, solution: Schedule, walkable: [Lineage]) -> Nudge {
  claim (result == :plans_win) == wins(plans)
  claim (result is :one_walk(_)) == (not wins(plans) and one_change_can_win(plans, pins))
  claim if result is :one_walk(change) { is_allowed(plans, pins, change) and wins(change.plans) }
  claim if result is :two_walks(change) {
    is_allowed(plans, pins, change) and one_change_can_win(change.plans, pins)
  }

  claim if result is :way_to_go(change) and is_goal(solution, plans, Pins()) {
    is_allowed(plans, pins, change)
      and goal_for(plans, pins, solution, walkable) is some(goal)
      and differences(change.plans, goal) == differences(plans, goal) - 1
  }

  claim if result is :unpin(person) {
    pins.has(person) and goal_for(plans, pins, solution, walkable) is none
  }

  // Nobody's asked to unpin a walk while the pinned ones are all the solution's.
  claim if is_goal(solution, plans, pins) { result is not :unpin(_) }

  // Using a nudge never costs the player a walk that they've pinned.
  claim if result.change() is some(change) and is_goal(solution, plans, Pins()) {
    has_same_pinned(change.plans, plans, pins)
  }

  if near_win(plans, pins, walkable) is some(near) { return near.nudge }
  goal =
    goal_for(plans, pins, solution, walkable) else return :unpin(in_the_way(plans, pins, solution))

  :way_to_go(toward(goal, plans, pins))
}

fn near_win(plans: Schedule, pins: Pins, walkable: [Lineage]) -> NearWin? {
  claim (result?.nudge == :plans_win) == wins(plans)
  claim (result?.nudge is some(:one_walk(_)))
    == (not wins(plans) and one_change_can_win(plans, pins))
  claim if result is some(near) {
    match near.nudge {
      :plans_win => true
      :one_walk(change) => is_allowed(plans, pins, change) and wins(change.plans)
      :two_walks(change) => is_allowed(plans, pins, change)
        and one_change_can_win(change.plans, pins)
        and walkers(plans) >= 2
      else => false
    }
  }

  claim if result is some(near) and has_short_plans(plans, pins) {
    is_goal(near.winning_plans, plans, pins)
  }

  if wins(plans) { return NearWin { nudge: :plans_win, winning_plans: plans } }
  changes = all_to(plans).filter(change => not pins.has(change.person()))
  if changes.first_where(change => wins(change.plans)) is some(winner) {
    return NearWin { nudge: :one_walk(winner), winning_plans: winner.plans }
  }

  // The rehearsal only proposes a pair, and the game's own rules judge it.
  (i, j) = try rehearsal.first_pair(plans, changes, walkable)
  (first, second) = (changes[i], changes[j])
  both = try Change.of(first.plans, second.place, second.entry().plan)
  prove is_change(plans, second) and is_change(first.plans, both)
  if not wins(both.plans) { return none }
  NearWin { nudge: :two_walks(first), winning_plans: both.plans }
}

// The solution with the pinned walks put into it, and mended if they spoil it. No unpinned walk has
// a say in this, so one nudge after another heads for the same win.
fn goal_for(plans: Schedule, pins: Pins, solution: Schedule, walkable: [Lineage]) -> Schedule? {
  claim if result is some(goal) and is_goal(solution, plans, Pins()) { is_goal(goal, plans, pins) }

  claim if is_goal(solution, plans, pins) { result is not none }

  near = try near_win(with_pinned_walks(solution, plans, pins), pins, walkable)
  near.winning_plans
}

fn with_pinned_walks(solution: Schedule, plans: Schedule, pins: Pins) -> Schedule {
  claim if identical(solution.puzzle, plans.puzzle) {
    identical(result.puzzle, plans.puzzle) and every i, entry in result.entries {
      entry == if pins.has(entry.resident.person) { plans.entries[i] } else { solution.entries[i] }
    }
  }

  var merged = solution
  for place, pinned in plans.entries {
    invariant if identical(solution.puzzle, plans.puzzle) {
      identical(merged.puzzle, plans.puzzle) and every i, entry in merged.entries {
        entry
          == if i < place and pins.has(entry.resident.person) {
            plans.entries[i]
          } else {
            solution.entries[i]
          }
      }
    }

    if not pins.has(pinned.resident.person) { continue }
    change = Change.of(merged, place, pinned.plan) else panic("a plan that fits once fits again")
    merged = change.plans
  }

  merged
}

// A pinned walker who could win by one change, or else the first who differs from the solution.
fn in_the_way(plans: Schedule, pins: Pins, solution: Schedule) -> Person {
  claim pins.has(result)

  // A single pin makes for the longest searches, and leaves nothing to choose between.
  if pins.size > 1 {
    for change in all_to(plans) {
      if pins.has(change.person()) and wins(change.plans) { return change.person() }
    }
  }

  for place, entry in plans.entries {
    person = entry.resident.person
    if pins.has(person) and entry.outing != solution.entries[place].outing { return person }
  }

  panic("the solution's own walks win")
}

pub fn Nudge.change(self) -> Change? {
  match self {
    :plans_win | :unpin(_) => none
    :one_walk(change) | :two_walks(change) | :way_to_go(change) => change
  }
}

fn wins(plans: Schedule) -> Bool {
  Family.of(plans).members.any(member => member.wins(plans.puzzle.song.opening))
}

// Gives one more walker their plan from the goal.
fn toward(goal: Schedule, plans: Schedule, pins: Pins) -> Change {
  claim if is_goal(goal, plans, pins) {
    is_allowed(plans, pins, result)
      and differences(result.plans, goal) == differences(plans, goal) - 1
  }

  (wanted, present) = (goal.entries, plans.entries)
  places = List.filled_by(present.size, i => i)
  place = places.first_where(i => present[i].outing != wanted[i].outing)
    else panic("the goal's own walks win")

  change = Change.of(plans, place, wanted[place].plan) else panic("a goal's plans fit")
  prove if is_goal(goal, plans, pins) {
    is_change(plans, change) and differences(change.plans, goal) == differences(plans, goal) - 1
  } by {
    if is_goal(goal, plans, pins) { gets_nearer(plans, pins, goal, change) }
  }

  change
}

// The rest of this file states the rules for the prover, and never runs.

spec fn is_allowed(plans: Schedule, pins: Pins, change: Change) -> Bool {
  is_change(plans, change) and not pins.has(change.person())
}

spec fn one_change_can_win(plans: Schedule, pins: Pins) -> Bool {
  any change: Change { is_allowed(plans, pins, change) and wins(change.plans) }
}

// Nudges can head for it: it wins the same morning as `plans`, with the same pinned walks, and with
// no more than one stop on any other. With no pins, the known solution is a goal.
spec fn is_goal(goal: Schedule, plans: Schedule, pins: Pins) -> Bool {
  wins(goal) and has_same_pinned(goal, plans, pins) and has_short_plans(goal, pins)
}

spec fn has_same_pinned(one: Schedule, other: Schedule, pins: Pins) -> Bool {
  identical(one.puzzle, other.puzzle) and every i, entry in one.entries {
    if pins.has(entry.resident.person) { entry == other.entries[i] }
  }
}

spec fn has_short_plans(plans: Schedule, pins: Pins) -> Bool {
  every entry in plans.entries {
    if not pins.has(entry.resident.person) {
      entry.plan.stops.size <= 1
        and entry.plan.stops.all(stop => plans.puzzle.setting.town.is_street(stop))
    }
  }
}

spec fn differences(plans: Schedule, goal: Schedule) -> Int {
  plans.entries.count(entry => not goal.entries.has(entry))
}

spec fn walkers(plans: Schedule) -> Int { plans.entries.count(entry => entry.resident.is_walker()) }

spec fn unpinned(pins: Pins, person: Person) -> Pins {
  var rest = pins
  rest.swap_remove(person)
  rest
}

// Whether using one nudge after another gets to `:plans_win`, in no more than `count` changes, for
// a player who unpins a walk when they're asked to.
spec fn nudges_win(
  plans: Schedule,
  pins: Pins,
  solution: Schedule,
  walkable: [Lineage],
  count: Int,
) -> Bool {
  decreases max(count, 0) + pins.size

  if Nudge.of(plans, pins, solution, walkable) returns nudge {
    if nudge is :unpin(person) {
      pins.has(person) and nudges_win(plans, unpinned(pins, person), solution, walkable, count)
    } else if nudge.change() is some(change) {
      count > 0 and nudges_win(change.plans, pins, solution, walkable, count - 1)
    } else {
      true
    }
  }
}

// When a nudge says that one or two walks can win, that many nudges do it.
pub proof fn nudges_keep_their_word(
  plans: Schedule,
  pins: Pins,
  solution: Schedule,
  walkable: [Lineage],
  nudge: Nudge,
) {
  require identical(Nudge.of(plans, pins, solution, walkable), nudge)
  claim if nudge is :one_walk(_) { nudges_win(plans, pins, solution, walkable, 1) }
  claim if nudge is :two_walks(_) { nudges_win(plans, pins, solution, walkable, 2) }
}

// From any plans and pins, it takes no more changes than the morning has walkers.
pub proof fn nudges_always_win(
  plans: Schedule,
  pins: Pins,
  solution: Schedule,
  walkable: [Lineage],
) {
  require is_goal(solution, plans, Pins())
  decreases pins.size
  claim nudges_win(plans, pins, solution, walkable, walkers(plans))

  if Nudge.of(plans, pins, solution, walkable) returns nudge {
    match nudge {
      :plans_win => {}
      :one_walk(change) => prove nudges_win(change.plans, pins, solution, walkable, walkers(plans) - 1)
      :two_walks(change) => last_nudge(change.plans, pins, solution, walkable, walkers(plans) - 1)
      :unpin(person) => nudges_always_win(plans, unpinned(pins, person), solution, walkable)
      :way_to_go(_) => if goal_for(plans, pins, solution, walkable) is some(goal) {
        line_up(plans, goal)
        win_within(plans, pins, solution, goal, walkable, walkers(plans))
      }
    }
  }
}
