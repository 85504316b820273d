// Why nudges reach a win: each that has a way to go leaves one less difference from its goal.
part of nudge

proof fn win_within(
  plans: Schedule,
  pins: Pins,
  solution: Schedule,
  goal: Schedule,
  walkable: [Lineage],
  count: Int,
) {
  require is_goal(solution, plans, Pins()) and differences(plans, goal) <= count
  require is_goal(goal, plans, pins)
  require if goal_for(plans, pins, solution, walkable) returns found {
    identical(found, some(goal))
  }

  decreases count
  claim nudges_win(plans, pins, solution, walkable, count)

  if differences(plans, goal) <= 1 { is_within_reach(plans, pins, goal) }
  if Nudge.of(plans, pins, solution, walkable) returns nudge {
    match nudge {
      :plans_win | :unpin(_) => {}
      :one_walk(change) => prove nudges_win(change.plans, pins, solution, walkable, count - 1)
      :two_walks(change) => last_nudge(change.plans, pins, solution, walkable, count - 1)
      :way_to_go(change) => {
        keeps_its_goal(plans, change.plans, pins, solution, goal, walkable)
        win_within(change.plans, pins, solution, goal, walkable, count - 1)
      }
    }
  }
}

// The goal stays the same for as long as the pinned walks do.
proof fn keeps_its_goal(
  plans: Schedule,
  next: Schedule,
  pins: Pins,
  solution: Schedule,
  goal: Schedule,
  walkable: [Lineage],
) {
  require identical(solution.puzzle, plans.puzzle) and has_same_pinned(next, plans, pins)
  require identical(goal_for(plans, pins, solution, walkable), some(goal))
  claim if goal_for(next, pins, solution, walkable) returns found { identical(found, some(goal)) }

  if with_pinned_walks(solution, plans, pins) returns before {
    if with_pinned_walks(solution, next, pins) returns after {
      prove after.entries == before.entries and identical(after, before)
    }
  }
}

proof fn last_nudge(
  plans: Schedule,
  pins: Pins,
  solution: Schedule,
  walkable: [Lineage],
  count: Int,
) {
  require one_change_can_win(plans, pins) and count >= 1
  claim nudges_win(plans, pins, solution, walkable, count)
}

// Only a walker can differ from the goal, and only from their own entry in it.
proof fn line_up(plans: Schedule, goal: Schedule) {
  require identical(goal.puzzle, plans.puzzle)
  claim every i, entry in plans.entries { goal.entries.has(entry) == (goal.entries[i] == entry) }

  claim every i, entry in plans.entries {
    if not entry.resident.is_walker() { goal.entries[i] == entry }
  }
}

proof fn gets_nearer(plans: Schedule, pins: Pins, goal: Schedule, change: Change) {
  spec place = change.place

  require is_goal(goal, plans, pins) and keeps_the_rest(plans, change)
  require change.entry().plan == goal.entries[place].plan
    and plans.entries[place] != goal.entries[place]

  claim is_allowed(plans, pins, change)
    and differences(change.plans, goal) == differences(plans, goal) - 1

  line_up(plans, goal)
  has_one_path(change.plans, goal, place)
  prove change.plans.entries == plans.entries.with_item_at(place, goal.entries[place])
}

proof fn is_within_reach(plans: Schedule, pins: Pins, goal: Schedule) {
  require is_goal(goal, plans, pins) and differences(plans, goal) <= 1
  claim if differences(plans, goal) == 0 { wins(plans) } else { one_change_can_win(plans, pins) }

  line_up(plans, goal)
  count_range(plans.entries, entry => not goal.entries.has(entry))
  place = plans.entries.find_where(entry => not goal.entries.has(entry)) else {
    prove plans.entries == goal.entries and identical(plans, goal)
    return
  }

  prove is_allowed(plans, pins, Change { place, plans: goal })
}
