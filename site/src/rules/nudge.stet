// What to tell a player who's stuck, going by their present plans.
import ./change { Change, all_to, is_change, keeps_the_rest }
import ./family { Family, Lineage }
import ./rehearsal
import ./schedule { Schedule, has_one_path }

part proofs/nudge

pub type Nudge = plans_win | one_walk(Change) | two_walks(Change) | way_to_go(Change)

// `solution` is some plans that win this morning, and `lineages` has every line that could.
pub fn Nudge.of(plans: Schedule, solution: Schedule, lineages: [Lineage]) -> Nudge {
  claim (result == :plans_win) == wins(plans)
  claim (result is :one_walk(_)) == (not wins(plans) and one_change_can_win(plans))
  claim if result is :one_walk(change) { is_change(plans, change) and wins(change.plans) }
  claim if result is :two_walks(change) {
    is_change(plans, change) and one_change_can_win(change.plans)
  }

  claim if result is :way_to_go(change) and is_solution(solution, plans) {
    is_change(plans, change)
      and differences(change.plans, solution) == differences(plans, solution) - 1
  }

  if wins(plans) { return :plans_win }
  changes = all_to(plans)
  if changes.first_where(change => wins(change.plans)) is some(winner) { return :one_walk(winner) }

  // The rehearsal only proposes a pair, and the game's own rules judge it.
  if rehearsal.first_pair(plans, changes, lineages) is some((i, j)) {
    (first, second) = (changes[i], changes[j])
    if Change.of(first.plans, second.place, second.entry().plan) is some(both)
        and wins(both.plans) {
      prove is_change(plans, second) and is_change(first.plans, both)
      return :two_walks(first)
    }
  }

  :way_to_go(toward(solution, plans))
}

pub fn Nudge.change(self) -> Change? {
  match self {
    :plans_win => none
    :one_walk(change) | :two_walks(change) | :way_to_go(change) => change
  }
}

fn wins(plans: Schedule) -> Bool {
  Family.of(plans).members.any(member => member.wins(plans.puzzle.song.opening))
}

// Gives one more walker their plan from the solution.
fn toward(solution: Schedule, plans: Schedule) -> Change {
  claim if is_solution(solution, plans) {
    is_change(plans, result)
      and differences(result.plans, solution) == differences(plans, solution) - 1
  }

  (wanted, present) = (solution.entries, plans.entries)
  places = List.filled_by(present.size, i => i)
  place = places.first_where(i => present[i].outing != wanted[i].outing)
    else panic("the solution's own walks win")

  change = Change.of(plans, place, wanted[place].plan) else panic("a solution's plans fit")
  prove if is_solution(solution, plans) {
    is_change(plans, change)
      and differences(change.plans, solution) == differences(plans, solution) - 1
  } by {
    if is_solution(solution, plans) { gets_nearer(plans, solution, change) }
  }

  change
}

// The rest of this file states the rules for the prover, and never runs.

spec fn one_change_can_win(plans: Schedule) -> Bool {
  any change: Change { is_change(plans, change) and wins(change.plans) }
}

// It wins the same morning as `plans`, with no more than one stop on any walk.
spec fn is_solution(solution: Schedule, plans: Schedule) -> Bool {
  identical(solution.puzzle, plans.puzzle) and wins(solution) and every entry in solution.entries {
    entry.plan.stops.size <= 1
      and entry.plan.stops.all(stop => plans.puzzle.setting.town.is_street(stop))
  }
}

spec fn differences(plans: Schedule, solution: Schedule) -> Int {
  plans.entries.count(entry => not solution.entries.has(entry))
}

// Whether using one nudge after another gets to `:plans_win`, in no more than `count` nudges.
spec fn nudges_win(plans: Schedule, solution: Schedule, lineages: [Lineage], count: Int) -> Bool {
  decreases max(count, 0)

  if Nudge.of(plans, solution, lineages) returns nudge {
    if nudge.change() is some(change) {
      count > 0 and nudges_win(change.plans, solution, lineages, count - 1)
    }
  }
}

// When a nudge says that one or two walks can win, that many nudges do it.
pub proof fn nudges_keep_their_word(
  plans: Schedule,
  solution: Schedule,
  lineages: [Lineage],
  nudge: Nudge,
) {
  require identical(Nudge.of(plans, solution, lineages), nudge)
  claim if nudge is :one_walk(_) { nudges_win(plans, solution, lineages, 1) }
  claim if nudge is :two_walks(_) { nudges_win(plans, solution, lineages, 2) }
}

// From any plans, it takes no more nudges than the morning has walkers.
pub proof fn nudges_always_win(plans: Schedule, solution: Schedule, lineages: [Lineage]) {
  require is_solution(solution, plans)

  spec walkers = plans.entries.count(entry => entry.resident.destination is not none)
  claim nudges_win(plans, solution, lineages, walkers)

  line_up(plans, solution)
  win_within(plans, solution, lineages, walkers)
}
