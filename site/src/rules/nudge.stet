// What to tell a player who's stuck, going by their present plans.
import ./change { Change, all_to }
import ./family { Family, Lineage }
import ./rehearsal
import ./schedule { Schedule }

pub type Nudge = plans_win | one_walk(Change) | two_walks(Change) | way_to_go(Change)

// `solution` is some plans that win this morning, and `lineages` has every line that could.
pub fn Nudge.of(plans: Schedule, solution: Schedule, lineages: [Lineage]) -> Nudge {
  if wins(plans) { return :plans_win }
  changes = all_to(plans)
  if changes.first_where(change => wins(change.plans)) is some(winner) { return :one_walk(winner) }
  if rehearsal.first_pair(plans, changes, lineages) is some((first, second))
      and Change.of(first.plans, second.place, second.entry().plan) is some(both)
      and wins(both.plans) {
    return :two_walks(first)
  }

  :way_to_go(toward(solution, plans))
}

pub fn Nudge.change(self) -> Change? {
  match self {
    :plans_win => none
    :one_walk(change) | :two_walks(change) | :way_to_go(change) => change
  }
}

fn wins(plans: Schedule) -> Bool {
  Family.of(plans).members.any(member => member.wins(plans.puzzle.song.opening))
}

// Gives one more walker their plan from the solution.
fn toward(solution: Schedule, plans: Schedule) -> Change {
  (wanted, present) = (solution.entries, plans.entries)
  places = List.filled_by(present.size, i => i)
  place = places.first_where(i => present[i].outing != wanted[i].outing)
    else panic("the solution's own walks win")

  Change.of(plans, place, wanted[place].plan) else panic("a solution's plans fit")
}
