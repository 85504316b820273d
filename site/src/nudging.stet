// The nudge that the player has asked for, which lasts until the plans or the pins change.
import ./game
import ./rules/change { Change }
import ./rules/nudge { Nudge }
import ./rules/pins { Pins }
import ./rules/schedule { Schedule }
import ./rules/solutions { scheduled, solutions }

data Offer { plans: Schedule, pins: Pins, nudge: Nudge, is_shown: Bool = false }

var offer: Offer? = none

pub live current: Nudge? = @offer?.nudge

// The change that's drawn, once the player has asked to see it.
pub live suggestion: Change? = if @offer is some(it) and it.is_shown {
  it.nudge.change()
} else {
  none
}

// A nudge is never left over from other plans or pins, or from another morning.
tested claim if @offer is some(it) { it.plans == game.schedule and it.pins == game.pins }
tested claim if @suggestion is not none { game.is_nudged }

pub fn ask() {
  game.end_drag(:pin_or_nudge)
  if @offer is not none { return }
  solution = scheduled(game.puzzle_index, solutions[game.puzzle_index])
  @offer = Offer {
    plans: game.schedule,
    pins: game.pins,
    nudge: Nudge.of(game.schedule, game.pins, solution, game.recipes.walkable),
  }
}

pub fn show() {
  asked = @offer else return
  change = asked.nudge.change() else return
  @offer = Offer { ..asked, is_shown: true }
  game.select(change.person())
  game.note_nudged()
}

pub fn use_it() {
  change = @suggestion else return
  game.adopt(change.plans)
}

pub fn dismiss() { @offer = none }
