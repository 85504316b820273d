// Changes the selected person's walk, by the pointer or by the keys.
import widgets/toasts
import ./game
import ./rules/errand { Refusal }
import ./rules/grip { Grip }
import ./rules/town { Spot, all_spots }

pub type Hand = pointer(id: Int) | keys

// `refusal` is why the stop couldn't follow the cursor to the last street that it was over.
data Drag { hand: Hand, grip: Grip, has_moved: Bool = false, refusal: Refusal? = none }

var drag: Drag? = none

pub live is_holding_stop = @drag is not none
pub live is_held_by_keys = @drag?.hand == :keys

// The tile that the pointer is over, or that the arrow keys have reached.
pub var cursor: Spot? = none

fn is_held_by_other(hand: Hand) -> Bool { @drag is some(held) and held.hand != hand }

pub fn press(hand: Hand, spot: Spot) {
  // A second finger means a pinch, and not a change to the walk.
  if is_held_by_other(hand) {
    escape()
    return
  }

  game.end_drag(:map_pressed)
  @cursor = spot
  grip = Grip.at(game.schedule, game.selected, spot) else {
    select_owner(spot)
    return
  }

  if game.pins.has(grip.person) {
    toasts.show("{grip.person.title}’s walk is pinned.", kind: :warning)
    return
  }

  @drag = Drag { hand, grip }
}

pub fn move(hand: Hand, spot: Spot) {
  if @cursor == spot or is_held_by_other(hand) { return }
  @cursor = spot
  held = @drag else return

  // A finger that slips off the edge of a street has still only tapped it.
  if not game.puzzle.setting.town.is_street(spot) { return }
  @drag = Drag { ..held, has_moved: true, refusal: none }
  game.try_out(held.grip.person, held.grip.dropped_at(spot)) catch refusal {
    @drag = Drag { ..held, has_moved: true, refusal }
  }
}

pub fn release(hand: Hand) {
  held = @drag else return
  if held.hand != hand { return }
  @drag = none

  // A pointer that hasn't moved has clicked, but the keys only put a stop down.
  is_click = not held.has_moved and (held.grip.is_new or hand != :keys)
  if is_click { click(held.grip) } else { game.end_drag(:map_released) }
  if held.refusal is some(refusal) { explain(refusal, held.grip.person.title) }
}

// Puts back any stop that's held, and leaves the map.
pub fn escape() {
  game.end_drag(:stop_put_back)
  hide_cursor()
}

pub fn forget_held_stop() { @drag = none }

pub fn hide_cursor() { @cursor = none }

pub fn leave() {
  if not @is_held_by_keys { hide_cursor() }
}

pub fn nudge_cursor(right: Int, down: Int) {
  next = (@cursor else game.selected_entry.resident.home.doorstep()).moved(right, down)
  if all_spots.has(next) { move(:keys, next) }
}

pub fn pick_up_or_put_down() {
  spot = @cursor else return
  if @is_held_by_keys { release(:keys) } else { press(:keys, spot) }
}

// If the keys hold a stop already, this only puts it down.
pub fn click_cursor() {
  pick_up_or_put_down()
  if @is_held_by_keys and @drag.take() is some(held) { click(held.grip) }
}

fn click(grip: Grip) {
  game.try_out(grip.person, grip.clicked()) catch refusal {
    explain(refusal, grip.person.title)
    return
  }

  game.end_drag(:map_released)
}

fn explain(refusal: Refusal, name: Str) {
  reason = match refusal {
    :no_way => "No street leads there from {name}’s door."
    :too_long(minutes) =>
      "That would take {name} {minutes} minutes, and there are only {game.puzzle.deadline}."
  }

  toasts.show(reason, kind: :warning)
}

fn select_owner(building: Spot) {
  for resident in game.puzzle.setting.residents {
    destination = resident.destination else continue
    if building == resident.home or building == destination { game.select(resident.person) }
  }
}
