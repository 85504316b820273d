// Changes the selected person's walk, by the pointer or by the keys.
import widgets/toasts
import ./game
import ./rules/errand { Refusal }
import ./rules/grip { Grip }
import ./rules/town { Spot, all_spots }

type Hand = pointer(id: Int) | keys

// `refusal` is why the stop couldn't follow the cursor to the last street that it was over.
data HeldStop { hand: Hand, grip: Grip, has_moved: Bool = false, refusal: Refusal? = none }

var held: HeldStop? = none

pub live is_holding_stop = @held is not none
pub live is_held_by_keys = @held?.hand == :keys

// The tile that the pointer is over, or that the arrow keys have reached.
pub var cursor: Spot? = none

pub fn press_pointer(id: Int, spot: Spot) { pick_up(:pointer(id), spot) }

pub fn move_pointer(id: Int, spot: Spot) { move_cursor(:pointer(id), spot) }

// A pointer that has been over no other street has clicked.
pub fn lift_pointer(id: Int) {
  stop = let_go(:pointer(id)) else return
  if stop.has_moved { put_down(stop) } else { add_or_remove(stop.grip) }
}

pub fn pointer_left() {
  if not @is_held_by_keys { hide_cursor() }
}

pub fn press_arrow(right: Int, down: Int) {
  next = (@cursor else game.selected_entry.resident.home.doorstep()).moved(right, down)
  if all_spots.has(next) { move_cursor(:keys, next) }
}

pub fn press_space() {
  spot = @cursor else return
  if let_go(:keys) is some(stop) { put_down(stop) } else { pick_up(:keys, spot) }
}

pub fn press_enter() {
  spot = @cursor else return
  if let_go(:keys) is some(stop) {
    put_down(stop)
  } else if press_tile(:keys, spot) is some(grip) {
    add_or_remove(grip)
  }
}

// Puts back any stop that's held, and leaves the map.
pub fn escape() {
  game.end_drag(:stop_put_back)
  hide_cursor()
}

pub fn hide_cursor() { @cursor = none }

pub fn forget_held_stop() { @held = none }

fn is_held_by_other(hand: Hand) -> Bool { @held is some(stop) and stop.hand != hand }

// Does what a press does at once, such as choosing a building's owner. Returns the stop, new or
// old, that it can go on to change.
fn press_tile(hand: Hand, spot: Spot) -> Grip? {
  // A second finger means a pinch, and not a change to the walk.
  if is_held_by_other(hand) {
    escape()
    return none
  }

  game.end_drag(:map_pressed)
  @cursor = spot
  grip = Grip.at(game.schedule, game.selected, spot) else {
    select_owner(spot)
    return none
  }

  if game.pins.has(grip.person) {
    toasts.show("{grip.person.title}’s walk is pinned.", kind: :warning)
    return none
  }

  grip
}

fn pick_up(hand: Hand, spot: Spot) {
  if press_tile(hand, spot) is some(grip) { @held = HeldStop { hand, grip } }
}

// Any stop that this hand holds comes along.
fn move_cursor(hand: Hand, spot: Spot) {
  if @cursor == spot or is_held_by_other(hand) { return }
  @cursor = spot
  stop = @held else return

  // A finger that slips off the edge of a street has still only tapped it.
  if not game.puzzle.setting.town.is_street(spot) { return }
  @held = HeldStop { ..stop, has_moved: true, refusal: none }
  game.try_out(stop.grip.person, stop.grip.dropped_at(spot)) catch refusal {
    @held = HeldStop { ..stop, has_moved: true, refusal }
  }
}

// Returns the stop that this hand held, if any.
fn let_go(hand: Hand) -> HeldStop? {
  if @held?.hand == hand { @held.take() } else { none }
}

// Leaves the stop on the last street that would take it. A new one that hasn't moved isn't on the
// walk yet.
fn put_down(stop: HeldStop) {
  if stop.has_moved {
    game.end_drag(:map_released)
    if stop.refusal is some(refusal) { explain(refusal, stop.grip.person.title) }
  } else if stop.grip.is_new {
    add_or_remove(stop.grip)
  }
}

fn add_or_remove(grip: Grip) {
  game.try_out(grip.person, grip.clicked()) catch refusal {
    explain(refusal, grip.person.title)
    return
  }

  game.end_drag(:map_released)
}

fn explain(refusal: Refusal, name: Str) {
  reason = match refusal {
    :no_way => "No street leads there from {name}’s door."
    :too_long(minutes) =>
      "That would take {name} {minutes} minutes, and there are only {game.puzzle.deadline}."
  }

  toasts.show(reason, kind: :warning)
}

fn select_owner(building: Spot) {
  for resident in game.puzzle.setting.residents {
    is_theirs = resident.home == building or resident.destination == building
    if is_theirs and resident.is_walker() { game.select(resident.person) }
  }
}
