// Changes the selected person's walk, by the pointer or by the keys.
import widgets/toasts
import ./game
import ./rules/errand { Refusal }
import ./rules/grip { Grip }
import ./rules/town { Spot, all_spots }

// `refusal` is why the stop couldn't follow the pointer to the last street that it was over.
data Drag { pointer_id: Int, grip: Grip, has_moved: Bool = false, refusal: Refusal? = none }

var drag: Drag? = none

pub live is_holding_stop = @drag is not none

// The tile that the pointer is over, or that the arrow keys have reached.
pub var cursor: Spot? = none

pub fn press(pointer_id: Int, spot: Spot) {
  // A second finger means a pinch, and not a change to the walk.
  if @drag is some(held) and held.pointer_id != pointer_id {
    cancel()
    return
  }

  // Another finger may be on a bar, whose slide mustn't be abandoned along with this drag.
  game.settle()
  @cursor = spot
  grip = Grip.at(game.schedule, game.selected, spot) else {
    select_owner(spot)
    return
  }

  @drag = Drag { pointer_id, grip }
}

pub fn move(pointer_id: Int, spot: Spot) {
  if @cursor == spot { return }
  @cursor = spot
  held = @drag else return

  // A finger that slips off the edge of a street has still only tapped it.
  if held.pointer_id != pointer_id or not game.puzzle.setting.town.is_street(spot) { return }
  @drag = Drag { ..held, has_moved: true, refusal: none }
  game.try_out(held.grip.person, held.grip.dropped_at(spot)) catch refusal {
    @drag = Drag { ..held, has_moved: true, refusal }
  }
}

pub fn release(pointer_id: Int) {
  held = @drag else return
  if held.pointer_id != pointer_id { return }
  @drag = none
  if held.has_moved { game.settle() } else { click(held.grip) }
  if held.refusal is some(refusal) { explain(refusal, held.grip.person.title) }
}

pub fn cancel() {
  @cursor = none
  put_back()
}

// Abandons the drag of a stop, if there is one.
pub fn put_back() {
  if @drag.take() is not none { game.drop_draft() }
}

pub fn leave() { @cursor = none }

pub fn nudge_cursor(right: Int, down: Int) {
  next = (@cursor else game.selected_entry.resident.home.doorstep()).moved(right, down)
  if all_spots.has(next) { @cursor = next }
}

pub fn click_cursor() {
  spot = @cursor else return
  if Grip.at(game.schedule, game.selected, spot) is some(grip) {
    click(grip)
  } else {
    select_owner(spot)
  }
}

fn click(grip: Grip) {
  game.try_out(grip.person, grip.clicked()) catch refusal {
    explain(refusal, grip.person.title)
    return
  }

  game.settle()
}

fn explain(refusal: Refusal, name: Str) {
  reason = match refusal {
    :no_way => "No street leads there from {name}’s door."
    :too_long(minutes) =>
      "That would take {name} {minutes} minutes, and there are only {game.puzzle.deadline}."
  }

  toasts.show(reason, kind: :warning)
}

fn select_owner(building: Spot) {
  for resident in game.puzzle.setting.residents {
    destination = resident.destination else continue
    if building == resident.home or building == destination { game.select(resident.person) }
  }
}
