// What the browser keeps between visits.
import json { Json }
import storage
import ./game
import ./jukebox
import ./morning
import ./rules/errand { Plan }
import ./rules/puzzle { Puzzle }
import ./rules/puzzles
import ./rules/schedule { Schedule }

// Puzzles are known here by their ids, and people by their names.
data Progress {
  last_opened: Text = "",
  solved: List<Text> = [],
  plans: Map<Text, Map<Text, Plan>> = Map(),
  is_muted: Bool = false,
}

Progress is Json

live saved = storage.slot("whistled-across-town", Progress {}, on.outside_change: catch_up())

fn catch_up() {
  game.catch_up()
  jukebox.catch_up()
}

// A tab that was frozen may only learn what the others have saved when it saves something itself.
fn change(make_change: pure fn(edit Progress)) {
  write(make_change, none)
  catch_up()
}

// This is the only way to save, as app.stet claims.
fn write(make_change: pure fn(edit Progress), won: Text?) {
  proved require won is none or (morning.is_won and won == game.puzzle.id)

  @saved.change(it => it.apply(make_change, won))
}

fn Progress.apply(edit self, make_change: pure fn(edit Progress), won: Text?) {
  // The solved mornings are those from before, and the one that's just been won. That has to be
  // proved of each `make_change` that's passed.
  claim every id: Text { @solved.has(id) == ((old @solved).has(id) or won == id) }

  make_change(edit self)
  if won is some(id) and not @solved.has(id) { @solved.push(id) }
}

pub live is_muted = @saved.value.is_muted

pub fn set_muted(muted: Bool) { change(it => it.is_muted = muted) }

pub fn last_opened_index() -> Int {
  puzzles.all.find_where(puzzle => puzzle.id == @saved.value.last_opened) else 0
}

pub fn note_opened(puzzle: Puzzle) { change(it => it.last_opened = puzzle.id) }

pub fn is_solved(puzzle: Puzzle) -> Bool { @saved.value.solved.has(puzzle.id) }

pub fn note_solved(puzzle: Puzzle) {
  proved require morning.is_won and puzzle.id == game.puzzle.id

  write(_ => {}, puzzle.id)
  catch_up()
}

// Saves only the plans that changed, since another tab may have newer ones for everyone else.
pub fn save(before: Schedule, after: Schedule) {
  changed = after.entries.filter(entry => not before.entries.has(entry))
  change(it => {
    edit plans = it.plans.get_or_insert(after.puzzle.id, Map())
    for entry in changed { plans[entry.resident.person.name] = entry.plan }
  })
}

// A saved plan that can't be walked, as after a change to its map, is left out.
pub fn load(puzzle: Puzzle) -> Schedule {
  var schedule = Schedule(puzzle)
  plans = @saved.value.plans.get(puzzle.id) else return schedule
  for resident in puzzle.setting.residents {
    plan = plans.get(resident.person.name) else continue
    schedule.set_plan(resident.person, plan) catch _ { continue }
  }

  schedule
}
