// What the browser keeps between visits.
import json { Json }
import storage
import ./rules/errand { Plan }
import ./rules/puzzle { Puzzle }
import ./rules/puzzles
import ./rules/schedule { Schedule }

// Puzzles are known here by their ids, and people by their names.
data Progress {
  last_opened: Text = "",
  solved: List<Text> = [],
  plans: Map<Text, Map<Text, Plan>> = Map(),
  is_muted: Bool = false,
}

Progress is Json

live saved = storage.slot("whistled-across-town", Progress {})

pub live is_muted = @saved.value.is_muted

pub fn set_muted(muted: Bool) { @saved.change(it => it.is_muted = muted) }

pub fn last_opened_index() -> Int {
  puzzles.all.find_where(puzzle => puzzle.id == @saved.value.last_opened) else 0
}

pub fn note_opened(puzzle: Puzzle) { @saved.change(it => it.last_opened = puzzle.id) }

pub fn is_solved(puzzle: Puzzle) -> Bool { @saved.value.solved.has(puzzle.id) }

pub fn note_solved(puzzle: Puzzle) {
  @saved.change(it => if not it.solved.has(puzzle.id) { it.solved.push(puzzle.id) })
}

pub fn save(schedule: Schedule) {
  plans = Map.of(schedule.entries, entry => ("{entry.resident.person.name}", entry.plan))
  @saved.change(it => it.plans[schedule.puzzle.id] = plans)
}

// A saved plan that can't be walked, as after a change to its map, is left out.
pub fn load(puzzle: Puzzle) -> Schedule {
  var schedule = Schedule(puzzle)
  plans = @saved.value.plans.get(puzzle.id) else return schedule
  for resident in puzzle.setting.residents {
    plan = plans.get(resident.person.name) else continue
    schedule.set_plan(resident.person, plan) catch _ { continue }
  }

  schedule
}
