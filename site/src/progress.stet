// What the browser keeps between visits.
import json { Json }
import storage
import ./game
import ./jukebox
import ./morning
import ./rules/attempt { Attempt, is_untouched }
import ./rules/errand { Plan }
import ./rules/pins { Pins }
import ./rules/puzzle { Puzzle }
import ./rules/puzzles
import ./rules/schedule { Entry, Schedule }

// Puzzles are known here by their ids, and people by their names.
data Progress {
  last_opened: Text = "",
  // These have the tick, and the next have the other mark. Players' saves fix the fields' names.
  solved: List<Text> = [],
  solved_with_nudge: List<Text> = [],
  nudged: List<Text> = [],
  plans: Map<Text, Map<Text, Plan>> = Map(),
  pins: Map<Text, List<Text>> = Map(),
  is_muted: Bool = false,
}

Progress is Json

// The only things that change a morning's marks.
type News = won(Text) | won_while_nudged(Text) | nudged(Text) | started_over(Puzzle)

live saved = storage.slot("whistled-across-town", Progress {}, on.outside_change: catch_up())

fn catch_up() {
  game.catch_up()
  jukebox.catch_up()
}

// This is the only way to save, as app.stet claims.
fn write(update: pure fn(edit Progress), news: News? = none) {
  proved require match news {
    some(:won(id)) => morning.is_won and id == game.puzzle.id and not game.is_nudged
    some(:won_while_nudged(id)) => morning.is_won and id == game.puzzle.id
    else => true
  }

  @saved.change(it => it.apply(update, news))

  // A tab that was frozen may only learn what the others have saved when it saves something itself.
  catch_up()
}

fn Progress.apply(edit self, update: pure fn(edit Progress), news: News?) {
  // The ticks are those from before, and one for a win that no tab knows to be nudged. Any other
  // win gets the other mark. That has to be proved of each `update` that's passed.
  claim every id: Text {
    @solved.has(id) == ((old @solved).has(id) or (news == :won(id) and not (old @nudged).has(id)))
  }

  claim every id: Text {
    @solved_with_nudge.has(id)
      == ((old @solved_with_nudge).has(id)
        or news == :won_while_nudged(id)
        or (news == :won(id) and (old @nudged).has(id)))
  }

  // A morning is nudged from when that's saved until it's started over.
  claim every id: Text {
    if news is some(:started_over(puzzle)) and puzzle.id == id {
      if @nudged.has(id) { (old @nudged).has(id) }
    } else {
      @nudged.has(id) == ((old @nudged).has(id) or news == :nudged(id))
    }
  }

  // No saved walk changes while it's pinned, whatever the tab that's saving knows of the pins.
  claim keeps_pinned_walks(old self, self)

  update(edit self)
  latest = news else return
  match latest {
    :won(id) if not @nudged.has(id) => add_once(edit @solved, id)
    :won(id) | :won_while_nudged(id) => add_once(edit @solved_with_nudge, id)
    :nudged(id) => add_once(edit @nudged, id)

    // Plans that another tab saved unnoticed are still there, and may have come from a nudge.
    :started_over(puzzle) => if is_untouched(@plans_for(puzzle)) {
      @nudged.retain(id => id != puzzle.id)
    }
  }
}

spec fn keeps_pinned_walks(before: Progress, after: Progress) -> Bool {
  every id: Text {
    every name: Text {
      if before.is_pinned(id, name) and after.is_pinned(id, name) {
        after.plans.get(id)?.get(name) == before.plans.get(id)?.get(name)
      }
    }
  }
}

fn add_once(edit ids: List<Text>, id: Text) {
  if not ids.has(id) { ids.push(id) }
}

pub live is_muted = @saved.value.is_muted

pub fn set_muted(muted: Bool) { write(it => it.is_muted = muted) }

pub fn last_opened_index() -> Int {
  puzzles.all.find_where(puzzle => puzzle.id == @saved.value.last_opened) else 0
}

pub fn note_opened(puzzle: Puzzle) { write(it => it.last_opened = puzzle.id) }

pub fn has_tick(puzzle: Puzzle) -> Bool { @saved.value.solved.has(puzzle.id) }

// Whether it has the tick, or the mark for a win while nudged.
pub fn has_either_mark(puzzle: Puzzle) -> Bool {
  has_tick(puzzle) or @saved.value.solved_with_nudge.has(puzzle.id)
}

pub fn note_won(puzzle: Puzzle) {
  proved require morning.is_won and puzzle.id == game.puzzle.id

  write(_ => {}, news: if game.is_nudged { :won_while_nudged(puzzle.id) } else { :won(puzzle.id) })
}

pub fn save(before: Attempt, after: Attempt) {
  require before.may_lead_to(after) and before.keeps_pinned_walks(after)

  edits = Edits.between(before, after)
  write(it => it.take_up(edits), news: news_of_nudging(before, after))
}

// The save may be newer than `before`, since another tab can have started the morning over
// unnoticed.
fn news_of_nudging(before: Attempt, after: Attempt) -> News? {
  // A pin takes nothing from a nudge, so it mustn't make that fresh start nudged.
  if before.differs_only_in_pins(after) { return none }

  // Anything else may put a nudge's walk into it, so this is said again each time.
  if after.is_nudged { return :nudged(after.plans.puzzle.id) }

  // Only "Start over" clears being nudged.
  if before.is_nudged { :started_over(after.plans.puzzle) } else { none }
}

// The walks and pins that this tab has changed in one morning. Only these are saved, since another
// tab may have newer ones for everyone else.
data Edits { puzzle_id: Text, walks: List<Entry>, old_pins: List<Text>, new_pins: List<Text> }

fn Edits.between(before: Attempt, after: Attempt) -> Edits {
  Edits {
    puzzle_id: after.plans.puzzle.id,
    walks: after.plans.entries.filter(entry => not before.plans.entries.has(entry)),
    old_pins: saved_names(before.pins),
    new_pins: saved_names(after.pins),
  }
}

fn saved_names(pins: Pins) -> List<Text> { pins.map(person => Text(person.name)) }

fn Progress.take_up(edit self, edits: Edits) {
  claim keeps_pinned_walks(old self, self)
  claim identical(self, Progress { ..old self, plans: @plans, pins: @pins })

  edit plans = @plans.get_or_insert(edits.puzzle_id, Map())
  edit pinned = @pins.get_or_insert(edits.puzzle_id, [])
  pinned.retain(name => edits.new_pins.has(name) or not edits.old_pins.has(name))
  spec earlier = plans
  for entry in edits.walks {
    invariant every kept in pinned { plans.get(kept) == earlier.get(kept) }

    // Another tab may have pinned this walk unnoticed.
    name = entry.resident.person.name
    if not pinned.has(name) { plans[name] = entry.plan }
  }

  pinned.append(
    edits.new_pins.filter(name => not edits.old_pins.has(name) and not pinned.has(name))
  )
}

pub fn load(puzzle: Puzzle) -> Attempt {
  kept = @saved.value
  Attempt(kept.plans_for(puzzle), kept.pins_for(puzzle), kept.nudged.has(puzzle.id))
}

fn Progress.is_pinned(self, id: Str, name: Str) -> Bool {
  @pins.get(id) is some(names) and names.has(name)
}

// A saved pin for anyone but the morning's walkers is left out.
fn Progress.pins_for(self, puzzle: Puzzle) -> Pins {
  walkers = puzzle.setting.residents.filter(resident => resident.is_walker())
  Set.of(walkers.map(walker => walker.person).filter(person => @is_pinned(puzzle.id, person.name)))
}

// A saved plan that can't be walked, as after a change to its map, is left out.
fn Progress.plans_for(self, puzzle: Puzzle) -> Schedule {
  var schedule = Schedule(puzzle)
  plans = @plans.get(puzzle.id) else return schedule
  for resident in puzzle.setting.residents {
    plan = plans.get(resident.person.name) else continue
    schedule.set_plan(resident.person, plan) catch _ { continue }
  }

  schedule
}
