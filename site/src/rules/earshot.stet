// How a tune spreads: who learns it from whom, and what they make of it.
import ./errand { Outing }
import ./habit { Habit }
import ./town { Spot }
import ./tune { Note, Tune }

// A whistle carries a tile and a half, which takes in the eight tiles around the whistler.
pub const radius = 1.5
const farthest_squared_distance = 2

// Here, people are known by their places in a list of actors. The first of them is the baker.
pub data Actor { habit: Habit, can_whistle: Bool, outing: Outing }

// One person's tune, and the minute when they learned it. The baker's has no teacher, and its
// minute is -1, since he woke up with it.
pub data Version { tune: Tune, minute: Int, teacher: Int? }

pub fn is_within(a: Spot, b: Spot) -> Bool { a.squared_distance(b) <= farthest_squared_distance }

// Plays out the minutes from 0 to `last_minute`, and returns each actor's version, if they got one.
pub fn spread(actors: [Actor], first_tune: [Note], last_minute: Size) -> List<Version?> {
  require actors.size > 0
  claim result.size == actors.size
  claim result[0] == Version { tune: first_tune, minute: -1, teacher: none }
  claim every i in 1..actors.size {
    if result[i] is some(learned) { is_fair_lesson(actors, result, i, learned) }
  }

  // Each tune is exactly the one that was heard, with the hearer's habit applied once.
  claim every i in 1..actors.size {
    if result[i] is some(learned)
        and learned.teacher is some(teacher)
        and result.get(teacher) is some(some(source)) {
      actors[i].habit.turns(source.tune, learned.tune)
    }
  }

  claim every i in 0..actors.size {
    every minute in 0..=last_minute { missed_nothing(actors, result, i, minute) }
  }

  var versions = List<Version?>.filled(actors.size, none)
  versions[0] = Version { tune: first_tune, minute: -1, teacher: none }
  for now in 0..=last_minute {
    // What's learned now is later than every earlier lesson, and so can't make one of those unfair.
    invariant every version in versions {
      if version is some(known) { known.minute < now }
    }

    invariant every i in 0..actors.size {
      every minute in 0..now { missed_nothing(actors, versions, i, minute) }
    }

    versions = List.filled_by(actors.size, i => {
      if versions[i] is none { overhear(actors, versions, i, now) } else { versions[i] }
    })
  }

  versions
}

fn overhear(actors: [Actor], versions: [Version?], hearer: Int, minute: Int) -> Version? {
  require actors.size == versions.size and 0 <= hearer < actors.size
  claim match result {
    some(learned) => learned.minute == minute and is_fair_lesson(actors, versions, hearer, learned)
    none => hears_nobody(actors, versions, hearer, minute)
  }

  here = try actors[hearer].outing.spot_at(minute)
  whistlers = List.filled_by(actors.size, i => whistling_at(actors[i], versions[i], minute))
  teacher = try nearest_in_earshot(here, whistlers)
  heard = versions[teacher] else panic("a whistler has a tune")
  Version { tune: actors[hearer].habit.apply(heard.tune), minute, teacher }
}

// Someone starts to whistle the minute after they learn, so a tune makes one hop a minute at most.
fn whistling_at(actor: Actor, version: Version?, minute: Int) -> Spot? {
  known = try version
  if actor.can_whistle and known.minute < minute { actor.outing.spot_at(minute) } else { none }
}

fn nearest_in_earshot(here: Spot, whistlers: [Spot?]) -> Int? {
  var nearest: Int? = none, shortest = farthest_squared_distance + 1
  for i, whistler in whistlers {
    invariant match nearest {
      some(best) => 0 <= best < i
        and shortest <= farthest_squared_distance
        and whistlers[best] is some(there)
        and gap(here, there) == shortest
      none => shortest == farthest_squared_distance + 1
    }

    invariant every rival in 0..i {
      if whistlers[rival] is some(there) {
        shortest < gap(here, there) or (shortest == gap(here, there) and (nearest else 0) <= rival)
      }
    }

    spot = whistler else continue
    distance = here.squared_distance(spot)
    if distance < shortest { (nearest, shortest) = (i, distance) }
  }

  nearest
}

// The rest of this file states the rules for the prover, and never runs.

spec fn gap(a: Spot, b: Spot) -> Int { (a.x - b.x) * (a.x - b.x) + (a.y - b.y) * (a.y - b.y) }

spec fn position(actor: Actor, minute: Int) -> Spot? {
  actor.outing.path.get(minute - actor.outing.departure)
}

// The squared distance between two people, if the second is whistling within earshot of the first.
pub spec fn heard_from(hearer: Actor, whistler: Actor, known: Version?, minute: Int) -> Int? {
  distance = gap(try position(hearer, minute), try position(whistler, minute))
  if whistler.can_whistle and (try known).minute < minute and distance <= 2 {
    distance
  } else {
    none
  }
}

// Their teacher was within earshot, no whistler was nearer, and a tie went to the first in the
// list.
pub spec fn is_fair_lesson(
  actors: [Actor],
  versions: [Version?],
  i: Int,
  learned: Version,
) -> Bool {
  teacher = learned.teacher else return false
  if not (0 <= teacher < actors.size) { return false }
  source = versions[teacher] else return false
  distance = heard_from(actors[i], actors[teacher], source, learned.minute) else return false
  every rival in 0..actors.size {
    if heard_from(actors[i], actors[rival], versions[rival], learned.minute) is some(other) {
      distance < other or (distance == other and teacher <= rival)
    }
  }
}

spec fn hears_nobody(actors: [Actor], versions: [Version?], i: Int, minute: Int) -> Bool {
  every other in 0..actors.size {
    heard_from(actors[i], actors[other], versions[other], minute) is none
  }
}

// If anyone whistled within their earshot at this minute, they had a tune by the end of it.
pub spec fn missed_nothing(actors: [Actor], versions: [Version?], i: Int, minute: Int) -> Bool {
  (versions[i] is some(learned) and learned.minute <= minute)
    or hears_nobody(actors, versions, i, minute)
}
