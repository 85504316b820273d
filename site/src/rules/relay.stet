// Whether any plans at all could pass a tune along a line of people. That takes no account of the
// player's plans, or of who might hear another tune first.
import ./earshot
import ./family { spot_of }
import ./person { Person }
import ./puzzle { Puzzle, Resident }
import ./schedule { Schedule }
import ./town { Spot }

part proofs/relay

// For each minute of the morning, the tiles that someone could be on.
type Whereabouts = List<List<Spot>>

// Whether some plans bring each in turn within earshot of the one before, with each meeting at
// least a minute after the last.
pub fn can_be_walked(puzzle: Puzzle, line: [Person]) -> Bool {
  require line.size >= 2
  claim every plans: Schedule {
    if identical(plans.puzzle, puzzle) and meet_in_turn(plans, line, puzzle.deadline) { result }
  }

  last = line.size - 1
  hearer = whereabouts(puzzle, resident_of(puzzle, line[last]))
  in_earshot(hearer, whistling(puzzle, line[..last])).any(spots => not spots.is_empty())
}

// Where the last in a line could be whistling a tune that has come along it.
fn whistling(puzzle: Puzzle, line: [Person]) -> Whereabouts {
  require line.size >= 1
  claim result.size == puzzle.deadline + 1
  claim every plans: Schedule {
    every minute in 0..=puzzle.deadline {
      if identical(plans.puzzle, puzzle) and meet_in_turn(plans, line, minute - 1) {
        covers(result[minute], plans, line[line.size - 1], minute)
      }
    }
  }

  last = line.size - 1
  resident = resident_of(puzzle, line[last])
  anywhere = whereabouts(puzzle, resident)
  if last == 0 { return anywhere }
  hearing = in_earshot(anywhere, whistling(puzzle, line[..last]))
  carrying = carried_on(resident, anywhere, hearing)
  prove every plans: Schedule {
    every minute in 0..=puzzle.deadline {
      if identical(plans.puzzle, puzzle) and meet_in_turn(plans, line, minute - 1) {
        covers(carrying[minute], plans, line[last], minute)
      }
    }
  } by {
    carries_after_meeting(plans, line, resident, anywhere, hearing, carrying, minute)
  }

  carrying
}

fn resident_of(puzzle: Puzzle, person: Person) -> Resident {
  puzzle.setting.residents.first_where(it => it.person == person)
    else panic("a stranger is in the line")
}

fn whereabouts(puzzle: Puzzle, resident: Resident) -> Whereabouts {
  proved require puzzle.setting.residents.has(resident)
  claim result.size == puzzle.deadline + 1
  claim every plans: Schedule {
    every minute in 0..=puzzle.deadline {
      if identical(plans.puzzle, puzzle) { covers(result[minute], plans, resident.person, minute) }
    }
  }

  errand =
    resident.errand(puzzle.deadline) else return List.filled(puzzle.deadline + 1, [resident.home])

  puzzle.setting.town.spots_between(errand.from, errand.to, puzzle.deadline)
}

fn in_earshot(hearer: Whereabouts, whistler: Whereabouts) -> Whereabouts {
  require hearer.size == whistler.size
  claim result.size == hearer.size
  claim every plans: Schedule {
    every teacher: Person {
      every pupil: Person {
        every minute in 0..hearer.size {
          if meet(plans, teacher, pupil, minute)
              and covers(hearer[minute], plans, pupil, minute)
              and covers(whistler[minute], plans, teacher, minute) {
            covers(result[minute], plans, pupil, minute)
          }
        }
      }
    }
  }

  List.filled_by(hearer.size, minute => near_any(hearer[minute], whistler[minute]))
}

fn near_any(spots: [Spot], others: [Spot]) -> List<Spot> {
  claim every here in spots {
    every there in others {
      if touches(here, there) { result.has(here) }
    }
  }

  spots.filter(here => others.any(there => earshot.is_within(here, there)))
}

// Where someone could be in the minutes after hearing a tune. A walker can't stand still, so this
// goes a step at a time, and not by distances.
fn carried_on(resident: Resident, anywhere: Whereabouts, hearing: Whereabouts) -> Whereabouts {
  require hearing.size == anywhere.size > 0
  claim result.size == anywhere.size and is_carried_on(resident, anywhere, hearing, result)

  var carrying: Whereabouts = [[]]
  for minute in 1..anywhere.size {
    invariant carrying.size == minute and is_carried_on(resident, anywhere, hearing, carrying)

    before = carrying[minute - 1] + hearing[minute - 1]
    next = if resident.is_walker() { before.flat_map(it => it.neighbors()) } else { before }
    carrying.push(anywhere[minute].filter(spot => next.has(spot)))
  }

  carrying
}

// The rest of this file states the rules for the prover, and never runs.

// Whether these plans bring each in turn within earshot of the one before by the minute `latest`,
// with each meeting at least a minute after the last.
pub spec fn meet_in_turn(plans: Schedule, line: [Person], latest: Int) -> Bool {
  decreases line.size

  last = line.size - 1
  last <= 0 or any minute in 0..=latest {
    meet(plans, line[last - 1], line[last], minute)
      and meet_in_turn(plans, line[..last], minute - 1)
  }
}

// Both are outdoors, on the same tile or on two that touch.
spec fn meet(plans: Schedule, whistler: Person, hearer: Person, minute: Int) -> Bool {
  here = spot_of(plans, hearer, minute) else return false
  there = spot_of(plans, whistler, minute) else return false
  touches(here, there)
}

spec fn touches(here: Spot, there: Spot) -> Bool {
  (here.x - there.x).abs() <= 1 and (here.y - there.y).abs() <= 1
}
