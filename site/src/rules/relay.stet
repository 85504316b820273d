// Whether any plans at all could pass a tune along a line of people. That takes no account of the
// player's plans, or of who might hear another tune first.
import ./earshot
import ./person { Person }
import ./puzzle { Puzzle, Resident }
import ./town { Spot }

// For each minute of the morning, the tiles that someone could be on.
type Whereabouts = List<List<Spot>>

// Whether some plans bring each in turn within earshot of the one before, with each meeting at
// least a minute after the last.
pub fn can_be_walked(puzzle: Puzzle, line: [Person]) -> Bool {
  require line.size >= 2

  last = line.size - 1
  hearer = whereabouts(puzzle, resident_of(puzzle, line[last]))
  in_earshot(hearer, whistling(puzzle, line[..last])).any(spots => not spots.is_empty())
}

// Where the last in a line could be whistling a tune that has come along it.
fn whistling(puzzle: Puzzle, line: [Person]) -> Whereabouts {
  last = line.size - 1
  resident = resident_of(puzzle, line[last])
  anywhere = whereabouts(puzzle, resident)
  if last == 0 { return anywhere }
  carried_on(resident, anywhere, in_earshot(anywhere, whistling(puzzle, line[..last])))
}

fn resident_of(puzzle: Puzzle, person: Person) -> Resident {
  puzzle.setting.residents.first_where(it => it.person == person)
    else panic("a stranger is in the line")
}

fn whereabouts(puzzle: Puzzle, resident: Resident) -> Whereabouts {
  errand =
    resident.errand(puzzle.deadline) else return List.filled(puzzle.deadline + 1, [resident.home])

  puzzle.setting.town.spots_between(errand.from, errand.to, puzzle.deadline)
}

fn in_earshot(hearer: Whereabouts, whistler: Whereabouts) -> Whereabouts {
  List.filled_by(hearer.size, minute => {
    hearer[minute].filter(here => whistler[minute].any(there => earshot.is_within(here, there)))
  })
}

// Where someone could be in the minutes after hearing a tune. A walker can't stand still, so this
// goes a step at a time, and not by distances.
fn carried_on(resident: Resident, anywhere: Whereabouts, hearing: Whereabouts) -> Whereabouts {
  var carrying: Whereabouts = [[]]
  for minute in 1..anywhere.size {
    before = carrying[minute - 1] + hearing[minute - 1]
    next = if resident.destination is none { before } else { before.flat_map(it => it.neighbors()) }
    carrying.push(anywhere[minute].filter(spot => next.has(spot)))
  }

  carrying
}
