// Why following a line minute by minute overlooks no plans.
part of relay

// If this person is outdoors at this minute, they're on one of these tiles.
spec fn covers(spots: [Spot], plans: Schedule, person: Person, minute: Int) -> Bool {
  if spot_of(plans, person, minute) is some(spot) { spots.has(spot) }
}

spec fn can_move(resident: Resident, from: Spot, to: Spot) -> Bool {
  if resident.is_walker() { from.is_beside(to) } else { from == to }
}

// Whoever has a tune on one tile still has it on each that they could be on a minute later.
spec fn is_carried_on(
  resident: Resident,
  anywhere: Whereabouts,
  hearing: Whereabouts,
  carrying: Whereabouts,
) -> Bool {
  carrying.size <= hearing.size == anywhere.size and every minute in 1..carrying.size {
    every to in anywhere[minute] {
      every from: Spot {
        if (carrying[minute - 1].has(from) or hearing[minute - 1].has(from))
            and can_move(resident, from, to) {
          carrying[minute].has(to)
        }
      }
    }
  }
}

proof fn carries_after_meeting(
  plans: Schedule,
  line: [Person],
  resident: Resident,
  anywhere: Whereabouts,
  hearing: Whereabouts,
  carrying: Whereabouts,
  minute: Int,
) {
  require line.size >= 2 and line[line.size - 1] == resident.person
  require plans.puzzle.setting.residents.has(resident)
  require is_carried_on(resident, anywhere, hearing, carrying) and 0 <= minute < carrying.size
  require every now, spots in anywhere { covers(spots, plans, resident.person, now) }
  require every now, spots in hearing {
    if meet(plans, line[line.size - 2], resident.person, now)
        and meet_in_turn(plans, line[..line.size - 1], now - 1) {
      covers(spots, plans, resident.person, now)
    }
  }

  require meet_in_turn(plans, line, minute - 1)
  decreases minute
  claim covers(carrying[minute], plans, resident.person, minute)

  if meet_in_turn(plans, line, minute - 2) {
    carries_after_meeting(plans, line, resident, anywhere, hearing, carrying, minute - 1)
  }
}
