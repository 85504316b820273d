// Facts about lineages, each by induction on their length.
part of diagnosis

// Whether a recipe goes from `start` straight to Viola, or to one of the first `done` residents.
spec fn is_searched(puzzle: Puzzle, start: [Person], done: Int, recipe: [Person]) -> Bool {
  next = recipe.get(start.size) else return false
  start.is_prefix_of(recipe)
    and (next == :viola
      or any i, resident in puzzle.setting.residents { i < done and resident.person == next })
}

proof fn starts_with_bruno(puzzle: Puzzle, lineage: [Person], notes: [Note]) {
  require brings(puzzle, lineage, notes)
  decreases lineage.size
  claim lineage.first() == :bruno

  earlier = lineage[..lineage.size - 1]
  prove every heard: Tune {
    if brings(puzzle, earlier, heard) { earlier.first() == :bruno }
  } by {
    starts_with_bruno(puzzle, earlier, heard)
  }
}

proof fn brings_one_tune(puzzle: Puzzle, lineage: [Person], one: [Note], other: [Note]) {
  require brings(puzzle, lineage, one) and brings(puzzle, lineage, other)
  decreases lineage.size
  claim one == other

  earlier = lineage[..lineage.size - 1]
  prove every a: Tune {
    every b: Tune {
      habit = lineage[lineage.size - 1].habit
      if brings(puzzle, earlier, a)
          and brings(puzzle, earlier, b)
          and habit.turns(a, one)
          and habit.turns(b, other) {
        one == other
      }
    }
  } by {
    brings_one_tune(puzzle, earlier, a, b)
  }
}

// A lineage that begins with `start` either is `start`, or goes on to a resident who isn't in it.
proof fn goes_on(
  puzzle: Puzzle,
  lineage: [Person],
  notes: [Note],
  start: [Person],
  start_notes: [Note],
) {
  require brings(puzzle, lineage, notes) and brings(puzzle, start, start_notes)
  require start.is_prefix_of(lineage)
  decreases lineage.size
  claim is_continuation(puzzle, lineage, notes, start, start_notes)

  earlier = lineage[..lineage.size - 1]
  if lineage.size == start.size {
    brings_one_tune(puzzle, start, notes, start_notes)
  } else {
    prove every heard: Tune {
      if brings(puzzle, earlier, heard) {
        is_continuation(puzzle, earlier, heard, start, start_notes)
      }
    } by {
      goes_on(puzzle, earlier, heard, start, start_notes)
    }
  }
}

spec fn is_continuation(
  puzzle: Puzzle,
  lineage: [Person],
  notes: [Note],
  start: [Person],
  start_notes: [Note],
) -> Bool {
  next = lineage.get(start.size) else return notes == start_notes
  (any resident in puzzle.setting.residents { resident.person == next })
    and not start.has(next)
    and not start.has(:viola)
    and if next == :viola { lineage.size == start.size + 1 and notes == start_notes }
}

proof fn recipes_go_on(puzzle: Puzzle, start: [Person], notes: [Note]) {
  require brings(puzzle, start, notes)
  claim every recipe: Lineage {
    if is_recipe(puzzle, recipe) and start.is_prefix_of(recipe) {
      is_continuation(puzzle, recipe, puzzle.song.opening, start, notes)
    }
  } by {
    goes_on(puzzle, recipe, puzzle.song.opening, start, notes)
  }
}

// Each person in a lineage learned later than the one before, so nobody is in it twice.
proof fn lineage_brings_tune(schedule: Schedule, members: [Member], member: Member) {
  require family.is_in_order(members) and members.has(member)
  require every it in members { family.has_fair_origin(schedule, members, it) }
  decreases member.lineage.size
  claim member.lineage.last() == member.person
    and brings(schedule.puzzle, member.lineage, member.tune)
  claim has_only_elders(members, member)

  prove family.has_fair_origin(schedule, members, member)
  prove every teacher in members {
    if teacher.lineage.size < member.lineage.size {
      teacher.lineage.last() == teacher.person
        and brings(schedule.puzzle, teacher.lineage, teacher.tune)
        and has_only_elders(members, teacher)
    }
  } by {
    lineage_brings_tune(schedule, members, teacher)
  }
}

spec fn has_only_elders(members: [Member], member: Member) -> Bool {
  every other in members {
    if other.person != :bruno and member.lineage.has(other.person) {
      member.person != :bruno and other.minute <= member.minute
    }
  }
}

// The plans that lead to a lineage are themselves a way to walk it.
proof fn lineage_was_walked(schedule: Schedule, members: [Member], member: Member, latest: Int) {
  require members.has(member) and (member.person == :bruno or member.minute <= latest)
  require every it in members { family.has_fair_origin(schedule, members, it) }
  decreases member.lineage.size
  claim member.lineage.last() == member.person
    and relay.meet_in_turn(schedule, member.lineage, latest)

  prove family.has_fair_origin(schedule, members, member)
  prove every teacher in members {
    if teacher.lineage.size < member.lineage.size
        and (teacher.person == :bruno or teacher.minute < member.minute) {
      teacher.lineage.last() == teacher.person
        and relay.meet_in_turn(schedule, teacher.lineage, member.minute - 1)
    }
  } by {
    lineage_was_walked(schedule, members, teacher, member.minute - 1)
  }
}
