import ./errand { Plan }
import ./town { Spot }

expect Set.of(all.map(puzzle => puzzle.id)).size == all.size

test "a map gives each resident's home and destination" {
  residents = all[0].setting.residents
  expect residents.map(it => it.person.title).join(" ") == "Bruno Pip Viola"
  expect residents[1].home == Spot { x: 3, y: 2 }
  expect residents[1].destination == Spot { x: 11, y: 0 }
}

test "every morning starts with Bruno's six notes, and ends at Viola's window" {
  for puzzle in all {
    expect puzzle.first_tune.size == 6
    expect puzzle.setting.residents.first()?.person == :bruno
    expect puzzle.setting.residents.last()?.person == :viola
  }
}

test "everyone but Coco and Viola has an errand that can be done in time" {
  for puzzle in all {
    for resident in puzzle.setting.residents {
      expect (resident.destination is none) == (resident.person is :coco | :viola)
      errand = resident.errand(puzzle.deadline) else continue
      expect errand.follow(puzzle.setting.town, Plan {}).duration() > 0
    }
  }
}

test "each song's chords last as long as its melody" {
  for puzzle in all {
    melody = puzzle.song.opening + puzzle.song.rest
    expect melody.sum(note => note.length) == puzzle.song.chords.sum(note => note.length)
  }
}
