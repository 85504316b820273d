// A way to win each puzzle, for nudges to head for. A separate program found most of these by a
// random search.
import ./errand { Plan }
import ./person { Person }
import ./puzzles
import ./schedule { Schedule }
import ./town { Spot }

pub data Move { person: Person, plan: Plan }

pub fn move(person: Person, departure: Int, stops: [(Int, Int)]) -> Move {
  Move { person, plan: Plan { departure, stops: stops.map(((x, y)) => Spot { x, y }) } }
}

pub const solutions: List<List<Move>> = [
  [move(:pip, 3, [])],
  [move(:bruno, 0, [(5, 2)]), move(:flora, 3, [(9, 3)])],
  [move(:bruno, 0, [(3, 2)]), move(:pip, 5, []), move(:flora, 0, [(9, 1)])],
  [move(:bruno, 0, [(7, 3)]), move(:pip, 2, []), move(:wanda, 0, [(6, 1)])],
  [move(:bruno, 0, [(10, 1)]), move(:wanda, 3, [(7, 2)]), move(:sam, 0, [(6, 4)])],
  [
    move(:bruno, 0, [(6, 4)]),
    move(:flora, 0, [(9, 6)]),
    move(:otto, 0, [(4, 2)]),
    move(:lena, 1, [(6, 1)]),
  ],
  [
    move(:bruno, 1, [(6, 4)]),
    move(:pip, 2, []),
    move(:wanda, 0, [(6, 4)]),
    move(:zara, 3, [(1, 6)]),
  ],
  [
    move(:bruno, 5, []),
    move(:pip, 4, []),
    move(:flora, 0, [(9, 3)]),
    move(:sam, 0, [(5, 5)]),
    move(:lena, 2, [(3, 2)]),
  ],
  [
    move(:bruno, 5, [(3, 3)]),
    move(:flora, 5, []),
    move(:otto, 0, [(0, 1)]),
    move(:sam, 3, []),
    move(:lena, 3, [(7, 5)]),
  ],
]

pub fn scheduled(puzzle_index: Int, moves: [Move]) -> Schedule {
  var schedule = Schedule(puzzles.all[puzzle_index])
  for it in moves {
    schedule.set_plan(it.person, it.plan) catch _ { panic("a move can't be walked") }
  }

  schedule
}
