// Looks for two changes that win together. Morning 9 has some 100,000 pairs of walks, which would
// take `Family.of` seconds, so this follows only who learns from whom, and leaves out the tunes.
import ./change { Change }
import ./earshot
import ./errand { Outing }
import ./family { Lineage }
import ./schedule { Schedule }

// Whom each person learns from, with people known by their places in the errands.
type Teachers = List<Int?>

// The position of the first change that wins along with another walker's, and that other's.
// `walkable` has the lines that bring Viola her melody, and can be walked.
pub fn first_pair(plans: Schedule, changes: [Change], walkable: [Lineage]) -> (Int, Int)? {
  claim if result is some((first, second)) {
    changes.get(first)?.place != changes.get(second)?.place
  }

  people = plans.entries.map(entry => entry.resident.person)
  lines = walkable.map(lineage => {
    people.map(person => people.find(try lineage.get((try lineage.find(person)) - 1)))
  })

  distinct = first_for_each_walk(changes)
  var outings = plans.entries.map(entry => entry.outing)
  for done, first in distinct {
    place = changes[first].place
    outings[place] = changes[first].entry().outing
    for second in distinct[done + 1..] {
      other = changes[second]
      if other.place == place { continue }
      present = replace(edit outings[other.place], other.entry().outing)
      if follows_any(outings, plans.puzzle.deadline, lines) { return (first, second) }
      outings[other.place] = present
    }

    outings[place] = plans.entries[place].outing
  }

  none
}

// Many stops lead to the same walk.
fn first_for_each_walk(changes: [Change]) -> List<Int> {
  var firsts = Map<(Int, Outing), Int>()
  for i, change in changes {
    _ = firsts.get_or_insert((change.place, change.entry().outing), i)
  }

  firsts.values()
}

// Whether the tune reaches Viola, who's the last, by one of these lines.
fn follows_any(outings: [Outing], deadline: Int, lines: [Teachers]) -> Bool {
  var teachers = Teachers.filled(outings.size, none), whistlers: List<Int> = [0]
  for minute in outings[0].departure..=deadline {
    count = whistlers.size
    for hearer in 1..outings.size {
      if teachers[hearer] is not none { continue }
      teachers[hearer] = nearest(outings, whistlers[..count], hearer, minute) else continue

      // Most pairs spoil every line within a few minutes.
      if lines.all(line => is_spoiled(line, teachers)) { return false }
      if hearer == outings.size - 1 { return true }
      whistlers.push(hearer)
    }
  }

  false
}

fn is_spoiled(line: Teachers, teachers: Teachers) -> Bool {
  for place, wanted in line {
    if wanted is not none and teachers[place] is not none and teachers[place] != wanted {
      return true
    }
  }

  false
}

fn nearest(outings: [Outing], whistlers: [Int], hearer: Int, minute: Int) -> Int? {
  here = try outings[hearer].spot_at(minute)
  var teacher: Int? = none, shortest = 0
  for whistler in whistlers {
    there = outings[whistler].spot_at(minute) else continue
    if not earshot.is_within(here, there) { continue }
    distance = here.squared_distance(there)
    if teacher is some(rival) and (shortest, rival) < (distance, whistler) { continue }
    (teacher, shortest) = (whistler, distance)
  }

  teacher
}
