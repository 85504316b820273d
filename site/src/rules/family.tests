import ./errand { Plan }
import ./puzzles
import ./samples { Picks, picked_streets }
import ./solutions { move, scheduled, solutions }
import ./tune { parse }

fn is_won(schedule: Schedule) -> Bool {
  Family.of(schedule).members.any(member => member.wins(schedule.puzzle.song.opening))
}

test "every puzzle can be won, and none is won already" {
  index = each(0..puzzles.all.size)
  expect not is_won(scheduled(index, []))
  expect is_won(scheduled(index, solutions[index]))
}

test "every hint names a line that a winning plan follows" {
  index = each(0..puzzles.all.size)
  line = Family.of(scheduled(index, solutions[index])).line_to_window()
  expect line[1..line.size - 1] == puzzles.all[index].hint
}

test "each member has their tune, their minute and their lineage" {
  family = Family.of(scheduled(0, [move(:pip, 3, [])]))
  shorter = parse("E3 D1 C2 D2 E2")
  expect family.members[1..] == [
    Member {
      person: :pip,
      tune: shorter,
      minute: 3,
      spot: Spot { x: 3, y: 3 },
      lineage: [:bruno, :pip],
    },
    Member {
      person: :viola,
      tune: shorter,
      minute: 10,
      spot: Spot { x: 9, y: 0 },
      lineage: [:bruno, :pip, :viola],
    },
  ]
  expect family.members[0].teacher() is none
  expect family.members[2].teacher() == :pip
}

test "those who hear nothing aren't in the family" {
  expect Family.of(scheduled(0, [])).members.map(member => member.person) == [:bruno]
}

type Small = Int where 0 <= it < 12
data Wish { who: Small, departure: Small, stops: Picks }

// A plain retelling of the rules, which keeps only who knows what at the start of each minute.
fn retell(schedule: Schedule) -> Map<Person, Member> {
  var known = Map<Person, Member>()
  known[:bruno] = Member {
    person: :bruno,
    tune: schedule.puzzle.first_tune,
    minute: schedule.entries[0].plan.departure,
    spot: schedule.entries[0].resident.home.doorstep(),
    lineage: [:bruno],
  }

  for minute in 0..=schedule.puzzle.deadline {
    outdoors =
      schedule.entries.filter_map(it => (it.resident.person, try it.outing.spot_at(minute)))
    whistlers = outdoors.filter(((person, _)) => known.has(person) and person != :viola)
    for (person, here) in outdoors {
      (teacher, there) =
        whistlers.min_by(it => (here.squared_distance(it.1), Int(it.0))) else continue
      if known.has(person) or (here.x - there.x).abs() > 1 or (here.y - there.y).abs() > 1 {
        continue
      }

      source = known.get(teacher) else panic("a whistler knows a tune")
      tune = person.habit.apply(source.tune)
      known[person] = Member {
        person,
        tune,
        minute,
        spot: here,
        lineage: source.lineage + [person],
      }
    }
  }

  known
}

// Starting from a solution gives long lineages, which random plans alone seldom do.
test "any plans give the family that a plain retelling does" (
  index: Small,
  is_solved: Bool,
  wishes: List<Wish>,
) {
  morning = index % puzzles.all.size
  var schedule = scheduled(morning, if is_solved { solutions[morning] } else { [] })
  expect_retold(schedule)
  for wish in wishes {
    person = schedule.entries[wish.who % schedule.entries.size].resident.person
    var plan = Plan { departure: wish.departure }
    schedule.set_plan(person, plan)

    // As on the page, stops are added one at a time, and one that's refused is forgotten.
    for stop in picked_streets(schedule.puzzle.setting.town, wish.stops) {
      longer = Plan { ..plan, stops: plan.stops + [stop] }
      schedule.set_plan(person, longer) catch _ { continue }
      plan = longer
    }

    expect_retold(schedule)
  }
}

fn expect_retold(schedule: Schedule) {
  expect Family.of(schedule).members == retell(schedule).values().sorted_by(it => Int(it.person))
}
