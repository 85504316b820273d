// Finds which lines can be walked the slow way, by trying plans that a player could make.
import ./errand { Outing, Plan }
import ./person { Person }
import ./plain { ways_from }
import ./puzzle { Puzzle, Resident }
import ./town { Spot }

// Each way of getting from `from` to `to` by up to `most_stops` stops. As on the page, no two stops
// are on one tile.
fn paths(morning: Puzzle, from: Spot, to: Spot, most_stops: Int) -> Set<List<Spot>> {
  streets = ways_from(morning.setting.town, from).keys()
  ways = Map.of(streets, street => (street, ways_from(morning.setting.town, street)))
  var found = Set<List<Spot>>(), untried: List<List<Spot>> = [[]]
  while untried.pop() is some(stops) {
    var path: List<Spot> = [from]
    for goal in stops + [to] { path.extend(ways[path[path.size - 1]][goal][1..]) }
    if path.size - 1 > morning.deadline { continue }
    found.add(path)
    if stops.size == most_stops { continue }
    untried.append(streets.filter(it => not stops.has(it)).map(it => stops + [it]))
  }

  found
}

fn outings(morning: Puzzle, resident: Resident) -> List<Outing> {
  shop = resident.destination
    else return [Outing { departure: 0, path: List.filled(morning.deadline + 1, resident.home) }]

  var found = List<Outing>()
  for path in paths(morning, resident.home.doorstep(), shop.doorstep(), 2) {
    for departure in 0..=morning.deadline - (path.size - 1) {
      found.push(Outing { departure, path })
    }
  }

  found
}

// Every line from Bruno to Viola that can be walked, whatever tune it would make.
pub fn walkable_lines(morning: Puzzle) -> List<List<Person>> {
  choices = Map.of(morning.setting.residents, it => (it.person, outings(morning, it)))
  lines_from(choices, [:bruno], choices[:bruno].map(outing => (outing, -1)))
}

// `lessons` has each outing on which the last in the line can get the tune, with the first minute
// that they can.
fn lines_from(
  choices: Map<Person, List<Outing>>,
  line: [Person],
  lessons: [(Outing, Int)],
) -> List<List<Person>> {
  if lessons.is_empty() { return [] }
  if line.has(:viola) { return [line] }
  var whistles = Set<(Int, Spot)>(), in_earshot = Set<(Int, Spot)>()
  for (outing, learned_at) in lessons {
    for (minute, spot) in visits(outing) {
      if minute > learned_at { whistles.add((minute, spot)) }
    }
  }

  for (minute, spot) in whistles {
    for i in 0..9 { in_earshot.add((minute, spot.moved(i % 3 - 1, i / 3 - 1))) }
  }

  choices.keys().filter(next => not line.has(next)).flat_map(next => {
    heard = choices[next].filter_map(outing => {
      (minute, _) = try visits(outing).first_where(visit => in_earshot.has(visit))
      (outing, minute)
    })

    lines_from(choices, line + [next], heard)
  })
}

fn visits(outing: Outing) -> List<(Int, Spot)> {
  List.filled_by(outing.path.size, i => (outing.departure + i, outing.path[i]))
}
