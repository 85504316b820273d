import ./plain
import ./puzzles
import ./samples { sample_town, spots }

test "the shortest way goes over the bridge" {
  var path = spots([(4, 1)])
  expect sample_town.walk_on(edit path, Spot { x: 3, y: 3 })
  expect path == spots([(4, 1), (5, 1), (5, 2), (5, 3), (4, 3), (3, 3)])
}

test "crossing the canal takes as many steps as the nearer crossing needs" {
  (from, to) = (each(0..6), each(0..6))
  var path = spots([(from, 1)])
  expect sample_town.walk_on(edit path, Spot { x: to, y: 3 })
  expect path.size - 1 == 2 + min(from + to, 10 - from - to)
}

// This decides who meets whom, so a change to it could spoil a saved winning plan.
test "of two equally short ways, a walk prefers right, then left, then down, then up" {
  (from, to, first_step) = each(
    ((3, 1), (3, 3), (4, 1)),
    ((1, 1), (5, 3), (2, 1)),
    ((1, 3), (5, 1), (2, 3)),
    ((5, 1), (1, 3), (4, 1)),
    ((5, 3), (1, 1), (4, 3)),
    ((1, 2), (5, 2), (1, 3)),
  )

  // In the second morning, a ring of streets has its corners at (1, 1) and (5, 3).
  var path = spots([from])
  expect puzzles.all[1].setting.town.walk_on(edit path, Spot { x: to.0, y: to.1 })
  expect path[..2] == spots([from, first_step])
}

test "between any two streets of any morning, a walk takes the way that a plain search finds" {
  layout = puzzles.all[each(0..puzzles.all.size)].setting.town
  streets = all_spots.filter(spot => layout.is_street(spot))
  for from in streets {
    ways = plain.ways_from(layout, from)
    for to in streets {
      var path: List<Spot> = [from]
      expect layout.walk_on(edit path, to) == ways.has(to)
      expect path == (ways.get(to) else [from])
    }
  }
}

test "there's no way into a house, the water, a street that's cut off, or off the map" {
  var path = spots([(4, 1)])
  (x, y) = each((4, 0), (4, 2), (10, 5), (-1, 1))
  expect not sample_town.walk_on(edit path, Spot { x, y })
}

expect Spot { x: 1, y: 5 }.squared_distance(Spot { x: 4, y: 1 }) == 25

test "only a map's dots and bridges are streets" {
  expect all_spots.filter(spot => sample_town.is_street(spot)).map(it => "{it.x},{it.y}").join(" ")
    == "0,1 1,1 2,1 3,1 4,1 5,1 0,2 5,2 0,3 1,3 2,3 3,3 4,3 5,3 10,5 11,5"
}
