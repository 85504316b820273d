import ./samples { sample_town, spots }

test "the shortest way goes over the bridge" {
  var path = spots([(4, 1)])
  expect sample_town.walk_on(edit path, Spot { x: 3, y: 3 })
  expect path == spots([(4, 1), (5, 1), (5, 2), (5, 3), (4, 3), (3, 3)])
}

test "crossing the canal takes as many steps as the nearer crossing needs" {
  (from, to) = (each(0..6), each(0..6))
  var path = spots([(from, 1)])
  expect sample_town.walk_on(edit path, Spot { x: to, y: 3 })
  expect path.size - 1 == 2 + min(from + to, 10 - from - to)
}

test "there's no way into a house, the water, a street that's cut off, or off the map" {
  var path = spots([(4, 1)])
  (x, y) = each((4, 0), (4, 2), (10, 5), (-1, 1))
  expect not sample_town.walk_on(edit path, Spot { x, y })
}

expect Spot { x: 1, y: 5 }.squared_distance(Spot { x: 4, y: 1 }) == 25
