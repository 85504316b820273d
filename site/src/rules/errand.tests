import ./samples { sample_town, spots }

const errand = Errand { from: Spot { x: 1, y: 1 }, to: Spot { x: 3, y: 1 }, deadline: 8 }

test "someone is outdoors from their departure to their arrival, and no longer" {
  outing = errand.follow(sample_town, Plan { departure: 2 })
  expect [1, 2, 3, 4, 5].map(minute => outing.spot_at(minute)?.x else -1) == [-1, 1, 2, 3, -1]
  expect outing.arrival() == 4
}

test "a walk visits its stops in order, even if that means passing its end and turning back" {
  outing = errand.follow(sample_town, Plan { stops: spots([(0, 1), (4, 1)]) })
  expect outing.path.map(spot => spot.x) == [1, 0, 1, 2, 3, 4, 3]
}

test "a walk that would be late leaves as late as it can" {
  expect errand.follow(sample_town, Plan { departure: 6, stops: spots([(4, 1)]) }).departure == 4
  expect errand.follow(sample_town, Plan { departure: 6, stops: spots([(5, 2)]) }).departure == 0
}

test "a walk is refused if it's longer than the morning, or leaves the streets" {
  expect errand.follow(sample_town, Plan { stops: spots([(5, 3)]) }) fails Refusal.too_long(10)
  expect errand.follow(sample_town, Plan { stops: spots([(2, 2)]) }) fails Refusal.no_way
}

test "a new stop on the walk keeps its place, and one off the walk comes last" {
  stops = spots([(3, 1), (5, 2)])
  places = spots([(2, 1), (4, 1), (0, 3)]).map(it => errand.place_for_stop(sample_town, stops, it))
  expect places == [0, 1, 2]
}
