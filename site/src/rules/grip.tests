import ./samples { spots }
import ./solutions { move, scheduled }

test "a stop keeps its turn when it's moved, and a new one off the walk comes last" {
  schedule = scheduled(0, [move(:bruno, 0, [(3, 1), (6, 1), (6, 3)])])
  middle = Grip.at(schedule, :bruno, Spot { x: 6, y: 1 }) else panic("that's a street")
  expect middle.dropped_at(Spot { x: 5, y: 1 }).stops == spots([(3, 1), (5, 1), (6, 3)])
  expect middle.clicked().stops == spots([(3, 1), (6, 3)])

  added = Grip.at(schedule, :bruno, Spot { x: 7, y: 3 }) else panic("that's a street")
  expect added.clicked().stops == spots([(3, 1), (6, 1), (6, 3), (7, 3)])
}
