import ./samples { spots }
import ./solutions { move, scheduled }

fn described(change: Change) -> Text {
  plan = change.entry().plan
  "{change.person().title} {plan.departure}{plan.stops.map(it => " {it.x},{it.y}").join("")}"
}

// In morning 1, Bruno's walk takes 6 of the 15 minutes, and Pip's takes 10, or 14 by this stop.
test "kept stops come first, then the higher walker, the nearer departure and the earlier" {
  changes = all_to(scheduled(0, [move(:bruno, 7, []), move(:pip, 1, [(8, 5)])])).map(described)
  in_order = Set.of(changes).keys()
  expect in_order[..10].join(", ")
    == "Bruno 7, Bruno 6, Bruno 8, Bruno 5, Bruno 9, Bruno 4, Bruno 3, Bruno 2, Bruno 1, Bruno 0"
  expect in_order[10..18].join(", ")
    == "Pip 1 8,5, Pip 0 8,5, Pip 1, Pip 0, Pip 2, Pip 3, Pip 4, Pip 5"

  // Then come single stops, a row at a time.
  expect in_order[18..26]
    == ["1,1", "2,1", "3,1", "4,1", "5,1", "6,1", "1,2", "6,2"].map(stop => "Bruno 7 {stop}")
}

test "a plan that would have to leave earlier, or can't be walked, is no change" {
  plans = scheduled(0, [])
  expect Change.of(plans, 1, Plan { departure: 5 }).map(described) == "Pip 5"
  expect Change.of(plans, 1, Plan { departure: 6 }) is none
  expect Change.of(plans, 1, Plan { stops: spots([(1, 1), (9, 5)]) }) is none
}

test "Coco and Viola are never changed" {
  expect Set.of(all_to(scheduled(4, [])).map(it => it.person().title)).keys().join(" ")
    == "Bruno Flora Wanda Sam"
}
