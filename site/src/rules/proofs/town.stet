// Why following `steps_to`'s counts downward gives the best way.
part of town

// The goal counts 0, every other count has a smaller one beside it, and no count is more than one
// above its neighbor's.
spec fn Town.counts_steps(self, steps: Map<Spot, Int>, goal: Spot) -> Bool {
  (if @is_street(goal) { steps.get(goal) == 0 })
    and (every spot, left in steps { @is_street(spot) and leads_on(steps, goal, spot, left) })
    and every spot, left in steps {
      every next: Spot {
        if @can_step(spot, next) { is_counted(steps, next, left + 1) }
      }
    }
}

// The same partway through the search, when `ring` is being given `count` and `next_ring` is
// waiting.
spec fn Town.is_counting(
  self,
  steps: Map<Spot, Int>,
  goal: Spot,
  count: Int,
  ring: [Spot],
  next_ring: [Spot],
) -> Bool {
  count >= 0
    and (if @is_street(goal) { steps.get(goal) == 0 or (count == 0 and ring.has(goal)) })
    and (every spot in ring { leads_on(steps, goal, spot, count) })
    and (every spot in next_ring { leads_on(steps, goal, spot, count + 1) })
    and (every spot, left in steps {
      left <= count and @is_street(spot) and leads_on(steps, goal, spot, left)
    })
    and every spot, left in steps {
      every next: Spot {
        if @can_step(spot, next) {
          is_counted(steps, next, left + 1)
            or (left + 1 == count and ring.has(next))
            or (left == count and next_ring.has(next))
        }
      }
    }
}

spec fn leads_on(steps: Map<Spot, Int>, goal: Spot, spot: Spot, left: Int) -> Bool {
  if left == 0 { return spot == goal }
  left > 0 and any nearer: Spot { nearer.is_beside(spot) and steps.get(nearer) == left - 1 }
}

spec fn is_counted(steps: Map<Spot, Int>, spot: Spot, most: Int) -> Bool {
  steps.get(spot) is some(left) and left <= most
}

spec fn Town.is_best_step(self, steps: Map<Spot, Int>, from: Spot, to: Spot) -> Bool {
  left = steps.get(from) else return false
  @can_step(from, to) and steps.get(to) == left - 1 and every other: Spot {
    if @can_step(from, other) and steps.get(other) == left - 1 {
      rank(from, to) <= rank(from, other)
    }
  }
}

proof fn no_way_is_shorter(town: Town, steps: Map<Spot, Int>, way: [Spot], goal: Spot, at: Int) {
  require town.counts_steps(steps, goal) and 0 <= at < way.size
  require way.size > 1 and town.is_way(way, way[0], goal)
  decreases way.size - at
  claim is_counted(steps, way[at], way.size - 1 - at)

  if at + 1 < way.size {
    no_way_is_shorter(town, steps, way, goal, at + 1)
    prove town.can_step(way[at + 1], way[at])
  }
}

proof fn counts_fall_slowly(town: Town, steps: Map<Spot, Int>, way: [Spot], goal: Spot, at: Int) {
  require town.counts_steps(steps, goal) and town.can_walk(way) and 0 <= at < way.size
  require steps.has(way[at])
  decreases at
  claim is_counted(steps, way[0], steps[way[at]] + at)

  if at > 0 {
    prove town.can_step(way[at], way[at - 1])
    counts_fall_slowly(town, steps, way, goal, at - 1)
  }
}

proof fn counts_rise_slowly(town: Town, steps: Map<Spot, Int>, way: [Spot], at: Int) {
  require way.size > 1 and town.can_walk(way) and 0 <= at < way.size
  require town.counts_steps(steps, way[0])
  decreases at
  claim is_counted(steps, way[at], at)

  if at > 0 { counts_rise_slowly(town, steps, way, at - 1) }
}

proof fn best_steps_count_down(town: Town, steps: Map<Spot, Int>, way: [Spot], at: Int) {
  require 0 <= at < way.size and steps.get(way[way.size - 1]) == 0
  require every i in 1..way.size { town.is_best_step(steps, way[i - 1], way[i]) }
  decreases way.size - at
  claim steps.get(way[at]) == way.size - 1 - at

  if at + 1 < way.size { best_steps_count_down(town, steps, way, at + 1) }
}

proof fn best_steps_make_the_best_way(town: Town, steps: Map<Spot, Int>, way: [Spot], goal: Spot) {
  require town.counts_steps(steps, goal) and way.size > 0 and town.is_way(way, way[0], goal)
  require every i in 1..way.size { town.is_best_step(steps, way[i - 1], way[i]) }
  claim town.is_best_way(way, way[0], goal)

  prove every other: List<Spot> {
    if town.is_way(other, way[0], goal) { is_as_good(way, other) }
  } by {
    if way.size > 1 {
      best_steps_count_down(town, steps, way, 0)
      no_way_is_shorter(town, steps, other, goal, 0)
      if way.size == other.size {
        prove every i in 1..way.size { steps.get(other[i]) == steps.get(way[i]) } by {
          best_steps_count_down(town, steps, way, i)
          no_way_is_shorter(town, steps, other, goal, i)
          counts_fall_slowly(town, steps, other, goal, i)
        }
      }
    }
  }
}

// The rules leave no choice of way.
pub proof fn has_one_best_way(town: Town, one: [Spot], other: [Spot], from: Spot, to: Spot) {
  require town.is_best_way(one, from, to) and town.is_best_way(other, from, to)
  claim one == other

  prove every i in 0..one.size { one[i] == other[i] }
}
