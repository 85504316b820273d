import ./tune { parse }

const heard = parse("E1 G2 D3 C4")

expect Habit.faithful.apply(heard) == heard
expect Habit.drops_last.apply(heard) == parse("E1 G2 D3")
expect Habit.flips.apply(heard) == parse("E1 C2 F3 G4")
expect Habit.drags.apply(heard) == parse("E2 G4 D6 C8")
expect Habit.hurries.apply(heard) == parse("E1 G1 D2 C2")
expect Habit.reverses.apply(heard) == parse("C4 D3 G2 E1")
expect Habit.stammers.apply(heard) == parse("E1 E1 G2 D3 C4")
expect Habit.starts_late.apply(heard) == parse("G2 D3 C4 E1")
expect Habit.sharpens.apply(heard) == parse("F1 A2 E3 D4")

test "every habit copes with one note, or none" {
  for habit in Habit.all {
    expect habit.apply([]).is_empty()
    expected = match habit {
      :drops_last => 0
      :stammers => 2
      else => 1
    }

    expect habit.apply(parse("C1")).size == expected
  }
}
