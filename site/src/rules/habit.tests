import ./person { Person }
import ./tune { parse }

const heard = parse("E1 G2 D3 C4")

expect Habit.faithful.apply(heard) == heard
expect Habit.drops_last.apply(heard) == parse("E1 G2 D3")
expect Habit.flips.apply(heard) == parse("E1 C2 F3 G4")
expect Habit.drags.apply(heard) == parse("E2 G4 D6 C8")
expect Habit.hurries.apply(heard) == parse("E1 G1 D2 C2")
expect Habit.reverses.apply(heard) == parse("C4 D3 G2 E1")
expect Habit.stammers.apply(heard) == parse("E1 E1 G2 D3 C4")
expect Habit.starts_late.apply(heard) == parse("G2 D3 C4 E1")
expect Habit.sharpens.apply(heard) == parse("F1 A2 E3 D4")

test "every habit copes with one note, or none" {
  for habit in Habit.all {
    expect habit.apply([]).is_empty()
    expected = match habit {
      :drops_last => 0
      :stammers => 2
      else => 1
    }

    expect habit.apply(parse("C1")).size == expected
  }
}

// The proof says what each habit does. This keeps it with the person and the words that promise it.
test "everyone does to six notes what the page says of them" {
  six_notes = parse("C1 D2 D3 C'4 G5 B,1")
  expect Person.all.map(it => ("{it.title}: {it.habit.summary}", it.habit.apply(six_notes))) == [
    ("Bruno: Keeps every note", six_notes),
    ("Pip: Drops the last note", parse("C1 D2 D3 C'4 G5")),
    ("Flora: Swaps rises and falls", parse("C1 B,2 B,3 C,4 F,5 D1")),
    ("Otto: Doubles every length", parse("C2 D4 D6 C'8 G10 B,2")),
    ("Wanda: Whistles it backwards", parse("B,1 G5 C'4 D3 D2 C1")),
    ("Sam: Repeats the first note", parse("C1 C1 D2 D3 C'4 G5 B,1")),
    ("Lena: Moves the first note last", parse("D2 D3 C'4 G5 B,1 C1")),
    ("Zara: Halves every long note", parse("C1 D1 D2 C'2 G3 B,1")),
    ("Coco: Goes one step higher", parse("D1 E2 E3 D'4 A5 C1")),
    ("Viola: Keeps every note", six_notes),
  ]
}
