import ./puzzles
import ./tune { parse }

test "order matters only where the habits make it matter" {
  expect Recipes.of(puzzles.all[2]).lineages
    == [[:bruno, :flora, :otto, :viola], [:bruno, :otto, :flora, :viola]]
  expect Recipes.of(puzzles.all[3]).lineages == [[:bruno, :wanda, :pip, :viola]]
}

test "the culprit is the first person after whom the melody can't be made" {
  recipes = Recipes.of(puzzles.all[2])
  expect recipes.culprit([:bruno, :flora, :pip, :otto, :viola]) == :pip
  expect recipes.culprit([:bruno, :flora, :viola]) == :viola
  expect recipes.culprit([:bruno, :flora]) is none
  expect recipes.culprit([:bruno, :otto, :flora, :viola]) is none
}

test "the faults are counted, and a note can have two" {
  wanted = parse("C1 D1 E1")
  expect faults(parse("C1 D1"), wanted) == "1 missing note"
  expect faults(parse("D2 E1 E1 C1"), wanted) == "2 wrong pitches, 1 wrong length and 1 extra note"
}
