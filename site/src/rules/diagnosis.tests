import ./every_plan { walkable_lines }
import ./puzzles
import ./town { Spot }
import ./tune { parse }

test "order matters only where the habits make it matter" {
  expect Recipes.of(puzzles.all[2]).lineages
    == [[:bruno, :flora, :otto, :viola], [:bruno, :otto, :flora, :viola]]
  expect Recipes.of(puzzles.all[3]).lineages == [[:bruno, :wanda, :pip, :viola]]
}

test "some lines that make the melody can't be walked, in mornings 5, 7 and 9" {
  recipes = puzzles.all.map(Recipes.of)
  expect recipes.map(it => it.lineages.size) == [1, 1, 2, 1, 3, 1, 3, 8, 20]
  expect recipes.map(it => it.walkable.size) == [1, 1, 2, 1, 1, 1, 2, 8, 5]
}

test "the culprit is the first person after whom the melody can't be made" {
  recipes = Recipes.of(puzzles.all[2])
  expect recipes.culprit([:bruno, :flora, :pip, :otto, :viola])?.person == :pip
  expect recipes.culprit([:bruno, :flora, :viola])?.person == :viola
  expect recipes.culprit([:bruno, :flora]) is none
  expect recipes.culprit([:bruno, :otto, :flora, :viola]) is none
}

// Whether some of those who haven't touched a tune could, by their habits, make it the melody.
fn could_make(melody: [Note], notes: [Note], untouched: [Person]) -> Bool {
  notes == melody
    or untouched.any(
      next => could_make(melody, next.habit.apply(notes), untouched.filter(it => it != next))
    )
}

fn makes_melody(morning: Puzzle, line: [Person]) -> Bool {
  var notes = morning.first_tune
  for hearer in line[1..] { notes = hearer.habit.apply(notes) }
  notes == morning.song.opening
}

// Checks this member, and everyone who could come after them, against rules 7 and 8. `ways` are the
// lines that make the melody and can be walked. Returns how many lineages it checked.
fn check_from(
  morning: Puzzle,
  recipes: Recipes,
  ways: [Lineage],
  member: Member,
  earlier_culprit: Person?,
) -> Int {
  everyone = morning.setting.residents.map(it => it.person)
  hearers = everyone.filter(it => member.person != :viola and not member.lineage.has(it))
  has_way = ways.any(way => way.starts_with(member.lineage))
  is_mendable = could_make(morning.song.opening, member.tune, hearers.filter(it => it != :viola))
  culprit: Person? = if has_way { none } else { earlier_culprit else member.person }
  expect recipes.culprit(member.lineage)?.person == culprit
  expect recipes.standing(member)
    == if has_way {
      :on_course
    } else if earlier_culprit is not none {
      :already_astray
    } else if is_mendable {
      :no_way_through
    } else {
      :went_astray
    }

  1 + hearers.sum(next => {
    pupil = Member {
      ..member,
      person: next,
      tune: next.habit.apply(member.tune),
      lineage: member.lineage + [next],
    }

    check_from(morning, recipes, ways, pupil, culprit)
  })
}

test "every lineage of every morning is judged as the rule says" {
  counts = puzzles.all.map(morning => {
    baker = Member {
      person: :bruno,
      tune: morning.first_tune,
      minute: 0,
      spot: Spot { x: 0, y: 0 },
      lineage: [:bruno],
    }

    ways = walkable_lines(morning).filter(line => makes_melody(morning, line))
    check_from(morning, Recipes.of(morning), ways, baker, none)
  })

  // One neighbor makes 2 lines, two make 5, three 16, four 65 and six 1,957. Each may go on to
  // Viola.
  expect counts == [2, 2, 16, 5, 65, 16, 65, 65, 1957].map(lines => 2 * lines)
}

test "the faults are counted, and a note can have two" {
  wanted = parse("C1 D1 E1")
  expect faults(parse("C1 D1"), wanted) == "1 missing note"
  expect faults(parse("D2 E1 E1 C1"), wanted) == "2 wrong pitches, 1 wrong length and 1 extra note"
}

test "the faults of any wrong tune are named, and counted note by note" (
  heard: List<(Bool, Bool)>,
) {
  wanted = parse("C1 D1 C2 D2")
  notes = heard.map(((is_high, is_long)) => Note {
    pitch: if is_high { 1 } else { 0 },
    length: if is_long { 2 } else { 1 },
  })

  places = List.filled_by(min(notes.size, wanted.size), i => i)
  expected = [
    places.count(i => notes[i].pitch != wanted[i].pitch).with_noun("wrong pitch", "wrong pitches"),
    places
      .count(i => notes[i].length != wanted[i].length)
      .with_noun("wrong length", "wrong lengths"),
    (notes.size - places.size).with_noun("extra note", "extra notes"),
    (wanted.size - places.size).with_noun("missing note", "missing notes"),
  ].filter(part => not part.starts_with("0"))

  expect faults(notes, wanted).replace(" and", ",") == expected.join(", ")
}
