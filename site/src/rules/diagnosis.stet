// Finds where a melody went astray, and puts that into words.
import ./family { Lineage, Member }
import ./person { Person }
import ./puzzle { Puzzle }
import ./tune { Mark, Note, compare, is_match }

// A tune is on course while the people who haven't touched it could still, by their habits, turn it
// into the melody. Whether they could all meet in time is left to the player.
pub type Standing = on_course | went_astray | already_astray

// Every lineage that would bring Viola her melody.
pub data Recipes { lineages: List<Lineage> }

pub fn Recipes.of(puzzle: Puzzle) -> Recipes {
  Recipes { lineages: endings(puzzle, [:bruno], puzzle.first_tune) }
}

fn endings(puzzle: Puzzle, so_far: [Person], notes: [Note]) -> List<Lineage> {
  var found = List<Lineage>()
  if is_match(notes, puzzle.song.opening) { found.push(so_far + [Person.viola]) }
  for resident in puzzle.setting.residents {
    next = resident.person
    if next == :viola or so_far.has(next) { continue }
    found.append(endings(puzzle, so_far + [next], next.habit.apply(notes)))
  }

  found
}

fn Recipes.can_finish(self, lineage: [Person]) -> Bool {
  @lineages.any(recipe => recipe.size >= lineage.size and recipe[..lineage.size] == lineage)
}

// The first person in a lineage whose tune isn't on course. That's Viola if it reached her too
// soon.
pub fn Recipes.culprit(self, lineage: [Person]) -> Person? {
  for i, person in lineage {
    if not @can_finish(lineage[..i + 1]) { return person }
  }

  none
}

pub fn Recipes.standing(self, member: Member) -> Standing {
  culprit = @culprit(member.lineage) else return :on_course
  if culprit == member.person { :went_astray } else { :already_astray }
}

pub fn blame(culprit: Person) -> Text {
  if culprit == :viola {
    return "It was on course, but needed to pass through someone else first."
  }

  "It went astray with {culprit.title}, and nobody could have mended it after that."
}

// Says how a tune differs from the melody, as in "2 wrong pitches and 1 extra note".
pub fn faults(heard: [Note], wanted: [Note]) -> Text {
  marks = compare(heard, wanted)
  parts = [
    tally(marks, [:wrong_pitch, :wrong_both], "wrong pitch", "wrong pitches"),
    tally(marks, [:wrong_length, :wrong_both], "wrong length", "wrong lengths"),
    tally(marks, [:extra], "extra note", "extra notes"),
    tally(marks, [:missing], "missing note", "missing notes"),
  ].filter_map(part => part)

  join_with_and(parts)
}

fn tally(marks: [Mark], kinds: [Mark], one: Str, many: Str) -> Text? {
  count = marks.count(mark => kinds.has(mark))
  if count == 0 { none } else { count.with_noun(one, many) }
}

fn join_with_and(parts: [Text]) -> Text {
  if parts.size < 2 { return parts.join("") }
  "{parts[..parts.size - 1].join(", ")} and {parts[parts.size - 1]}"
}
