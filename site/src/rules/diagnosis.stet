// Finds where a melody went astray, and puts that into words.
import ./family { Family, Lineage, Member }
import ./person { Person }
import ./puzzle { Puzzle }
import ./schedule { Schedule }
import ./tune { Mark, Note, Tune, compare, is_match }

part proofs/diagnosis

// A tune is on course while the people who haven't touched it could still, by their habits, turn it
// into the melody. Whether they could all meet in time is left to the player.
pub type Standing = on_course | went_astray | already_astray

// Every lineage that would bring Viola her melody.
pub data Recipes { lineages: List<Lineage> }

pub fn Recipes.of(puzzle: Puzzle) -> Recipes {
  claim every lineage: Lineage { result.lineages.has(lineage) == is_recipe(puzzle, lineage) }

  prove every recipe: Lineage {
    if is_recipe(puzzle, recipe) { recipe[..1] == [:bruno] }
  } by {
    starts_with_bruno(puzzle, recipe, puzzle.song.opening)
  }

  Recipes { lineages: endings(puzzle, [:bruno], puzzle.first_tune) }
}

fn endings(puzzle: Puzzle, so_far: [Person], notes: [Note]) -> List<Lineage> {
  proved require brings(puzzle, so_far, notes) and not so_far.has(:viola)
  claim every recipe in result { is_recipe(puzzle, recipe) }
  claim every recipe: Lineage {
    if is_recipe(puzzle, recipe) and so_far.is_prefix_of(recipe) { result.has(recipe) }
  }

  proof recipes_go_on(puzzle, so_far, notes)
  var found = List<Lineage>()
  if is_match(notes, puzzle.song.opening) { found.push(so_far + [Person.viola]) }
  for done, resident in puzzle.setting.residents {
    invariant every recipe: Lineage {
      if is_recipe(puzzle, recipe) and is_searched(puzzle, so_far, done, recipe) {
        found.has(recipe)
      }
    }

    next = resident.person
    if next == :viola or so_far.has(next) { continue }
    found.append(endings(puzzle, so_far + [next], next.habit.apply(notes)))
  }

  found
}

fn Recipes.can_finish(self, lineage: [Person]) -> Bool {
  claim result == @is_on_course(lineage)

  @lineages.any(recipe => recipe.size >= lineage.size and recipe[..lineage.size] == lineage)
}

// The first person in a lineage whose tune isn't on course. That's Viola if it reached her too
// soon.
pub fn Recipes.culprit(self, lineage: [Person]) -> Person? {
  claim if lineage.size > 0 { (result is none) == @is_on_course(lineage) }
  claim if result is some(culprit) {
    any i in 0..lineage.size {
      lineage[i] == culprit
        and (i == 0 or @is_on_course(lineage[..i]))
        and not @is_on_course(lineage[..i + 1])
    }
  }

  for i, person in lineage {
    if not @can_finish(lineage[..i + 1]) { return person }
  }

  none
}

pub fn Recipes.standing(self, member: Member) -> Standing {
  culprit = @culprit(member.lineage) else return :on_course
  if culprit == member.person { :went_astray } else { :already_astray }
}

pub fn blame(culprit: Person) -> Text {
  if culprit == :viola {
    return "It was on course, but needed to pass through someone else first."
  }

  "It went astray with {culprit.title}, and nobody could have mended it after that."
}

// Says how a tune differs from the melody, as in "2 wrong pitches and 1 extra note".
pub fn faults(heard: [Note], wanted: [Note]) -> Text {
  marks = compare(heard, wanted)
  parts = [
    tally(marks, [:wrong_pitch, :wrong_both], "wrong pitch", "wrong pitches"),
    tally(marks, [:wrong_length, :wrong_both], "wrong length", "wrong lengths"),
    tally(marks, [:extra], "extra note", "extra notes"),
    tally(marks, [:missing], "missing note", "missing notes"),
  ].filter_map(part => part)

  join_with_and(parts)
}

fn tally(marks: [Mark], kinds: [Mark], one: Str, many: Str) -> Text? {
  count = marks.count(mark => kinds.has(mark))
  if count == 0 { none } else { count.with_noun(one, many) }
}

fn join_with_and(parts: [Text]) -> Text {
  if parts.size < 2 { return parts.join("") }
  "{parts[..parts.size - 1].join(", ")} and {parts[parts.size - 1]}"
}

// The rest of this file states the rules for the prover, and never runs.

// Whether these residents, each hearing the one before, would turn Bruno's tune into `notes`.
// Nobody has two turns, and nobody hears Viola.
spec fn brings(puzzle: Puzzle, lineage: [Person], notes: [Note]) -> Bool {
  decreases lineage.size

  hearer = lineage.last() else return false
  earlier = lineage[..lineage.size - 1]
  if earlier.is_empty() { return hearer == :bruno and notes == puzzle.first_tune }
  (any resident in puzzle.setting.residents { resident.person == hearer })
    and not earlier.has(hearer)
    and not earlier.has(:viola)
    and any heard: Tune {
      brings(puzzle, earlier, heard) and hearer.habit.turns(heard, notes)
    }
}

spec fn is_recipe(puzzle: Puzzle, lineage: [Person]) -> Bool {
  lineage.last() == :viola and brings(puzzle, lineage, puzzle.song.opening)
}

spec fn Recipes.is_on_course(self, lineage: [Person]) -> Bool {
  any recipe in @lineages { lineage.is_prefix_of(recipe) }
}

// Whatever the plans, a wrong tune at the window has a culprit for the verdict to name, and nobody
// is blamed for a right one.
pub proof fn only_wrong_tunes_have_culprits(
  schedule: Schedule,
  tree: Family,
  recipes: Recipes,
  viola: Member,
) {
  require Family.of(schedule) == tree and tree.member(:viola) == viola
  require Recipes.of(schedule.puzzle) == recipes
  claim (recipes.culprit(viola.lineage) is none) == (viola.tune == schedule.puzzle.song.opening)

  lineage_brings_tune(schedule, tree.members, viola)
  prove every recipe in recipes.lineages {
    if viola.lineage.is_prefix_of(recipe) { viola.tune == schedule.puzzle.song.opening }
  } by {
    goes_on(schedule.puzzle, recipe, schedule.puzzle.song.opening, viola.lineage, viola.tune)
  }

  prove if viola.tune == schedule.puzzle.song.opening { is_recipe(schedule.puzzle, viola.lineage) }
}
