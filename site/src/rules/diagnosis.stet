// Finds where a melody went astray, and puts that into words.
import ./family { Family, Lineage, Member }
import ./person { Person }
import ./puzzle { Puzzle }
import ./relay
import ./schedule { Schedule }
import ./tune { Mark, Note, Tune, compare, is_match }

part proofs/diagnosis

// A tune is on course while its lineage begins a line that makes the melody and can be walked. The
// first that isn't has no way through if the map alone is the trouble, and otherwise went astray.
pub type Standing = on_course | no_way_through | went_astray | already_astray

// `is_mendable` says whether the habits of others could still turn their tune into the melody.
pub data Culprit { person: Person, is_mendable: Bool }

// Every lineage that would bring Viola her melody, and those of them that can be walked.
pub data Recipes { lineages: List<Lineage>, walkable: List<Lineage> }

pub fn Recipes.of(puzzle: Puzzle) -> Recipes {
  claim every lineage: Lineage { result.lineages.has(lineage) == is_recipe(puzzle, lineage) }
  claim every line in result.walkable { is_recipe(puzzle, line) }
  claim every line in result.lineages {
    every plans: Schedule {
      if identical(plans.puzzle, puzzle) and relay.meet_in_turn(plans, line, puzzle.deadline) {
        result.walkable.has(line)
      }
    }
  }

  prove every recipe: Lineage {
    if is_recipe(puzzle, recipe) { recipe[..1] == [:bruno] }
  } by {
    starts_with_bruno(puzzle, recipe, puzzle.song.opening)
  }

  lineages = endings(puzzle, [:bruno], puzzle.first_tune)
  Recipes { lineages, walkable: lineages.filter(line => relay.can_be_walked(puzzle, line)) }
}

fn endings(puzzle: Puzzle, so_far: [Person], notes: [Note]) -> List<Lineage> {
  proved require brings(puzzle, so_far, notes) and not so_far.has(:viola)
  claim every recipe in result { is_recipe(puzzle, recipe) }
  claim every recipe: Lineage {
    if is_recipe(puzzle, recipe) and so_far.is_prefix_of(recipe) { result.has(recipe) }
  }

  proof recipes_go_on(puzzle, so_far, notes)
  var found = List<Lineage>()
  if is_match(notes, puzzle.song.opening) { found.push(so_far + [Person.viola]) }
  for done, resident in puzzle.setting.residents {
    invariant every recipe: Lineage {
      if is_recipe(puzzle, recipe) and is_searched(puzzle, so_far, done, recipe) {
        found.has(recipe)
      }
    }

    next = resident.person
    if next == :viola or so_far.has(next) { continue }
    found.append(endings(puzzle, so_far + [next], next.habit.apply(notes)))
  }

  found
}

fn begins_one_of(lineage: [Person], lines: [Lineage]) -> Bool {
  claim result == any line in lines { lineage.is_prefix_of(line) }

  lines.any(line => line.size >= lineage.size and line[..lineage.size] == lineage)
}

// The first person in a lineage whose tune isn't on course. That's Viola if it reached her too
// soon.
pub fn Recipes.culprit(self, lineage: [Person]) -> Culprit? {
  claim if lineage.size > 0 { (result is none) == @is_on_course(lineage) }
  claim if result is some(culprit) {
    any i in 0..lineage.size {
      lineage[i] == culprit.person
        and (i == 0 or @is_on_course(lineage[..i]))
        and not @is_on_course(lineage[..i + 1])
        and culprit.is_mendable == any recipe in @lineages { lineage[..i + 1].is_prefix_of(recipe) }
    }
  }

  for i, person in lineage {
    so_far = lineage[..i + 1]
    if not begins_one_of(so_far, @walkable) {
      return Culprit { person, is_mendable: begins_one_of(so_far, @lineages) }
    }
  }

  none
}

pub fn Recipes.standing(self, member: Member) -> Standing {
  culprit = @culprit(member.lineage) else return :on_course
  if culprit.person != member.person { return :already_astray }
  if culprit.is_mendable { :no_way_through } else { :went_astray }
}

pub fn blame(culprit: Culprit) -> Text {
  if culprit.person == :viola {
    return "It was on course, but needed to pass through someone else first."
  }

  start = "It went astray with {culprit.person.title}"
  if culprit.is_mendable {
    "{start}. Others could mend it, but no walks would get it to Viola in time."
  } else {
    "{start}, and nobody could have mended it after that."
  }
}

// Says how a tune differs from the melody, as in "2 wrong pitches and 1 extra note".
pub fn faults(heard: [Note], wanted: [Note]) -> Text {
  marks = compare(heard, wanted)
  parts = [
    tally(marks, [:wrong_pitch, :wrong_both], "wrong pitch", "wrong pitches"),
    tally(marks, [:wrong_length, :wrong_both], "wrong length", "wrong lengths"),
    tally(marks, [:extra], "extra note", "extra notes"),
    tally(marks, [:missing], "missing note", "missing notes"),
  ].filter_map(part => part)

  join_with_and(parts)
}

fn tally(marks: [Mark], kinds: [Mark], one: Str, many: Str) -> Text? {
  count = marks.count(mark => kinds.has(mark))
  if count == 0 { none } else { count.with_noun(one, many) }
}

fn join_with_and(parts: [Text]) -> Text {
  if parts.size < 2 { return parts.join("") }
  "{parts[..parts.size - 1].join(", ")} and {parts[parts.size - 1]}"
}

// The rest of this file states the rules for the prover, and never runs.

// Whether these residents, each hearing the one before, would turn Bruno's tune into `notes`.
// Nobody has two turns, and nobody hears Viola.
spec fn brings(puzzle: Puzzle, lineage: [Person], notes: [Note]) -> Bool {
  decreases lineage.size

  hearer = lineage.last() else return false
  earlier = lineage[..lineage.size - 1]
  if earlier.is_empty() { return hearer == :bruno and notes == puzzle.first_tune }
  (any resident in puzzle.setting.residents { resident.person == hearer })
    and not earlier.has(hearer)
    and not earlier.has(:viola)
    and any heard: Tune {
      brings(puzzle, earlier, heard) and hearer.habit.turns(heard, notes)
    }
}

spec fn is_recipe(puzzle: Puzzle, lineage: [Person]) -> Bool {
  lineage.last() == :viola and brings(puzzle, lineage, puzzle.song.opening)
}

spec fn Recipes.is_on_course(self, lineage: [Person]) -> Bool {
  any recipe in @walkable { lineage.is_prefix_of(recipe) }
}

// Whatever the plans, a wrong tune at the window has a culprit for the verdict to name, and nobody
// is blamed for a right one.
pub proof fn only_wrong_tunes_have_culprits(
  schedule: Schedule,
  tree: Family,
  recipes: Recipes,
  viola: Member,
) {
  require Family.of(schedule) == tree and tree.member(:viola) == viola
  require Recipes.of(schedule.puzzle) == recipes
  claim (recipes.culprit(viola.lineage) is none) == (viola.tune == schedule.puzzle.song.opening)

  lineage_brings_tune(schedule, tree.members, viola)
  lineage_was_walked(schedule, tree.members, viola, schedule.puzzle.deadline)
  prove every recipe in recipes.lineages {
    if viola.lineage.is_prefix_of(recipe) { viola.tune == schedule.puzzle.song.opening }
  } by {
    goes_on(schedule.puzzle, recipe, schedule.puzzle.song.opening, viola.lineage, viola.tune)
  }

  prove if viola.tune == schedule.puzzle.song.opening { is_recipe(schedule.puzzle, viola.lineage) }
}

// If some plans win, every tune along their line is on course, under those plans or any others.
pub proof fn winning_lines_are_on_course(
  schedule: Schedule,
  tree: Family,
  recipes: Recipes,
  viola: Member,
  member: Member,
) {
  require Family.of(schedule) == tree and tree.member(:viola) == viola
  require Recipes.of(schedule.puzzle) == recipes
  require viola.tune == schedule.puzzle.song.opening and member.lineage.is_prefix_of(viola.lineage)
  claim recipes.standing(member) == :on_course

  only_wrong_tunes_have_culprits(schedule, tree, recipes, viola)
}
