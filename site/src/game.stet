// The puzzle that's open, and the player's plans for it.
import ./morning
import ./progress
import ./rules/diagnosis { Recipes }
import ./rules/errand { Plan }
import ./rules/family { Family, Lineage, Member }
import ./rules/person { Person }
import ./rules/puzzles
import ./rules/schedule { Entry, Schedule }
import ./steering

pub var puzzle_index = progress.last_opened_index()
var settled = progress.load(puzzles.all[@puzzle_index])

// What the plans will be if the drag that's under way is finished.
var draft: Schedule? = none

// The person whose walk the map changes.
pub var selected = Person.bruno

// The tunes that have been heard in this puzzle, each known by the people whom it came through.
var heard = Set<Lineage>()

pub live puzzle = puzzles.all[@puzzle_index]
pub live schedule = @draft else @settled
pub live family = Family.of(@schedule)
pub live recipes = Recipes.of(@puzzle)
pub live selected_entry: Entry = @schedule.entry(@selected) else panic("a stranger is selected")

pub fn open(index: Int) {
  if index == @puzzle_index { return }
  steering.cancel()
  morning.wind_to(0)
  @puzzle_index = index
  @settled = progress.load(@puzzle)
  @selected = :bruno
  @heard = Set<Lineage>()
  progress.note_opened(@puzzle)
}

pub fn select(person: Person) { @selected = person }

pub fn set_departure(person: Person, departure: Int) {
  select(person)
  try_out(person, Plan { ..@selected_entry.plan, departure })
  settle()
}

// Shows a plan without keeping it yet. Fails with the Refusal if it can't be walked.
pub fn try_out(person: Person, plan: Plan) {
  var changed = @settled
  changed.set_plan(person, plan)
  @draft = changed
  morning.wind_to(morning.minute)
}

pub fn settle() {
  @settled = @schedule
  @draft = none
  progress.save(@settled)
}

pub fn drop_draft() { @draft = none }

pub fn has_heard(member: Member) -> Bool { member.person == :bruno or @heard.has(member.lineage) }

pub fn hear(member: Member) { @heard.add(member.lineage) }
