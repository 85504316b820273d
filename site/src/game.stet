// The puzzle that's open, and the player's plans for it.
import ./morning
import ./rules/errand { Plan }
import ./rules/family { Family }
import ./rules/person { Person }
import ./rules/puzzles
import ./rules/schedule { Entry, Schedule }

pub var puzzle_index = 0
pub var schedule = Schedule(puzzles.all[0])

// The person whose walk the map changes.
pub var selected = Person.bruno

pub live puzzle = puzzles.all[@puzzle_index]
pub live family = Family.of(@schedule)
pub live selected_entry: Entry = @schedule.entry(@selected) else panic("a stranger is selected")

pub fn open(index: Int) {
  morning.wind_to(0)
  @puzzle_index = index
  @schedule = Schedule(puzzles.all[index])
  @selected = :bruno
}

pub fn select(person: Person) { @selected = person }

pub fn set_departure(person: Person, departure: Int) {
  select(person)
  plan = Plan { ..@selected_entry.plan, departure }
  @schedule.set_plan(person, plan)
  morning.wind_to(morning.minute)
}
