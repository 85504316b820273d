// The family of tunes that a schedule leads to.
import ./earshot { Actor, Version }
import ./person { Person }
import ./schedule { Schedule }
import ./town { Spot }
import ./tune { Tune, is_match }

// The people whom a tune has passed through, starting with Bruno.
pub type Lineage = List<Person>

// `minute` and `spot` say when and where the tune was learned, or for Bruno, first whistled.
pub data Member { key person: Person, tune: Tune, minute: Int, spot: Spot, lineage: Lineage }

// It has a member for each person who gets a tune, in the order of the schedule.
pub data Family { members: List<Member> }

pub fn Family.of(schedule: Schedule) -> Family {
  people = schedule.entries.map(entry => entry.resident.person)
  actors = schedule.entries.map(entry => {
    person = entry.resident.person
    Actor { habit: person.habit, can_whistle: person != :viola, outing: entry.outing }
  })

  versions = earshot.spread(actors, schedule.puzzle.first_tune, schedule.puzzle.deadline)
  var members = List<Member>()
  for i, person in people {
    version = versions[i] else continue
    lineage = lineage_of(i, people, versions)
    minute = if version.teacher is none { actors[i].outing.departure } else { version.minute }
    spot = actors[i].outing.spot_at(minute) else panic("nobody learns indoors")
    members.push(Member { person, tune: version.tune, minute, spot, lineage })
  }

  Family { members }
}

fn lineage_of(place: Int, people: [Person], versions: [Version?]) -> Lineage {
  teacher = versions[place]?.teacher else return [people[place]]
  lineage_of(teacher, people, versions) + [people[place]]
}

pub fn Member.teacher(self) -> Person? { @lineage.get(@lineage.size - 2) }

pub fn Family.member(self, person: Person) -> Member? {
  try @members.first_where(member => member.person == person)
}

pub fn Member.wins(self, wanted: Tune) -> Bool {
  claim result == (@person == :viola and @tune == wanted)

  @person == :viola and is_match(@tune, wanted)
}

pub fn Family.line_to_window(self) -> Lineage { @member(:viola)?.lineage else [] }

// Those who learned from this person. The one whose tune goes on to Viola is first, so that her
// line runs straight along the top of the tree, and the rest are in the order that they learned.
pub fn Family.pupils(self, teacher: Person) -> List<Member> {
  to_window = @line_to_window()
  @members
    .filter(member => member.teacher() == teacher)
    .sorted_by(member => (not to_window.has(member.person), member.minute))
}
