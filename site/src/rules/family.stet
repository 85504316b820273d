// The family of tunes that a schedule leads to.
import ./earshot { Actor, Version }
import ./person { Person }
import ./schedule { Schedule }
import ./town { Spot }
import ./tune { Tune, is_match }

part proofs/family

// The people whom a tune has passed through, starting with Bruno.
pub type Lineage = List<Person>

// `minute` and `spot` say when and where the tune was learned, or for Bruno, first whistled.
pub data Member { key person: Person, tune: Tune, minute: Int, spot: Spot, lineage: Lineage }

// It has a member for each person who gets a tune, in the order of the schedule.
pub data Family { members: List<Member> }

pub fn Family.of(schedule: Schedule) -> Family {
  claim result.members.first()?.person == :bruno and is_in_order(result.members)
  claim every member in result.members { has_fair_origin(schedule, result.members, member) }
  claim misses_nobody(schedule, result.members)

  people = schedule.entries.map(entry => entry.resident.person)
  actors = schedule.entries.map(entry => {
    person = entry.resident.person
    Actor { habit: person.habit, can_whistle: person != :viola, outing: entry.outing }
  })

  versions = earshot.spread(actors, schedule.puzzle.first_tune, schedule.puzzle.deadline)
  prove is_cast(schedule, people, actors)
  prove is_played_out(schedule, actors, versions)
  var members = List<Member>()
  for i, person in people {
    invariant is_in_order(members)
    invariant every member in members {
      any place in 0..i { is_made_from(people, actors, versions, place, member) }
    }

    invariant every place in 0..i {
      if versions[place] is not none {
        any member in members { is_made_from(people, actors, versions, place, member) }
      }
    }

    version = versions[i] else continue
    lineage = lineage_of(i, people, versions)
    minute = if version.teacher is none { actors[i].outing.departure } else { version.minute }
    spot = actors[i].outing.spot_at(minute) else panic("nobody learns indoors")
    members.push(Member { person, tune: version.tune, minute, spot, lineage })
    prove is_made_from(people, actors, versions, i, members[members.size - 1])
  }

  proof keeps_the_rules(schedule, people, actors, versions, members)
  Family { members }
}

fn lineage_of(place: Int, people: [Person], versions: [Version?]) -> Lineage {
  claim is_lineage(people, versions, place, result)

  teacher = versions[place]?.teacher else return [people[place]]
  lineage_of(teacher, people, versions) + [people[place]]
}

pub fn Member.teacher(self) -> Person? { @lineage.get(@lineage.size - 2) }

pub fn Family.member(self, person: Person) -> Member? {
  try @members.first_where(member => member.person == person)
}

pub fn Member.wins(self, wanted: Tune) -> Bool {
  claim result == (@person == :viola and @tune == wanted)

  @person == :viola and is_match(@tune, wanted)
}

pub fn Family.line_to_window(self) -> Lineage { @member(:viola)?.lineage else [] }

// Those who learned from this person. The one whose tune goes on to Viola is first, so that her
// line runs straight along the top of the tree, and the rest are in the order that they learned.
pub fn Family.pupils(self, teacher: Person) -> List<Member> {
  claim every member: Member {
    result.has(member) == (@members.has(member) and is_taught_by(member, teacher))
  }

  to_window = @line_to_window()
  @members
    .filter(member => member.teacher() == teacher)
    .sorted_by(member => (not to_window.has(member.person), member.minute))
}

// The rest of this file states the rules for the prover, and never runs.

spec fn is_taught_by(member: Member, teacher: Person) -> Bool {
  member.lineage.size >= 2 and member.lineage[member.lineage.size - 2] == teacher
}

// They're in the order of `Person`'s list, so nobody is there twice.
pub spec fn is_in_order(members: [Member]) -> Bool {
  every later, member in members {
    every earlier in 0..later { Int(members[earlier].person) < Int(member.person) }
  }
}

// Bruno leaves home with the morning's first tune. Everyone else learns from the nearest whistler.
pub spec fn has_fair_origin(schedule: Schedule, members: [Member], member: Member) -> Bool {
  if spot_of(schedule, member.person, member.minute) != member.spot { return false }
  if member.person == :bruno {
    member.tune == schedule.puzzle.first_tune
      and member.lineage == [:bruno]
      and member.minute == schedule.entries[0].plan.departure
  } else {
    any teacher in members {
      is_nearest(schedule, members, teacher, member) and takes_after(member, teacher)
    }
  }
}

// Whoever is within earshot of a whistler at some minute has a tune by the end of that minute.
spec fn misses_nobody(schedule: Schedule, members: [Member]) -> Bool {
  every person: Person {
    every minute: Int {
      every whistler in members {
        if heard_from(schedule, person, whistler, minute) is not none {
          any member in members { member.person == person and member.minute <= minute }
        }
      }
    }
  }
}

// Where the schedule puts someone at a minute, or none if they're indoors.
pub spec fn spot_of(schedule: Schedule, person: Person, minute: Int) -> Spot? {
  entry = try schedule.entries.first_where(it => it.resident.person == person)
  entry.outing.path.get(minute - entry.outing.departure)
}

// The squared distance between two people, if the second is whistling on or next to the first's
// tile.
spec fn heard_from(schedule: Schedule, hearer: Person, whistler: Member, minute: Int) -> Int? {
  if whistler.person == :viola { return none }
  if whistler.person != :bruno and minute <= whistler.minute { return none }
  here = try spot_of(schedule, hearer, minute)
  there = try spot_of(schedule, whistler.person, minute)
  (across, down) = ((here.x - there.x).abs(), (here.y - there.y).abs())
  if across <= 1 and down <= 1 { across + down } else { none }
}

// The teacher was within earshot, no whistler was nearer, and a tie went to the first in `Person`'s
// list.
spec fn is_nearest(schedule: Schedule, members: [Member], teacher: Member, pupil: Member) -> Bool {
  distance = heard_from(schedule, pupil.person, teacher, pupil.minute) else return false
  every rival in members {
    if heard_from(schedule, pupil.person, rival, pupil.minute) is some(other) {
      distance < other or (distance == other and Int(teacher.person) <= Int(rival.person))
    }
  }
}

// The pupil has the teacher's tune with their own habit applied once, and is next in that lineage.
spec fn takes_after(pupil: Member, teacher: Member) -> Bool {
  pupil.person.habit.turns(teacher.tune, pupil.tune)
    and pupil.lineage == teacher.lineage + [pupil.person]
}
