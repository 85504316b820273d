// Carries what `spread` proves of places in a list over to the people in a family.
part of family

// What `Family.of` gives to `spread`.
spec fn is_cast(schedule: Schedule, people: [Person], actors: [Actor]) -> Bool {
  people.size == schedule.entries.size
    and actors.size == people.size
    and every i, entry in schedule.entries {
      people[i] == entry.resident.person
        and actors[i].habit == people[i].habit
        and actors[i].can_whistle == (people[i] != :viola)
        and actors[i].outing == entry.outing
    }
}

// What `spread` promises in return.
spec fn is_played_out(schedule: Schedule, actors: [Actor], versions: [Version?]) -> Bool {
  versions.size == actors.size
    and versions.first()
      == some(Version { tune: schedule.puzzle.first_tune, minute: -1, teacher: none })
    and (every i in 1..actors.size {
      if versions[i] is some(learned) {
        earshot.is_fair_lesson(actors, versions, i, learned)
          and learned.teacher is some(teacher)
          and versions.get(teacher) is some(some(source))
          and actors[i].habit.turns(source.tune, learned.tune)
      }
    })
    and every i in 0..actors.size {
      every minute in 0..=schedule.puzzle.deadline {
        earshot.missed_nothing(actors, versions, i, minute)
      }
    }
}

spec fn is_lineage(people: [Person], versions: [Version?], place: Int, lineage: [Person]) -> Bool {
  decreases lineage.size

  if not (0 <= place < versions.size) or lineage.size == 0 { return false }
  if lineage.last() != people.get(place) { return false }
  teacher = versions[place]?.teacher else return lineage.size == 1
  is_lineage(people, versions, teacher, lineage[..lineage.size - 1])
}

spec fn is_made_from(
  people: [Person],
  actors: [Actor],
  versions: [Version?],
  place: Int,
  member: Member,
) -> Bool {
  some(some(version)) = versions.get(place) else return false
  actor = actors.get(place) else return false
  people.get(place) == member.person
    and member.tune == version.tune
    and member.minute == (if place == 0 { actor.outing.departure } else { version.minute })
    and actor.outing.path.get(member.minute - actor.outing.departure) == member.spot
    and is_lineage(people, versions, place, member.lineage)
}

// All that `Family.of` knows by the end of its loop.
spec fn is_built(
  schedule: Schedule,
  people: [Person],
  actors: [Actor],
  versions: [Version?],
  members: [Member],
) -> Bool {
  is_cast(schedule, people, actors)
    and is_played_out(schedule, actors, versions)
    and (every member in members {
      any place in 0..people.size { is_made_from(people, actors, versions, place, member) }
    })
    and every place in 0..people.size {
      if versions[place] is not none {
        any member in members { is_made_from(people, actors, versions, place, member) }
      }
    }
}

proof fn has_one_lineage(
  people: [Person],
  versions: [Version?],
  place: Int,
  one: [Person],
  other: [Person],
) {
  require is_lineage(people, versions, place, one) and is_lineage(people, versions, place, other)
  decreases one.size
  claim one == other

  if versions[place]?.teacher is some(teacher) {
    has_one_lineage(people, versions, teacher, one[..one.size - 1], other[..other.size - 1])
  }
}

proof fn finds_the_entry(schedule: Schedule, place: Int, minute: Int) {
  require 0 <= place < schedule.entries.size

  spec entry = schedule.entries[place]
  claim spot_of(schedule, entry.resident.person, minute)
    == entry.outing.path.get(minute - entry.outing.departure)
  claim (entry.resident.person == :bruno) == (place == 0)
  claim if spot_of(schedule, entry.resident.person, minute) is not none {
    0 <= minute <= schedule.puzzle.deadline
  }
}

proof fn hears_alike(
  schedule: Schedule,
  people: [Person],
  actors: [Actor],
  versions: [Version?],
  hearer: Int,
  place: Int,
  whistler: Member,
  minute: Int,
) {
  require is_cast(schedule, people, actors) and 0 <= hearer < people.size
  require versions.first() is some(some(first)) and first.minute == -1
  require is_made_from(people, actors, versions, place, whistler)
  claim heard_from(schedule, people[hearer], whistler, minute)
    == earshot.heard_from(actors[hearer], actors[place], versions[place], minute)

  finds_the_entry(schedule, hearer, minute)
  finds_the_entry(schedule, place, minute)
  if spot_of(schedule, people[hearer], minute) is some(here)
      and spot_of(schedule, whistler.person, minute) is some(there) {
    squares_of_offsets(here.x - there.x)
    squares_of_offsets(here.y - there.y)  // The same goes for rows as for columns.
  }
}

proof fn squares_of_offsets(offset: Int) {
  claim if offset.abs() <= 1 { offset * offset == offset.abs() } else { offset * offset >= 4 }
}

proof fn origin_is_fair(
  schedule: Schedule,
  people: [Person],
  actors: [Actor],
  versions: [Version?],
  members: [Member],
  place: Int,
  member: Member,
) {
  require is_built(schedule, people, actors, versions, members)
  require is_made_from(people, actors, versions, place, member)
  claim has_fair_origin(schedule, members, member)

  finds_the_entry(schedule, place, member.minute)
  if versions[place]?.teacher is some(source) {
    prove 0 <= source < people.size and versions[source] is not none
    if members.first_where(it => is_made_from(people, actors, versions, source, it))
        is some(teacher) {
      has_one_lineage(
        people,
        versions,
        source,
        teacher.lineage,
        member.lineage[..member.lineage.size - 1],
      )
      prove takes_after(member, teacher)
      hears_alike(schedule, people, actors, versions, place, source, teacher, member.minute)
      prove every rival in members {
        every other in 0..people.size {
          if is_made_from(people, actors, versions, other, rival) {
            heard_from(schedule, member.person, rival, member.minute)
              == earshot.heard_from(actors[place], actors[other], versions[other], member.minute)
          }
        }
      } by {
        hears_alike(schedule, people, actors, versions, place, other, rival, member.minute)
      }

      prove is_nearest(schedule, members, teacher, member)
    }
  }
}

proof fn is_not_missed(
  schedule: Schedule,
  people: [Person],
  actors: [Actor],
  versions: [Version?],
  members: [Member],
  person: Person,
  minute: Int,
  whistler: Member,
) {
  require is_built(schedule, people, actors, versions, members) and members.has(whistler)
  require heard_from(schedule, person, whistler, minute) is not none
  claim any member in members { member.person == person and member.minute <= minute }

  if people.find(person) is some(hearer) {
    prove earshot.missed_nothing(actors, versions, hearer, minute)
    prove every place in 0..people.size {
      if is_made_from(people, actors, versions, place, whistler) {
        versions[hearer] is some(learned) and learned.minute <= minute
      }
    } by {
      hears_alike(schedule, people, actors, versions, hearer, place, whistler, minute)
    }
  }
}

proof fn keeps_the_rules(
  schedule: Schedule,
  people: [Person],
  actors: [Actor],
  versions: [Version?],
  members: [Member],
) {
  require is_built(schedule, people, actors, versions, members) and is_in_order(members)
  claim members.first()?.person == :bruno
  claim every member in members { has_fair_origin(schedule, members, member) }
  claim misses_nobody(schedule, members)

  prove every member in members {
    every place in 0..people.size {
      if is_made_from(people, actors, versions, place, member) {
        has_fair_origin(schedule, members, member)
      }
    }
  } by {
    origin_is_fair(schedule, people, actors, versions, members, place, member)
  }

  prove every person: Person {
    every minute: Int {
      every whistler in members {
        if heard_from(schedule, person, whistler, minute) is not none {
          any member in members { member.person == person and member.minute <= minute }
        }
      }
    }
  } by {
    is_not_missed(schedule, people, actors, versions, members, person, minute, whistler)
  }
}
