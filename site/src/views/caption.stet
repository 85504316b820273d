// The line under the map. It tells the story while the morning plays, and otherwise says what's
// under the cursor or what can be done.
import ../game
import ../morning
import ../rules/diagnosis { faults }
import ../rules/family { Member }
import ../rules/puzzle { clock_time }
import ../rules/town { Spot }
import ../steering

pub view Caption() {
  live remark = steering.cursor.map(describe) else ""

  <p class="caption" aria-live="polite">
    if steering.is_held_by_keys {
      "Space puts the stop down, and Escape puts it back. {@remark}"
    } else if morning.latest is some(member) and (morning.phase == :playing or @remark.is_empty()) {
      {narration(member)}
    } else if not @remark.is_empty() {
      {@remark}
    } else if game.pins.has(game.selected) {
      "Unpin " <strong>{game.selected.title}</strong> " in the errands to change this walk."
    } else {
      "Click a street to send " <strong>{game.selected.title}</strong> " by it. "
      if game.selected_entry.plan.stops.is_empty() {
        "The numbers are minutes past seven."
      } else {
        "Drag a flag to move it, or click it to remove it."
      }
    }
  </p>
}

fn narration(member: Member) -> Text {
  teacher = member.teacher() else return "Bruno steps out, whistling."
  hearing = "{member.person.title} hears {teacher.title}"
  wanted = game.puzzle.song.opening
  if member.wins(wanted) { return "{hearing}, and turns to her piano!" }
  if member.person == :viola {
    return "{hearing}, and sighs: {faults(member.tune, wanted)}."
  }

  "{hearing}, and {member.person.habit.summary.lower_ascii()}."
}

fn describe(spot: Spot) -> Text {
  for resident in game.puzzle.setting.residents {
    person = resident.person
    if resident.home == spot { return "{person.title} {person.job} lives here." }
    if resident.destination == spot and person.errand is some(place) {
      return "{person.title}’s errand ends here, at {place}."
    }
  }

  passing = passersby(spot)
  if passing.is_empty() { "" } else { "Passing here: {passing.join(", ")}." }
}

fn passersby(spot: Spot) -> List<Text> {
  game.schedule.entries.filter_map(entry => {
    times = entry.outing.minutes_at(spot).map(clock_time)
    if times.is_empty() or not entry.resident.is_walker() { return none }
    "{entry.resident.person.title} at {times.join(" and ")}"
  })
}
