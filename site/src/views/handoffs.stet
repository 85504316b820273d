// Marks each place where a tune will pass from one person to another, in the whistler's color.
import icons { Icon }
import ../game
import ../rules/family { Member }
import ../rules/puzzle { clock_time }
import ./geometry { Point, center }

pub view Handoffs() {
  for member in game.family.members { <Handoff member={member}/> }
}

view Handoff(member: Member) {
  teacher = member.teacher() else return
  source = game.schedule.entry(teacher) else return
  from = center(source.outing.spot_at(member.minute) else return)
  to = center(member.spot)

  // The badge is beside the line between them, where it hides neither person's minutes.
  (right, down) = if from.x == to.x {
    (24.0, 0.0)
  } else if from.y == to.y {
    (0.0, -24.0)
  } else {
    (0.0, 0.0)
  }

  badge = Point { x: (from.x + to.x) / 2.0 + right, y: (from.y + to.y) / 2.0 + down }
  bend = Point { x: badge.x + right, y: badge.y + down }

  <g class="handoff person-{teacher.name}" role="img">
    <title>"{member.person.title} hears {teacher.title} at {clock_time(member.minute)}"</title>
    <path class="arc" d="M {from.coordinates()} Q {bend.coordinates()} {to.coordinates()}"/>
    <g transform={badge.translation()}>
      <circle class="hearer person-{member.person.name}" r="12"/>
      <circle r="9"/>
      <Icon name={icons.music} x="-6.5" y="-6" width="12" height="12"/>
    </g>
  </g>
}
