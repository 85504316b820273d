// The people on the map, wherever the clock has them.
import math { tau }
import ../game
import ../jukebox
import ../morning
import ../rules/earshot
import ../rules/family { Member }
import ../rules/schedule { Entry }
import ./figures { Figure }
import ./geometry { Point, center, tile }
import ./tune_picture { TunePicture }

pub view Townsfolk() {
  for entry in game.schedule.entries key entry.resident.person { <Earshot entry={entry}/> }
  for entry in game.schedule.entries key entry.resident.person { <Townsperson entry={entry}/> }
  for member in game.family.members {
    note = jukebox.sounding_note(:learned_by(member.person)) else continue
    if morning.phase == :playing { <Bubble member={member} sounding={note}/> }
  }
}

// Returns none while the person is indoors.
fn position(entry: Entry, time: F64) -> Point? {
  from = center(try entry.outing.spot_at(try time.floor().to_int()))
  to = center(try entry.outing.spot_at(try time.ceil().to_int()))
  part = time - time.floor()
  Point { x: from.x + (to.x - from.x) * part, y: from.y + (to.y - from.y) * part }
}

// Bruno whistles from his first step, and the others from the minute after they learn.
fn is_whistling(entry: Entry) -> Bool {
  member = game.family.member(entry.resident.person) else return false
  member.person == :bruno or (member.person != :viola and member.minute < morning.minute)
}

// A ring shows how far a whistler is heard, or how far Viola can hear.
view Earshot(entry: Entry) {
  person = entry.resident.person
  at = position(entry, morning.time) else return

  if is_whistling(entry) or person == :viola {
    <g class="person-{person.name}" transform={at.translation()}>
      <circle class="earshot" r={earshot.radius * F64(tile)}/>
      if person != :viola { <circle class="ripple" r={earshot.radius * F64(tile)}/> }
    </g>
  }
}

// A press on another walker chooses them, and so mustn't also put a stop under their feet.
fn pick(entry: Entry, event: PointerEvent) {
  if not entry.resident.is_walker() or entry.resident.person == game.selected { return }
  event.stop_propagation()
  game.select(entry.resident.person)
}

view Townsperson(entry: Entry) {
  person = entry.resident.person

  if position(entry, morning.time) is some(at) {
    is_performing = jukebox.sounding_note(:learned_by(person)) is not none
    <g
      class="outdoors person-{person.name}"
      transform={at.translation()}
      on.pointerdown={pick(entry, event)}
    >
      <g transform="translate({geometry.lane(person)} {if person == :viola { 9 } else { -6 }}) scale(1.15)">
        <Figure
          person={person}
          is_whistling={is_whistling(entry) or is_performing}
          stride={4.0 * (morning.time * tau).sin()}
        />
      </g>
    </g>
  } else {
    has_left = morning.time > F64(entry.outing.departure)
    building = if has_left { entry.resident.destination else return } else { entry.resident.home }
    <g
      class="indoors person-{person.name}"
      transform="{center(building).translation()} translate(0 21) scale(0.68)"
    >
      <Figure person={person} is_whistling={false}/>
    </g>
  }
}

// It goes below anyone who's near the top of the map, and is kept clear of the sides.
view Bubble(member: Member, sounding: Int) {
  at = center(member.spot)
  side = if member.spot.y < 2 { 1.0 } else { -1.0 }
  middle = Point { x: at.x.clamp(110.0, F64(geometry.width) - 110.0), y: at.y - 8.0 + side * 80.0 }

  <g class="bubble person-{member.person.name}" transform={middle.translation()}>
    <path d="M {at.x - middle.x - 9.0} {-side * 34.0} l 9 {-side * 11.0} l 9 {side * 11.0} z"/>
    <rect x="-105" y="-34" width="210" height="68" rx="18"/>
    <TunePicture notes={member.tune} sounding={sounding} x="-99" y="-30" width="198" height="60"/>
  </g>
}
