// Houses and shops. Only those that matter to the puzzle are brightly colored, in their person's
// color, so that the map can be read at a glance.
import icons { Icon }
import ../rules/person { Person }
import ../rules/puzzle { Resident }
import ../rules/town { Spot }

pub view Building(spot: Spot, residents: [Resident]) {
  <ellipse class="shade" cy="32" rx="28" ry="5"/>
  if residents.first_where(it => it.home == spot) is some(owner) {
    if owner.person == :viola { <ViolasHouse/> } else { <Home person={owner.person}/> }
  } else if residents.first_where(it => it.destination == spot) is some(visitor) {
    <Shop person={visitor.person}/>
  } else {
    <House shape={(spot.x * 7 + spot.y * 5) % 3}/>
  }
}

const roofs: List<Text> = [
  "M -25 1 l 7 -17 h 36 l 7 17 z",
  "M -24 1 L 0 -21 L 24 1 z",
  "M -21 1 v -7 h 7 v -7 h 7 v -7 h 14 v 7 h 7 v 7 h 7 v 7 z",
]

view House(shape: Int) {
  <g class="house shape-{shape}">
    <rect class="wall" x="-22" width="44" height="32" rx="2"/>
    <path class="roof" d={roofs[shape]}/>
    <path class="panes" d="M -16 9 h 8 v 9 h -8 z M 8 9 h 8 v 9 h -8 z M -4 16 h 8 v 16 h -8 z"/>
  </g>
}

view Home(person: Person) {
  <g class="home person-{person.name}">
    <rect class="roof" x="11" y="-21" width="5" height="14"/>
    <rect class="wall" x="-23" width="46" height="32" rx="2"/>
    <path class="roof" d="M -27 2 L 0 -24 L 27 2 z"/>
    <path class="lamps" d="M -18 10 h 8 v 10 h -8 z M 10 10 h 8 v 10 h -8 z"/>
    <path class="door" d="M -6 32 v -14 a 6 6 0 0 1 12 0 v 14 z"/>
    <text y="-2">{person.initial()}</text>
  </g>
}

fn sign(person: Person) -> icons.Drawing {
  match person {
    :bruno => icons.coffee
    :pip => icons.newspaper
    :flora => icons.flower
    :otto => icons.clock
    :wanda => icons.book_open
    :sam => icons.fish
    :lena => icons.palette
    :zara => icons.mail
    :coco | :viola => icons.music
  }
}

view Shop(person: Person) {
  <g class="shop person-{person.name}">
    <rect class="wall" x="-24" y="-16" width="48" height="48" rx="2"/>
    <rect class="roof" x="-25" y="-17" width="50" height="2"/>
    <path class="lamps" d="M -19 12 h 22 v 14 h -22 z"/>
    <path class="door" d="M 8 12 h 11 v 20 h -11 z"/>
    <rect class="roof" x="-26" y="3" width="52" height="9" rx="2"/>
    <path class="stripes" d="M -16 2 v 11 m 10.7 0 v -11 m 10.7 0 v 11 m 10.7 0 v -11"/>
    <circle class="door" cy="-13" r="12"/>
    <g class="sign" transform="translate(-8 -21)">
      <Icon name={sign(person)} width="16" height="16"/>
    </g>
  </g>
}

view ViolasHouse() {
  <g class="person-viola">
    <rect class="wall" x="-25" y="-16" width="50" height="48" rx="2"/>
    <path class="roof" d="M -28 -15 l 8 -11 h 40 l 8 11 z"/>
    <path class="lamps" d="M -15 24 v -21 a 15 15 0 0 1 30 0 v 21 z"/>
    <path class="door" d="M -23 -3 h 7 v 27 h -7 z M 16 -3 h 7 v 27 h -7 z"/>
    <rect class="roof" x="-18" y="25" width="36" height="2"/>
  </g>
}
