// Drawings of the townspeople, whose hats and hair tell them apart as well as their colors do.
import ../rules/person { Person }

pub view Portrait(person: Person) {
  <svg class="portrait person-{person.name}" viewBox="-19 -22 38 38" aria-hidden="true">
    <ellipse class="coat" cy="19" rx="12" ry="11"/>
    <Head person={person} is_whistling={false}/>
  </svg>
}

// A whole person, centered on their waist.
pub view Figure(person: Person, is_whistling: Bool, stride: F64 = 0.0) {
  match person {
    :coco => {
      <path class="post" d="M 0 8 v 16 M -12 10 h 24"/>
      <path class="coat" d="M -7 -8 h 15 q 2 14 -6 17 l -12 10 z"/>
      <path class="wing" d="M -5 -4 q 9 3 -2 14 z"/>
    }
    :viola => <path class="coat" d="M -11 14 q 0 -18 11 -18 q 11 0 11 18 z"/>
    else => {
      <ellipse class="shade" cy="17" rx="10" ry="3"/>
      <path class="legs" d="M -3 9 l {stride} 7 M 3 9 l {-stride} 7"/>
      <path class="coat outlined" d="M -9 11 q 0 -16 9 -16 q 9 0 9 16 z"/>
    }
  }
  <g transform="translate(0 -12)"><Head person={person} is_whistling={is_whistling}/></g>
}

view Head(person: Person, is_whistling: Bool) {
  if person == :coco {
    <path class="wing" d="M -6 -4 l -5 -10 l 7 3 l 1 -8 l 7 12 z"/>
    <circle class="coat" cy="1" r="9"/>
    <path class="straw" d="M 6 -3 q 10 1 6 11 q -2 -4 -6 -3 z"/>
    <circle class="linen" cx="1" cy="-1" r="3.2"/>
    <path class="eyes" d="M 1.5 -1 h 0"/>
  } else {
    <circle class="skin skin-{Int(person) % 3}" r="10"/>
    <Hat person={person}/>
    <path class="eyes" d="M -3.8 0.5 h 0 M 3.8 0.5 h 0"/>
    if is_whistling {
      <circle class="line" cx="1" cy="6" r="1.5"/>
    } else {
      <path class="line" d="M -2.5 5.5 q 2.5 2 5 0"/>
    }
  }
}

view Hat(person: Person) {
  match person {
    :bruno => {
      <path class="linen" d="M -8 -5 v -5 a 5 5 0 1 1 3 -8 a 6 6 0 0 1 10 0 a 5 5 0 1 1 3 8 v 5 z"/>
    }
    :pip => <path class="coat" d="M -10 -3 a 10 10 0 0 1 19.5 -3 q 6 0 7 3 z"/>
    :flora => {
      <path class="straw" d="M -17 -3 q 2 -4 9 -5 a 8 8 0 0 1 16 0 q 7 1 9 5 z"/>
      <circle class="coat" cx="6" cy="-9" r="3.6"/>
    }
    :otto => {
      <path class="coat" d="M -13 -4 v -3 h 5 l -1 -12 h 18 l -1 12 h 5 v 3 z"/>
      <path class="linen" d="M -10 1 q 10 5 20 0 q 0 10 -10 13 q -10 -3 -10 -13 z"/>
    }
    :wanda => {
      <path
        class="hair"
        d="M -11 0 a 11 11 0 0 1 7 -10 a 5 5 0 1 1 8 0 a 11 11 0 0 1 7 10 l -11 -7 z"
      />
      <circle class="line" cx="-3.8" cy="0.5" r="3.3"/>
      <circle class="line" cx="3.8" cy="0.5" r="3.3"/>
    }
    :sam => <path class="coat" d="M -15 0 l 6 -7 l 2 -8 h 14 l 2 8 l 6 7 q -15 -7 -30 0 z"/>
    :lena => {
      <path class="hair" d="M -12 8 q -2 -18 12 -18 q 14 0 12 18 h -4 v -12 h -16 v 12 z"/>
      <ellipse class="coat" cy="-9" rx="13" ry="5" transform="rotate(-14)"/>
    }
    :zara => {
      <path class="hair" d="M 8 -7 q 12 0 7 16 q -2 -9 -7 -10 z"/>
      <path class="coat" d="M -11 -3 l 2 -4 l -2 -7 h 22 l -2 7 l 2 4 z"/>
      <circle class="straw" cy="-9" r="2"/>
    }
    :viola => {
      <path
        class="silver"
        d="M -10 4 a 6 6 0 0 1 0 -11 a 10 9 0 0 1 20 0 a 6 6 0 0 1 0 11 q -1 -8 -10 -10 q -9 2 -10 10 z"
      />
    }
    :coco => {}
  }
}
