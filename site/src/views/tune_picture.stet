// A tune as a row of pills. A higher note is drawn higher, and each dot is one more beat.
import ../rules/tune { Note, compare, spell }

const pill = 15
const beat_width = 6
const gap = 3
const step_height = 5
const least_width = 164
const least_height = 46

data Placed { note: Note, x: Int, y: Int, width: Int }
data Layout { notes: List<Placed>, width: Int, height: Int }

// Most tunes fit the least size, and so share a scale. One that doesn't is drawn smaller.
fn lay_out(notes: [Note]) -> Layout {
  pitches = notes.map(note => note.pitch)
  (lowest, highest) = (pitches.min() else 0, pitches.max() else 0)
  tune_width = notes.sum(note => note_width(note) + gap) - gap
  tune_height = (highest - lowest) * step_height + pill
  (width, height) = (max(least_width, tune_width + 4), max(least_height, tune_height + 4))

  var placed = List<Placed>(), x = (width - tune_width) / 2
  for note in notes {
    y = (height - tune_height) / 2 + (highest - note.pitch) * step_height
    placed.push(Placed { note, x, y, width: note_width(note) })
    x += note_width(note) + gap
  }

  Layout { notes: placed, width, height }
}

fn note_width(note: Note) -> Int { pill + (note.length - 1) * beat_width }

// With `wanted`, the notes that differ from that melody are picked out.
pub view TunePicture(notes: [Note], sounding: Int? = none, wanted: [Note]? = none, ...svg) {
  live layout = lay_out(notes)
  live marks = compare(notes, wanted else notes)

  <svg
    class="tune"
    viewBox="0 0 {@layout.width} {@layout.height}"
    role="img"
    aria-label={spell(notes)}
    ...
  >
    for i, it in @layout.notes key i {
      <g
        class="note"
        class.sounding={sounding == i}
        class.wrong={@marks.get(i) != :right}
        transform="translate({it.x} {it.y})"
      >
        <rect width={it.width} height={pill} rx="7.5"/>
        <text x="7.5" y="11.2">{it.note.letter()}</text>
        for beat in 1..it.note.length { <circle cx={10 + beat * beat_width} cy="7.5" r="1.2"/> }
      </g>
    }
  </svg>
}
