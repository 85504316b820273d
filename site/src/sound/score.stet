// Turns tunes into tones, each with its time and its frequency.
import ../rules/person { Person }
import ../rules/puzzle { Song }
import ../rules/tune { Note }

const beat_ms = 170
const middle_c_hertz = 261.63

// `overtones` is how strong each partial is, compared with the one below it. A vibrato has a rate
// in hertz and a depth in cents, and `scoop` is how many cents flat a note begins.
pub data Voice {
  overtones: F64,
  vibrato_rate: F64 = 0.0,
  vibrato_depth: F64 = 0.0,
  scoop: F64 = 0.0,
  is_struck: Bool = false,
}

// Its start and its length are in seconds.
pub data Tone { start: F64, length: F64, hertz: F64, loudness: F64, voice: Voice }

const piano = Voice { overtones: 0.42, is_struck: true }

fn lips(overtones: F64, vibrato_rate: F64, vibrato_depth: F64, scoop: F64) -> Voice {
  Voice { overtones, vibrato_rate, vibrato_depth, scoop }
}

table voice_of(person: Person) -> Voice {
  :bruno => lips(0.06, 5.5, 12.0, 60.0)
  :pip   => lips(0.14, 7.0, 5.0, 110.0)
  :flora => lips(0.02, 6.2, 24.0, 40.0)
  :otto  => lips(0.2, 4.2, 26.0, 80.0)
  :wanda => lips(0.01, 5.0, 6.0, 10.0)
  :sam   => lips(0.25, 4.8, 14.0, 140.0)
  :lena  => lips(0.08, 5.8, 20.0, -50.0)
  :zara  => lips(0.16, 8.0, 9.0, 30.0)
  :coco  => lips(0.5, 17.0, 28.0, 220.0)
  :viola => piano
}

pub fn duration(beats: Int) -> Duration { Duration.from_ms(beats * beat_ms) }

fn seconds(beats: Int) -> F64 { F64(beats * beat_ms) / 1000.0 }

fn line(notes: [Note], voice: Voice, octave: Int, loudness: F64) -> List<Tone> {
  var tones = List<Tone>(), beat = 0
  for note in notes {
    hertz = middle_c_hertz * 2.0.pow(F64(octave) + F64(note.semitones()) / 12.0)
    tones.push(Tone { start: seconds(beat), length: seconds(note.length), hertz, loudness, voice })
    beat += note.length
  }

  tones
}

pub fn solo(performer: Person, notes: [Note]) -> List<Tone> {
  line(notes, voice_of(performer), 1, 0.25)
}

// The whole song on Viola's piano. Each chord is a bass note, and a triad that's kept below the
// tune.
pub fn recital(song: Song) -> List<Tone> {
  var tones = solo(:viola, song.opening + song.rest) + line(song.chords, piano, -1, 0.11)
  for steps_up in [0, 2, 4] {
    part = song.chords.map(root => Note { ..root, pitch: (root.pitch + steps_up) % 7 })
    tones.append(line(part, piano, 0, 0.05))
  }

  tones
}
