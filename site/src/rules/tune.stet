// Notes and tunes, and the short notation that the puzzles are written in.

const letters: List<Text> = ["C", "D", "E", "F", "G", "A", "B"]
const semitones_above_c = [0, 2, 4, 5, 7, 9, 11]
const steps_in_octave = 7

pub type Beats = Int where it >= 1

// A pitch counts steps of the C major scale, so every mishearing stays in key. 0 is C and 1 is D.
pub data Note { pitch: Int, length: Beats }

pub type Tune = List<Note>

pub fn Note.letter(self) -> Text { letters[@pitch.floor_mod(steps_in_octave)] }

pub fn Note.semitones(self) -> Int {
  12 * @pitch.floor_div(steps_in_octave) + semitones_above_c[@pitch.floor_mod(steps_in_octave)]
}

pub fn Note.pitch_name(self) -> Text {
  octave = if @pitch < 0 { "low " } else if @pitch >= steps_in_octave { "high " } else { "" }
  "{octave}{@letter()}"
}

// Spells a tune out for someone who can't see its picture, with each note's length in beats.
pub fn spell(notes: [Note]) -> Text {
  notes.map(note => "{note.pitch_name()} {note.length}").join(", ")
}

// Reads notes such as "G,1 C2 E'4". Each is a letter and a length, with a comma between them for
// the octave below or an apostrophe for the one above. Only the source's own tunes are read, so a
// mistake in one is a bug.
pub fn parse(notation: Str) -> Tune {
  notation.words().list().map(word => parse_note(word) else panic("a note is misspelled"))
}

fn parse_note(word: Str) -> Note? {
  step = try letters.find_where(letter => word.starts_with(letter))
  octave = if word.has(',') { -1 } else if word.has('\'') { 1 } else { 0 }
  length = try word[1 + octave.abs()..].to_int()
  Note { pitch: step + octave * steps_in_octave, length: try Beats.of(length) }
}

// How one place in a tune compares with the same place in the melody that was asked for.
pub type Mark = right | wrong_pitch | wrong_length | wrong_both | extra | missing

fn mark(heard: Note?, wanted: Note?) -> Mark {
  got = heard else return :missing
  want = wanted else return :extra
  match (got.pitch == want.pitch, got.length == want.length) {
    (true, true) => :right
    (false, true) => :wrong_pitch
    (true, false) => :wrong_length
    (false, false) => :wrong_both
  }
}

pub fn compare(heard: [Note], wanted: [Note]) -> List<Mark> {
  List.filled_by(max(heard.size, wanted.size), i => mark(heard.get(i), wanted.get(i)))
}

pub fn is_match(heard: [Note], wanted: [Note]) -> Bool {
  // Winning requires every pitch and every length to match, with no note missing or to spare.
  claim result
    == (heard.size == wanted.size and every i in 0..wanted.size {
      heard[i].pitch == wanted[i].pitch and heard[i].length == wanted[i].length
    })

  compare(heard, wanted).all(it => it == :right)
}
