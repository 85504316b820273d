// Plays one tune at a time, and knows which of its notes is sounding.
import ./rules/person { Person }
import ./rules/tune { Tune }
import ./sound/score
import ./sound/speaker { Speaker }

// Where on the page a tune is shown.
pub type Source = first_tune | request | learned_by(Person)

data Position { source: Source, note: Int }

var position: Position? = none

// The place of the note that's sounding, if that's in this source's tune.
pub fn sounding_note(source: Source) -> Int? {
  now = try @position
  if now.source == source { now.note } else { none }
}

pub action play(source: Source, performer: Person, notes: Tune, pan: F64 = 0.0) {
  restart if running

  Speaker.play(score.solo(performer, notes), pan)
  for i, note in notes {
    @position = Position { source, note: i }
    await sleep(score.duration(note.length))
  }

  @position = none
}

pub fn stop() {
  play.stop()
  Speaker.hush()
  @position = none
}
