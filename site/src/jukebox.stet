// Plays one tune at a time, and knows which of its notes is sounding.
import ./progress
import ./rules/person { Person }
import ./rules/puzzle { Song }
import ./rules/tune { Tune }
import ./sound/score
import ./sound/speaker { Speaker }

// Where on the page a tune is shown.
pub type Source = first_tune | request | learned_by(Person) | recital

data Position { source: Source, note: Int }

var position: Position? = none

pub live is_silent = @position is none
pub live is_reciting = @position?.source == :recital

// The place of the note that's sounding, if that's in this source's tune.
pub fn sounding_note(source: Source) -> Int? {
  now = try @position
  if now.source == source { now.note } else { none }
}

pub fn play(source: Source, performer: Person, notes: Tune, pan: F64 = 0.0) {
  if not progress.is_muted { Speaker.play(score.solo(performer, notes), pan) }
  follow(source, notes)
}

pub fn recite(song: Song) {
  if not progress.is_muted { Speaker.play(score.recital(song), 0.0) }
  follow(:recital, song.opening + song.rest)
}

pub fn stop() {
  follow.stop()
  Speaker.hush()
  @position = none
}

pub fn toggle_mute() { progress.set_muted(not progress.is_muted) }

// Whichever tab did the muting, the sound stops, and the notes go on lighting up.
pub fn catch_up() {
  if progress.is_muted { Speaker.hush() }
}

action follow(source: Source, notes: Tune) {
  restart if running

  for i, note in notes {
    @position = Position { source, note: i }
    await sleep(score.duration(note.length))
  }

  @position = none
}
