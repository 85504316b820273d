// The town's clock, which the player can wind by hand or set running.
import ./game
import ./jukebox { Source }
import ./progress
import ./rules/family { Member }
import ./rules/person { Person }
import ./rules/town
import ./rules/tune { Tune }

const ms_per_minute = 420.0

pub type Phase = planning | playing | paused

pub var phase = Phase.planning

// Minutes since seven o'clock. It's fractional only so that people can be drawn between tiles.
pub var time = 0.0

// The last person to have tried out a tune since the clock was wound. Viola has the last word.
pub var latest: Member? = none

pub live is_won = @latest is some(member) and member.wins(game.puzzle.song.opening)
pub live minute = @time.floor().to_int_clamped(0, game.puzzle.deadline)

// What's narrated and applauded is never left over from other plans, or from another morning.
tested claim if @latest is some(member) { game.family.members.has(member) }

pub fn play_or_pause() {
  if @phase == :playing {
    pause()
    return
  }

  // A stop that's still held isn't saved, so a win that relied on it could be lost.
  game.end_drag(:stop_put_back)
  jukebox.stop()
  if @phase == :planning { wind_to(0) }
  @phase = :playing
}

pub fn pause() {
  if @phase == :playing { @phase = :paused }
  jukebox.stop()
}

// After this, playing starts again from seven o'clock.
pub fn wind_to(new_minute: Int) {
  jukebox.stop()
  @phase = :planning
  @time = F64(new_minute)
  @latest = none
}

// A morning that was played under other plans can't be resumed.
pub fn interrupt() { wind_to(@minute) }

pub fn skip_to_end() {
  wind_to(game.puzzle.deadline)
  for member in game.family.members { game.hear(member) }
  @latest = game.family.member(:viola)
  if @is_won { celebrate() }
}

// Plays a tune that the player asked for, and holds the morning so that it isn't whistled over.
pub fn listen_to(source: Source, performer: Person, notes: Tune) {
  pause()
  jukebox.play(source, performer, notes)
}

task run_clock {
  run while @phase == :playing

  for next in 0..=game.puzzle.deadline {
    if F64(next) < @time { continue }
    await advance_to(F64(next))
    debuts = game.family.members.filter(member => member.minute == next)
    for member in debuts { await perform(member) }
  }

  @phase = :planning
  @latest = game.family.member(:viola)
}

fn advance_to(goal: F64) {
  var last_frame = await Window.next_frame()
  while @time < goal {
    now = await Window.next_frame()

    // A hidden tab gets no frames, so a long gap counts as a short one.
    @time = min(@time + min(now - last_frame, 100.0) / ms_per_minute, goal)
    last_frame = now
  }
}

// The clock stands still while each new version is tried out, so that it's heard by itself.
fn perform(member: Member) {
  game.hear(member)

  // Nobody interrupts Viola's song.
  if @is_won { return }
  @latest = member
  if @is_won {
    celebrate()
    return
  }

  pan = F64(member.spot.x) / F64(town.columns - 1) - 0.5
  jukebox.play(:learned_by(member.person), member.person, member.tune, pan: pan)
  await until jukebox.is_silent
  await sleep(250ms)
}

fn celebrate() {
  proved require @is_won

  progress.note_won(game.puzzle)
  jukebox.recite(game.puzzle.song)
}
