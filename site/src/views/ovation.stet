// The banner under the map and the notes that fly over it, once Viola has her melody.
import icons { Icon }
import ../game
import ../jukebox
import ../progress
import ../rules/puzzles
import ./figures { Portrait }
import ./geometry { center }

pub view Ovation() {
  live has_every_song = puzzles.all.all(puzzle => progress.has_either_mark(puzzle))

  <div class="ovation">
    <Portrait person={:viola}/>
    <p>
      if @has_every_song {
        "“That’s every song I was missing. Thank you!”"
      } else {
        "“That’s the one!”"
      }
      <strong>{game.puzzle.song.title}</strong>
    </p>
    <button
      on.click={if jukebox.is_reciting { jukebox.stop() } else { jukebox.recite(game.puzzle.song) }}
    >
      if jukebox.is_reciting {
        <Icon name={icons.square}/> "Stop"
      } else {
        <Icon name={icons.piano}/> "Encore"
      }
    </button>
    if game.puzzle_index + 1 < puzzles.all.size {
      <button class="primary" on.click={game.open(game.puzzle_index + 1)}>
        "Next morning" <Icon name={icons.arrow_right}/>
      </button>
    }
  </div>
}

// Notes in everyone's colors stream out of the window while she plays.
pub view FlyingNotes() {
  residents = game.puzzle.setting.residents
  viola = residents.last() else return

  <g transform={center(viola.home).translation()} aria-hidden="true">
    for i in 0..36 {
      <path
        class="flying person-{residents[i % residents.size].person.name}"
        style.--number={i}
        d="M 0 0 a 7 5.5 -20 1 1 -3 -5 v -19 q 12 3 12 13 q -4 -6 -9 -6 z"
      />
    }
  </g>
}
