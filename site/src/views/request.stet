// What the puzzle asks for: the tune that the morning starts with, and the one it should end with.
import icons { Icon }
import ../game
import ../jukebox { Source }
import ../morning
import ../rules/person { Person }
import ../rules/tune { Tune }
import ./tune_picture { TunePicture }

pub view Request() {
  <section class="panel request">
    <h2>{game.puzzle.title}</h2>
    <p>{game.puzzle.story}</p>
    <div class="ends">
      <End
        label="Bruno whistles"
        source={:first_tune}
        person={:bruno}
        notes={game.puzzle.first_tune}
      />
      <Icon name={icons.arrow_right}/>
      <End label="Viola wants" source={:request} person={:viola} notes={game.puzzle.song.opening}/>
    </div>
  </section>
}

view End(label: Str, source: Source, person: Person, notes: Tune) {
  <button
    class="plain tune-card person-{person.name}"
    on.click={morning.listen_to(source, person, notes)}
  >
    <span class="card-title"><strong>{label}</strong><Icon name={icons.circle_play}/></span>
    <TunePicture notes={notes} sounding={jukebox.sounding_note(source)}/>
  </button>
}
