// The bar at the top of the page, where a puzzle is chosen.
import icons { Icon }
import widgets/tabs
import ../game
import ../jukebox
import ../progress
import ../rules/puzzles
import ./help { HelpButton }
import ./tool { Tool }

const puzzle_indexes = List.filled_by(puzzles.all.size, i => i)

pub view Masthead() {
  <header>
    <h1>"Whistled " <em>"Across"</em> " Town"</h1>
    <p class="tagline muted">"Everyone mishears it. Get it to Viola’s window just right."</p>
    <tabs.Tabs
      id="mornings"
      class="mornings"
      aria-label="Mornings"
      items={puzzle_indexes}
      selected={game.puzzle_index}
      on.select={game.open(value)}
    >
      view label(index) {
        <span class="sr-only">"Morning "</span> "{index + 1}"
        if progress.has_tick(puzzles.all[index]) {
          <span class="solved">
            <Icon name={icons.check}/><span class="sr-only">", solved"</span>
          </span>
        } else if progress.has_either_mark(puzzles.all[index]) {
          <span class="solved with-nudge">
            <Icon name={icons.footprints}/><span class="sr-only">", solved with a nudge"</span>
          </span>
        }
      }
    </tabs.Tabs>
    <div class="tools">
      <Tool
        label={if progress.is_muted { "Unmute" } else { "Mute" }}
        icon={if progress.is_muted { icons.volume_x } else { icons.volume_2 }}
        on.click={jukebox.toggle_mute()}
      />
      <HelpButton/>
    </div>
  </header>
}
