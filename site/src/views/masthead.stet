// The bar at the top of the page, where a puzzle is chosen.
import widgets/tabs
import ../game
import ../rules/puzzles

const puzzle_indexes = List.filled_by(puzzles.all.size, i => i)

pub view Masthead() {
  <header>
    <h1>"Whistled " <em>"Across"</em> " Town"</h1>
    <tabs.Tabs
      id="mornings"
      class="mornings"
      aria-label="Mornings"
      items={puzzle_indexes}
      selected={game.puzzle_index}
      on.select={game.open(value)}
    >
      view label(index) {
        <span class="sr-only">"Morning "</span> "{index + 1}"
      }
    </tabs.Tabs>
  </header>
}
