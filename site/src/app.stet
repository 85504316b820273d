// A puzzle about steering a whistled tune through a town of people who mishear it.
import widgets/tabs
import ./game
import ./views/masthead { Masthead }
import ./views/town_map { TownMap }

view Page() {
  <main>
    <Masthead/>
    <tabs.Panel id="mornings" class="board">
      <section class="panel request">
        <h2>{game.puzzle.title}</h2>
        <p>{game.puzzle.story}</p>
      </section>
      <section class="panel stage" aria-label="The morning">
        <TownMap/>
      </section>
    </tabs.Panel>
  </main>
}
