// The rules, in brief for the first mornings and in full in a dialog.
import icons
import widgets/dialog
import widgets/shortcuts
import ../commands
import ./tool { Tool }
import ./town_map { key_guide }

pub view Primer() {
  <ol class="primer">
    <li><strong>"Plan."</strong> " Slide a bar to change when someone leaves home."</li>
    <li>
      <strong>"Meet."</strong> " Anyone next to a whistler picks up the tune, and mishears it."
    </li>
    <li>
      <strong>"Listen."</strong> " Viola needs every note right, the first time that she hears it."
    </li>
  </ol>
}

pub view HelpButton() {
  var is_open = false

  <Tool label="How to play" icon={icons.circle_question_mark} on.click={@is_open = true}/>
  if @is_open {
    <dialog.Dialog class="help" aria-label="How to play" on.close={@is_open = false}>
      <header>
        <h2>"How to play"</h2>
        <Tool label="Close" icon={icons.x} on.click={@is_open = false}/>
      </header>
      <Rules/>
      <h3>"Keys"</h3>
      <p>{key_guide}</p>
      <shortcuts.Sheet commands={commands.all}/>
    </dialog.Dialog>
  }
}

view Rules() {
  <p>
    "Viola has a song on the tip of her tongue. Plan everyone’s errands so that Bruno’s tune, "
    "misheard along the way, reaches her window with every pitch and every length right."
  </p>
  <h3>"Planning"</h3>
  <ul>
    <li>"Everyone walks a tile a minute, from home to the shop of their color."</li>
    <li>"Slide someone’s bar to change when they leave. Click streets to give them stops."</li>
    <li>
      "A walk takes the shortest way to each stop, and then to the shop. Where two equally short "
      "ways part, it prefers a step right on the map, then left, then down, then up."
    </li>
    <li>
      "Happy with a walk? Press the pin in its row, and nothing can change it until you press the "
      "pin again. “Start over” removes the pins along with the plans."
    </li>
    <li>"Wind the clock to see where everyone will be. A note on the map marks each meeting."</li>
    <li>"In a tune, a note lasts one beat, and one more for each dot."</li>
  </ul>
  <h3>"Overhearing"</h3>
  <ul>
    <li>
      "A whistle carries to the eight tiles around it. Walkers only hear or whistle outdoors."
    </li>
    <li>"Everyone keeps the first tune that they hear, changed once by their own habit."</li>
    <li>"They whistle it from the next minute on. Viola only listens."</li>
    <li>
      "Of several whistlers, the nearest is heard. A tie goes to whoever is higher in the list."
    </li>
  </ul>
  <h3>"The family tree"</h3>
  <ul>
    <li>
      "“On course” means that a tune has begun a line of people who would make the melody, and "
      "that some walks could bring them together in time. Those may not be the walks that you’ve "
      "planned, and somebody might still hear another tune first."
    </li>
    <li>
      "“No way through” means that others could mend the tune, but no walks would get it to Viola "
      "in time. The music works, and the map is the trouble."
    </li>
  </ul>
  <h3>"Hints and nudges"</h3>
  <ul>
    <li>"“Hint” names the people in one winning line. It’s free."</li>
    <li>
      "“Nudge” looks at your plans, and says whose walk to change. That’s free too. It tries every "
      "departure, with a walker’s present stops, no stops or just one stop."
    </li>
    <li>
      "“Show me” draws the suggested walk in dashes on yellow, and “Use it” makes the change. One "
      "nudge after another will always get you to a win."
    </li>
    <li>
      "Nudges work around pinned walks. If one can’t find a win that way, it says whose to unpin."
    </li>
    <li>
      "“Show me” makes the morning nudged. A win then solves it, but its tab gets footprints in "
      "place of the tick. To earn the tick, press “Start over” and win without “Show me”."
    </li>
  </ul>
}
