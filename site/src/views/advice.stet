// Help for a player who's stuck: hints, which name the people, and nudges, which name a walk.
import icons { Icon }
import ../game
import ../nudging
import ../rules/change { Change }
import ../rules/nudge { Nudge }
import ../rules/person { Person }
import ../rules/puzzle { clock_time }
import ./figures { Portrait }
import ./town_map { TownMap }

// Whether the errands were below the map, as style.css has it, when "Show me" was last pressed.
var is_shown_under_map = false

// Each press of "Hint" gives away one more person in a winning line.
pub view Advice(line: [Person]) {
  var shown = 0

  // It keeps the focus if a nudge's button goes while it has it.
  <footer id="advice" class="advice" tabindex="-1">
    <div class="hint">
      <button class="ghost small" disabled={@shown == line.size} on.click={@shown += 1}>
        <Icon name={icons.lightbulb}/>"Hint"
      </button>
      <button id="nudge" class="ghost small" on.click={ask()}>
        <Icon name={icons.footprints}/>"Nudge"
      </button>
      if game.is_nudged { <span class="badge">"Nudged"</span> }
      <p aria-live="polite">
        if @shown > 0 {
          "Try Bruno "
          for person in line[..@shown] {
            <span>"→ " <Portrait person={person}/>"{person.title} "</span>
          }
          if @shown == line.size { "→ Viola" } else { "→ …" }
        }
      </p>
    </div>
    <div aria-live="polite">
      if nudging.current is some(nudge) { <Offer nudge={nudge}/> }
    </div>
  </footer>
}

// The errands are often taller than the screen, so new words could appear below its foot.
fn ask() {
  nudging.ask()
  Window.scroll_into_view("advice")
}

fn show() {
  nudging.show()
  @is_shown_under_map = Window.matches_media("(width < 62rem)")
  if @is_shown_under_map {
    Window.focus("instruction")
    Window.scroll_into_view("advised-map")
  } else {
    Window.scroll_into_view("advice")
  }
}

fn use_it() {
  nudging.use_it()
  Window.focus("nudge")
}

view Offer(nudge: Nudge) {
  <div class="nudge">
    <p>{finding(nudge)}</p>
    if nudge.change() is not none {
      <button class="small" aria-describedby="nudge-cost" on.click={show()}>"Show me"</button>
      <small id="nudge-cost" class="muted">
        "“Show me” makes this morning nudged. A win still solves it, but earns no tick until you "
        "start over."
      </small>
    }
    if not @is_shown_under_map and nudging.suggestion is some(change) {
      <Instruction change={change}/>
    }
  </div>
}

// The foot of the errands can be more than a screen below the map, so the words come to the map.
pub view AdvisedMap() {
  <div id="advised-map">
    <TownMap/>
    if @is_shown_under_map and nudging.suggestion is some(change) {
      <div class="nudge"><Instruction change={change}/></div>
    }
  </div>
}

view Instruction(change: Change) {
  <p id="instruction" tabindex="-1">{instruction(change)}</p>
  <button class="primary small" on.click={use_it()}>"Use it"</button>
}

fn finding(nudge: Nudge) -> Text {
  match nudge {
    :plans_win => "These plans win. Play the morning."
    :one_walk(change) => "Changing one walk can win. Look at {change.person().title}’s."
    :two_walks(change) => "Changing two walks can win. Start with {change.person().title}’s."
    :way_to_go(change) => "There’s a way to go yet. Start with {change.person().title}’s."
    :unpin(person) =>
      "No nudge can find a win with these pins. Try unpinning {person.title}’s walk."
  }
}

fn instruction(change: Change) -> Text {
  start = "Have {change.person().title} leave at {clock_time(change.entry().plan.departure)}"
  match change.stops(game.schedule) {
    :kept => "{start}."
    :no_stops => "{start}, with no stops."
    :one_stop => "{start}, with one stop, where it’s marked."
  }
}
