// A row for each person, with their habit and a bar for their walk that slides along the morning.
import icons
import ../game
import ../morning
import ../nudging
import ../rules/person { Person }
import ../rules/puzzle { clock_time }
import ../rules/schedule { Entry }
import ./advice { Advice }
import ./figures { Portrait }
import ./help { Primer }
import ./suggestion { SuggestedBar }
import ./tool { Tool }
import ./track { Track }

pub view Timetable() {
  <section class="panel timetable" style.--minutes={game.puzzle.deadline + 1}>
    <header>
      <h2>"Errands"</h2>
      <p class="muted">"All done by {clock_time(game.puzzle.deadline)}"</p>
      <Tool
        label="Undo"
        icon={icons.undo_2}
        disabled={not game.can_undo}
        on.click={game.undo_change()}
      />
      <Tool
        label="Redo"
        icon={icons.redo_2}
        disabled={not game.can_redo}
        on.click={game.redo_change()}
      />
      <Tool
        label="Start over"
        icon={icons.eraser}
        disabled={not game.can_start_over}
        on.click={game.start_over()}
      />
    </header>
    <ul key={game.puzzle.id}>
      for entry in game.schedule.entries key entry.resident.person { <Row entry={entry}/> }
    </ul>
    if game.puzzle_index < 2 { <Primer/> }
    <Advice key={game.puzzle.id} line={game.puzzle.hint}/>
  </section>
}

view Row(entry: Entry) {
  live person = entry.resident.person

  <li class="person-{@person.name}" class.chosen={@person == game.selected}>
    if entry.resident.is_walker() {
      <button
        class="plain who"
        aria-pressed={@person == game.selected}
        on.click={game.select(@person)}
      >
        <Name person={@person}/>
      </button>
      <Departure entry={entry}/>
      <Tool
        class="pin"
        label="Pin {@person.title}’s walk"
        icon={icons.pin}
        aria-pressed={game.pins.has(@person)}
        on.click={game.toggle_pin(@person)}
      />
    } else {
      <div class="who"><Name person={@person}/></div>
      <p class="muted stays">
        if @person == :viola { "Listens at her window" } else { "Stays on her perch" }
      </p>
      <div class="track at-home"><Marks person={@person}/></div>
    }
  </li>
}

view Name(person: Person) {
  <Portrait person={person}/>
  <span>
    <strong>{person.title}</strong> <span class="muted job">" {person.job}"</span>
    <small>
      if person == :bruno { "Starts the tune" } else { {person.habit.summary} }
    </small>
  </span>
}

// The slider's thumb is as long as the walk, so it can't be pushed past the end of the morning.
view Departure(entry: Entry) {
  live person = entry.resident.person
  live outing = entry.outing

  <Track class="track" person={@person} style.--outdoors={@outing.path.size}>
    if nudging.suggestion is some(change) and change.person() == @person {
      <SuggestedBar change={change}/>
    }
    <input
      type="range"
      aria-label="{@person.title} leaves at"
      aria-valuetext={clock_time(@outing.departure)}
      min="0"
      max={game.puzzle.deadline - @outing.duration()}
      value={@outing.departure}
      disabled={game.pins.has(@person)}
      on.input={game.try_departure(@person, value)}
      on.change={game.end_drag(:bar_released)}
    />
    <Marks person={@person}/>
  </Track>
  <span class="times">
    <strong>{clock_time(@outing.departure)}</strong>
    <small>"to {clock_time(@outing.arrival())}"</small>
  </span>
}

// The clock's hand, and the portrait of this person's teacher at the minute when they learn.
view Marks(person: Person) {
  <span class="now" style.--at={morning.minute}></span>
  if game.family.member(person) is some(member) and member.teacher() is some(teacher) {
    <span
      class="lesson"
      style.--at={member.minute}
      role="img"
      aria-label="Hears {teacher.title} at {clock_time(member.minute)}"
    >
      <Portrait person={teacher}/>
    </span>
  }
}
