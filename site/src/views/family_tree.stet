// The family tree of tunes. Its branches follow the plans as they're changed, but each tune stays
// hidden until the player has heard it.
import icons { Icon }
import ../game
import ../jukebox
import ../morning
import ../rules/diagnosis { Standing, blame, faults }
import ../rules/family { Member }
import ../rules/person { Person }
import ../rules/puzzle { clock_time }
import ./figures { Portrait }
import ./tune_picture { TunePicture }

pub view FamilyTree() {
  live residents = game.puzzle.setting.residents
  live left_out = @residents.filter(resident => game.family.member(resident.person) is none)

  <section class="panel family">
    <header>
      <h2>"Family tree"</h2>
      <p class="verdict" role="status">{verdict()}</p>
    </header>
    <ul class="tree" style.--people={@residents.size}>
      if game.family.member(:bruno) is some(baker) { <Branch member={baker}/> }
    </ul>
    if not @left_out.is_empty() {
      <h3 id="out-of-earshot">"Out of earshot"</h3>
      <ul class="apart" aria-labelledby="out-of-earshot">
        for resident in @left_out { <LeftOut person={resident.person}/> }
      </ul>
    }
  </section>
}

fn verdict() -> Text {
  viola =
    game.family.member(:viola) else return "As planned, nobody whistles within earshot of Viola."
  if not game.has_heard(viola) {
    return "A tune will reach Viola at {clock_time(viola.minute)}. Play the morning to hear it."
  }

  wanted = game.puzzle.song.opening
  if viola.wins(wanted) { return "Every pitch and every length is right." }
  culprit = game.recipes.culprit(viola.lineage) else panic("a wrong tune has gone astray somewhere")
  "It reached Viola with {faults(viola.tune, wanted)}. {blame(culprit)}"
}

view Branch(member: Member) {
  live pupils = game.family.pupils(member.person)

  <li>
    if game.has_heard(member) {
      <HeardTune member={member}/>
    } else {
      <UnheardTune member={member}/>
    }
    if not @pupils.is_empty() {
      <ul aria-label="Learned from {member.person.title}">
        for pupil in @pupils { <Branch member={pupil}/> }
      </ul>
    }
  </li>
}

view HeardTune(member: Member) {
  live person = member.person
  live standing = game.recipes.standing(member)

  <button
    class="plain tune-card person-{@person.name} standing-{@standing.name}"
    class.to-window={game.family.line_to_window().has(@person)}
    on.click={morning.listen_to(:learned_by(@person), @person, member.tune)}
  >
    <Title person={member.person} minute={member.minute}/>
    <TunePicture
      notes={member.tune}
      sounding={jukebox.sounding_note(:learned_by(@person))}
      wanted={if @person == :viola { game.puzzle.song.opening } else { member.tune }}
    />
    <span class="card-title">
      <span class="standing">{remark(@standing, @person == :viola)}</span>
      <Icon name={icons.circle_play}/>
    </span>
  </button>
}

table remark(standing: Standing, is_at_window: Bool) -> Str {
  :on_course      | false => "On course"
  :on_course      | true  => "Just right"
  :no_way_through | _     => "No way through"
  :went_astray    | false => "Went astray here"
  :went_astray    | true  => "Not finished"
  :already_astray | _     => "Already astray"
}

view UnheardTune(member: Member) {
  <div class="tune-card unheard person-{member.person.name}">
    <Title person={member.person} minute={member.minute}/>
    <span class="tune" aria-hidden="true">"?"</span>
    <span class="standing">"Not heard yet"</span>
  </div>
}

view LeftOut(person: Person) {
  <li>
    <div class="tune-card left-out person-{person.name}">
      <Title person={person}/>
      <Icon name={icons.ear_off}/>
    </div>
  </li>
}

view Title(person: Person, minute: Int? = none) {
  <span class="card-title name">
    <Portrait person={person}/>
    <strong>{person.title}</strong>
    if minute is some(learned_at) { <span class="muted">{clock_time(learned_at)}</span> }
  </span>
}
