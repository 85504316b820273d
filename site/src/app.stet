// A puzzle about steering a whistled tune through a town of people who mishear it.
import widgets/tabs
import widgets/toasts
import widgets/tooltips
import ./sound/speaker { Speaker }
import ./sound/synth { Synth }
import ./views/clock_bar { ClockBar }
import ./views/family_tree { FamilyTree }
import ./views/masthead { Masthead }
import ./views/request { Request }
import ./views/timetable { Timetable }
import ./views/town_map { TownMap }

with Speaker = Synth {}

view Page() {
  <main>
    <Masthead/>
    <tabs.Panel id="mornings" class="board">
      <Request/>
      <section class="panel stage" aria-label="The morning">
        <TownMap/>
        <ClockBar/>
      </section>
      <Timetable/>
      <FamilyTree/>
    </tabs.Panel>
    <toasts.ToastList/>
    <tooltips.Tooltips/>
  </main>
}
