// A puzzle about steering a whistled tune through a town of people who mishear it.
import widgets/tabs
import widgets/toasts
import widgets/tooltips
import ./commands
import ./double_press
import ./morning
import ./progress
import ./sound/speaker { Speaker }
import ./sound/synth { Synth }
import ./views/advice { AdvisedMap }
import ./views/caption { Caption }
import ./views/clock_bar { ClockBar }
import ./views/family_tree { FamilyTree }
import ./views/masthead { Masthead }
import ./views/ovation { Ovation }
import ./views/request { Request }
import ./views/timetable { Timetable }

with Speaker = Synth {}

// Only a win marks a morning as solved, since whoever calls `celebrate` has to prove one.
claim never uses progress.note_won except [morning.celebrate]

// Nothing can save without keeping the claims about the solved mornings.
claim never uses Storage.set except [progress.write]

view Page() {
  <main on.keydown={commands.press(event)}>
    <Masthead/>
    <tabs.Panel id="mornings" class="board">
      <Request/>
      <section class="panel stage" aria-label="The morning">
        <AdvisedMap/>
        <Caption/>
        <ClockBar/>
        if morning.is_won { <Ovation/> }
      </section>
      <Timetable/>
      <FamilyTree/>
    </tabs.Panel>
    <toasts.ToastList/>
    <tooltips.Tooltips/>
  </main>
}
