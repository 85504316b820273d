// The puzzle that's open, and the player's plans for it.
import extra/undo
import ./morning
import ./nudging
import ./progress
import ./rules/attempt { Attempt, is_untouched }
import ./rules/diagnosis { Recipes }
import ./rules/errand { Plan }
import ./rules/family { Family, Lineage, Member }
import ./rules/person { Person }
import ./rules/puzzles
import ./rules/schedule { Entry, Schedule }
import ./steering

// These are worked out as the page is built, so that opening a morning needs no search.
const recipes_by_puzzle = puzzles.all.map(Recipes.of)

pub var puzzle_index = progress.last_opened_index()
var settled = progress.load(puzzles.all[@puzzle_index])
var history = undo.History<Attempt>.new(max_steps: 200)

// What the plans will be if the drag that's under way is kept. It's the stop's while one is held,
// and otherwise the bars', since taking hold of either ends the other's drag.
var draft: Schedule? = none

// The person whose walk the map changes.
pub var selected = Person.bruno

// The tunes that have been heard in this puzzle, each known by the people whom it came through.
var heard = Set<Lineage>()

pub live puzzle = puzzles.all[@puzzle_index]
pub live schedule = @draft else @settled.plans
pub live family = Family.of(@schedule)
pub live recipes = recipes_by_puzzle[@puzzle_index]
pub live can_undo = @history.can_undo()
pub live can_redo = @history.can_redo()
pub live is_nudged = @settled.is_nudged
pub live pins = @settled.pins
pub live can_start_over = @is_nudged or not @pins.is_empty() or not is_untouched(@settled.plans)
pub live selected_entry: Entry = @schedule.entry(@selected) else panic("a stranger is selected")

// The proof that a wrong tune has a culprit needs the plans and the recipes to be of one puzzle.
tested claim @schedule.puzzle.id == @puzzle.id

// A reload would bring back just these plans, whatever other tabs have done.
tested claim @settled.plans == progress.load(@puzzle).plans
tested claim @is_nudged == progress.load(@puzzle).is_nudged
tested claim @pins == progress.load(@puzzle).pins

// Not even an unfinished drag changes a pinned walk.
tested claim @settled.keeps_pinned_walks(@settled.with_plans(@schedule))

pub fn open(index: Int) {
  if index == @puzzle_index { return }
  leave_plans()
  @history.clear()
  morning.wind_to(0)
  @puzzle_index = index
  @settled = progress.load(@puzzle)
  @selected = :bruno
  @heard = Set<Lineage>()
  progress.note_opened(@puzzle)
}

pub fn select(person: Person) { @selected = person }

pub fn try_departure(person: Person, departure: Int) {
  // A finger may still be on the bar that it held before the pin.
  if @pins.has(person) { return }
  end_drag(:stop_put_back)
  select(person)
  try_out(person, Plan { ..@selected_entry.plan, departure })
}

// Shows a plan without keeping it yet. Fails with the Refusal if it can't be walked.
pub fn try_out(person: Person, plan: Plan) {
  var changed = @schedule
  changed.set_plan(person, plan)
  if changed == @schedule { return }
  nudging.dismiss()
  @draft = changed
  morning.interrupt()
}

type Fate = goes_on | kept | abandoned

// What becomes of an unfinished drag, of the bars or of a stop, on each occasion that can end one.
pub table Occasion | bars: Fate | stop: Fate {
  bar_released     | :kept      | :goes_on
  map_pressed      | :kept      | :kept
  map_released     | :kept      | :kept
  stop_put_back    | :goes_on   | :abandoned
  pin_or_nudge     | :kept      | :abandoned
  plans_replaced   | :abandoned | :abandoned
}

pub fn end_drag(occasion: Occasion) {
  fate = if steering.is_holding_stop { occasion.stop } else { occasion.bars }
  match fate {
    :goes_on => {}
    :kept => keep_draft_as_step()
    :abandoned => {
      steering.forget_held_stop()
      discard_draft()
    }
  }
}

fn keep_draft_as_step() {
  changed = @draft.take() else return
  if changed == @settled.plans { return }
  @history.record(@settled)
  keep(@settled.with_plans(changed))
}

fn discard_draft() {
  if @draft.take() is some(dropped) and dropped != @settled.plans { morning.interrupt() }
}

// Nothing that was under way carries over to other plans.
fn leave_plans() {
  end_drag(:plans_replaced)
  steering.hide_cursor()
  nudging.dismiss()
}

pub fn start_over() {
  @history.record(@settled)
  switch_to(@settled.started_over())
}

pub fn toggle_pin(person: Person) {
  end_drag(:pin_or_nudge)
  @history.record(@settled)
  switch_to(@settled.with_pin_toggled(person))
}

pub fn note_nudged() { keep(@settled.nudged()) }

// Takes up the plans that a nudge has shown, as one step to undo.
pub fn adopt(plans: Schedule) {
  @history.record(@settled)
  switch_to(@settled.with_plans(plans))
}

pub fn undo_change() {
  var earlier = copy @settled
  if @history.undo(edit earlier) { switch_to(@settled.undone_to(earlier)) }
}

pub fn redo_change() {
  var later = copy @settled
  if @history.redo(edit later) { switch_to(@settled.redone_to(later)) }
}

fn switch_to(next: Attempt) {
  leave_plans()
  if not @settled.differs_only_in_pins(next) { morning.interrupt() }
  keep(next)
}

fn keep(next: Attempt) {
  before = replace(edit @settled, next)
  progress.save(before, next)
}

// Takes up another tab's changes to this morning. Undo would erase them, so it starts afresh.
pub fn catch_up() {
  saved = progress.load(@puzzle)
  was_started_over = @is_nudged and not saved.is_nudged
  are_plans_kept = saved.plans == @settled.plans and not was_started_over
  if are_plans_kept and saved.pins == @pins {
    if saved.is_nudged { @settled = @settled.nudged() }
    return
  }

  leave_plans()
  if not are_plans_kept { morning.interrupt() }
  @history.clear()
  @settled = saved
}

pub fn has_heard(member: Member) -> Bool { member.person == :bruno or @heard.has(member.lineage) }

pub fn hear(member: Member) { @heard.add(member.lineage) }
