// The puzzle that's open, and the player's plans for it.
import extra/undo
import ./morning
import ./nudging
import ./progress
import ./rules/attempt { Attempt, is_untouched }
import ./rules/diagnosis { Recipes }
import ./rules/errand { Plan }
import ./rules/family { Family, Lineage, Member }
import ./rules/person { Person }
import ./rules/puzzles
import ./rules/schedule { Entry, Schedule }
import ./steering

// These are worked out as the page is built, so that opening a morning needs no search.
const recipes_by_puzzle = puzzles.all.map(Recipes.of)

pub var puzzle_index = progress.last_opened_index()
var settled = progress.load(puzzles.all[@puzzle_index])
var history = undo.History<Attempt>.new(max_steps: 200)

// What the plans will be if the drag that's under way is kept. It's the stop's while one is held,
// and otherwise the bars', since taking hold of either ends the other's drag.
var draft: Schedule? = none

// The person whose walk the map changes.
pub var selected = Person.bruno

// The tunes that have been heard in this puzzle, each known by the people whom it came through.
var heard = Set<Lineage>()

pub live puzzle = puzzles.all[@puzzle_index]
pub live schedule = @draft else @settled.plans
pub live family = Family.of(@schedule)
pub live recipes = recipes_by_puzzle[@puzzle_index]
pub live can_undo = @history.can_undo()
pub live can_redo = @history.can_redo()
pub live is_nudged = @settled.is_nudged
pub live pins = @settled.pins
pub live can_start_over = @is_nudged or not @pins.is_empty() or not is_untouched(@settled.plans)
pub live selected_entry: Entry = @schedule.entry(@selected) else panic("a stranger is selected")

// The proof that a wrong tune has a culprit needs the plans and the recipes to be of one puzzle.
tested claim @schedule.puzzle.id == @puzzle.id

// A reload would bring back just these plans, whatever other tabs have done.
tested claim @settled.plans == progress.load(@puzzle).plans
tested claim @is_nudged == progress.load(@puzzle).is_nudged
tested claim @pins == progress.load(@puzzle).pins

// Not even an unfinished drag changes a pinned walk.
tested claim @settled.keeps_pinned_walks(@settled.with_plans(@schedule))

pub fn open(index: Int) {
  if index == @puzzle_index { return }
  leave_plans()
  @history.clear()
  morning.wind_to(0)
  @puzzle_index = index
  @settled = progress.load(@puzzle)
  @selected = :bruno
  @heard = Set<Lineage>()
  progress.note_opened(@puzzle)
}

pub fn select(person: Person) { @selected = person }

pub fn try_departure(person: Person, departure: Int) {
  // A finger may still be on the bar that it held before the pin.
  if @pins.has(person) { return }
  end_drag(:stop_put_back)
  select(person)
  try_out(person, Plan { ..@selected_entry.plan, departure })
}

// Shows a plan without keeping it yet. Fails with the Refusal if it can't be walked.
pub fn try_out(person: Person, plan: Plan) {
  var changed = @schedule
  changed.set_plan(person, plan)
  if changed == @schedule { return }
  nudging.dismiss()
  @draft = changed
  morning.interrupt()
}

type Fate = goes_on | kept | abandoned

// What becomes of an unfinished drag, of the bars or of a stop, on each occasion that can end one.
pub table Occasion | bars: Fate | stop: Fate {
  bar_released     | :kept      | :goes_on
  map_pressed      | :kept      | :kept
  map_released     | :kept      | :kept
  stop_put_back    | :goes_on   | :abandoned
  pin_or_nudge     | :kept      | :abandoned
  plans_replaced   | :abandoned | :abandoned
}

pub fn end_drag(occasion: Occasion) {
  fate = if steering.is_holding_stop { occasion.stop } else { occasion.bars }
  match fate {
    :goes_on => {}
    :kept => keep_draft_as_step()
    :abandoned => {
      steering.forget_held_stop()
      discard_draft()
    }
  }
}

fn keep_draft_as_step() {
  changed = @draft.take() else return
  if changed == @settled.plans { return }
  @history.record(@settled)
  settle_and_save(@settled.with_plans(changed))
}

fn discard_draft() {
  discarded = @draft.take() else return
  stop_morning_if_due(@settled.with_plans(discarded), @settled, :abandoned_drag)
}

pub fn start_over() { take_step(@settled.started_over()) }

pub fn toggle_pin(person: Person) {
  end_drag(:pin_or_nudge)
  take_step(@settled.with_pin_toggled(person))
}

pub fn note_nudged() { settle_and_save(@settled.nudged()) }

// Takes up the plans that a nudge has shown.
pub fn adopt(plans: Schedule) { take_step(@settled.with_plans(plans)) }

// Makes a change, as one step to undo.
fn take_step(next: Attempt) {
  @history.record(@settled)
  switch_to(next)
}

pub fn undo_change() {
  var earlier = copy @settled
  if @history.undo(edit earlier) { switch_to(@settled.undone_to(earlier)) }
}

pub fn redo_change() {
  var later = copy @settled
  if @history.redo(edit later) { switch_to(@settled.redone_to(later)) }
}

fn switch_to(next: Attempt) {
  make_way_for(next, :own_step)
  settle_and_save(next)
}

fn settle_and_save(next: Attempt) {
  before = replace(edit @settled, next)
  progress.save(before, next)
}

// Takes up another tab's changes to this morning.
pub fn catch_up() {
  saved = progress.load(@puzzle)
  if @settled.keeps_plans(saved) and saved.pins == @pins {
    if saved.is_nudged { @settled = @settled.nudged() }
    return
  }

  // Undo would erase those changes, so it starts afresh.
  @history.clear()
  make_way_for(saved, :other_tab)
  @settled = saved
}

// Why the attempt on the page gives way to another.
type Cause = own_step | other_tab | abandoned_drag

fn make_way_for(next: Attempt, cause: Cause) {
  leave_plans()
  stop_morning_if_due(@settled, next, cause)
}

// Nothing that was under way carries over to other plans.
fn leave_plans() {
  end_drag(:plans_replaced)
  steering.hide_cursor()
  nudging.dismiss()
}

// Every step that's taken here stops the morning, apart from a pin's. Anything else stops it only
// if the plans go.
fn stop_morning_if_due(before: Attempt, after: Attempt, cause: Cause) {
  plays_on = match cause {
    :own_step => before.differs_only_in_pins(after)
    :other_tab | :abandoned_drag => before.keeps_plans(after)
  }

  if not plays_on { morning.interrupt() }
}

pub fn has_heard(member: Member) -> Bool { member.person == :bruno or @heard.has(member.lineage) }

pub fn hear(member: Member) { @heard.add(member.lineage) }
