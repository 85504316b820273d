// Where a player has got to in one morning, which is what Undo and Redo step between.
import ./errand { Plan }
import ./person { Person }
import ./pins { Pins }
import ./schedule { Schedule }

// `is_fresh_start` says that the step which led here was "Start over".
pub type Attempt {
  pub readonly plans: Schedule,
  pub readonly pins: Pins,
  pub readonly is_nudged: Bool,
  is_fresh_start: Bool = false,
}
  claim if @is_fresh_start { is_untouched(@plans) and @pins.is_empty() }

pub fn is_untouched(plans: Schedule) -> Bool { plans.entries.all(entry => entry.plan == Plan {}) }

pub fn Attempt.new(plans: Schedule, pins: Pins, is_nudged: Bool) -> Attempt {
  Attempt { plans, pins, is_nudged }
}

pub fn Attempt.with_plans(self, plans: Schedule) -> Attempt { Attempt(plans, @pins, @is_nudged) }

pub fn Attempt.with_pin_toggled(self, person: Person) -> Attempt {
  claim identical(result.plans, @plans) and result.is_nudged == @is_nudged
  claim every other: Person {
    (result.pins.has(other) != @pins.has(other)) == (other == person)
  }

  var pins = @pins
  if not pins.swap_remove(person) { pins.add(person) }
  Attempt(@plans, pins, @is_nudged)
}

pub fn Attempt.differs_only_in_pins(self, other: Attempt) -> Bool {
  @pins != other.pins and @plans == other.plans and @is_nudged == other.is_nudged
}

// Untouched plans that have been started over are equal, but have stopped being nudged.
pub fn Attempt.keeps_plans(self, next: Attempt) -> Bool {
  was_started_over = @is_nudged and not next.is_nudged
  @plans == next.plans and not was_started_over
}

pub fn Attempt.nudged(self) -> Attempt { Attempt { ..self, is_nudged: true } }

pub fn Attempt.started_over(self) -> Attempt {
  Attempt { plans: Schedule(@plans.puzzle), pins: Pins(), is_nudged: false, is_fresh_start: true }
}

// "Show me" isn't a step, so going back past it doesn't take it back.
pub fn Attempt.undone_to(self, earlier: Attempt) -> Attempt {
  claim if @is_nudged or earlier.is_nudged { result.is_nudged }

  Attempt { ..earlier, is_nudged: earlier.is_nudged or @is_nudged }
}

pub fn Attempt.redone_to(self, later: Attempt) -> Attempt {
  claim @may_lead_to(result)
  claim if later.is_nudged { result.is_nudged }

  // Nobody gets out of being nudged and keeps any of their plans.
  claim if @is_nudged and not result.is_nudged { is_untouched(result.plans) }

  Attempt { ..later, is_nudged: later.is_nudged or (@is_nudged and not later.is_fresh_start) }
}

// Only "Start over" clears being nudged.
pub fn Attempt.may_lead_to(self, next: Attempt) -> Bool {
  not @is_nudged or next.is_nudged or next.is_fresh_start
}

// Only "Start over" changes a walk that was pinned, and it takes the pin away.
pub fn Attempt.keeps_pinned_walks(self, next: Attempt) -> Bool {
  next.is_fresh_start or @plans.entries.all(entry => {
    not @pins.has(entry.resident.person) or next.plans.entries.has(entry)
  })
}
