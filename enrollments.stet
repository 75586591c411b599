// One subject's way through a plan. Every rule about what's released, and when, is here.

import ./plans { Plan, Step }

// What became of a step.
pub type Outcome =
  | released
  // The subject wasn't on the step's branch.
  | skipped

pub data Decision { outcome: Outcome, due: Moment, at: Moment }

// A step for the caller to carry out.
pub data DueStep { id: Text, due: Moment }

pub type Enrollment {
  pub readonly enrolled_at: Moment,
  // All of them are kept, since a revised plan may branch on any.
  pub readonly events: Set<Text>,
  pub readonly exit_event: Text?,
  // By step id. It keeps the steps that have left the plan too, since they may come back.
  pub readonly decisions: Map<Text, Decision>,
}

pub fn Enrollment.new(enrolled_at: Moment) -> Enrollment {
  Enrollment { enrolled_at, events: Set(), exit_event: none, decisions: Map() }
}

pub fn Enrollment.has_received(self, step_id: Str) -> Bool {
  @decisions.get(step_id) is some(decision) and decision.outcome is :released
}

// Notes that something happened to the subject. An exit event ends the enrollment for good.
pub fn Enrollment.record(edit self, plan: Plan, event: Str) {
  @events.add(event)
  if @exit_event is none and plan.exit_events.has(event) { @exit_event = event }
}

// Decides every step that's due, and returns those to carry out, in the order that they came due.
pub fn Enrollment.advance(edit self, plan: Plan, now: Moment) -> List<DueStep> {
  var released = List<DueStep>()

  // One pass is enough, since a step only ever waits for the one above it.
  for index, step in plan.steps {
    due = @pending_due(plan, index) else continue
    if due > now { continue }
    outcome: Outcome = if @is_on_branch(step) { :released } else { :skipped }
    @decisions[step.id] = Decision { outcome, due, at: now }
    if outcome is :released { released.push(DueStep { id: step.id, due }) }
  }

  released.sort_by(step => step.due)
  released
}

// The earliest time at which `advance` has something to decide, which may be in the past.
pub fn Enrollment.next_due(self, plan: Plan) -> Moment? {
  var earliest: Moment? = none
  for index in 0..plan.steps.size {
    due = @pending_due(plan, index) else continue
    earliest = min(earliest else due, due)
  }

  earliest
}

// When a step comes due, or none if it has been decided or canceled, or its time isn't known yet.
fn Enrollment.pending_due(self, plan: Plan, index: Size) -> Moment? {
  require index < plan.steps.size

  step = plan.steps[index]
  if @exit_event is not none or @decision_on(step) is not none { return none }
  match step.timing {
    :after_enrollment(wait) => @enrolled_at + wait
    :after_previous(wait) if index == 0 => @enrolled_at + wait
    :after_previous(wait) => (try @decision_on(plan.steps[index - 1])).at + wait
  }
}

fn Enrollment.decision_on(self, step: Step) -> Decision? { @decisions.get(step.id) }

fn Enrollment.is_on_branch(self, step: Step) -> Bool {
  step.only_if.all(event => @events.has(event)) and not step.unless.any(event => @events.has(event))
}
