// Which decisions still stand, and which steps come back after being passed over.

part of enrollments

// The reminder that stood passed over when a step below it was passed over too, for any reason, and
// the decision on that reminder. The step comes back whenever that decision is reopened.
data Tie {
  reminder: Text,
  decision: Decision,
  // The reminder's lead time, or none while the step is detached from it.
  lead: Duration?,
}

// The decision on a step, if there's one that still stands.
pub fn Enrollment.decision_on(self, step: Step) -> Decision? {
  claim (result is not none) == @stands(step)

  // Only a reminder that was passed over can be open again, or a step that was passed over with
  // one.
  claim result == @decisions.get(step.id)
    or (result is none
      and (step.timing is :before_appointment(_) or @ties.has(step.id))
      and not @has_received(step.id))

  decision = try @decisions.get(step.id)
  is_open = if step.timing is :before_appointment(lead) {
    @is_reopened(lead, decision)
  } else {
    @tie_of(step) is some(tie) and @has_come_back(tie)
  }

  if is_open { none } else { decision }
}

// A reminder that was passed over gets another chance if the reason has since moved into what was
// then the future. One that was released never does.
fn Enrollment.is_reopened(self, lead: Duration, decision: Decision) -> Bool {
  appointment = @appointment else return false
  match decision.outcome {
    :released => false
    :skipped | :superseded | :added_late => appointment - lead > decision.counts_at()
    :missed => appointment > decision.at
  }
}

// A step's tie, if it's timed from the previous step and was passed over with a reminder.
fn Enrollment.tie_of(self, step: Step) -> read Tie? {
  if step.timing is not :after_previous(_) { return none }
  tie = try @ties.get(step.id)
  if (try @decisions.get(step.id)).outcome is :released { none } else { tie }
}

fn Enrollment.has_come_back(self, tie: Tie) -> Bool {
  tie.lead is some(lead) and @is_reopened(lead, tie.decision)
}

// The tie for a step that's passed over below `previous`. A released step gives none.
fn Enrollment.tie_after(self, previous: Step) -> Tie? {
  :before_appointment(lead) = previous.timing else return @tie_of(previous)
  decision = try @decisions.get(previous.id)
  if decision.outcome is :released { none } else { Tie { reminder: previous.id, decision, lead } }
}

// What a step's tie should be, given the steps above it, whose own ties have to be up to date.
fn Enrollment.renewed_tie(self, plan: Plan, index: Size, tie: Tie) -> Tie {
  require index < plan.steps.size

  // A step that's still to be decided may have been put between it and its reminder.
  above = plan.steps[..index].find_last_where(other => {
    other.timing is not :after_previous(_) or @decisions.has(other.id)
  })

  if above is some(position)
      and @tie_after(plan.steps[position]) is some(fresh)
      and fresh.reminder == tie.reminder {
    return fresh
  }

  Tie { ..tie, lead: none }
}

// Brings a step's tie up to date with a revised plan, once that's done for the steps above it.
fn Enrollment.retie(edit self, plan: Plan, index: Size) {
  require index < plan.steps.size

  claim identical(self, Enrollment { ..old self, ties: @ties })
  claim every id: Text {
    id == plan.steps[index].id or @ties.get(id) == (old @ties).get(id)
  }

  // A step that this brings back has to wait for the one above it.
  claim if (old self).stands(plan.steps[index]) { @pending_due(plan, index) is none }

  step = plan.steps[index]
  tie = @tie_of(step) else return
  @ties[step.id] = @renewed_tie(plan, index, tie)
}

// Brings a step's tie up to date with what has just been decided above it.
fn Enrollment.follow_reminder(edit self, plan: Plan, index: Size) {
  require index < plan.steps.size

  spec id = plan.steps[index].id
  claim identical(self, Enrollment { ..old self, decisions: @decisions, ties: @ties })
  claim every other: Text { other == id or @agrees_on(other, old self) }
  claim @stands(plan.steps[index]) == (old self).stands(plan.steps[index])
  claim @stays_below_released(plan, index)
  claim @decisions.get(id) == (old @decisions).get(id)
    or (not @decisions.has(id)
      and not (old self).has_received(id)
      and plan.steps[index].timing is :after_previous(_))

  step = plan.steps[index]
  tie = @tie_of(step) else return
  if not @has_come_back(tie) {
    // A step that a revision put above this one may have been released, which detaches it. Only a
    // revision or a move brings a step back, even if the caller has passed the wrong plan.
    renewed = @renewed_tie(plan, index, tie)
    if not @has_come_back(renewed) { @ties[step.id] = renewed }
  } else if @decisions.get(tie.reminder) != tie.decision {
    // Its reminder has been decided afresh, so it waits on that. Until then it keeps its decision,
    // since canceling the appointment restores that.
    _ = @decisions.swap_remove(step.id)
    _ = @ties.swap_remove(step.id)
  }
}

// The claims are written in terms of these definitions, which are never compiled.

// Whether a step has a decision, and isn't a reminder that has come back, nor tied to one.
pub spec fn Enrollment.stands(self, step: Step) -> Bool {
  decision = @decisions.get(step.id) else return false
  if step.timing is :before_appointment(lead) {
    @still_holds(decision, lead)
  } else if step.timing is :after_previous(_)
      and decision.outcome is not :released
      and @ties.get(step.id) is some(tie)
      and tie.lead is some(lead) {
    @still_holds(tie.decision, lead)
  } else {
    true
  }
}

// A decision on a reminder holds unless it was passed over at a time which is now before its own,
// or if it was missed, before the appointment. One that was made ahead counts as made on time.
spec fn Enrollment.still_holds(self, decision: Decision, lead: Duration) -> Bool {
  start = @appointment else return true
  decision.outcome is :released
    or if decision.outcome is :missed {
      decision.at >= start
    } else {
      (decision.ahead_of else decision.at) >= start - lead
    }
}

// Whether a step stands, with the decision that it had before.
spec fn Enrollment.keeps_decision(self, before: Enrollment, step: Step) -> Bool {
  @stands(step) and @decisions.get(step.id) == before.decisions.get(step.id)
}

// If the step at `index` is timed from the one above it, whether moving the appointment anywhere
// would bring back both of them or neither.
spec fn Enrollment.keeps_with_previous(self, plan: Plan, index: Int) -> Bool {
  step = plan.steps.get(index) else return true
  previous = plan.steps.get(index - 1) else return true
  step.timing is not :after_previous(_) or every appointment: Moment? {
    moved = Enrollment { ..self, appointment }
    moved.stands(step) == moved.stands(previous)
  }
}

// If the step at `index` is timed from the one above it, whether it has the tie that that gives.
spec fn Enrollment.is_tied_like_previous(self, plan: Plan, index: Int) -> Bool {
  step = plan.steps.get(index) else return true
  previous = plan.steps.get(index - 1) else return true
  step.timing is not :after_previous(_) or @ties.get(step.id) == @tie_after(previous)
}

proof fn a_tied_step_keeps_with_previous(enrollment: Enrollment, plan: Plan, index: Size) {
  require index < plan.steps.size and enrollment.is_tied_like_previous(plan, index)
  require enrollment.stands(plan.steps[index]) and not enrollment.has_received(plan.steps[index].id)
  require enrollment.own_time_of(plan, index) is not none

  claim enrollment.keeps_with_previous(plan, index)
}

// If the step at `index` stands, and is timed from one that was released, whether it has no tie
// that could bring it back.
spec fn Enrollment.stays_below_released(self, plan: Plan, index: Int) -> Bool {
  step = plan.steps.get(index) else return true
  previous = plan.steps.get(index - 1) else return true
  not @has_received(previous.id) or not @stands(step) or @tie_of(step)?.lead is none
}
