// Which decisions still stand, and which steps come back after being passed over.
//
// A reminder that was passed over comes back if its time moves later. That erases nothing, since
// canceling the appointment has to close it again. Instead `decision_on` works out, each time that
// it's asked, whether a decision still stands.
//
// A follow-up comes back with its reminder by way of a tie, whose life goes like this:
// 1. It's made when the follow-up is passed over while the reminder stands passed over, and has a
//    copy of that decision on the reminder (`update_tie`).
// 2. It's renewed from the steps above it at each revision and release. That detaches it if the
//    step no longer follows that reminder, and attaches it again if it does (`renewed_tie`).
// 3. While it's attached, the follow-up has come back whenever that decision is reopened, and is
//    passed over as before whenever it isn't (`has_come_back`).
// 4. It's spent once the reminder has been decided afresh. The release then erases the tie and the
//    follow-up's decision, so that the follow-up is like any step to come (`renew_or_erase`).
// A follow-up that's decided again before that gets a new tie, or none, as in 1.

part of enrollments

// The decision on a step, if there's one that still stands.
pub fn Enrollment.decision_on(self, step: Step) -> Decision? {
  claim (result is not none) == @stands(step)

  // Only a reminder that was passed over can be open again, or a step that was passed over with
  // one.
  claim result == @decisions.get(step.id)
    or (result is none
      and (step.timing is :before_appointment(_) or @ties.has(step.id))
      and not @has_received(step.id))

  decision = try @decisions.get(step.id)
  is_open = if step.timing is :before_appointment(lead) {
    @is_reopened(lead, decision)
  } else {
    @tie_of(step) is some(tie) and @has_come_back(tie)
  }

  if is_open { none } else { decision }
}

// A reminder that was passed over gets another chance if the reason has since moved into what was
// then the future. One that was released never does.
fn Enrollment.is_reopened(self, lead: Duration, decision: Decision) -> Bool {
  appointment = @appointment else return false
  match decision.outcome {
    :released => false
    :skipped | :superseded | :added_late => appointment - lead > decision.counts_at()
    :missed => appointment > decision.at
  }
}

// What joins a follow-up to the reminder that it was passed over with. It's saved, so its fields
// have to stay as they are. Ask `state_of` where it is in its life.
data Tie {
  reminder: Text,
  // The decision that passed the reminder over.
  decision: Decision,
  // The reminder's lead time, which is only known while the step follows that reminder.
  lead: Duration?,
}

type TieState =
  // The reminder stands passed over, and so does the step.
  | holding
  // The step doesn't follow that reminder at present, so no move brings it back.
  | detached
  // The reminder has come back, and the step with it.
  | reopened
  // The reminder came back, and has since been decided afresh.
  | spent

fn Enrollment.state_of(self, tie: Tie) -> TieState {
  lead = tie.lead else return :detached
  if not @is_reopened(lead, tie.decision) { return :holding }
  if @decisions.get(tie.reminder) == tie.decision { :reopened } else { :spent }
}

// Whether a tie is reopened or spent, without the lookup that tells those apart.
fn Enrollment.has_come_back(self, tie: Tie) -> Bool {
  tie.lead is some(lead) and @is_reopened(lead, tie.decision)
}

// A step's tie, if it's timed from the previous step and was passed over with a reminder.
fn Enrollment.tie_of(self, step: Step) -> read Tie? {
  if step.timing is not :after_previous(_) { return none }
  tie = try @ties.get(step.id)
  if (try @decisions.get(step.id)).outcome is :released { none } else { tie }
}

// Gives a step its tie, or none, as it's decided. A follow-up is tied whatever it's passed over
// for.
fn Enrollment.update_tie(edit self, plan: Plan, index: Size, outcome: Outcome) {
  require index < plan.steps.size

  step = plan.steps[index]
  can_be_tied = outcome is not :released and step.timing is :after_previous(_)
  tie = if can_be_tied and index > 0 { @tie_after(plan.steps[index - 1]) } else { none }
  if tie is some(known) { @ties[step.id] = known } else { _ = @ties.swap_remove(step.id) }
}

// The tie for a step that's passed over below `previous`. A released step gives none.
fn Enrollment.tie_after(self, previous: Step) -> Tie? {
  :before_appointment(lead) = previous.timing else return @tie_of(previous)
  decision = try @decisions.get(previous.id)
  if decision.outcome is :released { none } else { Tie { reminder: previous.id, decision, lead } }
}

// What a step's tie should be, given the steps above it, whose own ties have to be up to date.
fn Enrollment.renewed_tie(self, plan: Plan, index: Size, tie: Tie) -> Tie {
  require index < plan.steps.size

  // A step that's still to be decided may have been put between it and its reminder.
  above = plan.steps[..index].find_last_where(other => {
    other.timing is not :after_previous(_) or @decisions.has(other.id)
  })

  if above is some(position)
      and @tie_after(plan.steps[position]) is some(fresh)
      and fresh.reminder == tie.reminder {
    return fresh
  }

  tie.detached()
}

fn Tie.detached(self) -> Tie { Tie { ..self, lead: none } }

// Renews a step's tie under a revised plan, once that's done for the steps above it.
fn Enrollment.renew_for_revision(edit self, plan: Plan, index: Size) {
  require index < plan.steps.size

  claim identical(self, Enrollment { ..old self, ties: @ties })
  claim every id: Text {
    id == plan.steps[index].id or @ties.get(id) == (old @ties).get(id)
  }

  // A step that this brings back has to wait for the one above it.
  claim if (old self).stands(plan.steps[index]) { @pending_due(plan, index) is none }

  step = plan.steps[index]
  tie = @tie_of(step) else return
  @ties[step.id] = @renewed_tie(plan, index, tie)
}

// Renews a step's tie after what a release has just decided above it. If the tie is spent, this
// erases it instead, and the step's decision with it.
fn Enrollment.renew_or_erase(edit self, plan: Plan, index: Size) {
  require index < plan.steps.size

  spec id = plan.steps[index].id
  claim identical(self, Enrollment { ..old self, decisions: @decisions, ties: @ties })
  claim every other: Text { other == id or @agrees_on(other, old self) }
  claim @stands(plan.steps[index]) == (old self).stands(plan.steps[index])
  claim @stays_below_released(plan, index)
  claim @decisions.get(id) == (old @decisions).get(id)
    or (not @decisions.has(id)
      and not (old self).has_received(id)
      and plan.steps[index].timing is :after_previous(_))

  step = plan.steps[index]
  tie = @tie_of(step) else return
  match @state_of(tie) {
    :holding | :detached => {
      // A step that a revision put above this one may have been released, which detaches it. Only a
      // revision or a move brings a step back, even if the caller has passed the wrong plan.
      renewed = @renewed_tie(plan, index, tie)
      if not @has_come_back(renewed) { @ties[step.id] = renewed }
    }
    // The step keeps its decision for now, since canceling the appointment restores that.
    :reopened => {}
    :spent => {
      _ = @decisions.swap_remove(step.id)
      _ = @ties.swap_remove(step.id)
    }
  }
}

// The claims are written in terms of these definitions, which are never compiled.

// Whether a step has a decision, and isn't a reminder that has come back, nor tied to one.
pub spec fn Enrollment.stands(self, step: Step) -> Bool {
  decision = @decisions.get(step.id) else return false
  if step.timing is :before_appointment(lead) {
    @still_holds(decision, lead)
  } else if step.timing is :after_previous(_)
      and decision.outcome is not :released
      and @ties.get(step.id) is some(tie)
      and tie.lead is some(lead) {
    @still_holds(tie.decision, lead)
  } else {
    true
  }
}

// A decision on a reminder holds unless it was passed over at a time which is now before its own,
// or if it was missed, before the appointment. One that was made ahead counts as made on time.
spec fn Enrollment.still_holds(self, decision: Decision, lead: Duration) -> Bool {
  start = @appointment else return true
  decision.outcome is :released
    or if decision.outcome is :missed {
      decision.at >= start
    } else {
      (decision.ahead_of else decision.at) >= start - lead
    }
}

// Whether a step is timed from the previous one, and its tie has reopened the decision on it.
spec fn Enrollment.has_come_back_with_reminder(self, step: Step) -> Bool {
  step.timing is :after_previous(_) and @ties.has(step.id) and not @stands(step)
}

// Whether a step stands, with the decision that it had before.
spec fn Enrollment.keeps_decision(self, before: Enrollment, step: Step) -> Bool {
  @stands(step) and @decisions.get(step.id) == before.decisions.get(step.id)
}

// If the step at `index` is timed from the one above it, whether moving the appointment anywhere
// would bring back both of them or neither.
spec fn Enrollment.keeps_with_previous(self, plan: Plan, index: Int) -> Bool {
  step = plan.steps.get(index) else return true
  previous = plan.steps.get(index - 1) else return true
  step.timing is not :after_previous(_) or every appointment: Moment? {
    moved = Enrollment { ..self, appointment }
    moved.stands(step) == moved.stands(previous)
  }
}

// If the step at `index` is timed from the one above it, whether it has the tie that that gives.
spec fn Enrollment.is_tied_like_previous(self, plan: Plan, index: Int) -> Bool {
  step = plan.steps.get(index) else return true
  previous = plan.steps.get(index - 1) else return true
  step.timing is not :after_previous(_) or @ties.get(step.id) == @tie_after(previous)
}

proof fn a_tied_step_keeps_with_previous(enrollment: Enrollment, plan: Plan, index: Size) {
  require index < plan.steps.size and enrollment.is_tied_like_previous(plan, index)
  require enrollment.stands(plan.steps[index]) and not enrollment.has_received(plan.steps[index].id)
  require enrollment.own_time_of(plan, index) is not none

  claim enrollment.keeps_with_previous(plan, index)
}

// If the step at `index` stands, and is timed from one that was released, whether it has no tie
// that could bring it back.
spec fn Enrollment.stays_below_released(self, plan: Plan, index: Int) -> Bool {
  step = plan.steps.get(index) else return true
  previous = plan.steps.get(index - 1) else return true
  not @has_received(previous.id) or not @stands(step) or @tie_of(step)?.lead is none
}
