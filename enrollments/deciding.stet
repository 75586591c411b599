// Whether a step that's due is released or passed over, and the record of that.

part of enrollments

// Releases a step that's due and in hours, or passes it over. `is_chosen` says whether it's the one
// reminder that may go now, and means nothing for another kind of step.
fn Enrollment.judge(
  edit self,
  plan: Plan,
  index: Size,
  is_chosen: Bool,
  due: Moment,
  now: Moment,
) -> Outcome {
  require index < plan.steps.size
  proved require @pending_due(plan, index) is not none

  spec step = plan.steps[index]
  claim @has_same_facts(old self) and @exit_event == old @exit_event
  claim every other: Text { other == step.id or @agrees_on(other, old self) }
  claim @stands(step)
    and @decisions.get(step.id) is some(decision)
    and decision.outcome == result
    and decision.due == due
    and @is_made_at(decision, step, now)
  claim result is :released or @is_tied_like_previous(plan, index)
  claim if (old self).inherits_outcome(plan, index) {
    (old @decisions).get(plan.steps[index - 1].id) is some(previous) and result == previous.outcome
  } else {
    result == (old self).own_outcome(plan, index, is_chosen, now)
  }

  outcome = @inherited_outcome(plan, index) else @own_outcome(plan, index, is_chosen, now)
  ahead_of = @time_ahead(plan.steps[index], now)
  @decide(plan, index, Decision { outcome, due, at: now, ahead_of })
  outcome
}

// Why the step at `index` is passed over with the one that it's timed from, if it is.
fn Enrollment.inherited_outcome(self, plan: Plan, index: Size) -> Outcome? {
  require index < plan.steps.size

  if index == 0 or plan.steps[index].timing is not :after_previous(_) { return none }
  previous = try @decision_on(plan.steps[index - 1])
  if previous.is_inherited() { previous.outcome } else { none }
}

// Whether the step that's timed from this one is passed over too, for the same reason.
fn Decision.is_inherited(self) -> Bool { @outcome is :superseded | :missed }

// What becomes of a step that's due and inherits no outcome, going by the appointment, its branch
// and the choice of reminder. A reminder's lead time is positive, so it's missed by the same rule
// as a follow-up that's meant for before the appointment.
fn Enrollment.own_outcome(self, plan: Plan, index: Size, is_chosen: Bool, now: Moment) -> Outcome {
  require index < plan.steps.size

  if plan.lead_of(index) is some(lead) {
    appointment = @appointment else return :missed
    if lead > 0s and appointment <= now { return :missed }
  }

  step = plan.steps[index]
  if not @is_on_branch(step) { return :skipped }
  if step.timing is :before_appointment(_) and not is_chosen { :superseded } else { :released }
}

fn Enrollment.is_on_branch(self, step: Step) -> Bool {
  step.only_if.all(event => @events.has(event)) and not step.unless.any(event => @events.has(event))
}

// A reminder's own time, if that's still ahead.
fn Enrollment.time_ahead(self, step: Step, now: Moment) -> Moment? {
  :before_appointment(lead) = step.timing else return none
  time = (try @appointment) - lead
  if now < time { time } else { none }
}

// Every decision goes through here, so that none is left with an old hold or the wrong tie.
fn Enrollment.decide(edit self, plan: Plan, index: Size, decision: Decision) {
  require index < plan.steps.size

  step = plan.steps[index]
  @update_tie(plan, index, decision.outcome)
  @decisions[step.id] = decision
  _ = @held_at.swap_remove(step.id)
}

// The claims are written in terms of these definitions, which are never compiled.

// Whether the step at `index` was decided just now, no earlier than its time, in hours and for a
// true reason.
pub spec fn Enrollment.is_fairly_decided(self, plan: Plan, index: Int, now: Moment) -> Bool {
  step = plan.steps.get(index) else return false
  decision = @decisions.get(step.id) else return false
  has_no_visit = @has_no_visit_for(plan, index, now)
  is_true = if @inherits_outcome(plan, index) {
    @decisions.get(plan.steps[index - 1].id) is some(previous)
      and decision.outcome == previous.outcome
  } else {
    match decision.outcome {
      :released => @is_meant_for(step) and not has_no_visit
      :skipped => not @is_meant_for(step) and not has_no_visit
      :superseded => step.timing is :before_appointment(lead) and @is_reminded(plan, lead)
      :missed => has_no_visit
      :added_late => false
    }
  }

  is_true
    and @was_due_at(plan, index, decision.due)
    and decision.due <= now
    and @is_open_for(plan, step, now)
    and @is_made_at(decision, step, now)
}

// Whether a decision has this real moment, and a reminder's own time if that's later.
spec fn Enrollment.is_made_at(self, decision: Decision, step: Step, now: Moment) -> Bool {
  decision.at == now
    and if step.timing is :before_appointment(lead)
        and @appointment is some(start)
        and now < start - lead {
          decision.ahead_of == start - lead
        } else {
          decision.ahead_of is none
        }
}

pub spec fn Enrollment.is_meant_for(self, step: Step) -> Bool {
  (every event in step.only_if { @events.has(event) })
    and every event in step.unless { not @events.has(event) }
}

// Whether the step at `index` is timed from one that stands superseded or missed.
pub spec fn Enrollment.inherits_outcome(self, plan: Plan, index: Int) -> Bool {
  step = plan.steps.get(index) else return false
  previous = plan.steps.get(index - 1) else return false
  step.timing is :after_previous(_)
    and @decision_on(previous) is some(decision)
    and decision.outcome is :superseded | :missed
}

// The old name for that, which callers' claims may still use.
pub spec fn Enrollment.is_stale(self, plan: Plan, index: Int) -> Bool {
  @inherits_outcome(plan, index)
}

// Whether the step at `index` is a reminder or follows one, and there's no appointment, or that has
// begun and the step was meant for before it.
pub spec fn Enrollment.has_no_visit_for(self, plan: Plan, index: Int, now: Moment) -> Bool {
  lead = lead_left(plan.steps, index) else return false
  start = @appointment else return true
  start <= now and lead > 0s
}
