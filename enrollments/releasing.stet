// Releasing the steps that are due.

part of enrollments

// Decides every step that's due, and returns those to carry out, in the order that they came due.
// Out of hours, a step that has to keep to them becomes due at the next opening instead.
pub fn Enrollment.advance(edit self, plan: Plan, now: Moment) -> List<DueStep> {
  // Rule: nobody gets a step twice.

  // It returns just the steps that it newly counts as received, and each of them once.
  claim every id: Text {
    result.count(step => step.id == id) + (old self).times_received(id) == @times_received(id)
  }

  // Rule: nobody gets anything after an exit.

  // That includes one of this plan's exit events that was recorded under another plan.
  claim if old @exit_event is not none or @has_had_exit(plan) { result.is_empty() }
  claim (@exit_event is not none) == (old @exit_event is not none or @has_had_exit(plan))
  claim if old @exit_event is none and @exit_event is some(exit) { @is_first_exit(plan, exit) }

  // Rule: nobody gets a step at the wrong time, or one that isn't for them.

  // Each comes with the time that it was due, which isn't before the enrollment or after now, and
  // they come in the order of those times.
  claim every step in result {
    @enrolled_at <= step.due <= now
      and @decisions.get(step.id) is some(decision)
      and decision.due == step.due
  }

  claim every later in 0..result.size {
    every earlier in 0..later { result[earlier].due <= result[later].due }
  }

  // None is early, from another branch, timed from a step that stands superseded or missed, or for
  // a visit that's canceled or over.
  claim every index, step in plan.steps {
    if is_new(old self, self, step.id) {
      @decided_time_of(old self, plan, index) is some(due)
        and due <= now
        and @is_meant_for(step)
        and not @inherits_outcome(plan, index)
        and not @has_no_visit_for(plan, index, now)
    }
  }

  // Out of hours, no step goes or is passed over, unless it's marked any time.
  claim every step in plan.steps {
    if not @is_open_for(plan, step, now) {
      not is_new(old self, self, step.id) and @decision_on(step) == (old self).decision_on(step)
    }
  }

  // Rule: only the closest reminder goes.

  // At most one does, only before the appointment, and no closer one is overdue with it.
  claim is_closest_only(old self, self, plan, now)

  // Nor has one that's at least as close gone since its time.
  claim every index, step in plan.steps {
    if step.timing is :before_appointment(_) and is_new(old self, self, step.id) {
      (old self).is_candidate(plan, index, now)
    }
  }

  // It then holds back every farther one, even if it goes ahead of their times.
  claim every step in plan.steps {
    if step.timing is :before_appointment(lead) and is_new(old self, self, step.id) {
      every other in plan.steps {
        if other.timing is :before_appointment(farther) and lead <= farther {
          @is_reminded(plan, farther)
        }
      }
    }
  }

  // Rule: nobody is forgotten.

  // Every step that's owed is released, apart from a reminder that's superseded.
  claim is_paid_up(old self, self, plan, now)

  // Nothing is left due.
  claim every index in 0..plan.steps.size {
    if @pending_due(plan, index) is some(due) { now < due }
  }

  // A step keeps its due time until that comes. Then it's decided, or if that's out of hours, is
  // due at the next opening.
  claim every index, step in plan.steps {
    if @exit_event is none and (old self).pending_due(plan, index) is some(due) {
      if now < due {
        @pending_due(plan, index) == due
      } else if @is_open_for(plan, step, now) {
        @stands(step)
      } else {
        @pending_due(plan, index) == opening_for(plan, step, @zone, now)
      }
    }
  }

  // Rule: what's recorded is true.

  // The subject's facts stay as they were, as do the decisions that stood, and those on steps that
  // aren't in the plan.
  claim @has_same_facts(old self)
  claim every step in plan.steps {
    if (old self).stands(step) { @keeps_decision(old self, step) }
  }

  claim every id: Text {
    plan.has_step(id) or @decisions.get(id) == (old @decisions).get(id)
  }

  // A new decision is for a subject who hasn't exited, and has a true reason, the real moment, and
  // the due time that its timing, the hours and any earlier hold give.
  claim every index, step in plan.steps {
    if not (old self).stands(step) and @stands(step) {
      @exit_event is none
        and @is_fairly_decided(plan, index, now)
        and @decided_time_of(old self, plan, index) == @decisions[step.id].due
    }
  }

  // The only other change is that a follow-up which came back with its reminder may lose its old
  // decision. A reminder that came back keeps its own.
  claim every step in plan.steps {
    if not @stands(step) and @decisions.get(step.id) != (old @decisions).get(step.id) {
      @exit_event is none
        and (old self).has_come_back_with_reminder(step)
        and not @decisions.has(step.id)
    }
  }

  // Rule: a follow-up comes back just with its reminder.

  // A step that it passes over, for any reason, comes back just when the one that it's timed from
  // does.
  claim every index, step in plan.steps {
    if not (old self).stands(step) and @stands(step) and not @has_received(step.id) {
      @keeps_with_previous(plan, index)
    }
  }

  // No move brings back a step that stands below a released one, even if it was decided first.
  claim every index in 1..plan.steps.size {
    if @exit_event is none
        and @has_received(plan.steps[index - 1].id)
        and @stands(plan.steps[index]) {
      @keeps_with_previous(plan, index)
    }
  }

  @note_exit(plan)
  if @exit_event is not none { return [] }

  closest = @closest_reminder(plan, now)
  var released = List<DueStep>()

  // One pass is enough, since a step only ever waits for the one above it.
  for index, step in plan.steps {
    invariant @has_same_facts(old self) and @exit_event is none
    invariant every id: Text { plan.has_step(id) or @agrees_on(id, old self) }
    invariant every i in index..plan.steps.size { @agrees_on(plan.steps[i].id, old self) }
    invariant every other in plan.steps {
      if (old self).stands(other) { @keeps_decision(old self, other) }
    }

    invariant every i in 0..index {
      if @pending_due(plan, i) is some(due) { now < due }
    }

    invariant every i in 0..index {
      if plan.steps[i].timing is :before_appointment(_)
          and is_new(old self, self, plan.steps[i].id) {
        closest == i and @appointment is some(appointment) and now < appointment
      }
    }

    invariant every i in 0..index {
      if (old self).is_owed(plan, i, now)
          and (closest == i or plan.steps[i].timing is not :before_appointment(_)) {
        @decisions.get(plan.steps[i].id) is some(decision)
          and decision.outcome is :released
          and decision.at == now
      }
    }

    invariant every i in 0..index { @has_waited(old self, plan, i, now) }

    invariant every step in released {
      @decisions.get(step.id) is some(decision)
        and decision.due == step.due
        and decision.outcome is :released
    }

    invariant every i in 0..index { @is_advanced(old self, plan, i, closest == i, now) }
    invariant every id: Text {
      released.count(it => it.id == id) + (old self).times_received(id) == @times_received(id)
    }

    invariant every step in released { @enrolled_at <= step.due <= now }
    invariant every i in 0..index { @stays_below_released(plan, i) }

    if @advance_step(plan, index, closest == index, now) is some(due) {
      released.push(DueStep { id: step.id, due })
    }
  }

  prove every index, step in plan.steps {
    if not (old self).stands(step) and @stands(step) { @is_fairly_decided(plan, index, now) }
  }

  prove every index, step in plan.steps {
    if not (old self).stands(step) and @stands(step) and not @has_received(step.id) {
      @keeps_with_previous(plan, index)
    }
  } by {
    a_tied_step_keeps_with_previous(self, plan, index)
  }

  released.sort_by(step => step.due)
  released
}

// Decides the step at `index` if it's due, or holds it if that's out of hours. If it's released,
// this returns when it was due.
fn Enrollment.advance_step(
  edit self,
  plan: Plan,
  index: Size,
  is_chosen: Bool,
  now: Moment,
) -> Moment? {
  require index < plan.steps.size

  spec id = plan.steps[index].id
  claim @has_same_facts(old self) and @exit_event == old @exit_event
  claim every other: Text { other == id or @agrees_on(other, old self) }
  claim if (old self).stands(plan.steps[index]) { @keeps_decision(old self, plan.steps[index]) }
  claim @is_advanced(old self, plan, index, is_chosen, now)
  claim @has_waited(old self, plan, index, now)
  claim @stays_below_released(plan, index)
  claim if @pending_due(plan, index) is some(due) { now < due }
  claim (result is not none) == is_new(old self, self, id)
  claim if result is some(due) { @decisions.get(id) is some(decision) and decision.due == due }

  step = plan.steps[index]
  @renew_or_erase(plan, index)
  due = try @pending_due(plan, index)
  if due > now { return none }
  if @must_wait(plan, step, now) {
    @held_at[step.id] = now
    return none
  }

  if @judge(plan, index, is_chosen, due, now) is :released { due } else { none }
}

// The claims are written in terms of these definitions, which are never compiled.

// Whether the subject is waiting for a step that's theirs, whose time has come and which may go
// now.
pub spec fn Enrollment.is_owed(self, plan: Plan, index: Int, now: Moment) -> Bool {
  step = plan.steps.get(index) else return false
  @exit_event is none
    and @decision_on(step) is none
    and @is_meant_for(step)
    and @has_come(plan, index, now)
    and @is_open_for(plan, step, now)
    and not @inherits_outcome(plan, index)
    and not @has_no_visit_for(plan, index, now)
}

// Whether each step that was owed has been released, unless an exit event canceled it, or it's a
// reminder and one as close has gone since its time.
pub spec fn is_paid_up(before: Enrollment, after: Enrollment, plan: Plan, now: Moment) -> Bool {
  every index, step in plan.steps {
    if before.is_owed(plan, index, now) and not before.has_had_exit(plan) {
      if step.timing is :before_appointment(lead) {
        after.is_reminded(plan, lead)
      } else {
        after.has_received(step.id)
      }
    }
  }
}

// Whether the step at `index` has the decision that it had, or has had that erased, or was decided
// just now.
spec fn Enrollment.is_advanced(
  self,
  before: Enrollment,
  plan: Plan,
  index: Int,
  is_chosen: Bool,
  now: Moment,
) -> Bool {
  step = plan.steps.get(index) else return false
  if before.stands(step) { return @keeps_decision(before, step) }
  if @decisions.get(step.id) == before.decisions.get(step.id) and not @stands(step) { return true }
  decision = @decisions.get(step.id) else return step.timing is :after_previous(_)
  @stands(step)
    and @time_if_held(plan, index, before.held_at.get(step.id)) == decision.due
    and decision.due <= now
    and @is_open_for(plan, step, now)
    and @is_made_at(decision, step, now)
    and (decision.outcome is :released or @is_tied_like_previous(plan, index))
    and if @inherits_outcome(plan, index) {
      @decisions.get(plan.steps[index - 1].id) is some(previous)
        and decision.outcome == previous.outcome
    } else {
      decision.outcome == before.own_outcome(plan, index, is_chosen, now)
    }
}

// Whether the step at `index` is held just if it's undecided and was found overdue out of hours, or
// was held already.
spec fn Enrollment.has_waited(
  self,
  before: Enrollment,
  plan: Plan,
  index: Int,
  now: Moment,
) -> Bool {
  step = plan.steps.get(index) else return false
  held = before.held_at.get(step.id)
  if @stands(step) { return true }
  if @time_if_held(plan, index, held) is some(due) and due <= now and @exit_event is none {
    not @is_open_for(plan, step, now) and @held_at.get(step.id) == now
  } else {
    @held_at.get(step.id) == held
  }
}
