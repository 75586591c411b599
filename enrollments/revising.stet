// Moving an enrollment from one plan to another.

part of enrollments

// Moves the enrollment from one plan to another. What has been decided stands, and the other steps
// follow the revised plan. A new step whose time has gone by is passed over, unless `catch_up` is
// true or it's a closer reminder than one that would otherwise go, now or at the next opening.
pub fn Enrollment.revise(
  edit self,
  current: Plan,
  revised: Plan,
  now: Moment,
  catch_up: Bool = false,
) {
  claim every id: Text { @has_received(id) == (old self).has_received(id) }
  claim (@exit_event is not none)
    == (old @exit_event is not none or revised.exit_events.any(event => @events.has(event)))
  claim @has_same_facts(old self)

  // The exit that it names is the first in the plan that the subject has had.
  claim if old @exit_event is none and @exit_event is some(exit) { @is_first_exit(revised, exit) }

  // It only passes over a step that's new, and whose time has gone by.
  claim every id: Text {
    if catch_up or current.has_step(id) or not revised.has_step(id) {
      @decisions.get(id) == (old @decisions).get(id)
    }
  }

  // The steps that it doesn't pass over go on waiting.
  claim every id: Text {
    @held_at.get(id) == (old @held_at).get(id) or @decisions.get(id) != (old @decisions).get(id)
  }

  claim every index, step in revised.steps {
    if @decisions.get(step.id) != (old @decisions).get(step.id) {
      not (old self).stands(step)
        and @is_added_late(old self, revised, index, now)
        and not (old self).takes_over(step, current, revised, now)
    }
  }

  // Without `catch_up`, it leaves no such step to be sent, except in place of a farther reminder.
  claim every index, step in revised.steps {
    if not catch_up
        and not current.has_step(step.id)
        and @pending_due(revised, index) is some(due) {
      now <= due or (old self).takes_over(step, current, revised, now)
    }
  }

  // Passing a step over never starts the wait for the next one before the subject enrolled.
  claim every index in 1..revised.steps.size {
    previous = revised.steps[index - 1]
    if @decisions.get(previous.id) != (old @decisions).get(previous.id)
        and revised.steps[index].timing is :after_previous(wait) {
      @time_of(revised, index) is some(time) and time >= @enrolled_at + wait
    }
  }

  // A step that it passes over comes back just when the one that it's timed from does.
  claim every index, step in revised.steps {
    if @decisions.get(step.id) != (old @decisions).get(step.id) {
      @keeps_with_previous(revised, index)
    }
  }

  @note_exit(revised)
  lead_to_beat = @lead_to_beat(current, revised, now)
  spec before = self
  prove @exit_event is not none or identical(before, old self)

  for index, step in revised.steps {
    invariant @has_same_facts(old self) and @exit_event == before.exit_event
    invariant if @exit_event is not none { identical(@decisions, old @decisions) }
    invariant every i in index..revised.steps.size { @agrees_on(revised.steps[i].id, old self) }
    invariant every i in 0..index {
      if not catch_up
          and not current.has_step(revised.steps[i].id)
          and @pending_due(revised, i) is some(due) {
        now <= due or before.takes_over(revised.steps[i], current, revised, now)
      }
    }

    invariant every i in 0..index {
      if @decisions.get(revised.steps[i].id) != (old @decisions).get(revised.steps[i].id) {
        not (old self).stands(revised.steps[i])
          and @is_added_late(old self, revised, i, now)
          and not before.takes_over(revised.steps[i], current, revised, now)
      }
    }

    invariant every i in 0..index {
      if @decisions.get(revised.steps[i].id) != (old @decisions).get(revised.steps[i].id) {
        @stands(revised.steps[i]) and @is_tied_like_previous(revised, i)
      }
    }

    @renew_for_revision(revised, index)
    if catch_up or current.has_step(step.id) or is_closer(step, lead_to_beat) { continue }
    due = @pending_due(revised, index) else continue
    if due < now {
      @decide(revised, index, Decision {
        outcome: :added_late,
        due,
        at: now,
        ahead_of: @time_ahead(step, now),
      })
    }
  }

  prove every index, step in revised.steps {
    if @decisions.get(step.id) != (old @decisions).get(step.id) {
      @keeps_with_previous(revised, index)
    }
  } by {
    a_tied_step_keeps_with_previous(self, revised, index)
  }
}

// The lead time of the reminder that would go under the revised plan, now or at the opening that
// it's waiting for. That's an old one, or else a new one that isn't late, since a closer one that's
// brought forward can be late when it isn't.
fn Enrollment.lead_to_beat(self, current: Plan, revised: Plan, now: Moment) -> Duration? {
  claim every step in revised.steps {
    is_closer(step, result) == @takes_over(step, current, revised, now)
  }

  if (try @appointment) <= now { return none }
  cutoff = @cutoff(revised)
  var shortest_old: Duration? = none, shortest_new: Duration? = none
  for index, step in revised.steps {
    invariant if shortest_old is some(best) {
      any i in 0..index {
        @is_old_rival(current, revised, i, now) and best == lead_at(revised, i)
      }
    }

    invariant if shortest_new is some(best) {
      any i in 0..index {
        @is_new_rival(current, revised, i, now) and best == lead_at(revised, i)
      }
    }

    invariant every i in 0..index {
      if @is_old_rival(current, revised, i, now) {
        shortest_old is some(best) and best <= lead_at(revised, i)
      }
    }

    invariant every i in 0..index {
      if @is_new_rival(current, revised, i, now) {
        shortest_new is some(best) and best <= lead_at(revised, i)
      }
    }

    lead = @ready_lead(revised, index, cutoff, now) else continue
    if current.has_step(step.id) {
      shortest_old = min(shortest_old else lead, lead)
    } else if @pending_due(revised, index) is some(due) and now <= due {
      shortest_new = min(shortest_new else lead, lead)
    }
  }

  shortest_old else shortest_new
}

fn is_closer(step: Step, lead: Duration?) -> Bool {
  step.timing is :before_appointment(own) and lead is some(other) and own < other
}

// The lead time of the step at `index`, if it's a reminder that could be the one to go, either now
// or at the opening that it's waiting for.
fn Enrollment.ready_lead(
  self,
  plan: Plan,
  index: Size,
  cutoff: Duration?,
  now: Moment,
) -> Duration? {
  require index < plan.steps.size
  proved require @has_cutoff(plan, cutoff)

  claim (result is not none) == @is_ready(plan, index, now)
  claim if result is some(lead) { lead == lead_at(plan, index) }

  step = plan.steps[index]
  if step.timing is not :before_appointment(_) { return none }
  hours = plan.hours else return @candidate_lead(plan, index, cutoff, now)
  own_time = try @pending_time(plan, index)
  if own_time > now and @fit_to_hours(hours, step, own_time) > now { return none }

  // This leaves out one that's held for a later opening, if the caller's clock has been set back.
  @candidate_lead(plan, index, cutoff, @first_chance(plan, step, now))
}

// The claims are written in terms of these definitions, which are never compiled.

// Whether the step at `index` was passed over just now as a late addition, with its time gone by.
spec fn Enrollment.is_added_late(
  self,
  before: Enrollment,
  plan: Plan,
  index: Int,
  now: Moment,
) -> Bool {
  step = plan.steps.get(index) else return false
  @decisions.get(step.id) is some(decision)
    and decision.outcome is :added_late
    and @is_made_at(decision, step, now)
    and @time_if_held(plan, index, before.held_at.get(step.id)) is some(time)
    and time < now
    and decision.due == time
}

// Whether a reminder that both plans have is ready to go, and this step is closer than all that
// are. If none is, the same goes for the new ones that aren't late.
pub spec fn Enrollment.takes_over(
  self,
  step: Step,
  current: Plan,
  revised: Plan,
  now: Moment,
) -> Bool {
  :before_appointment(lead) = step.timing else return false
  start = @appointment else return false
  size = revised.steps.size
  now < start
    and if any index in 0..size { @is_old_rival(current, revised, index, now) } {
      every index in 0..size {
        if @is_old_rival(current, revised, index, now) { lead < lead_at(revised, index) }
      }
    } else {
      (any index in 0..size { @is_new_rival(current, revised, index, now) })
        and every index in 0..size {
          if @is_new_rival(current, revised, index, now) { lead < lead_at(revised, index) }
        }
    }
}

pub spec fn Enrollment.is_old_rival(
  self,
  current: Plan,
  revised: Plan,
  index: Int,
  now: Moment,
) -> Bool {
  step = revised.steps.get(index) else return false
  current.has_step(step.id) and @is_ready(revised, index, now)
}

pub spec fn Enrollment.is_new_rival(
  self,
  current: Plan,
  revised: Plan,
  index: Int,
  now: Moment,
) -> Bool {
  step = revised.steps.get(index) else return false
  not current.has_step(step.id)
    and @is_ready(revised, index, now)
    and @time_of(revised, index) is some(due)
    and now <= due
}

// Whether the step at `index` is a reminder that could be the one to go, and is due or is only
// waiting for the next opening.
spec fn Enrollment.is_ready(self, plan: Plan, index: Int, now: Moment) -> Bool {
  step = plan.steps.get(index) else return false
  own_time = @own_time_of(plan, index) else return false
  @is_candidate(plan, index, opening_for(plan, step, @zone, now))
    and (own_time <= now or planned_for(plan, step, @zone, @enrolled_at, own_time) <= now)
}
