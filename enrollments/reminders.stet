// Which one goes, of the reminders that are due together.

part of enrollments

// The position of the due reminder that has the shortest lead time. Of two that are as close, it's
// the first in the plan.
fn Enrollment.closest_reminder(self, plan: Plan, now: Moment) -> Int? {
  claim if result is some(index) { @is_candidate(plan, index, now) }
  claim every index in 0..plan.steps.size {
    if @is_candidate(plan, index, now) { result is some(best) and is_preferred(plan, best, index) }
  }

  cutoff = @cutoff(plan)
  var closest: Int? = none, shortest = 0s
  for index in 0..plan.steps.size {
    invariant if closest is some(best) {
      @is_candidate(plan, best, now) and shortest == lead_at(plan, best) and best < index
    }

    lead = @candidate_lead(plan, index, cutoff, now) else continue
    if closest is none or lead < shortest {
      closest = index
      shortest = lead
    }
  }

  closest
}

// The lead time of the step at `index`, if it's a due reminder that could be the one to go. One on
// another branch doesn't count, or it would leave the subject with none at all.
fn Enrollment.candidate_lead(
  self,
  plan: Plan,
  index: Size,
  cutoff: Duration?,
  now: Moment,
) -> Duration? {
  require index < plan.steps.size
  proved require @has_cutoff(plan, cutoff)

  claim (result is not none) == @is_candidate(plan, index, now)
  claim if result is some(lead) { lead == lead_at(plan, index) }

  step = plan.steps[index]
  :before_appointment(lead) = step.timing else return none
  due = try @pending_due(plan, index)
  if due <= now and @is_on_branch(step) and not is_cut_off(lead, cutoff) { lead } else { none }
}

// The lead time from which reminders are held back, because one that's at least as close has gone
// since their time. A revision can bring that about, and "in three days" mustn't follow "tomorrow".
fn Enrollment.cutoff(self, plan: Plan) -> Duration? {
  claim @has_cutoff(plan, result)

  appointment = try @appointment
  var cutoff: Duration? = none
  for step in plan.steps {
    :before_appointment(lead) = step.timing else continue
    decision = @decisions.get(step.id) else continue
    if decision.outcome is :released {
      from = max(lead, appointment - decision.counts_at())
      cutoff = min(cutoff else from, from)
    }
  }

  cutoff
}

fn is_cut_off(lead: Duration, cutoff: Duration?) -> Bool { cutoff is some(from) and from <= lead }

// The claims are written in terms of these definitions, which are never compiled.

// Whether at most one reminder has gone between the two, before the appointment, and while no
// closer one was owed, nor an equally close one above it in the plan.
pub spec fn is_closest_only(
  before: Enrollment,
  after: Enrollment,
  plan: Plan,
  now: Moment,
) -> Bool {
  every position, a in plan.steps {
    if a.timing is :before_appointment(_) and is_new(before, after, a.id) {
      after.appointment is some(appointment)
        and now < appointment
        and every index, b in plan.steps {
          if b.timing is :before_appointment(_) {
            (a.id == b.id or not is_new(before, after, b.id))
              and (is_preferred(plan, position, index) or not before.is_owed(plan, index, now))
          }
        }
    }
  }
}

pub spec fn Enrollment.is_candidate(self, plan: Plan, index: Int, now: Moment) -> Bool {
  step = plan.steps.get(index) else return false
  step.timing is :before_appointment(lead)
    and @exit_event is none
    and @decision_on(step) is none
    and @is_meant_for(step)
    and @has_come(plan, index, now)
    and not @is_reminded(plan, lead)
}

// Whether a reminder with at most this lead time has gone out within that time of the appointment,
// or was brought forward from within it.
pub spec fn Enrollment.is_reminded(self, plan: Plan, lead: Duration) -> Bool {
  appointment = @appointment else return false
  any step in plan.steps {
    step.timing is :before_appointment(other_lead)
      and other_lead <= lead
      and @decisions.get(step.id) is some(decision)
      and decision.outcome is :released
      and (decision.ahead_of else decision.at) >= appointment - lead
  }
}

// Whether the reminders that are held back are just those whose lead time is at least this.
spec fn Enrollment.has_cutoff(self, plan: Plan, cutoff: Duration?) -> Bool {
  every lead: Duration { @is_reminded(plan, lead) == is_cut_off(lead, cutoff) }
}

// Whether the reminder at `a` is closer than the one at `b`, or as close and no lower in the plan.
spec fn is_preferred(plan: Plan, a: Int, b: Int) -> Bool {
  lead_at(plan, a) < lead_at(plan, b) or (lead_at(plan, a) == lead_at(plan, b) and a <= b)
}

spec fn lead_at(plan: Plan, index: Int) -> Duration {
  if plan.steps.get(index) is some(step) and step.timing is :before_appointment(lead) {
    lead
  } else {
    0s
  }
}
