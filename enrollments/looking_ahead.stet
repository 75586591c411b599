// Deciding every step that an enrollment has to come, for a forecast or a preview.

part of enrollments

// Decides all that calls of `advance` would from `now` on, if each came on time. Those would look
// at the whole plan for every step. But a reminder only depends on those that are decided before
// it, and any other step on the one above it, so in that order each is only looked at once.
internal fn Enrollment.advance_to_end(edit self, plan: Plan, now: Moment) {
  claim @next_due(plan) is none
  claim @has_same_facts(old self)
  claim if old @exit_event is not none or not @has_had_exit(plan) { @exit_event == old @exit_event }
  claim every index in 0..plan.steps.size { @is_on_time(old self, plan, index, now) }

  @note_exit(plan)
  var cutoff = @cutoff(plan)
  spec exit_event = @exit_event

  // The reminders come first, in the order that releases would reach them.
  for index in @reminders_to_come(plan, now) {
    invariant @has_same_facts(old self) and @exit_event == exit_event
    invariant if cutoff is some(lead) { @is_reminded(plan, lead) }
    invariant every i in 0..plan.steps.size { @is_on_time(old self, plan, i, now) }

    @decide_on_time(plan, index, edit cutoff, now)
  }

  // That leaves the other steps. They go in the plan's order, so that the step which each is timed
  // from has been decided before it.
  for index in 0..plan.steps.size {
    invariant @has_same_facts(old self) and @exit_event == exit_event
    invariant if cutoff is some(lead) { @is_reminded(plan, lead) }
    invariant every i in 0..plan.steps.size { @is_on_time(old self, plan, i, now) }
    invariant every i in 0..index { @pending_due(plan, i) is none }

    @decide_on_time(plan, index, edit cutoff, now)
  }
}

// The positions of the reminders that are to come, by when they'll be decided, then the closest
// first, and then in the plan's order.
fn Enrollment.reminders_to_come(self, plan: Plan, now: Moment) -> List<Size> {
  claim every index in result { index < plan.steps.size }

  var found = List<(Moment, Duration, Size)>()
  for index, step in plan.steps {
    :before_appointment(lead) = step.timing else continue
    due = @due_after_release(plan, index, now) else continue
    found.push((max(due, now), lead, index))
  }

  found.sort()
  found.map(it => it.2)
}

// Decides the step at `index` at the moment when a release would, if it has such a moment. A
// reminder goes unless it's cut off, and then cuts off those that are no closer.
fn Enrollment.decide_on_time(
  edit self,
  plan: Plan,
  index: Size,
  edit cutoff: Duration?,
  now: Moment,
) {
  require index < plan.steps.size
  proved require if cutoff is some(lead) { @is_reminded(plan, lead) }

  spec id = plan.steps[index].id
  claim if cutoff is some(lead) { @is_reminded(plan, lead) }
  claim @has_same_facts(old self) and @exit_event == old @exit_event
  claim every other: Text { other == id or @agrees_on(other, old self) }
  claim every lead: Duration {
    if (old self).is_reminded(plan, lead) { @is_reminded(plan, lead) }
  }

  claim @pending_due(plan, index) is none
  claim @is_on_time(old self, plan, index, now)

  @renew_or_erase(plan, index)
  due = @due_after_release(plan, index, now) else return
  step = plan.steps[index]

  // Of those that are due together the closest comes first, so the first that isn't cut off is the
  // one that a release would choose.
  is_chosen = step.timing is :before_appointment(lead) and not is_cut_off(lead, cutoff)
  outcome = @judge(plan, index, is_chosen, due, max(due, now))
  if outcome is :released and step.timing is :before_appointment(lead) { cutoff = lead }
}

// When a step is due, once a release at `now` has held it if it's overdue out of hours.
inline fn Enrollment.due_after_release(self, plan: Plan, index: Size, now: Moment) -> Moment? {
  require index < plan.steps.size

  claim (result is none) == (@pending_due(plan, index) is none)
  claim if result is some(due) {
    @was_due_at(plan, index, due) and @is_open_for(plan, plan.steps[index], max(due, now))
  }

  due = try @pending_due(plan, index)
  step = plan.steps[index]
  if due <= now and @must_wait(plan, step, now) { @first_chance(plan, step, now) } else { due }
}

// The claims are written in terms of these definitions, which are never compiled.

// Whether the step at `index` keeps the decision that stood, or is undecided, or has been decided
// for a true reason at its time, or at `now` if that had gone by.
pub spec fn Enrollment.is_on_time(
  self,
  before: Enrollment,
  plan: Plan,
  index: Int,
  now: Moment,
) -> Bool {
  step = plan.steps.get(index) else return false
  if before.stands(step) { return @keeps_decision(before, step) }
  decision = @decision_on(step) else return true
  decision.at == max(decision.due, now) and @is_fairly_decided(plan, index, decision.at)
}
