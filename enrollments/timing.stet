// When each step is due, by its timing and the sending hours.

part of enrollments

// The earliest time at which `advance` has something to decide, which may be in the past.
pub fn Enrollment.next_due(self, plan: Plan) -> Moment? {
  claim if result is some(earliest) { @enrolled_at <= earliest }
  claim every index in 0..plan.steps.size {
    if @pending_due(plan, index) is some(due) { result is some(earliest) and earliest <= due }
  }

  claim if result is not none {
    any index in 0..plan.steps.size { @pending_due(plan, index) == result }
  }

  claim every now: Moment {
    every index in 0..plan.steps.size {
      if @is_owed(plan, index, now) { result is some(earliest) and earliest <= now }
    }
  }

  var earliest: Moment? = none
  for index in 0..plan.steps.size {
    due = @pending_due(plan, index) else continue
    earliest = min(earliest else due, due)
  }

  earliest
}

// When a step comes due, or none if it has been decided or canceled, or its time isn't known yet.
fn Enrollment.pending_due(self, plan: Plan, index: Size) -> Moment? {
  require index < plan.steps.size

  claim result
    == if @exit_event is none and not @stands(plan.steps[index]) {
      @time_of(plan, index)
    } else {
      none
    }

  step = plan.steps[index]
  own_time = try @pending_time(plan, index)
  hours = plan.hours_for(step) else return own_time
  @due_within(hours, step, own_time)
}

// The same step's own time, which is when it would be due if there were no sending hours.
inline fn Enrollment.pending_time(self, plan: Plan, index: Size) -> Moment? {
  require index < plan.steps.size

  step = plan.steps[index]
  if @exit_event is not none or @decision_on(step) is not none { return none }
  time = match step.timing {
    :after_enrollment(wait) => @enrolled_at + wait
    :after_previous(wait) if index == 0 => @enrolled_at + wait
    :after_previous(wait) => (try @decision_on(plan.steps[index - 1])).start_of_next_wait() + wait
    :before_appointment(lead) => (try @appointment) - lead
  }

  // This holds back more than reminders, since an old save may have released one too early.
  max(time, @enrolled_at)
}

// What the wait for the next step counts from. Counting a late addition from the revision would
// send the steps that were added after it to everyone who ever finished.
fn Decision.start_of_next_wait(self) -> Moment {
  if @outcome is :added_late { @due } else { @at }
}

// When a step that keeps to these hours is due.
fn Enrollment.due_within(self, hours: Hours, step: Step, own_time: Moment) -> Moment {
  require is_zone(hours.zone)

  zone = @zone_under(hours)
  due = @fit_to_hours(hours, step, own_time)
  if @held_at.get(step.id) is some(held) and due <= held and not hours.is_open(zone, held) {
    return hours.next_opening(zone, held)
  }

  due
}

// The same, supposing that no release has held it.
fn Enrollment.fit_to_hours(self, hours: Hours, step: Step, own_time: Moment) -> Moment {
  require is_zone(hours.zone)

  zone = @zone_under(hours)
  is_brought_forward = step.early and not hours.is_open(zone, own_time)
  start = if is_brought_forward { hours.last_closing(zone, own_time) - 1h } else { own_time }
  hours.next_opening(zone, max(start, @enrolled_at))
}

// Whether a step that's overdue at `now` has to wait, because that's out of hours.
fn Enrollment.must_wait(self, plan: Plan, step: Step, now: Moment) -> Bool {
  plan.hours_for(step) is some(hours) and not hours.is_open(@zone_under(hours), now)
}

// The first moment from `now` on at which a step that's overdue may be decided.
fn Enrollment.first_chance(self, plan: Plan, step: Step, now: Moment) -> Moment {
  hours = plan.hours_for(step) else return now
  hours.next_opening(@zone_under(hours), now)
}

// The zone that the subject's clock is in.
fn Enrollment.zone_under(self, hours: Hours) -> Str { @zone else hours.zone }

// The claims are written in terms of these definitions, which are never compiled.

// When the step at `index` is due, if that's known yet.
pub spec fn Enrollment.time_of(self, plan: Plan, index: Int) -> Moment? {
  @time_if_held(plan, index, @held_at.get((try plan.steps.get(index)).id))
}

// Whether the time of the step at `index` has come.
pub spec fn Enrollment.has_come(self, plan: Plan, index: Int, now: Moment) -> Bool {
  @time_of(plan, index) is some(time) and time <= now
}

// When it's due if a release found it overdue at `held`, or with none, if no release did.
spec fn Enrollment.time_if_held(self, plan: Plan, index: Int, held: Moment?) -> Moment? {
  step = try plan.steps.get(index)
  planned = planned_for(plan, step, @zone, @enrolled_at, try @own_time_of(plan, index))
  if held is some(at) and planned <= at and not @is_open_for(plan, step, at) {
    opening_for(plan, step, @zone, at)
  } else {
    planned
  }
}

// When a step that has been decided since `before` was due. Only `before` still has its hold.
pub spec fn Enrollment.decided_time_of(
  self,
  before: Enrollment,
  plan: Plan,
  index: Int,
) -> Moment? {
  @time_if_held(plan, index, before.held_at.get((try plan.steps.get(index)).id))
}

// Whether a step that has been decided could have been due then. Its hold is forgotten by now, so
// if it keeps to hours, this allows any later time that's open.
spec fn Enrollment.was_due_at(self, plan: Plan, index: Int, due: Moment) -> Bool {
  step = plan.steps.get(index) else return false
  planned = @time_if_held(plan, index, none) else return false
  due == planned
    or (plan.hours is not none
      and not step.any_time
      and planned < due
      and @is_open_for(plan, step, due))
}

// The time that its timing gives or the enrollment, whichever is later.
spec fn Enrollment.own_time_of(self, plan: Plan, index: Int) -> Moment? {
  time = try @timing_of(plan, index)
  if time < @enrolled_at { @enrolled_at } else { time }
}

spec fn Enrollment.timing_of(self, plan: Plan, index: Int) -> Moment? {
  step = try plan.steps.get(index)
  match step.timing {
    :after_enrollment(wait) => @enrolled_at + wait
    :before_appointment(lead) => (try @appointment) - lead
    :after_previous(wait) => {
      previous = plan.steps.get(index - 1) else return @enrolled_at + wait
      decision = try @decision_on(previous)
      (if decision.outcome is :added_late { decision.due } else { decision.at }) + wait
    }
  }
}

pub spec fn Enrollment.is_open_for(self, plan: Plan, step: Step, time: Moment) -> Bool {
  is_open_for(plan, step, @zone, time)
}
