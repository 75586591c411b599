// What a sequence is meant to do: its steps, when each comes due, and who gets it.

import bytes { Bytes }

import ./hours { Hours, Window, is_zone }

pub type Timing =
  | after_enrollment(Duration)
  // Counts from when the step above this one was released or passed over. For a plan's first step,
  // it counts from enrollment.
  | after_previous(Duration)
  // A countdown reminder, with its lead time. It waits for as long as there's no appointment.
  | before_appointment(Duration)

pub data Step {
  // Steps with the same id are the same step, in every revision of the plan.
  id: Text,
  timing: Timing,
  // The step's branch. When its time comes, it's skipped unless the subject has had all of the
  // `only_if` events and none of the `unless` events in this enrollment, or kept from the last.
  only_if: List<Text> = [],
  unless: List<Text> = [],
  // Whether it ignores the sending hours, as a booking confirmation would. A reminder can't.
  any_time: Bool = false,
  // Whether a reminder whose time is out of hours is brought forward, to an hour before the last
  // closing, and not put off to the next opening. No other step can be.
  early: Bool = false,
}

pub type PlanError =
  // These have the id of the step that's at fault.
  | duplicate_id(Text)
  | negative_wait(Text)
  | no_lead_time(Text)
  | unreachable(Text)
  | misplaced_mark(Text)
  // These are faults in the sending hours.
  | unknown_zone(Text)
  | never_open
  | not_a_time_of_day(Duration)
  | closes_too_soon(Window)

PlanError is Shown {
  fn text(self) -> Text {
    match self {
      :duplicate_id(id) => "two steps have the id \"{id}\""
      :negative_wait(id) => "step \"{id}\" has a negative wait"
      :no_lead_time(id) => "step \"{id}\" has to be some time before the appointment"
      :unreachable(id) => "step \"{id}\" needs an event that would skip or cancel it"
      :misplaced_mark(id) => "step \"{id}\" has a mark that's for the other kind of step"
      :unknown_zone(name) => "there's no time zone called \"{name}\""
      :never_open => "the sending hours have no open day"
      :not_a_time_of_day(time) => "{time} isn't a whole minute from 00:00 to 24:00"
      :closes_too_soon(_) => "a day's closing has to be after its opening"
    }
  }
}

pub type Plan {
  pub readonly steps: List<Step>,
  pub readonly exit_events: List<Text>,
  // With none, it's always open.
  pub readonly hours: Hours?,
  // These are worked out from the steps, so that nothing has to search the plan for each of them.
  ids: Set<Text>,
  leads: List<Duration?>,
}
  claim every j in 0..@steps.size {
    every i in 0..j { @steps[i].id != @steps[j].id }
  }
  claim every step in @steps { is_sound(step, @exit_events) }
  claim if @hours is some(hours) { are_sound(hours) }
  claim every step in @steps { @ids.has(step.id) }
  claim every id in @ids {
    any step in @steps { step.id == id }
  }
  claim are_leads_of(@leads, @steps)

pub Plan is Equal

// A plan that's read back goes through `Plan.new`, like any other.
data SavedPlan { steps: List<Step>, exit_events: List<Text>, hours: Hours? = none }

pub Plan is Bytes

pub Plan is StandIn {
  fn stand_in(self) -> SavedPlan {
    SavedPlan { steps: @steps, exit_events: @exit_events, hours: @hours }
  }

  fn from_stand_in(take saved: SavedPlan) -> Plan? {
    Plan(saved.steps, saved.exit_events, saved.hours) catch _ { return none }
  }
}

// Any one of the exit events cancels every step that the subject hasn't been given yet.
pub fn Plan.new(
  take steps: List<Step>,
  take exit_events: List<Text> = [],
  take hours: Hours? = none,
) -> Plan fails PlanError {
  // It refuses just the plans that are at fault, and changes nothing in the others.
  claim succeeds
    == ((every j in 0..(old steps).size {
      every i in 0..j { (old steps)[i].id != (old steps)[j].id }
    })
      and (every step in old steps { is_sound(step, old exit_events) })
      and if old hours is some(given) { are_sound(given) })

  claim if succeeds {
    result.steps == old steps
      and result.exit_events == old exit_events
      and result.hours == old hours
  }

  if hours is some(given) { check_hours(given) }
  var ids = Set<Text>()
  for index, step in steps {
    invariant every i in 0..index { ids.has(steps[i].id) }
    invariant every id in ids {
      any i in 0..index { steps[i].id == id }
    }

    if not ids.add(step.id) { fail :duplicate_id(step.id) }
    check_timing(step)
    check_marks(step)

    // Nobody could ever get such a step, and nothing else would tell the plan's author.
    if step.only_if.any(event => step.unless.has(event) or exit_events.has(event)) {
      fail :unreachable(step.id)
    }
  }

  leads = leads_of(steps)
  Plan { steps, exit_events, hours, ids, leads }
}

fn leads_of(steps: [Step]) -> List<Duration?> {
  claim are_leads_of(result, steps)

  var leads = List<Duration?>(), lead: Duration? = none
  for index, step in steps {
    invariant lead == lead_left(steps, index - 1) and leads.size == index

    lead = match step.timing {
      :before_appointment(own) => own
      :after_previous(wait) => lead.map(above => above - wait)
      :after_enrollment(_) => none
    }

    leads.push(lead)
  }

  leads
}

// How long before the appointment a step is meant for, if it's a reminder or follows one. It's 0
// or less for one that's meant for afterward.
internal fn Plan.lead_of(self, index: Size) -> Duration? {
  require index < @steps.size

  claim result == lead_left(@steps, index)

  @leads[index]
}

pub fn Plan.has_step(self, id: Str) -> Bool {
  claim result == any step in @steps { step.id == id }

  @ids.has(id)
}

// The sending hours that a step has to keep to, if there are any.
internal fn Plan.hours_for(self, step: Step) -> read Hours? {
  if step.any_time { none } else { @hours }
}

fn check_timing(step: Step) fails PlanError {
  match step.timing {
    :after_enrollment(wait) | :after_previous(wait) => if wait < 0s { fail :negative_wait(step.id) }
    // Reminders stop when the appointment begins, so this one would always be missed.
    :before_appointment(lead) => if lead <= 0s { fail :no_lead_time(step.id) }
  }
}

fn check_marks(step: Step) fails PlanError {
  is_misplaced = if step.timing is :before_appointment(_) { step.any_time } else { step.early }
  if is_misplaced { fail :misplaced_mark(step.id) }
}

fn check_hours(hours: Hours) fails PlanError {
  claim succeeds == are_sound(hours)

  if not is_zone(hours.zone) { fail :unknown_zone(hours.zone) }
  week = hours.week()
  if week.all(day => day is none) { fail :never_open }
  for day in week {
    window = day else continue
    check_time_of_day(window.opens)
    check_time_of_day(window.closes)
    if window.closes <= window.opens { fail :closes_too_soon(window) }
  }
}

fn check_time_of_day(time: Duration) fails PlanError {
  if time < 0s or time > 24h or time % 1m != 0s { fail :not_a_time_of_day(time) }
}

// Whether the hours have a known zone and an open day, and each day opens and then closes on the
// minute.
spec fn are_sound(hours: Hours) -> Bool {
  is_zone(hours.zone)
    and (any day in hours.week() { day is not none })
    and every day in hours.week() {
      if day is some(window) {
        0s <= window.opens < window.closes <= 24h
          and window.opens % 1m == 0s
          and window.closes % 1m == 0s
      }
    }
}

// Whether a step has a time that can come, only the marks for its kind, and a branch that somebody
// could be on.
spec fn is_sound(step: Step, exit_events: [Text]) -> Bool {
  is_timed = match step.timing {
    :after_enrollment(wait) | :after_previous(wait) => wait >= 0s and not step.early
    :before_appointment(lead) => lead > 0s and not step.any_time
  }

  is_timed
    and every event in step.only_if { not step.unless.has(event) and not exit_events.has(event) }
}

// How long before the appointment a step is meant for, if it's a reminder or follows one. That's
// the reminder's lead time, less the waits from there down to the step.
pub spec fn lead_left(steps: [Step], index: Int) -> Duration? {
  step = try steps.get(index)
  match step.timing {
    :before_appointment(lead) => lead
    :after_previous(wait) => (try lead_left(steps, index - 1)) - wait
    :after_enrollment(_) => none
  }
}

spec fn are_leads_of(leads: [Duration?], steps: [Step]) -> Bool {
  leads.size == steps.size and every index, lead in leads { lead == lead_left(steps, index) }
}

// These say what the plan's hours mean for a step, and a subject who may have a zone of its own.

// Whether the step may go at this time.
pub spec fn is_open_for(plan: Plan, step: Step, zone: Text?, time: Moment) -> Bool {
  require if zone is some(name) { is_zone(name) }

  hours = plan.hours else return true
  step.any_time or hours.is_open(zone else hours.zone, time)
}

// The first moment from `time` on at which it may.
pub spec fn opening_for(plan: Plan, step: Step, zone: Text?, time: Moment) -> Moment {
  opaque

  require if zone is some(name) { is_zone(name) }

  claim time <= result and is_open_for(plan, step, zone, result)
  claim if is_open_for(plan, step, zone, time) { result == time }

  hours = plan.hours else return time
  if step.any_time { time } else { hours.next_opening(zone else hours.zone, time) }
}

// When the step is due, going by its own time alone.
pub spec fn planned_for(
  plan: Plan,
  step: Step,
  zone: Text?,
  enrolled_at: Moment,
  own_time: Moment,
) -> Moment {
  opaque

  require if zone is some(name) { is_zone(name) }
  require enrolled_at <= own_time

  claim enrolled_at <= result and is_open_for(plan, step, zone, result)
  claim if is_open_for(plan, step, zone, own_time) { result == own_time }
  claim step.early or own_time <= result

  hours = plan.hours else return own_time
  if is_open_for(plan, step, zone, own_time) { return own_time }
  if not step.early { return opening_for(plan, step, zone, own_time) }
  closing = hours.last_closing(zone else hours.zone, own_time)
  forward = opening_for(plan, step, zone, closing - 1h)
  if forward < enrolled_at { opening_for(plan, step, zone, enrolled_at) } else { forward }
}
