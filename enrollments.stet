// One subject's way through a plan. What a plan may hold, and what it implies for every subject, is
// in plans.stet.
//
// This file has an enrollment's data, and the calls that record what happens to the subject. Each
// part below has one job, with its code first and then the definitions that its claims use.

part enrollments/timing         // When each step is due: `next_due`.
part enrollments/releasing      // Going through the steps that are due: `advance`.
part enrollments/reminders      // Which of several reminders goes.
part enrollments/deciding       // Whether a step is released or passed over.
part enrollments/coming_back    // Which decisions still stand: `decision_on`.
part enrollments/revising       // Moving to another plan: `revise`.
part enrollments/looking_ahead  // Deciding the steps to come, for a forecast.

import bytes { Bytes }

import ./hours { Hours, is_zone }
import ./plans { Plan, Step, is_open_for, lead_left, opening_for, planned_for }

// What became of a step.
pub type Outcome =
  | released
  // The subject wasn't on the step's branch.
  | skipped
  // A closer reminder went in place of this one, or of the one that this step is timed from.
  | superseded
  // The appointment began before this reminder or follow-up could go, or there was none for the
  // follow-up, or the step that this one is timed from was missed.
  | missed
  // A revision added the step when its time had already gone by.
  | added_late

pub data Decision {
  outcome: Outcome,
  due: Moment,
  at: Moment,
  // A reminder's own time, if it was brought forward and decided ahead of that.
  ahead_of: Moment? = none,
}

// When it counts as made, for the rules on superseding and coming back. By the real moment, a
// reminder that was brought forward would hold no farther one back, and come back at once if it was
// passed over.
fn Decision.counts_at(self) -> Moment { @ahead_of else @at }

// A step for the caller to carry out.
pub data DueStep { id: Text, due: Moment }

pub type SubjectError =
  | already_enrolled
  | not_enrolled
  | unknown_zone(Text)
  // These are reasons why a subject can't start over.
  | same_appointment
  | exited
  | stale_request

SubjectError is Shown {
  fn text(self) -> Text {
    match self {
      :already_enrolled =>
        "the subject is already enrolled, and can start over for a new visit unless it has exited"
      :not_enrolled => "the subject isn't enrolled"
      :unknown_zone(name) => "there's no time zone called \"{name}\""
      :same_appointment => "the subject already has that appointment"
      :exited => "the subject has exited, so it can't start over"
      :stale_request => "the subject has already started over at that time or later"
    }
  }
}

pub type Enrollment {
  pub readonly enrolled_at: Moment,
  pub readonly appointment: Moment?,
  // The subject's own time zone. With none, it has the plan's.
  pub readonly zone: Text? = none,
  // All of them are kept, since a revised plan may branch on any.
  pub readonly events: Set<Text>,
  pub readonly exit_event: Text?,
  // By step id. It keeps the steps that have left the plan too, since they may come back.
  pub readonly decisions: Map<Text, Decision>,
  // By step id, for the steps that were passed over with a reminder.
  ties: Map<Text, Tie> = Map(),
  // By step id, when a release found the step overdue out of hours. The opening that it waits for
  // isn't kept, since the hours may change first.
  held_at: Map<Text, Moment> = Map(),
  // Whether this enrollment began by starting over, so that `enrolled_at` is that request's time.
  has_started_over: Bool = false,
}
  claim if @zone is some(name) { is_zone(name) }
  // Only starting over forgets that a step was released, and nothing forgets an exit.
  claim every pub method except [start_over] {
    every id: Text {
      if (old self).has_received(id) { @has_received(id) }
    }
  }
  claim every pub method {
    if old @exit_event is not none { @exit_event == old @exit_event }
  }
  // A request to start over that's stale stays so.
  claim every pub method {
    if (old self).last_start_over() is some(last) { @has_started_over_since(last) }
  }

pub Enrollment is Bytes

pub Enrollment is Equal

pub fn Enrollment.new(enrolled_at: Moment, appointment: Moment? = none) -> Enrollment {
  Enrollment { enrolled_at, appointment, events: Set(), exit_event: none, decisions: Map() }
}

pub fn Enrollment.has_received(self, step_id: Str) -> Bool {
  @decisions.get(step_id) is some(decision) and decision.outcome is :released
}

// Whether the subject has exited, or has no step left to decide. A moved appointment or a revision
// can still give more to one who hasn't exited.
pub fn Enrollment.is_finished(self, plan: Plan) -> Bool {
  claim result == (@exit_event is not none or every step in plan.steps { @stands(step) })

  // A caller that removes those who have finished loses no step that's still to come.
  claim if result { @next_due(plan) is none }

  @exit_event is not none or plan.steps.all(step => @decision_on(step) is not none)
}

// Notes that something happened to the subject. An exit event ends the enrollment for good.
pub fn Enrollment.record(edit self, plan: Plan, event: Str) {
  claim (@exit_event is not none) == (old @exit_event is not none or plan.exit_events.has(event))
  claim if old @exit_event is none and @exit_event is some(exit) { exit == event }
  claim identical(self, Enrollment { ..old self, events: @events, exit_event: @exit_event })
  claim every other: Text {
    @events.has(other) == (other == event or (old @events).has(other))
  }

  @events.add(event)
  if @exit_event is none and plan.exit_events.has(event) { @exit_event = event }
}

// Sets or moves the appointment, or with none, cancels it.
pub fn Enrollment.set_appointment(edit self, appointment: Moment?) {
  claim identical(self, Enrollment { ..old self, appointment })

  @appointment = appointment
}

// Gives the subject its own time zone, such as Europe/London, or with none, the plan's.
pub fn Enrollment.set_zone(edit self, zone: Str?) fails SubjectError {
  claim fails == (zone is some(name) and not is_zone(name))
  claim identical(self, Enrollment { ..old self, zone: @zone })
  claim if succeeds { @zone == zone } else { identical(self, old self) }

  if zone is some(name) and not is_zone(name) { fail :unknown_zone(name) }
  @zone = zone
}

// Begins a new enrollment at `at`, for a new visit, and returns the old one. The subject keeps its
// zone, and those of its events that are in `keep`.
//
// So that a request that arrives twice does no harm, it's refused if the subject already has that
// appointment, or has started over at `at` or later. So pass the time when the request was first
// made. It's refused after an exit too, or someone who had unsubscribed would get it all again.
pub fn Enrollment.start_over(
  edit self,
  plan: Plan,
  at: Moment,
  appointment: Moment,
  keep: [Text] = [],
) -> ignorable Enrollment fails SubjectError {
  claim succeeds == (old self).can_start_over(plan, at, appointment)
  claim if fails { identical(self, old self) }
  claim if succeeds {
    identical(result, old self) and @is_fresh_start(old self, at, appointment, keep)
  }

  if @appointment == appointment { fail :same_appointment }
  if @exit_event is not none or plan.exit_events.any(event => @events.has(event)) { fail :exited }
  if @has_started_over and at <= @enrolled_at { fail :stale_request }
  events = Set.of(keep.filter(event => @events.has(event)))
  fresh = Enrollment { ..Enrollment(at, appointment), zone: @zone, events, has_started_over: true }
  replace(edit self, fresh)
}

// Ends the enrollment if it has had one of the plan's exit events, which may have been recorded
// under another plan.
fn Enrollment.note_exit(edit self, plan: Plan) {
  if @exit_event is none {
    @exit_event = plan.exit_events.first_where(event => @events.has(event))
  }
}

// The claims are written in terms of these definitions, which are never compiled.

pub spec fn Enrollment.times_received(self, step_id: Str) -> Int {
  if @has_received(step_id) { 1 } else { 0 }
}

pub spec fn is_new(before: Enrollment, after: Enrollment, step_id: Str) -> Bool {
  after.has_received(step_id) and not before.has_received(step_id)
}

pub spec fn Enrollment.last_start_over(self) -> Moment? {
  if @has_started_over { @enrolled_at } else { none }
}

pub spec fn Enrollment.has_started_over_since(self, time: Moment) -> Bool {
  @last_start_over() is some(last) and time <= last
}

pub spec fn Enrollment.can_start_over(self, plan: Plan, at: Moment, appointment: Moment) -> Bool {
  @appointment != appointment
    and @exit_event is none
    and not @has_had_exit(plan)
    and not @has_started_over_since(at)
}

// Whether it has this start and appointment, and nothing of `before` but its zone and the events
// that were to be kept.
pub spec fn Enrollment.is_fresh_start(
  self,
  before: Enrollment,
  at: Moment,
  appointment: Moment,
  keep: [Text],
) -> Bool {
  @enrolled_at == at
    and @last_start_over() == at
    and @appointment == appointment
    and @zone == before.zone
    and @exit_event is none
    and @decisions.is_empty()
    and @ties.is_empty()
    and @held_at.is_empty()
    and every event: Text {
      @events.has(event) == (before.events.has(event) and keep.has(event))
    }
}

// Whether the two have the same start, appointment, zone and events.
spec fn Enrollment.has_same_facts(self, other: Enrollment) -> Bool {
  identical(self, Enrollment {
    ..other,
    exit_event: @exit_event,
    decisions: @decisions,
    ties: @ties,
    held_at: @held_at,
  })
}

// Whether the two have the same record of a step.
spec fn Enrollment.agrees_on(self, id: Str, other: Enrollment) -> Bool {
  @decisions.get(id) == other.decisions.get(id)
    and @ties.get(id) == other.ties.get(id)
    and @held_at.get(id) == other.held_at.get(id)
}

pub spec fn Enrollment.has_had_exit(self, plan: Plan) -> Bool {
  any event in plan.exit_events { @events.has(event) }
}

spec fn Enrollment.is_first_exit(self, plan: Plan, exit: Str) -> Bool {
  any index, event in plan.exit_events {
    event == exit
      and @events.has(exit)
      and every earlier in 0..index { not @events.has(plan.exit_events[earlier]) }
  }
}
