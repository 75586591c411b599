// Laws about whole histories. This file is only here for its proofs, and users can't import it.

import bytes

import ./enrollments { DueStep, Enrollment, is_new }
import ./followups { Impact, Release, Sequence }
import ./forecasts { lists_changes }
import ./plans { Plan }

pub type Action =
  | record(Text)
  | set_appointment(Moment?)
  | set_zone(Text?)
  | revise(Plan, Moment, Bool)
  | advance(Moment)

// Returns the id of every step that's released, whatever happens and in whatever order.
pub fn live_through(
  edit enrollment: Enrollment,
  first_plan: Plan,
  actions: [Action],
) -> List<Text> {
  // Nobody gets a step twice.
  claim every id: Text {
    result.count(it => it == id) + (old enrollment).times_received(id) <= 1
  }

  // Nobody gets anything after an exit.
  claim if old enrollment.exit_event is not none { result.is_empty() }

  var plan = copy first_plan, given = List<Text>()
  for action in actions {
    invariant every id: Text {
      given.count(it => it == id) + (old enrollment).times_received(id)
        == enrollment.times_received(id)
    }

    invariant if old enrollment.exit_event is not none {
      enrollment.exit_event is not none and given.is_empty()
    }

    match action {
      :record(event) => enrollment.record(plan, event)
      :set_appointment(appointment) => enrollment.set_appointment(appointment)
      :set_zone(zone) => enrollment.set_zone(zone) catch _ {}
      :revise(revised, now, catch_up) => {
        enrollment.revise(plan, revised, now, catch_up)
        plan = revised
      }
      :advance(now) => given += enrollment.advance(plan, now).map(step => step.id)
    }
  }

  given
}

// Makes a revision, and then releases what's due at that moment.
pub fn revise_and_advance(
  edit enrollment: Enrollment,
  current: Plan,
  revised: Plan,
  now: Moment,
  catch_up: Bool,
) {
  // No reminder goes while the plan has a closer one that's overdue, whether that's old or new.
  claim every step in revised.steps {
    if step.timing is :before_appointment(lead) and is_new(old enrollment, enrollment, step.id) {
      every index, other in revised.steps {
        if other.timing is :before_appointment(other_lead) and other_lead < lead {
          not (old enrollment).is_owed(revised, index, now)
        }
      }
    }
  }

  enrollment.revise(current, revised, now, catch_up)
  spec moved = enrollment

  // In hours, the reminders that a new one had to beat can go, and any other that can has beaten
  // them.
  prove every index, step in revised.steps {
    if moved.exit_event is none and moved.is_open_for(revised, step, now) {
      is_rival = (old enrollment).is_old_rival(current, revised, index, now)
        or (old enrollment).is_new_rival(current, revised, index, now)
      (if is_rival { moved.is_candidate(revised, index, now) })
        and if not catch_up and moved.is_candidate(revised, index, now) {
          is_rival or (old enrollment).takes_over(step, current, revised, now)
        }
    }
  }

  // Whichever reminder could go, a closer one that was owed leaves some closer one still owed.
  prove every position, step in revised.steps {
    if step.timing is :before_appointment(lead) and moved.is_candidate(revised, position, now) {
      every index, other in revised.steps {
        if other.timing is :before_appointment(other_lead)
            and other_lead < lead
            and (old enrollment).is_owed(revised, index, now) {
          any i, closer in revised.steps {
            closer.timing is :before_appointment(closer_lead)
              and closer_lead < lead
              and moved.is_owed(revised, i, now)
          }
        }
      }
    }
  }

  _ = enrollment.advance(revised, now)
}

// Releases what's due, and then lives on with the same plan and appointment.
pub fn advance_and_live_on(
  edit enrollment: Enrollment,
  plan: Plan,
  now: Moment,
  actions: [Action],
) -> List<DueStep> {
  // No reminder goes with or after a closer one, however far that was brought forward.
  claim every step in plan.steps {
    if step.timing is :before_appointment(lead) and result.any(it => it.id == step.id) {
      every other in plan.steps {
        if other.timing is :before_appointment(farther) and lead < farther {
          not is_new(old enrollment, enrollment, other.id)
        }
      }
    }
  }

  released = enrollment.advance(plan, now)
  spec first = enrollment
  for action in actions {
    invariant every other in plan.steps {
      if other.timing is :before_appointment(farther) and first.is_reminded(plan, farther) {
        enrollment.is_reminded(plan, farther) and not is_new(first, enrollment, other.id)
      }
    }

    match action {
      :record(event) => enrollment.record(plan, event)
      :set_zone(zone) => enrollment.set_zone(zone) catch _ {}
      :advance(later) => _ = enrollment.advance(plan, later)
      :set_appointment(_) | :revise(_, _, _) => {}
    }
  }

  released
}

// Previews a revision and then makes it, as a user would.
pub fn preview_and_revise(
  edit sequence: Sequence,
  plan: Plan,
  now: Moment,
  catch_up: Bool,
) -> List<Impact> {
  claim sequence.plan == plan

  // What was shown is what happened: the change to each step's forecast, and the exit.
  claim every impact in result {
    (old sequence).forecast(impact.subject, now) is some(before)
      and sequence.forecast(impact.subject, now) is some(after)
      and lists_changes(impact.changes, before, after)
      and sequence.get(impact.subject) is some(enrollment)
      and impact.exits_by == enrollment.exit_event
  }

  // Nothing happened to anyone else who was still in the sequence.
  claim every subject: Text {
    if (old sequence).get(subject) is some(was)
        and was.exit_event is none
        and not result.any(impact => impact.subject == subject) {
      (old sequence).forecast(subject, now) is some(before)
        and sequence.forecast(subject, now) is some(after)
        and lists_changes([], before, after)
        and sequence.get(subject) is some(enrollment)
        and enrollment.exit_event is none
    }
  }

  impacts = sequence.preview(plan, now, catch_up)
  sequence.revise(plan, now, catch_up)
  impacts
}

// Each of the calls that can change a Sequence.
pub type Call =
  | enroll(Text, Moment, Moment?, Text?)
  | record(Text, Text)
  | set_appointment(Text, Moment?)
  | set_zone(Text, Text?)
  | start_over(Text, Moment, Moment, List<Text>)
  | remove(Text)
  | revise(Plan, Moment, Bool)
  | release(Moment, Int)

// Starts a subject over, and returns all that's released afterward, whatever else happens.
pub fn start_over_and_live_on(
  edit sequence: Sequence,
  subject: Str,
  at: Moment,
  appointment: Moment,
  keep: [Text],
  calls: [Call],
) -> List<Release> {
  // Nothing goes under the old number, to that subject or to any other.
  claim if succeeds {
    (old sequence).number_of(subject) is some(number)
      and every release in result { release.enrollment != number }
  }

  // Nobody who has exited gets back in.
  claim if (old sequence).get(subject) is some(was) and was.exit_event is not none { fails }

  sequence.start_over(subject, at, appointment, keep)
  var released = List<Release>()
  for call in calls {
    invariant (old sequence).number_of(subject) is some(number)
      and sequence.has_retired(number)
      and every release in released { release.enrollment != number }

    released += make_call(edit sequence, call) catch _ { continue }
  }

  released
}

// Starts a subject over, makes any calls that don't remove it, and then repeats the request.
// Returns the sequence as it was just before that.
pub fn start_over_and_repeat(
  edit sequence: Sequence,
  subject: Str,
  at: Moment,
  appointment: Moment,
  keep: [Text],
  calls: [Call],
) -> Sequence {
  // A request that was accepted changes nothing if it arrives again.
  claim if succeeds { identical(sequence, result) }

  sequence.start_over(subject, at, appointment, keep)
  for call in calls {
    invariant sequence.get(subject) is some(enrollment) and enrollment.has_started_over_since(at)

    if call is :remove(removed) and removed == subject { continue }
    _ = make_call(edit sequence, call) catch _ { continue }
  }

  before = copy sequence
  _ = sequence.start_over(subject, at, appointment, keep) catch _ {}
  before
}

fn make_call(edit sequence: Sequence, call: Call) -> List<Release> {
  claim every number: Int {
    if (old sequence).has_retired(number) {
      sequence.has_retired(number)
        and if succeeds {
          every release in result { release.enrollment != number }
        }
    }
  }

  claim every subject: Text {
    if (old sequence).get(subject) is some(was)
        and was.last_start_over() is some(last)
        and not (call is :remove(removed) and removed == subject) {
      sequence.get(subject) is some(enrollment) and enrollment.has_started_over_since(last)
    }
  }

  match call {
    :enroll(subject, at, appointment, zone) => sequence.enroll(subject, at, appointment, zone)
    :record(subject, event) => sequence.record(subject, event)
    :set_appointment(subject, appointment) => sequence.set_appointment(subject, appointment)
    :set_zone(subject, zone) => sequence.set_zone(subject, zone)
    :start_over(subject, at, appointment, keep) =>
      sequence.start_over(subject, at, appointment, keep)
    :remove(subject) => sequence.remove(subject)
    :revise(plan, now, catch_up) => sequence.revise(plan, now, catch_up)
    :release(now, batch_size) => return sequence.release(now, batch_size)
  }

  []
}

pub proof fn a_plan_reads_back(plan: Plan) {
  claim bytes.try_decode<Plan>(bytes.encode(plan)) == plan
}

// The `returns` leave out only the calls that run out of memory.
pub proof fn an_enrollment_reads_back(enrollment: Enrollment) {
  claim if bytes.encode(enrollment) returns saved {
    if bytes.try_decode<Enrollment>(saved) returns restored { restored == enrollment }
  }
}
