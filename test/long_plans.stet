// Checks that the time for a preview and a forecast grows about in step with the plan's length,
// whatever its steps and however far its subjects have got. An argument sets the number of subjects
// who enroll on each hour of the daily course.

import followups { Hours, Plan, Sequence, Step, Timing }

import ./office { office_hours }

// Monday, 1 March 2027, at 00:00 in New York.
const start = Moment.epoch() + 24h * 20_878 + 5h

data WrongPreview { steps: Int }
data TooSlow { shape: Shape, stage: Stage, has_hours: Bool, short: Duration, long: Duration }

fn main() {
  per_hour = Env.args().first().map(it => it.to_int() else panic("not a number")) else 100
  for length in [100, 200] {
    took = preview_course(length, per_hour)
    Console.print("previewed {length} steps for {24 * per_hour} subjects in {took.ms()} ms")
  }

  for shape in Shape.all {
    for stage in Stage.all {
      for hours in [none, office_hours()] { check_growth(shape, stage, hours) }
    }
  }
}

type Shape =
  // A step a day, each timed from the enrollment.
  | course
  // A step a day, each timed from the one before.
  | chain
  // A reminder a day.
  | countdown
  // Reminders that each have one follow-up.
  | countdown_with_texts
  // One reminder, and all the rest follow it.
  | one_long_run
  // A reminder, a follow-up and a step that's timed from the enrollment, in turn.
  | mixed

type Kind = after_enrollment | after_previous | reminder

fn kind_at(shape: Shape, index: Size) -> Kind {
  match shape {
    :course => :after_enrollment
    :chain => :after_previous
    :countdown => :reminder
    :countdown_with_texts => in_turn([:reminder, :after_previous], index)
    :one_long_run => if index == 0 { :reminder } else { :after_previous }
    :mixed => in_turn([:reminder, :after_previous, :after_enrollment], index)
  }
}

fn in_turn(kinds: [Kind], index: Size) -> Kind { kinds[index % kinds.size] }

// What has happened by the time of the preview.
type Stage =
  | just_enrolled
  // Nothing has been released, and the appointment is in an hour.
  | all_overdue
  // The first release came as the appointment began, and that has since been postponed.
  | postponed

fn steps_of(shape: Shape, length: Int) -> List<Step> {
  List.filled_by(length, index => {
    kind = kind_at(shape, index)
    timing: Timing = match kind {
      :after_enrollment => :after_enrollment(24h * index)
      :after_previous => :after_previous(if shape is :chain { 24h } else { 0s })
      :reminder => :before_appointment(24h * (length - index))
    }

    // Some reminders are marked early, so that bringing them forward is timed too.
    Step { id: "step {index}", timing, early: kind is :reminder and index % 4 == 0 }
  })
}

// Times as many steps in short plans as in plans that are 64 times as long. In case the machine is
// busy, each gets five tries, with enough subjects to outlast several of the scheduler's turns.
fn check_growth(shape: Shape, stage: Stage, hours: Hours?) {
  var short = 1h, long = 1h
  for _ in 0..5 {
    short = min(short, look_ahead(steps_of(shape, 56), stage, hours, subjects: 16 * 64))
    long = min(long, look_ahead(steps_of(shape, 56 * 64), stage, hours, subjects: 16))
    if long < short * 3 { return }
  }

  fail TooSlow { shape, stage, has_hours: hours is not none, short, long }
}

// How long it takes to forecast everyone's steps, and to preview keeping them and replacing them.
fn look_ahead(steps: [Step], stage: Stage, hours: Hours?, subjects: Int) -> Duration {
  appointment = start + 24h * steps.size + 12h
  now = match stage {
    :just_enrolled => start
    :all_overdue => appointment - 1h
    :postponed => appointment
  }

  var sequence = Sequence(Plan(steps, hours: hours))
  for number in 0..subjects { sequence.enroll("{number}", start, appointment) }
  if stage is :postponed {
    _ = sequence.release(now)
    for subject in sequence.subjects() { sequence.set_appointment(subject, now + (now - start)) }
  }

  replaced = Plan(steps.map(step => Step { ..step, id: "new {step.id}" }), hours: hours)
  started = Clock.monotonic()
  for subject in sequence.subjects() { _ = sequence.forecast(subject, now) }
  for plan in [sequence.plan, replaced] { _ = sequence.preview(plan, now) }
  Clock.monotonic() - started
}

// Previews moving a daily course's last step 2 hours later, and returns how long that took.
fn preview_course(length: Int, per_hour: Int) -> Duration {
  var steps =
    List.filled_by(length, day => Step { id: "{day}", timing: :after_enrollment(24h * day) })
  var sequence = Sequence(Plan(steps, hours: office_hours())), expected = List<Text>()
  for hour in 0..24 {
    for number in 0..per_hour {
      sequence.enroll("{hour} {number}", start + 1h * hour)
      if 6 <= hour <= 18 { expected.push("{hour} {number}") }
    }
  }

  steps[length - 1].timing = :after_enrollment(24h * (length - 1) + 2h)
  revised = Plan(steps, hours: office_hours())
  started = Clock.monotonic()
  impacts = sequence.preview(revised, start)
  took = Clock.monotonic() - started

  is_right = impacts.map(it => it.subject) == expected
    and impacts.all(it => it.changes is [change] and change.step == "{length - 1}")
  if not is_right { fail WrongPreview { steps: length } }
  took
}
