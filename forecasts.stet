// Looks ahead by running the real rules on a copy of an enrollment, so that there's no second
// version of them to drift.

import ./enrollments { Enrollment, Outcome }
import ./plans { Plan }

pub type Fate =
  | decided(outcome: Outcome, at: Moment)
  | expected(outcome: Outcome, at: Moment)
  // It's a reminder and there's no appointment, or it waits for such a reminder.
  | needs_appointment
  | canceled

Fate is Shown {
  fn text(self) -> Text {
    match self {
      :decided(outcome, at) => "{outcome.name} at {at}"
      :expected(outcome, at) => "to be {outcome.name} at {at}"
      :needs_appointment => "waiting for an appointment"
      :canceled => "canceled"
    }
  }
}

// The fate of each of the plan's steps, by id and in the plan's order. It supposes that from `now`
// on every step is decided on time, no event arrives and the appointment stays where it is.
pub fn forecast(enrollment: Enrollment, plan: Plan, now: Moment) -> Map<Text, Fate> {
  var future = copy enrollment

  // Each pass decides at least one step.
  for _ in plan.steps {
    due = future.next_due(plan) else break
    _ = future.advance(plan, max(due, now))
  }

  Map.of(plan.steps, step => {
    fate: Fate = if enrollment.decision_on(step) is some(decision) {
      :decided(decision.outcome, decision.at)
    } else if future.decision_on(step) is some(decision) {
      :expected(decision.outcome, decision.at)
    } else if enrollment.exit_event is not none {
      :canceled
    } else {
      :needs_appointment
    }

    (step.id, fate)
  })
}

// How a revision changes the fate of a step. A fate is none if that plan doesn't have the step.
pub data Change { step: Text, before: Fate?, after: Fate? }

// The steps whose forecasts differ: those in the revised plan, and then those that it drops. To
// drop a step that has been decided changes nothing for the subject, so that isn't listed.
pub fn changes(before: Map<Text, Fate>, after: Map<Text, Fate>) -> List<Change> {
  var found = List<Change>()
  for step, fate in after {
    if before.get(step) != fate {
      found.push(Change { step, before: before.get(step), after: fate })
    }
  }

  for step, fate in before {
    if not after.has(step) and fate is not :decided(_, _) {
      found.push(Change { step, before: fate, after: none })
    }
  }

  found
}
