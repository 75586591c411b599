// Looks ahead by deciding each step on a copy of an enrollment, by the same rules as a release.

import ./enrollments { Enrollment, Outcome }
import ./plans { Plan, Step }

pub type Fate =
  | decided(outcome: Outcome, at: Moment)
  | expected(outcome: Outcome, at: Moment)
  // It's a reminder and there's no appointment, or it waits for such a reminder.
  | needs_appointment
  | canceled

Fate is Shown {
  fn text(self) -> Text {
    match self {
      :decided(outcome, at) => "{outcome.name} at {at}"
      :expected(outcome, at) => "to be {outcome.name} at {at}"
      :needs_appointment => "waiting for an appointment"
      :canceled => "canceled"
    }
  }
}

// The fate of each of the plan's steps, by id and in the plan's order. It supposes that from `now`
// on every step is decided on time, no event arrives and the appointment stays where it is.
pub fn forecast(enrollment: Enrollment, plan: Plan, now: Moment) -> Map<Text, Fate> {
  claim result.keys() == plan.steps.map(step => step.id)
  claim every step in plan.steps {
    result.get(step.id) is some(fate)
      and fate.describes(step, enrollment, play_out(enrollment, plan, now))
  }

  // However long the plan, nobody who has an appointment is said to need one.
  claim every _, fate in result {
    if fate is :needs_appointment { enrollment.appointment is none }
  }

  future = play_out(enrollment, plan, now)
  Map.of(plan.steps, step => {
    fate: Fate = if enrollment.decision_on(step) is some(decision) {
      :decided(decision.outcome, decision.at)
    } else if future.decision_on(step) is some(decision) {
      :expected(decision.outcome, decision.at)
    } else if future.exit_event is not none {
      :canceled
    } else {
      :needs_appointment
    }

    (step.id, fate)
  })
}

// The enrollment once nothing is left to come due.
pub fn play_out(enrollment: Enrollment, plan: Plan, now: Moment) -> Enrollment {
  claim result.next_due(plan) is none
  claim result.appointment == enrollment.appointment
  claim result.enrolled_at == enrollment.enrolled_at and identical(result.events, enrollment.events)
  claim if enrollment.exit_event is not none or not enrollment.has_had_exit(plan) {
    result.exit_event == enrollment.exit_event
  }

  // What was decided stays, and the rest is decided at its time, or now if that has gone by, and
  // for a true reason.
  claim every index, step in plan.steps {
    if enrollment.stands(step) {
      result.decision_on(step) == enrollment.decision_on(step)
    } else if result.decision_on(step) is some(decision) {
      decision.at == max(decision.due, now) and result.is_fairly_decided(plan, index, decision.at)
    }
  }

  var future = copy enrollment
  future.advance_to_end(plan, now)
  future
}

// How a revision changes the fate of a step. A fate is none if that plan doesn't have the step.
pub data Change { step: Text, before: Fate?, after: Fate? }

// The steps whose forecasts differ: those in the revised plan, and then those that it drops. To
// drop a step that has been decided changes nothing for the subject, so that isn't listed.
pub fn changes(before: Map<Text, Fate>, after: Map<Text, Fate>) -> List<Change> {
  claim lists_changes(result, before, after)

  var found = List<Change>()
  for step, fate in after {
    // Of the revised plan's steps up to here, each that has changed is listed once.
    invariant every id: Text {
      found.count(change => change.step == id)
        == Int(has_changed(id, before, after) and after.has(id) and not _rest.has(id))
    }

    if before.get(step) != fate {
      found.push(Change { step, before: before.get(step), after: fate })
    }
  }

  for step, fate in before {
    // The revised plan's steps are all done, and so are the dropped ones up to here.
    invariant every id: Text {
      found.count(change => change.step == id)
        == Int(has_changed(id, before, after) and (after.has(id) or not _rest.has(id)))
    }

    if not after.has(step) and fate is not :decided(_, _) {
      found.push(Change { step, before: fate, after: none })
    }
  }

  found
}

// Whether this is the fate of a step, for an enrollment as it is today and as it ends up.
pub spec fn Fate.describes(self, step: Step, today: Enrollment, at_last: Enrollment) -> Bool {
  match self {
    :decided(outcome, at) => today.decision_on(step) is some(decision)
      and decision.outcome == outcome
      and decision.at == at
    :expected(outcome, at) => not today.stands(step)
      and at_last.decision_on(step) is some(decision)
      and decision.outcome == outcome
      and decision.at == at
    :needs_appointment =>
      not today.stands(step) and not at_last.stands(step) and at_last.exit_event is none
    :canceled =>
      not today.stands(step) and not at_last.stands(step) and at_last.exit_event is not none
  }
}

// Whether the list has just the steps whose fates differ, each once and with both of its fates.
pub spec fn lists_changes(list: [Change], before: Map<Text, Fate>, after: Map<Text, Fate>) -> Bool {
  (every change in list {
    change.before == before.get(change.step) and change.after == after.get(change.step)
  })
    and every step: Text {
      list.count(change => change.step == step) == Int(has_changed(step, before, after))
    }
}

pub spec fn has_changed(step: Str, before: Map<Text, Fate>, after: Map<Text, Fate>) -> Bool {
  is_history = before.get(step) is some(:decided(_, _)) and not after.has(step)
  before.get(step) != after.get(step) and not is_history
}
