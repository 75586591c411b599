// A clinic follows up with three patients, and changes its plan while they're partway through.

import followups { Fate, Plan, Sequence, Step }

fn march(day: Int) -> Moment { Moment.from_seconds(1_803_891_600) + 24h * (day - 1) }  // 09:00 UTC

fn first_plan() -> Plan {
  steps: List<Step> = [
    Step { id: "forms", timing: :after_enrollment(0s) },
    Step { id: "nudge", timing: :after_previous(72h), unless: ["forms_returned"] },
    Step { id: "next_week", timing: :before_appointment(24h * 7) },
    Step { id: "tomorrow", timing: :before_appointment(24h) },
  ]

  Plan(steps, exit_events: ["discharged"])
}

// A real program would call this with `Clock.now()`, and save the sequence before it sent anything.
fn send_due(edit clinic: Sequence, day: Int) {
  for release in clinic.release(march(day)) {
    Console.print("March {day}: send {release.step} to {release.subject}")
  }
}

fn describe(fate: Fate?) -> Text {
  if fate is some(known) { "{known}" } else { "not in the plan" }
}

fn main() {
  var clinic = Sequence(first_plan())
  clinic.enroll("Ann", march(1), appointment: march(12))
  clinic.enroll("Bo", march(1), appointment: march(14))
  clinic.enroll("Cy", march(1), appointment: march(20))
  send_due(edit clinic, 1)
  clinic.record("Ann", "forms_returned")
  for day in 2..=5 { send_due(edit clinic, day) }

  clinic.record("Cy", "discharged")
  parking = Step { id: "parking", timing: :before_appointment(24h * 8) }
  revised = Plan(clinic.plan.steps + [parking], clinic.plan.exit_events)
  Console.print("If parking directions went 8 days ahead:")
  for impact in clinic.preview(revised, march(5)) {
    for change in impact.changes {
      Console.print("  {impact.subject}, {change.step}: {describe(change.after)}")
    }
  }

  clinic.revise(revised, march(5))
  send_due(edit clinic, 6)

  // Bo takes a slot that has come free. Two reminders are then overdue, and only one goes.
  clinic.set_appointment("Bo", march(8))
  for day in 7..=20 { send_due(edit clinic, day) }
}
