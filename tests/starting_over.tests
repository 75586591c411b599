// Starting over for a new visit, through the package's public calls.

import ../followups { Enrollment, Plan, Step }
import ../helpers { hour, hours_later }

fn visit_plan() -> Plan {
  steps: List<Step> = [
    Step { id: "booked", timing: :after_enrollment(0s) },
    Step { ..hours_later("forms", 48), unless: ["sent"] },
    Step { id: "tomorrow", timing: :before_appointment(24h), unless: ["confirmed"] },
  ]

  Plan(steps, exit_events: ["unsubscribed"])
}

fn ids_at(edit enrollment: Enrollment, now: Int) -> List<Text> {
  enrollment.advance(visit_plan(), hour(now)).map(it => it.id)
}

// She enrolled at 0 for an appointment at 100, and has had `booked`.
fn ann_alone() -> Enrollment {
  var ann = Enrollment(hour(0), appointment: hour(100))
  expect ids_at(edit ann, 0) == ["booked"]
  ann
}

test "an enrollment that's used by itself starts over, with just the events that it keeps" {
  var ann = ann_alone()
  for event in ["sent", "confirmed"] { ann.record(visit_plan(), event) }
  before = ann
  expect ann.start_over(visit_plan(), hour(10), hour(300), keep: ["sent", "paid"]) == before
  expect ann.events.keys() == ["sent"]
  expect ids_at(edit ann, 10) == ["booked"]
  expect ids_at(edit ann, 58) == []
  expect ids_at(edit ann, 276) == ["tomorrow"]
}

test "an enrollment doesn't start over for the appointment that it has" {
  var ann = ann_alone()
  expect ann.start_over(visit_plan(), hour(10), hour(100)) fails :same_appointment
  expect ann == ann_alone()
}

test "an enrollment doesn't start over after an exit, whichever plan has that event" {
  (recorded_under, plan) =
    each((visit_plan(), visit_plan()), (visit_plan(), Plan([])), (Plan([]), visit_plan()))
  var ann = ann_alone()
  ann.record(recorded_under, "unsubscribed")
  before = ann
  expect ann.start_over(plan, hour(10), hour(300)) fails :exited
  expect ann == before and ids_at(edit ann, 276) == []
}
