import ./helpers { day, days_before, days_later, ids_at, on_day }

test "a step is released at its time, and only once" {
  plan = Plan([on_day("tips", 3)])
  var ann = Enrollment(day(10))
  expect ann.next_due(plan) == day(13)
  expect ids_at(edit ann, plan, day(13) - 1us) == []
  expect ann.advance(plan, day(13)) == [DueStep { id: "tips", due: day(13) }]
  expect ann.has_received("tips") and ann.next_due(plan) is none
  expect ids_at(edit ann, plan, each(day(0), day(13), day(99))) == []
}

test "a wait counts from the previous step's release, so an outage doesn't bunch steps together" {
  plan = Plan([on_day("welcome", 0), days_later("tips", 2), days_later("survey", 2)])
  var ann = Enrollment(day(0))
  expect ids_at(edit ann, plan, day(30)) == ["welcome"]
  expect ann.next_due(plan) == day(32)
  expect ids_at(edit ann, plan, day(32)) == ["tips"]
}

test "a step with no wait goes with the one above it" {
  plan = Plan([on_day("email", 1), days_later("text", 0)])
  var ann = Enrollment(day(0))
  expect ids_at(edit ann, plan, day(2)) == ["email", "text"]
}

test "a first step has no previous one, and counts from enrollment" {
  expect Enrollment(day(1)).next_due(Plan([days_later("tips", 2)])) == day(3)
}

test "overdue steps come in the order of their times, however the plan lists them" {
  plan = Plan([on_day("third", 9), on_day("first", 1), on_day("second", 5)])
  var ann = Enrollment(day(0))
  expect ann.next_due(plan) == day(1)
  expect ids_at(edit ann, plan, day(9)) == ["first", "second", "third"]
}

fn branching_plan() -> Plan {
  steps: List<Step> = [
    Step { ..on_day("nudge", 3), unless: ["replied"] },
    Step { ..days_later("thanks", 0), only_if: ["replied"] },
    days_later("survey", 2),
  ]

  Plan(steps, exit_events: ["unsubscribed", "bounced"])
}

test "someone who hasn't replied is nudged, and a later reply doesn't bring back the other branch" {
  plan = branching_plan()
  var ann = Enrollment(day(0))
  expect ids_at(edit ann, plan, day(3)) == ["nudge"]
  ann.record(plan, "replied")
  expect ids_at(edit ann, plan, day(5)) == ["survey"]
  expect ann.decisions["thanks"].outcome == :skipped
}

test "a reply stops a nudge that's overdue but not yet released" {
  plan = branching_plan()
  var ann = Enrollment(day(0))
  ann.record(plan, "replied")
  expect ids_at(edit ann, plan, day(4)) == ["thanks"]
  expect ann.next_due(plan) == day(6)
}

test "a branch needs all of its only_if events and none of its unless events" {
  plan = Plan([Step { ..on_day("offer", 0), only_if: ["a", "b"], unless: ["x", "y"] }])
  var ann = Enrollment(day(0)), seen = ""
  for event in ["a", "b", "x", "y"] {
    if each(false, true) {
      ann.record(plan, event)
      seen += event
    }
  }

  expect ids_at(edit ann, plan, day(0)).has("offer") == (seen == "ab")
}

test "an exit event cancels every step that hasn't been released" {
  plan = branching_plan()
  var ann = Enrollment(day(0))
  if each(false, true) { expect ids_at(edit ann, plan, day(3)) == ["nudge"] }
  ann.record(plan, "unsubscribed")
  ann.record(plan, "bounced")
  expect ann.exit_event == "unsubscribed"
  expect ann.next_due(plan) is none and ids_at(edit ann, plan, day(99)) == []
}

test "an exit event cancels the steps even if it was recorded under a plan that didn't have it" {
  first = Plan([on_day("tips", 5)])
  revised = Plan(first.steps, exit_events: ["bought", "unsubscribed"])
  var ann = Enrollment(day(0))
  if each(true, false) { ann.revise(first, revised, day(1)) }

  // A worker that still has the first plan records this.
  ann.record(first, "unsubscribed")
  expect ids_at(edit ann, revised, day(5)) == []
  expect ann.exit_event == "unsubscribed" and ann.next_due(revised) is none
}

fn countdown() -> Plan {
  Plan([days_before("week", 7), days_before("tomorrow", 1), days_before("three_days", 3)])
}

test "reminders count down to the appointment" {
  var ann = Enrollment(day(0), appointment: day(10))
  expect ids_at(edit ann, countdown(), day(3) - 1us) == []
  expect ids_at(edit ann, countdown(), day(3)) == ["week"]
  expect ids_at(edit ann, countdown(), day(7)) == ["three_days"]
  expect ids_at(edit ann, countdown(), day(9)) == ["tomorrow"]
}

test "of the reminders that are overdue together, only the closest is released" {
  var ann = Enrollment(day(8), appointment: day(10))
  expect ids_at(edit ann, countdown(), day(8)) == ["three_days"]
  expect ann.decisions["week"].outcome == :superseded
  expect ids_at(edit ann, countdown(), day(8)) == []
  expect ids_at(edit ann, countdown(), day(9)) == ["tomorrow"]
}

test "of two reminders as close, the first goes, and other kinds of step aren't held back" {
  plan = Plan([days_before("text", 1), days_before("email", 1), on_day("welcome", 0)])
  var ann = Enrollment(day(0), appointment: day(10))
  expect ids_at(edit ann, plan, day(9)) == ["welcome", "text"]
}

test "a reminder on another branch doesn't supersede one on the subject's own" {
  plan = Plan([days_before("week", 7), Step { ..days_before("confirm", 1), unless: ["confirmed"] }])
  var ann = Enrollment(day(0), appointment: day(10))
  ann.record(plan, "confirmed")
  expect ids_at(edit ann, plan, day(9)) == ["week"]
}

test "no reminder goes once the appointment has begun, unless it's rebooked" {
  var ann = Enrollment(day(0), appointment: day(10))
  expect ids_at(edit ann, countdown(), day(10)) == []
  expect ann.decisions["tomorrow"].outcome == :missed and ann.next_due(countdown()) is none

  ann.set_appointment(day(10) + 2h)
  expect ids_at(edit ann, countdown(), day(10)) == ["tomorrow"]
}

test "reminders wait while there's no appointment" {
  var ann = Enrollment(day(0), appointment: day(10))
  ann.set_appointment(none)
  expect ann.next_due(countdown()) is none and ids_at(edit ann, countdown(), day(9)) == []
  ann.set_appointment(day(30))
  expect ann.next_due(countdown()) == day(23)
}

test "a postponement brings back the reminders that were passed over, but repeats none" {
  var ann = Enrollment(day(8), appointment: day(10))
  expect ids_at(edit ann, countdown(), day(8)) == ["three_days"]

  // The week's reminder is still behind her.
  ann.set_appointment(day(15))
  expect ann.next_due(countdown()) == day(14)

  ann.set_appointment(day(30))
  expect ids_at(edit ann, countdown(), day(23)) == ["week"]
  expect ids_at(edit ann, countdown(), day(27)) == []
  expect ids_at(edit ann, countdown(), day(29)) == ["tomorrow"]
}

test "an appointment that's brought forward makes the closest reminder due" {
  var ann = Enrollment(day(0), appointment: day(10))
  expect ids_at(edit ann, countdown(), day(3)) == ["week"]
  ann.set_appointment(day(3) + 5h)
  expect ids_at(edit ann, countdown(), day(3)) == ["tomorrow"]
}

test "reminders wait for an enrollment that begins in the future" {
  var ann = Enrollment(day(8), appointment: day(10))
  expect ids_at(edit ann, countdown(), day(3)) == []
  expect ann.advance(countdown(), day(8)) == [DueStep { id: "three_days", due: day(8) }]
}

test "a subject who is waiting for an appointment hasn't finished" {
  plan = Plan([days_before("tomorrow", 1)], exit_events: ["left"])
  var ann = Enrollment(day(0))
  expect not ann.is_finished(plan)
  if each(false, true) {
    ann.record(plan, "left")
  } else {
    ann.set_appointment(day(1))
    expect ids_at(edit ann, plan, day(0)) == ["tomorrow"]
  }

  expect ann.is_finished(plan)
}

test "a subject whose reminder a postponement has brought back hasn't finished" {
  var ann = Enrollment(day(9), appointment: day(10))
  expect ids_at(edit ann, countdown(), day(9)) == ["tomorrow"]
  expect ann.is_finished(countdown())
  ann.set_appointment(day(30))
  expect not ann.is_finished(countdown())
}

test "a revision names the first of its exit events that the subject has had" {
  plan = Plan([on_day("tips", 5)])
  var ann = Enrollment(day(0))
  for event in each(["bought", "moved"], ["moved", "bought"]) { ann.record(plan, event) }
  ann.revise(plan, Plan(plan.steps, exit_events: ["bounced", "bought", "moved"]), day(1))
  expect ann.exit_event == "bought"
}

test "a revision doesn't catch up unless it's asked to" {
  var ann = Enrollment(day(0))
  revised = Plan([on_day("tips", 2)])
  ann.revise(Plan([]), revised, day(365))
  expect ids_at(edit ann, revised, day(365)) == []
  expect ann.decisions["tips"] == Decision { outcome: :added_late, due: day(2), at: day(365) }
}
