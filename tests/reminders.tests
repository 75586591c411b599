// Reminders that come before the enrollment, and those that a revision adds, through the package's
// public calls.

import ../followups { Change, Fate, Impact, Outcome, Plan, Sequence, Step }
import ../helpers {
  days_before, fates, hour, on_day, sent, sent_with_due, tomorrow, week, with_ann,
}

test "a reminder waits for the enrollment to begin, and then follows the welcome" {
  plan = Plan([on_day("welcome", 0), week()])
  var sequence = with_ann(plan, appointment: hour(200), enrolled_at: hour(100))
  expect sequence.next_due() == hour(100)
  expect fates(sequence, hour(40)) == List.filled(2, Fate.expected(:released, hour(100)))
  expect sent(edit sequence, hour(40)) == []
  expect sent_with_due(edit sequence, hour(100))
    == [("ann welcome", hour(100)), ("ann week", hour(100))]
}

test "a reminder that's added before the enrollment begins isn't late" {
  var sequence = with_ann(Plan([]), appointment: hour(200), enrolled_at: hour(100))
  sequence.revise(Plan([week()]), hour(each(40, 100)))
  expect sent_with_due(edit sequence, hour(100)) == [("ann week", hour(100))]
}

test "a reminder is missed as the enrollment begins, if the appointment came first" {
  sequence = with_ann(Plan([week()]), appointment: hour(50), enrolled_at: hour(100))
  expect fates(sequence, hour(0)) == [:expected(:missed, hour(100))]
}

test "a closer reminder that's added late takes an overdue one's place, and reaches nobody else" {
  var sequence = Sequence(Plan([week()]))
  sequence.enroll("bo", hour(0), hour(200))
  expect sent_with_due(edit sequence, hour(32)) == [("bo week", hour(32))]
  sequence.enroll("ann", hour(33), hour(200))

  revised = Plan([week(), tomorrow()])
  going = Fate.expected(:released, hour(180))
  for_bo: List<Change> = [
    Change { step: "tomorrow", before: none, after: :decided(:added_late, hour(180)) },
  ]

  for_ann: List<Change> = [
    Change { step: "week", before: going, after: :expected(:superseded, hour(180)) },
    Change { step: "tomorrow", before: none, after: going },
  ]

  expect sequence.preview(revised, hour(180)) == [
    Impact { subject: "bo", exits_by: none, changes: for_bo },
    Impact { subject: "ann", exits_by: none, changes: for_ann },
  ]

  sequence.revise(revised, hour(180))
  expect sent_with_due(edit sequence, hour(180)) == [("ann tomorrow", hour(176))]
}

// What became of "tomorrow" when a revision at `at` left Ann's plan with it and the given steps.
fn add_tomorrow(edit sequence: Sequence, take others: List<Step>, at: Int = 180) -> Fate {
  sequence.revise(Plan([tomorrow()] + others), hour(at))
  fates(sequence, hour(at))[0]
}

test "a closer reminder is still added late if the old one wouldn't have gone" {
  var sequence = with_ann(Plan([week()]), appointment: hour(200))
  sequence.record("ann", "confirmed")
  (others, at): (List<Step>, Int) = each(
    ([], 180),
    ([Step { ..week(), unless: ["confirmed"] }], 180),
    ([Step { ..week(), timing: :before_appointment(2h) }], 180),
    ([week()], 200),
  )

  expect add_tomorrow(edit sequence, others, at) == :decided(:added_late, hour(at))
  expect sent(edit sequence, hour(at)) == []
}

test "a new reminder is still added late if it's no closer than the one that would go" {
  last_call = Step { id: "last_call", timing: :before_appointment(each(22h, 24h)) }
  var sequence = with_ann(Plan([week(), last_call]), appointment: hour(200))
  expect add_tomorrow(edit sequence, [week(), last_call]) == :decided(:added_late, hour(180))
  expect sent(edit sequence, hour(180)) == ["ann last_call"]
}

test "release chooses as usual among the closer reminders that a revision adds" {
  var sequence = with_ann(Plan([week()]), appointment: hour(200))
  sequence.record("ann", "confirmed")
  soon = Step { id: "soon", timing: :before_appointment(22h), unless: ["confirmed"] }
  _ = add_tomorrow(edit sequence, [soon, days_before("three_days", 3), week()], at: 180)
  expect sent_with_due(edit sequence, hour(180)) == [("ann tomorrow", hour(176))]
  expect fates(sequence, hour(180))[1..]
    == [Outcome.skipped, :superseded, :superseded].map(it => Fate.decided(it, hour(180)))
}
