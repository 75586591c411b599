// Reminders and the steps that are timed from them, through the package's public calls.

import ../followups { Change, Enrollment, Fate, Impact, Outcome, Plan, Sequence, Step }
import ../helpers {
  days_before, fates, has_finished, hour, hours_later, ids_at, on_day, read_back, sent,
  sent_with_due, with_ann,
}

fn week() -> Step { days_before("week", 7) }

fn tomorrow() -> Step { days_before("tomorrow", 1) }

fn with_texts() -> List<Step> {
  [week(), hours_later("week_text", 0), tomorrow(), hours_later("tomorrow_text", 0)]
}

test "a step that's timed from a superseded reminder is superseded too" {
  var sequence = with_ann(Plan(with_texts()), appointment: hour(200))
  expect sent_with_due(edit sequence, hour(190))
    == [("ann tomorrow", hour(176)), ("ann tomorrow_text", hour(190))]
  expect fates(sequence, hour(190))[..2] == List.filled(2, Fate.decided(:superseded, hour(190)))
}

test "a step that's timed from a missed reminder is missed too" {
  var sequence = with_ann(Plan(with_texts()), appointment: hour(200))
  expect sent(edit sequence, hour(210)) == []
  expect fates(sequence, hour(210)) == List.filled(4, Fate.decided(:missed, hour(210)))
  expect has_finished(sequence)
}

test "a postponement brings back a reminder with the step that was passed over with it" {
  var sequence = with_ann(Plan(with_texts()), appointment: hour(200))
  _ = sequence.release(hour(190))
  sequence.set_appointment("ann", hour(1000))
  expect sequence.next_due() == hour(832) and not has_finished(sequence)
  expect fates(sequence, hour(191))[..2] == List.filled(2, Fate.expected(:released, hour(832)))
  expect sent_with_due(edit sequence, hour(832))
    == [("ann week", hour(832)), ("ann week_text", hour(832))]
  expect sent(edit sequence, hour(976)) == []
}

test "a run of steps is passed over with its reminder, each when its wait is up" {
  steps: List<Step> = [tomorrow(), hours_later("text", 0), hours_later("call", 5)]
  var sequence = with_ann(Plan(steps), appointment: hour(10))
  expect sent(edit sequence, hour(20)) == []
  expect sequence.next_due() == hour(25)
  expect sent(edit sequence, hour(25)) == []
  expect fates(sequence, hour(25)) == [20, 20, 25].map(at => Fate.decided(:missed, hour(at)))
}

test "a step that's timed from a skipped reminder still goes" {
  steps: List<Step> = [Step { ..week(), unless: ["confirmed"] }, hours_later("nudge", 5)]
  var sequence = with_ann(Plan(steps), appointment: hour(200))
  sequence.record("ann", "confirmed")
  expect sent(edit sequence, hour(32)) == []
  expect fates(sequence, hour(32))[0] == :decided(:skipped, hour(32))
  expect sent_with_due(edit sequence, hour(37)) == [("ann nudge", hour(37))]
}

// Ann has missed all three steps, by hour 25.
fn missed_run() -> Sequence {
  var sequence =
    with_ann(Plan([tomorrow(), hours_later("text", 0), hours_later("call", 5)]), hour(10))
  for at in [20, 25] { _ = sequence.release(hour(at)) }
  sequence
}

test "canceling the appointment closes the steps that came back with a reminder" {
  var sequence = missed_run()
  before = fates(sequence, hour(30))
  sequence.set_appointment("ann", hour(100))
  expect sent(edit sequence, hour(30)) == [] and not has_finished(sequence)
  sequence.set_appointment("ann", none)
  expect fates(sequence, hour(30)) == before and has_finished(sequence)
}

test "once the reminder has gone, its steps follow it, through a restart or a cancellation" {
  var sequence = missed_run()
  sequence.set_appointment("ann", hour(100))
  if each(false, true) { sequence = read_back(sequence) }

  expect sent_with_due(edit sequence, hour(76))
    == [("ann tomorrow", hour(76)), ("ann text", hour(76))]
  is_canceled = each(false, true)
  if is_canceled { sequence.set_appointment("ann", none) }
  expect sequence.next_due() == hour(81)
  expect sent_with_due(edit sequence, hour(81))
    == if is_canceled { [] } else { [("ann call", hour(81))] }
  expect fates(sequence, hour(81))[2]
    == :decided(if is_canceled { :missed } else { :released }, hour(81))
}

test "a step comes back with its reminder, though it was passed over after the new appointment" {
  var sequence = missed_run()
  sequence.set_appointment("ann", hour(23))
  expect sent(edit sequence, hour(26)) == []
  expect fates(sequence, hour(26))[1..]
    == [:decided(:missed, hour(26)), :expected(:missed, hour(31))]
}

test "a revision that retimes a reminder brings its step back too" {
  var sequence = with_ann(Plan(with_texts()), appointment: hour(200))
  _ = sequence.release(hour(190))
  retimed = Step { ..week(), timing: :before_appointment(2h) }
  sequence.revise(Plan([retimed] + with_texts()[1..]), hour(191))
  expect sent_with_due(edit sequence, hour(198))
    == [("ann week", hour(198)), ("ann week_text", hour(198))]
}

test "a step that's no longer timed from its reminder stays passed over" {
  var sequence = with_ann(Plan(with_texts()), appointment: hour(200))
  _ = sequence.release(hour(190))
  sequence.revise(Plan([week(), tomorrow(), hours_later("week_text", 0)]), hour(191))
  sequence.set_appointment("ann", hour(1000))
  expect sent_with_due(edit sequence, hour(832)) == [("ann week", hour(832))]
    and has_finished(sequence)
}

test "a step comes back with a reminder that was dropped and then put back" {
  var sequence = with_ann(Plan(with_texts()), appointment: hour(200))
  _ = sequence.release(hour(190))
  sequence.revise(Plan(with_texts()[1..]), hour(191))
  sequence.set_appointment("ann", hour(1000))
  expect has_finished(sequence)
  sequence.revise(Plan(with_texts()), hour(192))
  expect sent_with_due(edit sequence, hour(832))
    == [("ann week", hour(832)), ("ann week_text", hour(832))]
}

test "a step that has come back waits for one that's put above it" {
  var sequence = missed_run()
  sequence.set_appointment("ann", hour(100))
  sequence.revise(Plan([tomorrow(), hours_later("map", 2), hours_later("text", 0)]), hour(30))
  expect sent_with_due(edit sequence, hour(76)) == [("ann tomorrow", hour(76))]
  expect sent_with_due(edit sequence, hour(78)) == [("ann map", hour(78)), ("ann text", hour(78))]
}

test "a new step is added late below a missed reminder too, and the next is judged by itself" {
  var sequence = with_ann(Plan([tomorrow()]), appointment: hour(10))
  _ = sequence.release(hour(20))
  (wait, fate) =
    each<(Int, Fate)>((5, :expected(:missed, hour(25))), (24, :expected(:released, hour(44))))
  sequence.revise(Plan([tomorrow(), hours_later("text", 0), hours_later("call", wait)]), hour(22))
  expect fates(sequence, hour(22))[1..] == [:decided(:added_late, hour(22)), fate]
}

test "a reminder waits for the enrollment to begin, and then follows the welcome" {
  plan = Plan([on_day("welcome", 0), week()])
  var sequence = with_ann(plan, appointment: hour(200), enrolled_at: hour(100))
  expect sequence.next_due() == hour(100)
  expect fates(sequence, hour(40)) == List.filled(2, Fate.expected(:released, hour(100)))
  expect sent(edit sequence, hour(40)) == []
  expect sent_with_due(edit sequence, hour(100))
    == [("ann welcome", hour(100)), ("ann week", hour(100))]
}

test "a reminder that's added before the enrollment begins isn't late" {
  var sequence = with_ann(Plan([]), appointment: hour(200), enrolled_at: hour(100))
  sequence.revise(Plan([week()]), hour(each(40, 100)))
  expect sent_with_due(edit sequence, hour(100)) == [("ann week", hour(100))]
}

test "a reminder is missed as the enrollment begins, if the appointment came first" {
  sequence = with_ann(Plan([week()]), appointment: hour(50), enrolled_at: hour(100))
  expect fates(sequence, hour(0)) == [:expected(:missed, hour(100))]
}

test "a closer reminder that's added late takes an overdue one's place, and reaches nobody else" {
  var sequence = Sequence(Plan([week()]))
  sequence.enroll("bo", hour(0), hour(200))
  expect sent_with_due(edit sequence, hour(32)) == [("bo week", hour(32))]
  sequence.enroll("ann", hour(33), hour(200))

  revised = Plan([week(), tomorrow()])
  going = Fate.expected(:released, hour(180))
  for_bo: List<Change> = [
    Change { step: "tomorrow", before: none, after: :decided(:added_late, hour(180)) },
  ]

  for_ann: List<Change> = [
    Change { step: "week", before: going, after: :expected(:superseded, hour(180)) },
    Change { step: "tomorrow", before: none, after: going },
  ]

  expect sequence.preview(revised, hour(180)) == [
    Impact { subject: "bo", exits_by: none, changes: for_bo },
    Impact { subject: "ann", exits_by: none, changes: for_ann },
  ]

  sequence.revise(revised, hour(180))
  expect sent_with_due(edit sequence, hour(180)) == [("ann tomorrow", hour(176))]
}

test "an enrollment by itself gets the closer reminder too, and only that one's text" {
  current = Plan(with_texts()[..2])
  revised = Plan(with_texts())
  var ann = Enrollment(hour(0), hour(200))
  ann.revise(current, revised, hour(180))
  expect ids_at(edit ann, revised, hour(180)) == ["tomorrow", "tomorrow_text"]
  expect ann.is_finished(revised)
}

// What became of "tomorrow" when a revision at `at` left Ann's plan with it and the given steps.
fn add_tomorrow(edit sequence: Sequence, take others: List<Step>, at: Int = 180) -> Fate {
  sequence.revise(Plan([tomorrow()] + others), hour(at))
  fates(sequence, hour(at))[0]
}

test "a closer reminder is still added late if the old one wouldn't have gone" {
  var sequence = with_ann(Plan([week()]), appointment: hour(200))
  sequence.record("ann", "confirmed")
  (others, at): (List<Step>, Int) = each(
    ([], 180),
    ([Step { ..week(), unless: ["confirmed"] }], 180),
    ([Step { ..week(), timing: :before_appointment(2h) }], 180),
    ([week()], 200),
  )

  expect add_tomorrow(edit sequence, others, at) == :decided(:added_late, hour(at))
  expect sent(edit sequence, hour(at)) == []
}

test "a new reminder is still added late if it's no closer than the one that would go" {
  last_call = Step { id: "last_call", timing: :before_appointment(each(22h, 24h)) }
  var sequence = with_ann(Plan([week(), last_call]), appointment: hour(200))
  expect add_tomorrow(edit sequence, [week(), last_call]) == :decided(:added_late, hour(180))
  expect sent(edit sequence, hour(180)) == ["ann last_call"]
}

test "release chooses as usual among the closer reminders that a revision adds" {
  var sequence = with_ann(Plan([week()]), appointment: hour(200))
  sequence.record("ann", "confirmed")
  soon = Step { id: "soon", timing: :before_appointment(22h), unless: ["confirmed"] }
  _ = add_tomorrow(edit sequence, [soon, days_before("three_days", 3), week()], at: 180)
  expect sent_with_due(edit sequence, hour(180)) == [("ann tomorrow", hour(176))]
  expect fates(sequence, hour(180))[1..]
    == [Outcome.skipped, :superseded, :superseded].map(it => Fate.decided(it, hour(180)))
}
