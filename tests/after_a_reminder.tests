// A reminder's follow-ups, which are the steps that are timed from it, through the package's public
// calls.

import ../followups { Change, Decision, Enrollment, Fate, Impact, Plan, Sequence, Step }
import ../helpers {
  booked, day, days_before, days_later, email, fates, has_finished, hour, hours_later, ids_at,
  march, read_back, sent, sent_with_due, tomorrow, week, weekdays, with_ann,
}

fn if_paid(step: Step) -> Step { Step { ..step, only_if: ["paid"] } }

fn with_texts() -> List<Step> {
  [week(), hours_later("week_text", 0), tomorrow(), hours_later("tomorrow_text", 0)]
}

// When the reminder is passed over.

test "a step that's timed from a superseded reminder is superseded too" {
  var sequence = with_ann(Plan(with_texts()), appointment: hour(200))
  expect sent_with_due(edit sequence, hour(190))
    == [("ann tomorrow", hour(176)), ("ann tomorrow_text", hour(190))]
  expect fates(sequence, hour(190))[..2] == List.filled(2, Fate.decided(:superseded, hour(190)))
}

test "a step that's timed from a missed reminder is missed too" {
  var sequence = with_ann(Plan(with_texts()), appointment: hour(200))
  expect sent(edit sequence, hour(210)) == []
  expect fates(sequence, hour(210)) == List.filled(4, Fate.decided(:missed, hour(210)))
  expect has_finished(sequence)
}

test "a step that's timed from a superseded or missed reminder is too, whatever its branch" {
  forms = Step { ..days_later("forms", 0), only_if: each([], ["asked"]) }
  plan = Plan([days_before("week", 7), forms, days_before("tomorrow", 1)])
  var ann = Enrollment(day(9), appointment: day(10)), bo = Enrollment(day(9), appointment: day(9))
  expect ids_at(edit ann, plan, day(9)) == ["tomorrow"]
  expect ids_at(edit bo, plan, day(9)) == []
  expect ann.decisions["forms"].outcome == :superseded and bo.decisions["forms"].outcome == :missed
}

test "a run of steps is passed over with its reminder, each when its wait is up" {
  steps: List<Step> = [tomorrow(), hours_later("text", 0), hours_later("call", 5)]
  var sequence = with_ann(Plan(steps), appointment: hour(10))
  expect sent(edit sequence, hour(20)) == []
  expect sequence.next_due() == hour(25)
  expect sent(edit sequence, hour(25)) == []
  expect fates(sequence, hour(25)) == [20, 20, 25].map(at => Fate.decided(:missed, hour(at)))
}

test "a step that's timed from a skipped reminder still goes" {
  steps: List<Step> = [Step { ..week(), unless: ["confirmed"] }, hours_later("nudge", 5)]
  var sequence = with_ann(Plan(steps), appointment: hour(200))
  sequence.record("ann", "confirmed")
  expect sent(edit sequence, hour(32)) == []
  expect fates(sequence, hour(32))[0] == :decided(:skipped, hour(32))
  expect sent_with_due(edit sequence, hour(37)) == [("ann nudge", hour(37))]
}

test "a new step is added late below a missed reminder too, and the next is judged by itself" {
  var sequence = with_ann(Plan([tomorrow()]), appointment: hour(10))
  _ = sequence.release(hour(20))
  (wait, fate) =
    each<(Int, Fate)>((5, :expected(:missed, hour(25))), (24, :expected(:released, hour(44))))
  sequence.revise(Plan([tomorrow(), hours_later("text", 0), hours_later("call", wait)]), hour(22))
  expect fates(sequence, hour(22))[1..] == [:decided(:added_late, hour(22)), fate]
}

test "an enrollment by itself gets the closer reminder too, and only that one's text" {
  current = Plan(with_texts()[..2])
  revised = Plan(with_texts())
  var ann = Enrollment(hour(0), hour(200))
  ann.revise(current, revised, hour(180))
  expect ids_at(edit ann, revised, hour(180)) == ["tomorrow", "tomorrow_text"]
  expect ann.is_finished(revised)
}

// When the visit is canceled, moved or over.

test "a follow-up is missed if the visit has been canceled, and so is the step after it" {
  var sequence =
    with_ann(Plan([email(), hours_later("text", 6), hours_later("survey", 48)]), hour(100))
  sequence.enroll("bo", hour(0), hour(100))
  expect sent(edit sequence, hour(76)) == ["ann email", "bo email"]
  sequence.set_appointment("ann", none)
  expect fates(sequence, hour(77))[1..]
    == [:expected(:missed, hour(82)), :expected(:missed, hour(130))]
  expect sent(edit sequence, hour(82)) == ["bo text"]

  sequence.set_appointment("ann", hour(1000))
  expect sent(edit sequence, hour(130)) == ["bo survey"]
  expect has_finished(sequence)
}

test "a follow-up is missed if the visit begins while it waits for the opening" {
  var sequence = Sequence(Plan([email(), hours_later("text", 6)], hours: weekdays(8h, 20h)))
  sequence.enroll("ann", march(1, 9h), march(6, 15h))
  expect sent(edit sequence, march(5, 15h)) == ["ann email"]
  expect sequence.next_due() == march(8, 8h)
  expect sequence.release(march(8, 8h)) == []
  expect (try sequence.get("ann")).decisions["text"].outcome == :missed
}

test "a follow-up is missed, whatever its branch, if the visit begins during its wait" {
  plan = Plan([email(), Step { ..hours_later("text", 6), only_if: each([], ["paid"]) }])
  var bo = Enrollment(hour(97), hour(each(100, 103)))
  expect ids_at(edit bo, plan, hour(97)) == ["email"]
  expect bo.advance(plan, hour(103)) == []
  expect bo.decisions["text"].outcome == :missed
}

test "a survey that's meant for after the visit is missed if the text above it was" {
  plan = Plan([email(), hours_later("text", 6), hours_later("survey", 48)])
  var sequence = with_ann(plan, hour(100), enrolled_at: hour(97))
  expect sent(edit sequence, hour(97)) == ["ann email"]
  expect fates(sequence, hour(97))[1..] == [103, 151].map(at => Fate.expected(:missed, hour(at)))
  for at in [103, 151] { expect sent(edit sequence, hour(at)) == [] }
  expect has_finished(sequence)
}

test "a revision can make a follow-up one that's meant for after the visit" {
  var sequence = with_ann(Plan([email(), hours_later("text", 6)]), hour(100), enrolled_at: hour(97))
  expect sent(edit sequence, hour(97)) == ["ann email"]
  revised = Plan([email(), hours_later("text", 24)])
  change = Change {
    step: "text",
    before: :expected(:missed, hour(103)),
    after: :expected(:released, hour(121)),
  }

  expect sequence.preview(revised, hour(98))
    == [Impact { subject: "ann", exits_by: none, changes: [change] }]
  sequence.revise(revised, hour(98))
  expect sent(edit sequence, hour(121)) == ["ann text"]
}

test "a follow-up still goes after the visit if the waits add up to the lead time" {
  (wait, expected) = each<(Duration, List<Text>)>((18h - 1us, []), (18h, ["ann survey"]))
  survey = Step { id: "survey", timing: :after_previous(wait) }
  var sequence = with_ann(Plan([email(), hours_later("text", 6), survey]), hour(100))
  expect sent(edit sequence, hour(76)) == ["ann email"]
    and sent(edit sequence, hour(82)) == ["ann text"]
  expect sent(edit sequence, hour(100)) == expected
}

test "a follow-up that's meant for after the visit is missed too if there's no appointment" {
  var sequence = with_ann(Plan([email(), hours_later("survey", 48)]), hour(100))
  expect sent(edit sequence, hour(76)) == ["ann email"]
  sequence.set_appointment("ann", none)
  expect sent(edit sequence, hour(124)) == []
    and fates(sequence, hour(124))[1] == :decided(:missed, hour(124))
}

test "a step that's timed from the enrollment ends the run of follow-ups" {
  tips = Step { id: "tips", timing: :after_enrollment(80h) }
  var sequence = with_ann(Plan([email(), tips, hours_later("more_tips", 0)]), hour(100))
  expect sent(edit sequence, hour(76)) == ["ann email"]
  sequence.set_appointment("ann", none)
  expect sent(edit sequence, hour(80)) == ["ann tips", "ann more_tips"]
}

test "a follow-up of a superseded reminder stays superseded with no appointment" {
  var sequence =
    with_ann(Plan([days_before("week", 7), hours_later("text", 6), email()]), hour(200))
  expect sent(edit sequence, hour(190)) == ["ann email"]
  sequence.set_appointment("ann", none)
  expect sent(edit sequence, hour(196)) == []
  expect fates(sequence, hour(196))[1] == :decided(:superseded, hour(196))
}

test "a released reminder's follow-up goes at its old time after a postponement" {
  var sequence = with_ann(Plan([email(), hours_later("text", 6)]), hour(100))
  expect sent(edit sequence, hour(76)) == ["ann email"]
  sequence.set_appointment("ann", hour(1000))
  expect sent(edit sequence, hour(82)) == ["ann text"]
}

// Coming back with the reminder.

test "a postponement brings back a reminder with the step that was passed over with it" {
  var sequence = with_ann(Plan(with_texts()), appointment: hour(200))
  _ = sequence.release(hour(190))
  sequence.set_appointment("ann", hour(1000))
  expect sequence.next_due() == hour(832) and not has_finished(sequence)
  expect fates(sequence, hour(191))[..2] == List.filled(2, Fate.expected(:released, hour(832)))
  expect sent_with_due(edit sequence, hour(832))
    == [("ann week", hour(832)), ("ann week_text", hour(832))]
  expect sent(edit sequence, hour(976)) == []
}

// Ann has missed all three steps, by hour 25.
fn missed_run() -> Sequence {
  var sequence =
    with_ann(Plan([tomorrow(), hours_later("text", 0), hours_later("call", 5)]), hour(10))
  for at in [20, 25] { _ = sequence.release(hour(at)) }
  sequence
}

test "canceling the appointment closes the steps that came back with a reminder" {
  var sequence = missed_run()
  before = fates(sequence, hour(30))
  sequence.set_appointment("ann", hour(100))
  expect sent(edit sequence, hour(30)) == [] and not has_finished(sequence)
  sequence.set_appointment("ann", none)
  expect fates(sequence, hour(30)) == before and has_finished(sequence)
}

test "a reminder that came back counts as passed over again once the appointment is canceled" {
  plan = Plan([days_before("tomorrow", 1), days_later("survey", 2)])
  var ann = Enrollment(day(0), appointment: day(10))
  expect ids_at(edit ann, plan, day(10)) == []
  ann.set_appointment(day(40))
  expect ids_at(edit ann, plan, day(20)) == []
  ann.set_appointment(none)
  expect ids_at(edit ann, plan, day(20)) == []
  expect ann.decisions["survey"] == Decision { outcome: :missed, due: day(12), at: day(20) }
}

test "once the reminder has gone, its steps follow it, through a restart or a cancellation" {
  var sequence = missed_run()
  sequence.set_appointment("ann", hour(100))
  if each(false, true) { sequence = read_back(sequence) }

  expect sent_with_due(edit sequence, hour(76))
    == [("ann tomorrow", hour(76)), ("ann text", hour(76))]
  is_canceled = each(false, true)
  if is_canceled { sequence.set_appointment("ann", none) }
  expect sequence.next_due() == hour(81)
  expect sent_with_due(edit sequence, hour(81))
    == if is_canceled { [] } else { [("ann call", hour(81))] }
  expect fates(sequence, hour(81))[2]
    == :decided(if is_canceled { :missed } else { :released }, hour(81))
}

test "a step comes back with its reminder, though it was passed over after the new appointment" {
  var sequence = missed_run()
  sequence.set_appointment("ann", hour(23))
  expect sent(edit sequence, hour(26)) == []
  expect fates(sequence, hour(26))[1..]
    == [:decided(:missed, hour(26)), :expected(:missed, hour(31))]
}

test "a revision that retimes a reminder brings its step back too" {
  var sequence = with_ann(Plan(with_texts()), appointment: hour(200))
  _ = sequence.release(hour(190))
  retimed = Step { ..week(), timing: :before_appointment(2h) }
  sequence.revise(Plan([retimed] + with_texts()[1..]), hour(191))
  expect sent_with_due(edit sequence, hour(198))
    == [("ann week", hour(198)), ("ann week_text", hour(198))]
}

test "a step that's no longer timed from its reminder stays passed over" {
  var sequence = with_ann(Plan(with_texts()), appointment: hour(200))
  _ = sequence.release(hour(190))
  sequence.revise(Plan([week(), tomorrow(), hours_later("week_text", 0)]), hour(191))
  sequence.set_appointment("ann", hour(1000))
  expect sent_with_due(edit sequence, hour(832)) == [("ann week", hour(832))]
    and has_finished(sequence)
}

test "a step comes back with a reminder that was dropped and then put back" {
  var sequence = with_ann(Plan(with_texts()), appointment: hour(200))
  _ = sequence.release(hour(190))
  sequence.revise(Plan(with_texts()[1..]), hour(191))
  sequence.set_appointment("ann", hour(1000))
  expect has_finished(sequence)
  sequence.revise(Plan(with_texts()), hour(192))
  expect sent_with_due(edit sequence, hour(832))
    == [("ann week", hour(832)), ("ann week_text", hour(832))]
}

test "a step that has come back waits for one that's put above it" {
  var sequence = missed_run()
  sequence.set_appointment("ann", hour(100))
  sequence.revise(Plan([tomorrow(), hours_later("map", 2), hours_later("text", 0)]), hour(30))
  expect sent_with_due(edit sequence, hour(76)) == [("ann tomorrow", hour(76))]
  expect sent_with_due(edit sequence, hour(78)) == [("ann map", hour(78)), ("ann text", hour(78))]
}

test "an e-mail and its text that were both added late come back together" {
  var sequence = with_ann(Plan([booked()]), hour(200))
  expect sent(edit sequence, hour(0)) == ["ann booked"]
  sequence.revise(Plan([booked(), email(), hours_later("text", 0)]), hour(180))
  expect fates(sequence, hour(180))[1..] == List.filled(2, Fate.decided(:added_late, hour(180)))

  if each(false, true) { sequence = read_back(sequence) }

  sequence.set_appointment("ann", hour(1000))
  expect fates(sequence, hour(181))[1..] == List.filled(2, Fate.expected(:released, hour(976)))
  expect sent(edit sequence, hour(976)) == ["ann email", "ann text"]
}

test "an e-mail and its text that were both skipped come back together, until she cancels" {
  var sequence = with_ann(Plan([if_paid(email()), if_paid(hours_later("text", 0))]), hour(200))
  expect sent(edit sequence, hour(176)) == []
  sequence.record("ann", "paid")
  sequence.set_appointment("ann", hour(1000))
  if each(false, true) {
    sequence.set_appointment("ann", none)
    expect fates(sequence, hour(177)) == List.filled(2, Fate.decided(:skipped, hour(176)))
    expect has_finished(sequence)
    sequence.set_appointment("ann", hour(1000))
  }

  expect sent(edit sequence, hour(976)) == ["ann email", "ann text"]
}

test "a text that was missed after its e-mail was skipped comes back with it" {
  plan = Plan([if_paid(email()), hours_later("text", 6)])
  var ann = Enrollment(hour(0), hour(200))
  expect ann.advance(plan, hour(176)) == []
  ann.set_appointment(none)
  expect ann.advance(plan, hour(182)) == [] and ann.decisions["text"].outcome == :missed

  ann.record(plan, "paid")
  ann.set_appointment(hour(1000))
  expect ids_at(edit ann, plan, hour(976)) == ["email"]
  expect ids_at(edit ann, plan, hour(982)) == ["text"]
}

test "a text comes back with an e-mail that a revision has passed over for a second time" {
  steps: List<Step> = [email(), hours_later("text", 0)]
  var sequence = with_ann(Plan(steps), hour(200))
  expect sent(edit sequence, hour(210)) == []
  sequence.revise(Plan([]), hour(211))
  sequence.set_appointment("ann", hour(300))
  sequence.revise(Plan(steps), hour(290))
  expect sent(edit sequence, hour(290)) == [] and has_finished(sequence)

  sequence.set_appointment("ann", hour(1000))
  expect sent(edit sequence, hour(976)) == ["ann email", "ann text"]
}

test "the run below a released step doesn't come back" {
  steps: List<Step> = [if_paid(email()), hours_later("text", 0), if_paid(hours_later("call", 0))]
  var sequence = with_ann(Plan(steps), hour(200))
  expect sent(edit sequence, hour(176)) == ["ann text"]
  sequence.record("ann", "paid")
  sequence.set_appointment("ann", hour(1000))
  expect sequence.next_due() == hour(976) and sent(edit sequence, hour(976)) == ["ann email"]
  expect fates(sequence, hour(976))[2] == :decided(:skipped, hour(176))
}

test "nor does the run below one that a revision put in, and that was released afterward" {
  run: List<Step> = [if_paid(hours_later("text", 0)), if_paid(hours_later("call", 0))]
  var sequence = with_ann(Plan([if_paid(email())] + run), hour(200))
  expect sent(edit sequence, hour(176)) == []
  added = each<List<Step>>([hours_later("map", 2)], [hours_later("map", 2), hours_later("pin", 2)])
  sequence.revise(Plan([if_paid(email())] + added + run), hour(177))
  expect sent(edit sequence, hour(178)) == ["ann map"]

  sequence.record("ann", "paid")
  sequence.set_appointment("ann", hour(1000))
  expect fates(sequence, hour(179)).last_items(2)
    == List.filled(2, Fate.decided(:skipped, hour(176)))
}

test "nor does the run below a step that was passed over apart from the reminder" {
  text = if_paid(hours_later("text", 0))
  var sequence = with_ann(Plan([booked(), text]), hour(200))
  expect sent(edit sequence, hour(0)) == ["ann booked"]
  call = if_paid(hours_later("call", 180))
  sequence.revise(Plan([booked(), if_paid(email()), text, call]), hour(1))
  for at in [176, 180] { expect sent(edit sequence, hour(at)) == [] }

  sequence.record("ann", "paid")
  sequence.set_appointment("ann", hour(1000))
  expect sent(edit sequence, hour(976)) == ["ann email"]
  expect fates(sequence, hour(976))[2..] == [0, 180].map(at => Fate.decided(:skipped, hour(at)))
  expect has_finished(sequence)
}
