// What becomes of a reminder's follow-ups when the visit changes, through the package's public
// calls.

import ../followups { Enrollment, Fate, Plan, Sequence, Step }
import ../helpers {
  days_before, fates, has_finished, hour, hours_later, ids_at, march, read_back, sent, weekdays,
  with_ann,
}

fn email() -> Step { days_before("email", 1) }

test "a follow-up is missed if the visit has been canceled, and so is the step after it" {
  var sequence =
    with_ann(Plan([email(), hours_later("text", 6), hours_later("survey", 48)]), hour(100))
  sequence.enroll("bo", hour(0), hour(100))
  expect sent(edit sequence, hour(76)) == ["ann email", "bo email"]
  sequence.set_appointment("ann", none)
  expect fates(sequence, hour(77))[1..]
    == [:expected(:missed, hour(82)), :expected(:missed, hour(130))]
  expect sent(edit sequence, hour(82)) == ["bo text"]

  sequence.set_appointment("ann", hour(1000))
  expect sent(edit sequence, hour(130)) == ["bo survey"]
  expect has_finished(sequence)
}

test "a follow-up is missed if the visit begins while it waits for the opening" {
  var sequence = Sequence(Plan([email(), hours_later("text", 6)], hours: weekdays(8h, 20h)))
  sequence.enroll("ann", march(1, 9h), march(6, 15h))
  expect sent(edit sequence, march(5, 15h)) == ["ann email"]
  expect sequence.next_due() == march(8, 8h)
  expect sequence.release(march(8, 8h)) == []
  expect (try sequence.get("ann")).decisions["text"].outcome == :missed
}

test "a follow-up is missed, whatever its branch, if the visit begins during its wait" {
  plan = Plan([email(), Step { ..hours_later("text", 6), only_if: each([], ["paid"]) }])
  var bo = Enrollment(hour(97), hour(each(100, 103)))
  expect ids_at(edit bo, plan, hour(97)) == ["email"]
  expect bo.advance(plan, hour(103)) == []
  expect bo.decisions["text"].outcome == :missed
}

test "a follow-up still goes after the visit if the waits add up to the lead time" {
  (wait, expected) = each<(Duration, List<Text>)>((18h - 1us, []), (18h, ["ann survey"]))
  survey = Step { id: "survey", timing: :after_previous(wait) }
  var sequence = with_ann(Plan([email(), hours_later("text", 6), survey]), hour(100))
  expect sent(edit sequence, hour(76)) == ["ann email"]
    and sent(edit sequence, hour(82)) == ["ann text"]
  expect sent(edit sequence, hour(100)) == expected
}

test "a follow-up that's meant for after the visit is missed too if there's no appointment" {
  var sequence = with_ann(Plan([email(), hours_later("survey", 48)]), hour(100))
  expect sent(edit sequence, hour(76)) == ["ann email"]
  sequence.set_appointment("ann", none)
  expect sent(edit sequence, hour(124)) == []
    and fates(sequence, hour(124))[1] == :decided(:missed, hour(124))
}

test "a step that's timed from the enrollment ends the run of follow-ups" {
  tips = Step { id: "tips", timing: :after_enrollment(80h) }
  var sequence = with_ann(Plan([email(), tips, hours_later("more_tips", 0)]), hour(100))
  expect sent(edit sequence, hour(76)) == ["ann email"]
  sequence.set_appointment("ann", none)
  expect sent(edit sequence, hour(80)) == ["ann tips", "ann more_tips"]
}

test "a follow-up of a superseded reminder stays superseded with no appointment" {
  var sequence =
    with_ann(Plan([days_before("week", 7), hours_later("text", 6), email()]), hour(200))
  expect sent(edit sequence, hour(190)) == ["ann email"]
  sequence.set_appointment("ann", none)
  expect sent(edit sequence, hour(196)) == []
  expect fates(sequence, hour(196))[1] == :decided(:superseded, hour(196))
}

test "a released reminder's follow-up goes at its old time after a postponement" {
  var sequence = with_ann(Plan([email(), hours_later("text", 6)]), hour(100))
  expect sent(edit sequence, hour(76)) == ["ann email"]
  sequence.set_appointment("ann", hour(1000))
  expect sent(edit sequence, hour(82)) == ["ann text"]
}

fn if_paid(step: Step) -> Step { Step { ..step, only_if: ["paid"] } }

test "an e-mail and its text that were both added late come back together" {
  booked = Step { id: "booked", timing: :after_enrollment(0s) }
  var sequence = with_ann(Plan([booked]), hour(200))
  expect sent(edit sequence, hour(0)) == ["ann booked"]
  sequence.revise(Plan([booked, email(), hours_later("text", 0)]), hour(180))
  expect fates(sequence, hour(180))[1..] == List.filled(2, Fate.decided(:added_late, hour(180)))

  if each(false, true) { sequence = read_back(sequence) }

  sequence.set_appointment("ann", hour(1000))
  expect fates(sequence, hour(181))[1..] == List.filled(2, Fate.expected(:released, hour(976)))
  expect sent(edit sequence, hour(976)) == ["ann email", "ann text"]
}

test "an e-mail and its text that were both skipped come back together, until she cancels" {
  var sequence = with_ann(Plan([if_paid(email()), if_paid(hours_later("text", 0))]), hour(200))
  expect sent(edit sequence, hour(176)) == []
  sequence.record("ann", "paid")
  sequence.set_appointment("ann", hour(1000))
  if each(false, true) {
    sequence.set_appointment("ann", none)
    expect fates(sequence, hour(177)) == List.filled(2, Fate.decided(:skipped, hour(176)))
    expect has_finished(sequence)
    sequence.set_appointment("ann", hour(1000))
  }

  expect sent(edit sequence, hour(976)) == ["ann email", "ann text"]
}

test "a text that was missed after its e-mail was skipped comes back with it" {
  plan = Plan([if_paid(email()), hours_later("text", 6)])
  var ann = Enrollment(hour(0), hour(200))
  expect ann.advance(plan, hour(176)) == []
  ann.set_appointment(none)
  expect ann.advance(plan, hour(182)) == [] and ann.decisions["text"].outcome == :missed

  ann.record(plan, "paid")
  ann.set_appointment(hour(1000))
  expect ids_at(edit ann, plan, hour(976)) == ["email"]
  expect ids_at(edit ann, plan, hour(982)) == ["text"]
}

test "a text comes back with an e-mail that a revision has passed over for a second time" {
  steps: List<Step> = [email(), hours_later("text", 0)]
  var sequence = with_ann(Plan(steps), hour(200))
  expect sent(edit sequence, hour(210)) == []
  sequence.revise(Plan([]), hour(211))
  sequence.set_appointment("ann", hour(300))
  sequence.revise(Plan(steps), hour(290))
  expect sent(edit sequence, hour(290)) == [] and has_finished(sequence)

  sequence.set_appointment("ann", hour(1000))
  expect sent(edit sequence, hour(976)) == ["ann email", "ann text"]
}

test "the run below a released step doesn't come back" {
  steps: List<Step> = [if_paid(email()), hours_later("text", 0), if_paid(hours_later("call", 0))]
  var sequence = with_ann(Plan(steps), hour(200))
  expect sent(edit sequence, hour(176)) == ["ann text"]
  sequence.record("ann", "paid")
  sequence.set_appointment("ann", hour(1000))
  expect sequence.next_due() == hour(976) and sent(edit sequence, hour(976)) == ["ann email"]
  expect fates(sequence, hour(976))[2] == :decided(:skipped, hour(176))
}

test "nor does the run below one that a revision put in, and that was released afterward" {
  run: List<Step> = [if_paid(hours_later("text", 0)), if_paid(hours_later("call", 0))]
  var sequence = with_ann(Plan([if_paid(email())] + run), hour(200))
  expect sent(edit sequence, hour(176)) == []
  added = each<List<Step>>([hours_later("map", 2)], [hours_later("map", 2), hours_later("pin", 2)])
  sequence.revise(Plan([if_paid(email())] + added + run), hour(177))
  expect sent(edit sequence, hour(178)) == ["ann map"]

  sequence.record("ann", "paid")
  sequence.set_appointment("ann", hour(1000))
  expect fates(sequence, hour(179)).last_items(2)
    == List.filled(2, Fate.decided(:skipped, hour(176)))
}
