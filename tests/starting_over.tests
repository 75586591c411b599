// Starting over for a new visit, through the package's public calls.

import bytes

import ../followups { Enrollment, Plan, Release, Sequence, Step }
import ../helpers {
  fates, has_finished, hour, hours_later, ids_at, march, read_back, sent_with_number, weekdays,
  with_ann,
}

fn visit_plan() -> Plan {
  steps: List<Step> = [
    Step { id: "booked", timing: :after_enrollment(0s) },
    Step { ..hours_later("forms", 48), unless: ["sent"] },
    Step { id: "tomorrow", timing: :before_appointment(24h), unless: ["confirmed"] },
  ]

  Plan(steps, exit_events: ["unsubscribed"])
}

// She enrolled at 0 for an appointment at 100, and has had `booked`.
fn ann_alone() -> Enrollment {
  var ann = Enrollment(hour(0), appointment: hour(100))
  expect ids_at(edit ann, visit_plan(), hour(0)) == ["booked"]
  ann
}

test "an enrollment that's used by itself starts over, with just the events that it keeps" {
  var ann = ann_alone()
  for event in ["sent", "confirmed"] { ann.record(visit_plan(), event) }
  before = ann
  expect ann.start_over(visit_plan(), hour(10), hour(300), keep: ["sent", "paid"]) == before
  expect ann.events.keys() == ["sent"]
  expect ids_at(edit ann, visit_plan(), hour(10)) == ["booked"]
  expect ids_at(edit ann, visit_plan(), hour(58)) == []
  expect ids_at(edit ann, visit_plan(), hour(276)) == ["tomorrow"]
}

test "an enrollment doesn't start over for the appointment that it has" {
  var ann = ann_alone()
  expect ann.start_over(visit_plan(), hour(10), hour(100)) fails :same_appointment
  expect ann == ann_alone()
}

test "an enrollment doesn't start over after an exit, whichever plan has that event" {
  (recorded_under, plan) =
    each((visit_plan(), visit_plan()), (visit_plan(), Plan([])), (Plan([]), visit_plan()))
  var ann = ann_alone()
  ann.record(recorded_under, "unsubscribed")
  before = ann
  expect ann.start_over(plan, hour(10), hour(300)) fails :exited
  expect ann == before and ids_at(edit ann, visit_plan(), hour(276)) == []
}

// Ann enrolled at 0 for an appointment at 100, and has had `booked`.
fn booked_sequence() -> Sequence {
  var sequence = with_ann(visit_plan(), appointment: hour(100))
  expect sent_with_number(edit sequence, hour(0)) == ["ann 1 booked"]
  sequence
}

test "a subject who has finished goes through the plan again, under a new number" {
  var sequence = booked_sequence()
  expect sent_with_number(edit sequence, hour(48)) == ["ann 1 forms"]
  expect sent_with_number(edit sequence, hour(76)) == ["ann 1 tomorrow"]
  expect has_finished(sequence)

  ended = sequence.start_over("ann", hour(80), hour(300))
  expect sequence.plan.steps.all(step => ended.has_received(step.id))
  expect not has_finished(sequence)
  for (step, due) in [("booked", hour(80)), ("forms", hour(128)), ("tomorrow", hour(276))] {
    expect sequence.next_due() == due
    expect sequence.release(due)
      == [Release { subject: "ann", enrollment: 2, step, due, appointment: hour(300) }]
  }
}

test "starting over forgets the events that aren't kept, and adds none" {
  var sequence = booked_sequence()
  for event in ["sent", "confirmed"] { sequence.record("ann", event) }
  sequence.start_over("ann", hour(10), hour(300), keep: ["sent", "paid"])
  expect (try sequence.get("ann")).events.keys() == ["sent"]
  expect fates(sequence, hour(10)) == [
    :expected(:released, hour(10)),
    :expected(:skipped, hour(58)),
    :expected(:released, hour(276)),
  ]
}

test "the old visit's overdue steps don't go" {
  var sequence = booked_sequence()
  sequence.start_over("ann", hour(90), hour(300))
  expect sent_with_number(edit sequence, hour(90)) == ["ann 2 booked"]
  expect sequence.next_due() == hour(138)
}

test "a request that arrives twice, or is for a stranger, is refused and uses up no number" {
  var sequence = booked_sequence()
  sequence.start_over("ann", hour(10), hour(300))
  expect sent_with_number(edit sequence, hour(10)) == ["ann 2 booked"]

  saved = bytes.encode(sequence)
  expect sequence.start_over("ann", hour(11), hour(300)) fails :same_appointment
  expect sequence.start_over("zed", hour(11), hour(300)) fails :not_enrolled
  expect bytes.encode(sequence) == saved and sequence.next_due() == hour(58)
  sequence.enroll("bo", hour(11))
  expect sent_with_number(edit sequence, hour(11)) == ["bo 3 booked"]
}

test "a subject who starts over counts as the latest to be enrolled, even after a save" {
  var sequence = booked_sequence()
  sequence.enroll("bo", hour(10), appointment: hour(200))
  sequence.start_over("ann", hour(10), hour(300))
  if each(true, false) { sequence = read_back(sequence) }

  expect sent_with_number(edit sequence, hour(10)) == ["bo 2 booked", "ann 3 booked"]
}

test "a subject loses its place in the queue even if its next due time doesn't change" {
  var sequence = Sequence(visit_plan())
  for subject in ["ann", "bo"] { sequence.enroll(subject, hour(0)) }
  sequence.start_over("ann", hour(0), hour(300))
  expect sent_with_number(edit sequence, hour(0)) == ["bo 2 booked", "ann 3 booked"]
}

test "a step that was added late goes in the new enrollment" {
  var sequence = booked_sequence()
  tips = Step { id: "tips", timing: :after_enrollment(5h) }
  sequence.revise(Plan(sequence.plan.steps + [tips]), hour(20))
  expect (try sequence.forecast("ann", hour(20)))["tips"] == :decided(:added_late, hour(20))
  sequence.start_over("ann", hour(30), hour(300))
  expect (try sequence.forecast("ann", hour(30)))["tips"] == :expected(:released, hour(35))
}

test "a subject keeps its zone, and not its wait for an opening" {
  steps: List<Step> = [
    Step { id: "tips", timing: :after_enrollment(10h) },
    Step { id: "tomorrow", timing: :before_appointment(24h), early: true },
  ]

  zone = "America/Los_Angeles"
  var sequence = Sequence(Plan(steps, hours: weekdays(8h, 20h)))
  sequence.enroll("ann", march(5, 9h, zone), march(12, 10h, zone), zone)
  expect sequence.release(march(5, 23h, zone)) == []
  expect sequence.next_due() == march(8, 8h, zone)

  sequence.start_over("ann", march(8, 7h, zone), march(22, 9h, zone))
  expect sequence.next_due() == march(8, 17h, zone)
  expect fates(sequence, march(8, 7h, zone))
    == [:expected(:released, march(8, 17h, zone)), :expected(:released, march(19, 19h, zone))]
}

test "a subject who has exited can't start over, and gets nothing" {
  var sequence = booked_sequence()
  sequence.record("ann", "unsubscribed")
  saved = bytes.encode(sequence)
  keep = each<List<Text>>([], ["unsubscribed"])
  expect sequence.start_over("ann", hour(10), hour(300), keep) fails :exited
  expect sequence.start_over("ann", hour(10), hour(100), keep) fails :same_appointment
  expect bytes.encode(sequence) == saved and sent_with_number(edit sequence, hour(276)) == []
}

// The plan is `booked` and `tomorrow`, and Ann enrolled at 0 for an appointment at 100.
fn without_forms() -> Sequence {
  steps = visit_plan().steps.filter(it => it.id != "forms")
  with_ann(Plan(steps, ["unsubscribed"]), appointment: hour(100))
}

test "a late repeat of a request doesn't undo a move or a cancellation, even after a save" {
  var sequence = without_forms()
  sequence.start_over("ann", hour(10), hour(300))
  expect sent_with_number(edit sequence, hour(10)) == ["ann 2 booked"]
  is_canceled = each(false, true)
  sequence.set_appointment("ann", if is_canceled { none } else { hour(200) })

  saved = bytes.encode(sequence)
  sequence = read_back(sequence)
  expect sequence.start_over("ann", hour(10), hour(300)) fails :stale_request
  expect bytes.encode(sequence) == saved
  if is_canceled {
    expect sequence.next_due() is none
  } else {
    expect sequence.next_due() == hour(176)
      and sent_with_number(edit sequence, hour(176)) == ["ann 2 tomorrow"]
  }
}

test "a request has to be later than the last one that was accepted" {
  var sequence = without_forms()
  sequence.start_over("ann", hour(10), hour(300))
  sequence.start_over("ann", hour(20), hour(200))
  expect sequence.start_over("ann", hour(10), hour(300)) fails :stale_request
  expect sequence.start_over("ann", hour(20), hour(200)) fails :same_appointment
  sequence.start_over("ann", hour(30), hour(300))
  expect sent_with_number(edit sequence, hour(30)) == ["ann 4 booked"]
}

test "an exit is the reason that's given for a request that's stale too" {
  var sequence = without_forms()
  sequence.start_over("ann", hour(10), hour(300))
  sequence.record("ann", "unsubscribed")
  expect sequence.start_over("ann", hour(10), hour(200)) fails :exited
}

test "a first request can have any time, and so can the first since the subject was removed" {
  var sequence = without_forms()
  if each(false, true) {
    sequence.enroll("bo", hour(0))
    sequence.start_over("bo", hour(45), hour(200))
    sequence.remove("bo")
  }

  sequence.enroll("bo", hour(50), appointment: hour(100))
  sequence.start_over("bo", hour(40), hour(300))
  expect (try sequence.get("bo")).enrolled_at == hour(40)
}

test "an enrollment that's used by itself refuses a late repeat too" {
  var ann = ann_alone()
  ann.start_over(visit_plan(), hour(10), hour(300))
  ann.set_appointment(hour(200))
  before = ann
  ann = read_back(ann)
  expect ann.start_over(visit_plan(), hour(10), hour(300)) fails :stale_request
  expect ann == before
}

test "a start-over that's dated far ahead blocks the others, until the subject is removed" {
  var sequence = without_forms()
  sequence.start_over("ann", hour(5000), hour(6000))
  expect sequence.start_over("ann", hour(20), hour(300)) fails :stale_request
  expect sequence.next_due() == hour(5000)

  sequence.remove("ann")
  sequence.enroll("ann", hour(20), appointment: hour(300))
  expect sent_with_number(edit sequence, hour(20)) == ["ann 3 booked"]
}
