import ./helpers {
  day, days_before, days_later, on_day, read_back, sent, sent_with_number, with_ann,
}

fn onboarding() -> Sequence {
  nudge = Step { ..days_later("nudge", 3), unless: ["replied"] }
  Sequence(Plan([on_day("welcome", 0), nudge], exit_events: ["unsubscribed"]))
}

test "each subject moves at its own pace, and the one that has waited longest goes first" {
  var sequence = onboarding()
  sequence.enroll("cy", day(2))
  sequence.enroll("bo", day(1))
  sequence.enroll("ann", day(1))
  sequence.enroll("di", day(9))
  expect sequence.next_due() == day(1)
  expect sent(edit sequence, day(2)) == ["bo welcome", "ann welcome", "cy welcome"]

  sequence.record("ann", "replied")
  sequence.record("bo", "unsubscribed")
  expect sent(edit sequence, day(5)) == ["cy nudge"]
  expect sequence.next_due() == day(9)
}

test "a release follows the appointment, and says when that is" {
  var sequence = Sequence(Plan([days_before("tomorrow", 1)]))
  sequence.enroll("ann", day(0), appointment: day(5))
  sequence.set_appointment("ann", day(8))
  expect sequence.next_due() == day(7)
  expect sequence.release(day(7) + 1h) == [
    Release { subject: "ann", enrollment: 1, step: "tomorrow", due: day(7), appointment: day(8) },
  ]
}

test "a subject can only enroll again once it's removed, and then has a new enrollment" {
  var sequence = onboarding()
  sequence.enroll("ann", day(0))
  expect sent(edit sequence, day(0)) == ["ann welcome"]
  if each(false, true) { sequence.record("ann", "unsubscribed") }
  expect sequence.enroll("ann", day(1)) fails :already_enrolled

  expect sequence.remove("ann") is some(ann) and ann.has_received("welcome")
  expect sequence.next_due() is none and sequence.subjects() == []
  sequence.enroll("ann", day(1))
  expect sequence.release(day(1)).map(it => (it.enrollment, it.step)) == [(2, "welcome")]
}

test "the error for enrolling twice points to starting over" {
  expect "{SubjectError.already_enrolled}"
    == "the subject is already enrolled, and can start over for a new visit unless it has exited"
}

test "a subject that isn't enrolled is reported" {
  var sequence = onboarding()
  expect sequence.record("ann", "unsubscribed") fails :not_enrolled
  expect sequence.set_appointment("ann", day(1)) fails :not_enrolled
  expect sequence.get("ann") is none and sequence.remove("ann") is none
}

test "a batch keeps a subject's steps together, and is only empty if nothing is due" {
  steps: List<Step> = [
    Step { ..on_day("email", 0), unless: ["replied"] },
    Step { ..on_day("text", 0), unless: ["replied"] },
  ]

  var sequence = Sequence(Plan(steps))
  for subject in ["ann", "bo", "cy"] { sequence.enroll(subject, day(0)) }
  sequence.record("bo", "replied")
  expect sent(edit sequence, day(0), batch_size: 1) == ["ann email", "ann text"]
  expect sent(edit sequence, day(0), batch_size: 1) == ["cy email", "cy text"]
  expect sent(edit sequence, day(0), batch_size: 1) == []
}

test "a batch with no room is empty, and changes nothing" {
  var sequence = onboarding()
  sequence.enroll("ann", day(0))
  saved = bytes.encode(sequence)
  expect sent(edit sequence, day(0), batch_size: each(0, -3, Int.min_value())) == []
  expect bytes.encode(sequence) == saved and sequence.next_due() == day(0)
  expect sent(edit sequence, day(0), batch_size: 1) == ["ann welcome"]
}

// Ann enrolls on day 0 for an appointment on day 10, and gets what's due on the given day.
fn ann_on_day(today: Int, take steps: List<Step>) -> Sequence {
  var sequence = with_ann(Plan(steps), appointment: day(10))
  _ = sequence.release(day(today))
  sequence
}

test "a revision retimes the steps to come, and repeats none" {
  var sequence = ann_on_day(0, [on_day("welcome", 0), on_day("tips", 5), on_day("offer", 6)])
  sequence.revise(Plan([on_day("tips", 1), on_day("welcome", 4)]), day(2))
  expect sent(edit sequence, day(2)) == ["ann tips"]
  expect sequence.next_due() is none
}

test "a step that's removed and then put back isn't repeated" {
  var sequence = ann_on_day(0, [on_day("welcome", 0)])
  sequence.revise(Plan([]), day(1))
  sequence.revise(Plan([on_day("welcome", 5)]), day(2), catch_up: each(false, true))
  expect sent(edit sequence, day(99)) == []
}

test "new steps don't go to someone who is long past them" {
  var sequence = ann_on_day(0, [on_day("welcome", 0)])
  revised = Plan([on_day("welcome", 0), days_later("tips", 2), days_later("survey", 2)])
  sequence.revise(revised, day(365))
  expect sequence.next_due() is none
  expect sequence.get("ann") is some(ann) and ann.decisions["survey"].outcome == :added_late
}

test "a new step whose time is still to come keeps its place after one whose time has gone" {
  var sequence = ann_on_day(0, [on_day("welcome", 0)])
  revised = Plan([on_day("welcome", 0), days_later("tips", 2), days_later("survey", 2)])
  sequence.revise(revised, day(each(3, 4)))
  expect sent(edit sequence, day(4)) == ["ann survey"]
}

test "the wait after a reminder that's added late doesn't start before the enrollment" {
  var sequence = onboarding()
  sequence.enroll("ann", day(8), appointment: day(10))
  expect sent(edit sequence, day(8)) == ["ann welcome"]

  revised = Plan([on_day("welcome", 0), days_before("week", 7), days_later("nudge", 3)])
  sequence.revise(revised, day(8) + 1h)
  expect sent(edit sequence, day(8) + 1h) == []
  expect sequence.next_due() == day(11)
}

test "a new step isn't passed over for someone who enrolled less than its wait ago" {
  var sequence = Sequence(Plan([]))
  sequence.enroll("ann", day(8), appointment: day(10))
  sequence.revise(Plan([days_before("week", 7), days_later("forms", 1)]), day(8) + 1h)
  expect sent(edit sequence, day(9)) == ["ann forms"]
}

test "catching up sends the new steps, with their waits between them" {
  var sequence = ann_on_day(0, [on_day("welcome", 0)])
  revised = Plan([on_day("welcome", 0), days_later("tips", 2), days_later("survey", 2)])
  sequence.revise(revised, day(365), catch_up: true)
  expect sent(edit sequence, day(365)) == ["ann tips"]
  expect sequence.next_due() == day(367)
}

test "a revision doesn't drop an old step that's overdue" {
  var sequence = ann_on_day(0, [on_day("tips", 1)])
  sequence.revise(Plan([on_day("tips", 1), on_day("survey", 9)]), day(5))
  expect sent(edit sequence, day(5)) == ["ann tips"]
}

test "a new reminder never follows a closer one" {
  var sequence = ann_on_day(9, [days_before("tomorrow", 1)])
  revised = Plan([days_before("three_days", 3), days_before("tomorrow", 1)])
  sequence.revise(revised, day(9) + 1h, catch_up: each(false, true))
  expect sent(edit sequence, day(9) + 1h) == []
}

test "a reminder that has left the plan holds back no other" {
  var sequence = ann_on_day(9, [days_before("tomorrow", 1)])
  sequence.revise(Plan([days_before("three_days", 3)]), day(9) + 1h, catch_up: true)
  expect sent(edit sequence, day(9) + 1h) == ["ann three_days"]
}

test "a reminder that's added late takes an overdue one's place, with or without catching up" {
  var sequence = ann_on_day(0, [days_before("week", 7)])
  revised = Plan([days_before("week", 7), days_before("tomorrow", 1)])
  sequence.revise(revised, day(9) + 1h, catch_up: each(false, true))
  expect sent(edit sequence, day(9) + 1h) == ["ann tomorrow"]
}

test "a new exit event ends the enrollments that have had it, and dropping it revives none" {
  var sequence = ann_on_day(0, [on_day("tips", 5)])
  sequence.record("ann", "bought")
  sequence.revise(Plan([on_day("tips", 5)], exit_events: ["bought"]), day(1))
  sequence.revise(Plan([on_day("tips", 5)]), day(2))
  expect sent(edit sequence, day(5)) == []
}

test "a forecast is for one subject, and releases nothing" {
  var sequence = onboarding()
  sequence.enroll("ann", day(0))
  expect (try sequence.forecast("ann", day(0)))["nudge"] == :expected(:released, day(3))
  expect sequence.forecast("bo", day(0)) is none
  expect sent(edit sequence, day(0)) == ["ann welcome"]
}

fn going(number: Int) -> Fate { :expected(:released, day(number)) }

test "a preview shows what's added, moved and dropped, with the knock-on effects" {
  steps: List<Step> = [
    on_day("welcome", 0),
    on_day("tips", 3),
    days_later("survey", 2),
    on_day("offer", 9),
  ]
  var sequence = ann_on_day(0, steps)
  revised = Plan([on_day("video", 1), on_day("tips", 4), days_later("survey", 2)])
  changes: List<Change> = [
    Change { step: "video", before: none, after: :decided(:added_late, day(2)) },
    Change { step: "tips", before: going(3), after: going(4) },
    Change { step: "survey", before: going(5), after: going(6) },
    Change { step: "offer", before: going(9), after: none },
  ]

  expect sequence.preview(revised, day(2)) == [Impact { subject: "ann", exits_by: none, changes }]
  expect sequence.preview(revised, day(2), catch_up: true)[0].changes[0].after == going(2)
  expect sent(edit sequence, day(3)) == ["ann tips"]
}

test "a preview shows who would exit, and leaves out those that it doesn't touch" {
  var sequence = onboarding()
  for subject in ["ann", "bo", "cy"] { sequence.enroll(subject, day(0)) }
  _ = sequence.release(day(0))
  sequence.record("bo", "bought")
  sequence.record("cy", "bought")
  sequence.record("cy", "unsubscribed")
  expect sequence.preview(sequence.plan, day(1)) == []

  revised = Plan(sequence.plan.steps, exit_events: ["unsubscribed", "bought"])
  canceled = Change { step: "nudge", before: going(3), after: :canceled }
  expect sequence.preview(revised, day(1))
    == [Impact { subject: "bo", exits_by: "bought", changes: [canceled] }]
}

test "a preview shows that someone who has finished would exit, though no step changes" {
  var sequence = ann_on_day(0, [on_day("welcome", 0)])
  sequence.record("ann", "bought")
  revised = Plan([on_day("welcome", 0)], exit_events: ["bought"])
  expect sequence.preview(revised, day(1))
    == [Impact { subject: "ann", exits_by: "bought", changes: [] }]
}

test "a sequence that's saved and read back carries on where it was" {
  var sequence = onboarding()
  for subject in ["ann", "bo", "cy", "di"] { sequence.enroll(subject, day(0)) }
  _ = sequence.release(day(0))
  sequence.record("ann", "replied")
  sequence.record("bo", "unsubscribed")
  sequence.remove("di")

  var restored = read_back(sequence)
  restored.enroll("di", day(3))
  expect sent_with_number(edit restored, day(3)) == ["cy 3 nudge", "di 5 welcome"]
}

test "a saved sequence is refused if two enrollments could be confused" {
  ann = SavedMember { subject: "ann", number: 1, enrollment: Enrollment(day(0)) }
  (subject, number) = each(("bo", 2), ("ann", 2), ("bo", 1), ("bo", 3))
  members: List<SavedMember> = [ann, SavedMember { ..ann, subject, number }]
  restored = Sequence.from_stand_in(SavedSequence { plan: Plan([]), members, last_number: 2 })
  expect (restored is not none) == (subject == "bo" and number == 2)
}
