// Sending hours, through the package's public calls. Times are New York's, in March 2027.

import bytes

import ../followups { Enrollment, Fate, Hours, Outcome, Plan, Sequence, Step }
import ../helpers {
  days_before, fates, has_finished, hours_later, march, read_back, sent, sent_with_due, weekdays,
}

fn in_office_hours(take steps: List<Step>) -> Plan { Plan(steps, ["left"], weekdays(8h, 20h)) }

fn tips(wait: Duration) -> Step { Step { id: "tips", timing: :after_enrollment(wait) } }

test "steps wait for the opening unless they're marked any time, and a reply overnight counts" {
  steps: List<Step> = [
    Step { id: "welcome", timing: :after_enrollment(0s), any_time: true },
    Step { ..hours_later("forms", 0), unless: ["done"] },
    hours_later("nudge", 12),
  ]

  var sequence = Sequence(in_office_hours(steps))
  for subject in ["ann", "bo"] { sequence.enroll(subject, march(1, 22h)) }
  expect sent_with_due(edit sequence, march(1, 22h))
    == [("ann welcome", march(1, 22h)), ("bo welcome", march(1, 22h))]
  expect sequence.next_due() == march(2, 8h)

  sequence.record("bo", "done")
  expect sent_with_due(edit sequence, march(2, 8h)) == [("ann forms", march(2, 8h))]
  expect (try sequence.get("bo")).decisions["forms"].outcome == :skipped
  expect sequence.next_due() == march(3, 8h)
}

test "steps that wait for one opening are due at the same time, whatever their own times" {
  var sequence = Sequence(in_office_hours([tips(2h), Step { ..tips(1h), id: "forms" }]))
  sequence.enroll("ann", march(7, 12h))
  sequence.enroll("bo", march(6, 12h))
  expect sent(edit sequence, march(8, 8h)) == ["ann tips", "ann forms", "bo tips", "bo forms"]
}

test "a new step is only late if its due time has gone by" {
  var sequence = Sequence(in_office_hours([]))
  sequence.enroll("ann", march(5, 9h))
  sequence.revise(in_office_hours([tips(12h), Step { ..tips(10h), id: "forms" }]), march(6, 12h))
  expect sent_with_due(edit sequence, march(8, 8h)) == [("ann tips", march(8, 8h))]
}

test "steps that came back with a reminder can be closed again while it waits for the opening" {
  welcome = Step { id: "welcome", timing: :after_enrollment(120h), any_time: true }
  var sequence =
    Sequence(in_office_hours([days_before("tomorrow", 1), hours_later("text", 0), welcome]))
  sequence.enroll("ann", march(1, 9h), appointment: march(1, 10h))
  expect sent(edit sequence, march(1, 11h)) == []
  sequence.set_appointment("ann", march(7, 8h))
  expect sent_with_due(edit sequence, march(6, 9h)) == [("ann welcome", march(6, 9h))]
  sequence.set_appointment("ann", none)
  expect has_finished(sequence)
}

// Ann's `tips` were due on Friday at 19:00.
fn with_overdue_tips() -> Sequence {
  var sequence = Sequence(in_office_hours([tips(10h)]))
  sequence.enroll("ann", march(5, 9h))
  sequence
}

test "a release out of hours makes an overdue step wait for the next opening" {
  var sequence = with_overdue_tips()
  expect sequence.next_due() == march(5, 19h)
  expect fates(sequence, march(5, 23h)) == [:expected(:released, march(8, 8h))]
  expect sent(edit sequence, march(5, 23h)) == []

  if each(false, true) { sequence = read_back(sequence) }
  expect sequence.next_due() == march(8, 8h)
  expect fates(sequence, march(5, 23h)) == [:expected(:released, march(8, 8h))]
  expect not has_finished(sequence)
  expect sent_with_due(edit sequence, march(8, 8h)) == [("ann tips", march(8, 8h))]
}

test "a step waits again if the next release is out of hours too" {
  var sequence = with_overdue_tips()
  for now in [march(5, 20h), march(8, 20h)] { expect sent(edit sequence, now) == [] }
  expect sent_with_due(edit sequence, march(9, 12h)) == [("ann tips", march(9, 8h))]
}

test "an exit overnight cancels a step that's waiting" {
  var sequence = with_overdue_tips()
  _ = sequence.release(march(5, 23h))
  sequence.record("ann", "left")
  expect sequence.next_due() is none and sent(edit sequence, march(8, 8h)) == []
}

test "a reminder that's waiting is missed at the opening if the appointment has begun by then" {
  plan = in_office_hours([days_before("tomorrow", 1)])
  var ann = Enrollment(march(1, 9h), appointment: march(6, 9h))
  expect ann.advance(plan, each(march(5, 23h), march(6, 10h))) == [] and ann.decisions.is_empty()
  expect ann.next_due(plan) == march(8, 8h)
  expect ann.advance(plan, march(8, 8h)) == [] and ann.decisions["tomorrow"].outcome == :missed
}

test "a revision retimes a step that's waiting" {
  var sequence = with_overdue_tips()
  _ = sequence.release(march(5, 23h))
  (hours, due) = each<(Hours?, Moment)>(
    (weekdays(8h, 20h), march(8, 8h)),
    (weekdays(7h, 21h), march(8, 7h)),
    (weekdays(8h, 24h), march(5, 19h)),
    (none, march(5, 19h)),
  )

  sequence.revise(Plan([tips(10h)], hours: hours), march(6, 12h))
  expect sequence.next_due() == due
}

fn across_zones() -> Sequence {
  var sequence = Sequence(in_office_hours([tips(0s)]))
  sequence.enroll("ann", march(13, 12h, "UTC"))
  sequence.enroll("bo", march(13, 12h, "UTC"), zone: "America/Los_Angeles")
  sequence.enroll("cy", march(13, 12h, "UTC"), zone: "Europe/London")
  sequence
}

test "each subject's steps go by its own clock" {
  var sequence = across_zones()
  if each(false, true) { sequence = read_back(sequence) }
  expect ["ann", "bo", "cy"].flat_map(subject => fates(sequence, march(13, 12h, "UTC"), subject))
    == [12h, 15h, 8h].map(time => Fate.expected(:released, march(15, time, "UTC")))

  sequence.set_zone("ann", "Asia/Kolkata")
  expect sequence.next_due() == march(15, 2h + 30m, "UTC")
  sequence.set_zone("ann", none)
  expect sent_with_due(edit sequence, march(15, 14h, "UTC"))
    == [("cy tips", march(15, 8h, "UTC")), ("ann tips", march(15, 12h, "UTC"))]
}

test "an unknown zone is refused, and changes nothing" {
  var sequence = across_zones()
  saved = bytes.encode(sequence)
  mars = "Mars/Olympus"
  expect sequence.set_zone(each("ann", "bo"), mars) fails :unknown_zone("Mars/Olympus")
  expect sequence.enroll("di", march(13, 12h), zone: mars) fails :unknown_zone("Mars/Olympus")
  expect sequence.set_zone("di", "UTC") fails :not_enrolled
  expect bytes.encode(sequence) == saved
}

test "a saved enrollment is refused if its zone is unknown" {
  var ann = Enrollment(march(1, 9h))
  ann.set_zone("Asia/Kolkata")
  saved = bytes.encode(ann)
  expect bytes.try_decode<Enrollment>(saved) == ann
  expect bytes.try_decode<Enrollment>(saved.replace("Asia/Kolkata", "Mars/Olympus")) is none
}

test "a change of zone retimes a step that's waiting, and doesn't repeat it" {
  var sequence = with_overdue_tips()
  _ = sequence.release(march(5, 23h))
  zone = each("Europe/London", "America/Los_Angeles")
  sequence.set_zone("ann", zone)
  opening = march(8, 8h, zone)
  expect sequence.next_due() == opening
  expect sent_with_due(edit sequence, opening) == [("ann tips", opening)]
  sequence.set_zone("ann", "Pacific/Honolulu")
  expect sequence.next_due() is none
}

fn before(id: Str, lead: Duration) -> Step { Step { id, timing: :before_appointment(lead) } }

fn early(id: Str, lead: Duration) -> Step { Step { ..before(id, lead), early: true } }

fn outcomes(sequence: Sequence, subject: Str) -> List<Outcome?> {
  enrollment = sequence.get(subject) else panic("not enrolled")
  sequence.plan.steps.map(step => enrollment.decision_on(step)?.outcome)
}

test "an early reminder goes before the last closing, but not before the enrollment" {
  steps: List<Step> = [early("tomorrow", 24h), hours_later("text", 0), before("soon", 2h)]
  var sequence = Sequence(in_office_hours(steps))
  sequence.enroll("ann", march(1, 9h), appointment: march(8, 9h))
  sequence.enroll("bo", march(1, 9h), appointment: march(8, 8h))
  expect sent_with_due(edit sequence, march(5, 19h))
    == ["ann tomorrow", "ann text", "bo tomorrow", "bo text"].map(it => ("{it}", march(5, 19h)))

  sequence.enroll("cy", march(6, 12h), appointment: march(8, 9h))
  expect sequence.next_due() == march(8, 8h)
  expect sent_with_due(edit sequence, march(8, 8h))
    == [("ann soon", march(8, 8h)), ("cy soon", march(8, 8h))]
  expect outcomes(sequence, "bo") == [:released, :released, :missed]
  expect outcomes(sequence, "cy") == [:superseded, :superseded, :released]
}

test "an early reminder is due at the first open moment from an hour before the closing" {
  (hours, enrolled_at, due) = each<(Hours?, Moment, Moment)>(
    (weekdays(8h, 8h + 30m), march(1, 9h), march(5, 8h)),
    (weekdays(0h, 24h), march(1, 9h), march(5, 23h)),
    (weekdays(8h, 20h), march(5, 19h + 30m), march(5, 19h + 30m)),
    (none, march(1, 9h), march(7, 9h)),
  )

  plan = Plan([early("tomorrow", 24h)], hours: hours)
  expect Enrollment(enrolled_at, appointment: march(8, 9h)).next_due(plan) == due
}

test "a farther reminder doesn't follow one that was brought forward, unless it's postponed" {
  var sequence = Sequence(in_office_hours([before("three_days", 72h), early("two_days", 48h)]))
  sequence.enroll("ann", march(1, 9h), appointment: march(9, 9h))
  expect sent_with_due(edit sequence, march(5, 19h)) == [("ann two_days", march(5, 19h))]

  if each(false, true) { sequence = read_back(sequence) }
  expect sent(edit sequence, march(8, 8h)) == []
  expect outcomes(sequence, "ann") == [:superseded, :released]

  sequence.set_appointment("ann", march(19, 9h))
  expect sequence.next_due() == march(16, 9h)
  expect sent_with_due(edit sequence, march(16, 9h)) == [("ann three_days", march(16, 9h))]
}

test "a reminder that's skipped ahead of its own time only comes back if that time moves later" {
  var sequence =
    Sequence(in_office_hours([Step { ..early("tomorrow", 24h), unless: ["confirmed"] }]))
  sequence.enroll("ann", march(1, 9h), appointment: march(8, 9h))
  sequence.record("ann", "confirmed")
  expect sent(edit sequence, march(5, 19h)) == []
  expect fates(sequence, march(5, 19h)) == [:decided(:skipped, march(5, 19h))]
  expect sequence.next_due() is none and has_finished(sequence)

  sequence.set_appointment("ann", march(8, 10h))
  expect outcomes(sequence, "ann") == [none]
}

test "of two reminders with the same lead time, only one goes if the second is brought forward" {
  var sequence = Sequence(in_office_hours([before("email", 24h), early("text", 24h)]))
  sequence.enroll("ann", march(1, 9h), appointment: march(8, 9h))
  for now in [march(5, 19h), march(8, 8h)] { _ = sequence.release(now) }
  expect outcomes(sequence, "ann") == [:superseded, :released]
}

test "a new reminder takes the place of a farther one that's only waiting for an opening" {
  var sequence = Sequence(in_office_hours([before("week", 168h)]))
  sequence.enroll("ann", march(1, 9h))
  sequence.set_appointment("ann", march(8, 15h))
  if each(true, false) { expect sent(edit sequence, march(6, 10h)) == [] }
  sequence.revise(in_office_hours([before("week", 168h), early("tomorrow", 24h)]), march(6, 12h))
  expect sent_with_due(edit sequence, march(8, 8h)) == [("ann tomorrow", march(5, 19h))]
  expect outcomes(sequence, "ann") == [:superseded, :released]
}

test "a reminder is only waiting once its own time has come, or the time it's brought forward to" {
  // Its own time is Saturday at 09:00.
  (three_days, now, expected) = each<(Step, Moment, List<Outcome?>)>(
    (before("three_days", 72h), march(6, 9h), [:superseded, :released]),
    (early("three_days", 72h), march(6, 8h), [:superseded, :released]),
    (before("three_days", 72h), march(6, 8h), [:released, :added_late]),
  )

  var sequence = Sequence(in_office_hours([three_days]))
  sequence.enroll("ann", march(1, 9h), appointment: march(9, 9h))
  _ = sequence.release(now)
  sequence.revise(in_office_hours([three_days, early("two_days", 48h)]), now)
  _ = sequence.release(march(8, 8h))
  expect outcomes(sequence, "ann") == expected
}

test "of two new reminders, the farther doesn't go because the closer was brought forward" {
  var sequence = Sequence(in_office_hours([]))
  sequence.enroll("ann", march(1, 9h), appointment: march(9, 9h))
  revised = in_office_hours([before("three_days", 72h), early("two_days", 48h)])
  sequence.revise(revised, each(march(7, 12h), march(8, 8h)))
  expect sent_with_due(edit sequence, march(8, 8h)) == [("ann two_days", march(5, 19h))]
  expect outcomes(sequence, "ann") == [:superseded, :released]
}

test "a reminder that's held for a later opening keeps no new one out if the clock is set back" {
  var sequence = Sequence(in_office_hours([before("tomorrow", 24h)]))
  sequence.enroll("ann", march(2, 19h), appointment: march(3, 18h))
  expect sent(edit sequence, march(2, 20h)) == []

  steps: List<Step> = [before("tomorrow", 24h), before("two_days", 48h), before("week", 168h)]
  sequence.revise(in_office_hours([steps[0], steps[2]]), march(2, 19h))
  sequence.revise(in_office_hours(steps), march(2, 19h + 59m))
  expect sent_with_due(edit sequence, march(2, 19h + 59m)) == [("ann two_days", march(2, 19h))]
}

test "an endless wait or lead time still has a due time" {
  endless = Duration.from_seconds(Int.max_value())
  var sequence = Sequence(in_office_hours([tips(endless), early("first", endless)]))
  sequence.enroll("ann", march(6, 9h), appointment: march(9, 9h))
  expect fates(sequence, march(6, 9h))
    == [:expected(:released, march(6, 9h) + endless), :expected(:released, march(8, 8h))]
}
