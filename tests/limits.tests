// The limits that README.md warns of, through the package's public calls.

import ../followups { Change, Enrollment, Fate, Plan, Sequence, Step }
import ../helpers {
  booked, day, days_later, email, fates, hour, hours_later, ids_at, on_day, read_back, sent,
  sent_with_due, sent_with_number, tomorrow, with_ann,
}

test "two people can share an enrollment number and a step, across sequences or after a backup" {
  var first = Sequence(Plan([booked()]))
  var second = if each(false, true) { read_back(first) } else { Sequence(first.plan) }
  first.enroll("bo", hour(0))
  second.enroll("cy", hour(0))
  expect sent_with_number(edit first, hour(0)) == ["bo 1 booked"]
  expect sent_with_number(edit second, hour(0)) == ["cy 1 booked"]
}

test "an enrollment that's used by itself has to get each revision once, before it's advanced" {
  empty = Plan([])
  revised = Plan([on_day("tips", 2)])
  var once = Enrollment(hour(0)), twice = Enrollment(hour(0)), unrevised = Enrollment(hour(0))
  once.revise(empty, revised, hour(47))
  expect ids_at(edit once, revised, hour(49)) == ["tips"]

  for at in [47, 49] { twice.revise(empty, revised, hour(at)) }
  expect ids_at(edit twice, revised, hour(49)) == []
  expect twice.decisions["tips"].outcome == :added_late

  expect ids_at(edit unrevised, revised, day(365)) == ["tips"]
}

test "a sequence can get the same revision twice" {
  var sequence = Sequence(Plan([]))
  sequence.enroll("ann", hour(0))
  for at in [47, 49] { sequence.revise(Plan([on_day("tips", 2)]), hour(at)) }
  expect sent(edit sequence, hour(49)) == ["ann tips"]
}

test "dropping a reminder retimes its follow-up from the step above" {
  var sequence = with_ann(Plan([booked(), email(), hours_later("text", 0)]), hour(1000))
  sequence.enroll("bo", hour(0))
  expect sent(edit sequence, hour(0)) == ["ann booked", "bo booked"]

  revised = Plan([booked(), hours_later("text", 0)])
  at_once = Fate.expected(:released, hour(10))
  expect sequence.preview(revised, hour(10)).map(it => (it.subject, it.changes[0])) == [
    ("ann", Change { step: "text", before: :expected(:released, hour(976)), after: at_once }),
    ("bo", Change { step: "text", before: :needs_appointment, after: at_once }),
  ]

  sequence.revise(revised, hour(10))
  expect sent_with_due(edit sequence, hour(10)) == [("ann text", hour(0)), ("bo text", hour(0))]
}

test "a release with a clock that's far ahead stands, until the subject starts over" {
  var sequence = with_ann(Plan([tomorrow()]), hour(100))
  expect sent(edit sequence, hour(9000)) == []
  sequence.set_appointment("ann", hour(1000))
  expect sequence.next_due() is none
  expect fates(sequence, hour(10)) == [:decided(:missed, hour(9000))]

  sequence.start_over("ann", hour(10), hour(1100))
  expect sent_with_number(edit sequence, hour(1076)) == ["ann 2 tomorrow"]
}

test "a daily job stretches a course that's timed from the previous step, and not from enrollment" {
  (course, expected) = each<(List<Step>, List<Int>)>(
    ([booked(), days_later("second", 1), days_later("third", 1)], [1, 49, 97]),
    ([booked(), on_day("second", 1), on_day("third", 2)], [1, 24, 49]),
  )

  var sequence = Sequence(Plan(course)), found = List<(Text, Int)>()
  sequence.enroll("ann", hour(0))
  for at in [1, 24, 49, 72, 97] { found += sequence.release(hour(at)).map(it => (it.step, at)) }
  expect found.map(it => it.0) == ["booked", "second", "third"]
  expect found.map(it => it.1) == expected
}
