import ./helpers { day, days_before, days_later, on_day }
import ./plans { Step }

fn visit_plan() -> Plan {
  steps: List<Step> = [
    on_day("welcome", 0),
    Step { ..days_later("nudge", 2), unless: ["replied"] },
    days_before("tomorrow", 1),
    days_later("survey", 2),
  ]

  Plan(steps, exit_events: ["left"])
}

test "a forecast starts overdue steps now, and follows the waits from there" {
  var ann = Enrollment(day(0), appointment: day(10))
  ann.record(visit_plan(), "replied")
  expect forecast(ann, visit_plan(), day(1)).into_list() == [
    ("welcome", :expected(:released, day(1))),
    ("nudge", :expected(:skipped, day(3))),
    ("tomorrow", :expected(:released, day(9))),
    ("survey", :expected(:released, day(11))),
  ]
}

test "a forecast says why a step has no time" {
  var ann = Enrollment(day(0))
  _ = ann.advance(visit_plan(), day(0))
  expect forecast(ann, visit_plan(), day(1)).values().map(fate => "{fate}") == [
    "released at 1970-01-01T00:00:00.000Z",
    "to be released at 1970-01-03T00:00:00.000Z",
    "waiting for an appointment",
    "waiting for an appointment",
  ]

  ann.record(visit_plan(), "left")
  expect forecast(ann, visit_plan(), day(1)).values()
    == [:decided(:released, day(0)), :canceled, :canceled, :canceled]
  expect "{Fate.canceled}" == "canceled"
}

test "a forecast reaches the end of a long plan" {
  plan = Plan(List.filled_by(200, index => days_later("step {index}", 1)))
  expected = List.filled_by(200, index => Fate.expected(:released, day(index + 1)))
  expect forecast(Enrollment(day(0)), plan, day(0)).values() == expected
}
