import ./helpers { read_back, weekdays }

test "a plan keeps its steps in order" {
  plan = Plan([
    Step { id: "welcome", timing: :after_enrollment(0s) },
    Step { id: "nudge", timing: :after_previous(72h) },
  ])

  expect plan.steps.map(step => step.id) == ["welcome", "nudge"]
}

expect Plan([]).steps.is_empty()

test "two steps can't share an id" {
  first = Step { id: "nudge", timing: :after_enrollment(1h) }
  other = Step { id: "tips", timing: :after_enrollment(2h) }
  again = Step { id: "nudge", timing: :after_previous(3h) }
  expect Plan([first, other, again]) fails :duplicate_id("nudge")
}

test "a wait can't be negative" {
  timing = each(Timing.after_enrollment(-1us), Timing.after_previous(-1us))
  expect Plan([Step { id: "nudge", timing }]) fails :negative_wait("nudge")
}

test "a step can't need an event that rules it out" {
  goodbye = Step { id: "goodbye", timing: :after_enrollment(1h), only_if: ["left"] }
  expect Plan([goodbye], exit_events: ["left"]) fails :unreachable("goodbye")
  expect Plan([Step { ..goodbye, unless: ["left"] }]) fails :unreachable("goodbye")
}

test "a countdown reminder comes before its appointment" {
  timing = Timing.before_appointment(each(0s, -1h))
  expect Plan([Step { id: "soon", timing }]) fails :no_lead_time("soon")
}

test "a saved plan is checked as it's read" {
  step = Step { id: "tips", timing: :after_enrollment(1h) }
  expect read_back(Plan([step], ["left"])) == Plan([step], ["left"])
  expect Plan.from_stand_in(SavedPlan { steps: [step, step], exit_events: [] }) is none
}

test "hours need a known zone and an open day" {
  mars = Hours { ..weekdays(8h, 20h), zone: "Mars/Olympus" }
  expect Plan([], hours: mars) fails :unknown_zone("Mars/Olympus")
  expect Plan([], hours: Hours { zone: "UTC" }) fails :never_open
}

test "a day closes after it opens" {
  sunday = Window { opens: 8h, closes: each(8h, 2h) }
  expect Plan([], hours: Hours { ..weekdays(8h, 20h), sunday }) fails :closes_too_soon(sunday)
}

test "times are whole minutes, from 00:00 to 24:00" {
  time = each(-1m, 24h + 1m, 8h + 30s)
  hours = each(weekdays(time, 24h), weekdays(0h, time))
  expect Plan([], hours: hours) fails :not_a_time_of_day(time)
}

test "a saved plan keeps its hours, which are checked as it's read" {
  hours = each(weekdays(0h, 24h), weekdays(23h + 59m, 24h))
  expect read_back(Plan([], hours: hours)).hours == hours
  closed = SavedPlan { steps: [], exit_events: [], hours: Hours { zone: "UTC" } }
  expect Plan.from_stand_in(closed) is none
}

test "a mark can't be on the other kind of step, even with no hours" {
  soon = each(
    Step { id: "soon", timing: :before_appointment(2h), any_time: true },
    Step { id: "soon", timing: :after_enrollment(2h), early: true },
    Step { id: "soon", timing: :after_previous(2h), early: true },
  )

  expect Plan([soon], hours: each(none, some(weekdays(8h, 20h)))) fails :misplaced_mark("soon")
}
