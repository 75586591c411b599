// The first example in README.md, which runs at once on made-up times.

import followups { Plan, Sequence, Step }

fn day(number: Int) -> Moment { Moment.epoch() + 24h * number }

fn main() {
  steps: List<Step> = [
    Step { id: "welcome", timing: :after_enrollment(0s) },
    Step { id: "nudge", timing: :after_previous(72h), unless: ["replied"] },
    Step { id: "tomorrow", timing: :before_appointment(24h) },
  ]

  var sequence = Sequence(Plan(steps, exit_events: ["unsubscribed"]))
  sequence.enroll("ann", day(0), appointment: day(10))
  sequence.enroll("bo", day(0))
  sequence.record("ann", "replied")

  for today in 0..=10 {
    for release in sequence.release(day(today)) {
      Console.print("day {today}: {release.step} for {release.subject}")
    }
  }
}
