// The example in README.md, which callers copy.

import clock
import followups { Plan, Sequence, Step }

fn main() {
  steps: List<Step> = [
    Step { id: "welcome", timing: :after_enrollment(0s) },
    Step { id: "nudge", timing: :after_previous(72h), unless: ["replied"] },
    Step { id: "tomorrow", timing: :before_appointment(24h) },
  ]

  var sequence = Sequence(Plan(steps, exit_events: ["unsubscribed"]))
  start = Clock.now()
  sequence.enroll("ann", start, appointment: start + 240h)
  sequence.enroll("bo", start)
  sequence.record("ann", "replied")
  send_steps(edit sequence)
}

fn send_steps(edit sequence: Sequence) {
  while sequence.next_due() is some(due) {
    if clock.sleep_until(due) is not :woke { return }

    // This has to be the real time, since `due` may be long past.
    now = Clock.now()
    for release in sequence.release(now) { Console.print("{release.step} for {release.subject}") }
  }
}
