// The example of starting over in README.md.

import followups { Plan, Sequence, Step }

fn hour(number: Int) -> Moment { Moment.epoch() + 1h * number }

fn main() {
  steps: List<Step> = [
    Step { id: "forms", timing: :after_enrollment(48h), unless: ["sent"] },
    Step { id: "tomorrow", timing: :before_appointment(24h) },
  ]

  var sequence = Sequence(Plan(steps))
  sequence.enroll("ann", hour(0), appointment: hour(100))
  sequence.record("ann", "sent")
  send_steps(edit sequence, hour(76))

  // Ann rebooks after her reminder. It does no harm if this request arrives twice, so long as it
  // has the time when she made it.
  requested_at = hour(80)
  _ = sequence.start_over("ann", requested_at, hour(300), keep: ["sent"]) catch refusal {
    if refusal is not :same_appointment | :stale_request { fail refusal }
  }

  send_steps(edit sequence, hour(276))
}

fn send_steps(edit sequence: Sequence, now: Moment) {
  for release in sequence.release(now) {
    Console.print("{release.step} for {release.subject}, in enrollment {release.enrollment}")
  }
}
