// The example of sending hours in README.md.

import followups { Hours, Plan, Sequence, Step, Window }
import time

fn main() {
  steps: List<Step> = [
    Step { id: "booked", timing: :after_enrollment(0s), any_time: true },
    Step { id: "forms", timing: :after_previous(0s) },
    Step { id: "tomorrow", timing: :before_appointment(24h), early: true },
  ]

  office = Window { opens: 8h, closes: 20h }
  hours = Hours {
    zone: "America/New_York",
    monday: office,
    tuesday: office,
    wednesday: office,
    thursday: office,
    friday: office,
  }

  // On a Monday night, Ann in New York and Bo in Los Angeles book for the Monday after.
  booked = time.parse("2027-03-01T23:00:00-05:00") else panic("not a time")
  var sequence = Sequence(Plan(steps, hours: hours))
  sequence.enroll("ann", booked, appointment: booked + 159h)
  sequence.enroll("bo", booked, appointment: booked + 159h, zone: "America/Los_Angeles")

  for subject in sequence.subjects() {
    fates = sequence.forecast(subject, booked) else panic("not enrolled")
    for step, fate in fates { Console.print("{subject}: {step} is {fate}") }
  }
}
