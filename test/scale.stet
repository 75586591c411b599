// Takes many subjects through a plan of eight steps, with a revision and a restart on the way, then
// starts them over, and prints how long each part took. It does that with no sending hours, and
// then with office hours in every zone. An argument sets the number of subjects, and a second,
// `plain` or `hours`, picks one.

import bytes
import followups { Hours, Plan, Sequence, Step }
import tzdata

import ./office { office_hours }

fn plan_with_tips_after(wait: Duration, hours: Hours?) -> Plan {
  steps: List<Step> = [
    Step { id: "welcome", timing: :after_enrollment(0s), any_time: true },
    Step { id: "nudge", timing: :after_previous(72h), unless: ["replied"] },
    Step { id: "thanks", timing: :after_previous(0s), only_if: ["replied"] },
    Step { id: "tips", timing: :after_previous(wait) },
    Step { id: "survey", timing: :after_previous(48h) },
    Step { id: "next_week", timing: :before_appointment(168h) },
    Step { id: "tomorrow", timing: :before_appointment(24h), early: true },
    Step { id: "soon", timing: :before_appointment(2h) },
  ]

  Plan(steps, exit_events: ["unsubscribed"], hours: hours)
}

// Day 0 is Wednesday, 3 March 2027, so that many zones change their clocks on the way.
fn day(number: Int) -> Moment { Moment.epoch() + 24h * (20_880 + number) }

// On a Monday, `tomorrow` is brought forward, and from 10:00 to 18:00 no reminder is missed.
fn monday_at_ten(zone: Str) -> Moment {
  shown = day(19) + 10h
  shown - 1s * (tzdata.load(zone) else panic("no such zone")).offset_at(shown).seconds
}

// Polls every hour, and returns the number of releases.
fn run(edit sequence: Sequence, first_day: Int, last_day: Int) -> Int {
  var total = 0
  for hour in first_day * 24..last_day * 24 { total += sequence.release(day(0) + 1h * hour).size }
  total
}

// Returns the number of subjects who started over, which leaves out those who have exited.
fn rebook(edit sequence: Sequence, at: Moment, appointment: Moment) -> Int {
  var total = 0
  for subject in sequence.subjects() {
    _ = sequence.start_over(subject, at, appointment, keep: ["replied"]) catch :exited { continue }
    total += 1
  }

  total
}

data WrongCount { what: Text, found: Int, expected: Int }

fn lap(edit started: MonotonicTime, what: Str, found: Int, expected: Int) {
  if found != expected { fail WrongCount { what, found, expected } }
  Console.print("{what} {found} in {(Clock.monotonic() - started).ms()} ms")
  started = Clock.monotonic()
}

fn main() {
  arguments = Env.args()
  count = arguments.first().map(it => it.to_int() else panic("not a number")) else 100_000
  if arguments is not [_, "hours"] { measure(count, none) }
  if arguments is not [_, "plain"] { measure(count, office_hours()) }
}

fn measure(count: Int, hours: Hours?) {
  zones = if hours is none { List<Text>() } else { tzdata.names() }
  mondays = zones.map(name => monday_at_ten(name))
  Console.print("{count} subjects, with hours in {zones.size} zones:")
  var sequence = Sequence(plan_with_tips_after(48h, hours)), started = Clock.monotonic()
  for number in 0..count {
    subject = "subject-{number}"
    at = day(0) + 1s * (number * 7919 % 86_400)
    if zones.is_empty() {
      sequence.enroll(subject, at, appointment: at + 24h * 20)
    } else {
      place = number % zones.size
      sequence.enroll(subject, at, mondays[place] + 1m * (number % 480), zones[place])
    }

    if number % 4 == 0 { sequence.record(subject, "replied") }
    if number % 10 == 0 { sequence.record(subject, "unsubscribed") }
  }

  staying = count - count.ceil_div(10)
  lap(edit started, "enrolled", sequence.subjects().size, count)
  lap(edit started, "released", run(edit sequence, 0, 2), staying)

  revised = plan_with_tips_after(96h, hours)
  lap(edit started, "previewed", sequence.preview(revised, day(2)).size, staying)
  sequence.revise(revised, day(2))
  lap(edit started, "revised", sequence.subjects().size, count)
  sequence = bytes.try_decode<Sequence>(bytes.encode(sequence)) else panic("it was just saved")
  lap(edit started, "saved and restored", sequence.subjects().size, count)

  // Everyone gets either the nudge or the thanks, and the five steps after those.
  lap(edit started, "released", run(edit sequence, 2, 22), 6 * staying)

  // They rebook twice, and only the second visit's welcome goes.
  lap(edit started, "started over", rebook(edit sequence, day(22), day(40)), staying)
  lap(edit started, "started over again", rebook(edit sequence, day(23), day(47)), staying)
  lap(edit started, "released", run(edit sequence, 22, 24), staying)
}
