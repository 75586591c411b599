// Checks that the time for a preview grows about in step with the plan's length. An argument sets
// the number of subjects who enroll on each hour of the daily course.

import followups { Hours, Plan, Sequence, Step, Window }

fn office_hours() -> Hours {
  open = Window { opens: 8h, closes: 20h }
  Hours {
    zone: "America/New_York",
    monday: open,
    tuesday: open,
    wednesday: open,
    thursday: open,
    friday: open,
  }
}

// Monday, 1 March 2027, at 00:00 in New York.
const start = Moment.epoch() + 24h * 20_878 + 5h

data WrongPreview { steps: Int }
data TooSlow { what: Text, short: Duration, long: Duration }

fn main() {
  per_hour = Env.args().first().map(it => it.to_int() else panic("not a number")) else 100
  for length in [100, 200] {
    took = preview_course(length, per_hour)
    Console.print("previewed {length} steps for {24 * per_hour} subjects in {took.ms()} ms")
  }

  check_growth("a daily course", (length, count) => preview_course(length, count))
}

// Times as many steps in short plans as in plans that are 16 times as long. Those would take 16
// times as long if the time grew with the square, and each gets three tries on a busy machine.
fn check_growth<E>(what: Str, time: fn(Int, Int) -> Duration fails E) {
  var short = 1h, long = 1h
  for _ in 0..3 {
    short = min(short, time(50, 16))
    long = min(long, time(800, 1))
    if long < short * 3 { return }
  }

  fail TooSlow { what, short, long }
}

// Previews moving a daily course's last step 2 hours later, and returns how long that took. Each
// length that's used ends on a weekday in summer time, so the same subjects are affected.
fn preview_course(length: Int, per_hour: Int) -> Duration {
  var steps =
    List.filled_by(length, day => Step { id: "{day}", timing: :after_enrollment(24h * day) })
  var sequence = Sequence(Plan(steps, hours: office_hours())), expected = List<Text>()
  for hour in 0..24 {
    for number in 0..per_hour {
      sequence.enroll("{hour} {number}", start + 1h * hour)
      if 6 <= hour <= 18 { expected.push("{hour} {number}") }
    }
  }

  steps[length - 1].timing = :after_enrollment(24h * (length - 1) + 2h)
  revised = Plan(steps, hours: office_hours())
  started = Clock.monotonic()
  impacts = sequence.preview(revised, start)
  took = Clock.monotonic() - started

  is_right = impacts.map(it => it.subject) == expected
    and impacts.all(it => it.changes is [change] and change.step == "{length - 1}")
  if not is_right { fail WrongPreview { steps: length } }
  took
}
