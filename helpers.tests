// The helpers that more than one file of tests uses.

import bytes { Anywhere, Bytes }
import tzdata
import zone { Zone }

import ./followups { Enrollment, Fate, Hours, Plan, Sequence, Step, Window }

pub fn day(number: Int) -> Moment { Moment.epoch() + 24h * number }

pub fn hour(number: Int) -> Moment { Moment.epoch() + 1h * number }

pub fn hours_later(id: Str, hours: Int) -> Step { Step { id, timing: :after_previous(1h * hours) } }

pub fn on_day(id: Str, days: Int) -> Step { Step { id, timing: :after_enrollment(24h * days) } }

pub fn days_later(id: Str, days: Int) -> Step { Step { id, timing: :after_previous(24h * days) } }

pub fn days_before(id: Str, days: Int) -> Step {
  Step { id, timing: :before_appointment(24h * days) }
}

pub fn booked() -> Step { on_day("booked", 0) }

pub fn email() -> Step { days_before("email", 1) }

pub fn week() -> Step { days_before("week", 7) }

pub fn tomorrow() -> Step { days_before("tomorrow", 1) }

// The moment at which a zone's clock shows this day of March 2027 and this time. The Mondays are
// the 1st, 8th and 15th, and American clocks go forward on the 14th.
pub fn march(date: Int, time: Duration, zone: Str = "America/New_York") -> Moment {
  wall = Zone.new_utc().to_local(day(20_877 + date) + time)
  :unique(moment) = (tzdata.load(zone) else panic("no such zone")).to_moment(wall)
    else panic("the clocks skip or repeat that time")
  moment
}

pub fn weekdays(opens: Duration, closes: Duration) -> Hours {
  open = Window { opens, closes }
  Hours {
    zone: "America/New_York",
    monday: open,
    tuesday: open,
    wednesday: open,
    thursday: open,
    friday: open,
  }
}

// A sequence whose only subject is Ann. Nothing has been released yet.
pub fn with_ann(take plan: Plan, appointment: Moment, enrolled_at: Moment = hour(0)) -> Sequence {
  var sequence = Sequence(plan)
  sequence.enroll("ann", enrolled_at, appointment)
  sequence
}

// Releases what's due, and lists each subject and step, as in "ann welcome".
pub fn sent(edit sequence: Sequence, now: Moment, batch_size: Int = Int.max_value()) -> List<Text> {
  sequence.release(now, batch_size).map(it => "{it.subject} {it.step}")
}

// Releases what's due, and lists each subject and step with the time when it was due.
pub fn sent_with_due(edit sequence: Sequence, now: Moment) -> List<(Text, Moment)> {
  sequence.release(now).map(it => ("{it.subject} {it.step}", it.due))
}

// Releases what's due, and lists each subject, enrollment number and step, as in "ann 1 welcome".
pub fn sent_with_number(edit sequence: Sequence, now: Moment) -> List<Text> {
  sequence.release(now).map(it => "{it.subject} {it.enrollment} {it.step}")
}

// Advances an enrollment that's used by itself, and lists the steps that it gets.
pub fn ids_at(edit enrollment: Enrollment, plan: Plan, now: Moment) -> List<Text> {
  enrollment.advance(plan, now).map(step => step.id)
}

// A subject's forecast, in the plan's order.
pub fn fates(sequence: Sequence, now: Moment, subject: Str = "ann") -> List<Fate> {
  (sequence.forecast(subject, now) else panic("not enrolled")).values()
}

pub fn has_finished(sequence: Sequence) -> Bool {
  sequence.get("ann") is some(ann) and ann.is_finished(sequence.plan)
}

// Saves a value and reads it back, as a restart would.
pub fn read_back<T: Bytes<Anywhere> + Owned>(value: T) -> T {
  bytes.try_decode<T>(bytes.encode(value)) else panic("it was just saved")
}
