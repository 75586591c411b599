import tzdata
import zone { Zone }

import ./hours { Hours, Window }
import ./plans { Step }

pub fn day(number: Int) -> Moment { Moment.epoch() + 24h * number }

pub fn hour(number: Int) -> Moment { Moment.epoch() + 1h * number }

pub fn hours_later(id: Str, hours: Int) -> Step { Step { id, timing: :after_previous(1h * hours) } }

pub fn on_day(id: Str, days: Int) -> Step { Step { id, timing: :after_enrollment(24h * days) } }

pub fn days_later(id: Str, days: Int) -> Step { Step { id, timing: :after_previous(24h * days) } }

pub fn days_before(id: Str, days: Int) -> Step {
  Step { id, timing: :before_appointment(24h * days) }
}

// The moment at which a zone's clock shows this day of March 2027 and this time. The Mondays are
// the 1st, 8th and 15th, and American clocks go forward on the 14th.
pub fn march(date: Int, time: Duration, zone: Str = "America/New_York") -> Moment {
  wall = Zone.new_utc().to_local(day(20_877 + date) + time)
  :unique(moment) = (tzdata.load(zone) else panic("no such zone")).to_moment(wall)
    else panic("the clocks skip or repeat that time")
  moment
}

pub fn weekdays(opens: Duration, closes: Duration) -> Hours {
  open = Window { opens, closes }
  Hours {
    zone: "America/New_York",
    monday: open,
    tuesday: open,
    wednesday: open,
    thursday: open,
    friday: open,
  }
}
