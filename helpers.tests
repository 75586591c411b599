import ./plans { Step }

pub fn day(number: Int) -> Moment { Moment.epoch() + 24h * number }

pub fn hour(number: Int) -> Moment { Moment.epoch() + 1h * number }

pub fn hours_later(id: Str, hours: Int) -> Step { Step { id, timing: :after_previous(1h * hours) } }

pub fn on_day(id: Str, days: Int) -> Step { Step { id, timing: :after_enrollment(24h * days) } }

pub fn days_later(id: Str, days: Int) -> Step { Step { id, timing: :after_previous(24h * days) } }

pub fn days_before(id: Str, days: Int) -> Step {
  Step { id, timing: :before_appointment(24h * days) }
}
