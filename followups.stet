// Moves many subjects through a timed sequence of steps, such as reminders or onboarding messages.

pub module
