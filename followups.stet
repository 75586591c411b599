// Moves many subjects through a timed sequence of steps, such as reminders or onboarding messages.

pub module

import ./enrollments
import ./plans

pub type Plan = plans.Plan
pub type PlanError = plans.PlanError
pub type Step = plans.Step
pub type Timing = plans.Timing

pub type Decision = enrollments.Decision
pub type DueStep = enrollments.DueStep
pub type Enrollment = enrollments.Enrollment
pub type Outcome = enrollments.Outcome
