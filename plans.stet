// What a sequence is meant to do: its steps, and when each comes due.

pub type Timing =
  | after_enrollment(Duration)
  // Counts from when the step above this one was released or passed over. For a plan's first step,
  // it counts from enrollment.
  | after_previous(Duration)

pub data Step {
  // Steps with the same id are the same step, in every revision of the plan.
  id: Text,
  timing: Timing,
}

// Each case has the id of the step that's at fault.
pub type PlanError = duplicate_id(Text) | negative_wait(Text)

PlanError is Shown {
  fn text(self) -> Text {
    match self {
      :duplicate_id(id) => "two steps have the id \"{id}\""
      :negative_wait(id) => "step \"{id}\" has a negative wait"
    }
  }
}

pub type Plan { pub readonly steps: List<Step> }

pub fn Plan.new(take steps: List<Step>) -> Plan fails PlanError {
  var ids = Set<Text>()
  for step in steps {
    if not ids.add(step.id) { fail :duplicate_id(step.id) }
    check_timing(step)
  }

  Plan { steps }
}

fn check_timing(step: Step) fails PlanError {
  match step.timing {
    :after_enrollment(wait) | :after_previous(wait) => if wait < 0s { fail :negative_wait(step.id) }
  }
}
