// Reminders and the steps that are timed from them, through the package's public calls.

import ../followups { Fate, Plan, Sequence, Step }
import ../helpers { days_before, hour, hours_later }

fn week() -> Step { days_before("week", 7) }

fn tomorrow() -> Step { days_before("tomorrow", 1) }

fn with_texts() -> List<Step> {
  [week(), hours_later("week_text", 0), tomorrow(), hours_later("tomorrow_text", 0)]
}

fn with_ann(take steps: List<Step>, appointment: Int, enrolled_at: Int = 0) -> Sequence {
  var sequence = Sequence(Plan(steps))
  sequence.enroll("ann", hour(enrolled_at), hour(appointment))
  sequence
}

// Each step that's released, with the hour that it was due.
fn sent(edit sequence: Sequence, at: Int) -> List<(Text, Int)> {
  sequence.release(hour(at)).map(it => (it.step, (it.due - hour(0)).seconds() / 3600))
}

fn fates(sequence: Sequence, at: Int) -> List<Fate> {
  (sequence.forecast("ann", hour(at)) else panic("Ann isn't enrolled")).values()
}

fn has_finished(sequence: Sequence) -> Bool {
  sequence.get("ann") is some(ann) and ann.is_finished(sequence.plan)
}

test "a step that's timed from a superseded reminder is superseded too" {
  var sequence = with_ann(with_texts(), appointment: 200)
  expect sent(edit sequence, 190) == [("tomorrow", 176), ("tomorrow_text", 190)]
  expect fates(sequence, 190)[..2] == List.filled(2, Fate.decided(:superseded, hour(190)))
}

test "a step that's timed from a missed reminder is missed too" {
  var sequence = with_ann(with_texts(), appointment: 200)
  expect sent(edit sequence, 210) == []
  expect fates(sequence, 210) == List.filled(4, Fate.decided(:missed, hour(210)))
  expect has_finished(sequence)
}

test "a postponement brings back a reminder with the step that was passed over with it" {
  var sequence = with_ann(with_texts(), appointment: 200)
  _ = sequence.release(hour(190))
  sequence.set_appointment("ann", hour(1000))
  expect sequence.next_due() == hour(832) and not has_finished(sequence)
  expect fates(sequence, 191)[..2] == List.filled(2, Fate.expected(:released, hour(832)))
  expect sent(edit sequence, 832) == [("week", 832), ("week_text", 832)]
  expect sent(edit sequence, 976) == []
}

test "a run of steps is passed over with its reminder, each when its wait is up" {
  steps: List<Step> = [tomorrow(), hours_later("text", 0), hours_later("call", 5)]
  var sequence = with_ann(steps, appointment: 10)
  expect sent(edit sequence, 20) == []
  expect sequence.next_due() == hour(25)
  expect sent(edit sequence, 25) == []
  expect fates(sequence, 25) == [20, 20, 25].map(at => Fate.decided(:missed, hour(at)))
}

test "a step that's timed from a skipped reminder still goes" {
  steps: List<Step> = [Step { ..week(), unless: ["confirmed"] }, hours_later("nudge", 5)]
  var sequence = with_ann(steps, appointment: 200)
  sequence.record("ann", "confirmed")
  expect sent(edit sequence, 32) == []
  expect fates(sequence, 32)[0] == :decided(:skipped, hour(32))
  expect sent(edit sequence, 37) == [("nudge", 37)]
}
