// Reminders and the steps that are timed from them, through the package's public calls.

import bytes

import ../followups { Fate, Plan, Sequence, Step }
import ../helpers { days_before, hour, hours_later }

fn week() -> Step { days_before("week", 7) }

fn tomorrow() -> Step { days_before("tomorrow", 1) }

fn with_texts() -> List<Step> {
  [week(), hours_later("week_text", 0), tomorrow(), hours_later("tomorrow_text", 0)]
}

fn with_ann(take steps: List<Step>, appointment: Int, enrolled_at: Int = 0) -> Sequence {
  var sequence = Sequence(Plan(steps))
  sequence.enroll("ann", hour(enrolled_at), hour(appointment))
  sequence
}

// Each step that's released, with the hour that it was due.
fn sent(edit sequence: Sequence, at: Int) -> List<(Text, Int)> {
  sequence.release(hour(at)).map(it => (it.step, (it.due - hour(0)).seconds() / 3600))
}

fn fates(sequence: Sequence, at: Int) -> List<Fate> {
  (sequence.forecast("ann", hour(at)) else panic("Ann isn't enrolled")).values()
}

fn has_finished(sequence: Sequence) -> Bool {
  sequence.get("ann") is some(ann) and ann.is_finished(sequence.plan)
}

test "a step that's timed from a superseded reminder is superseded too" {
  var sequence = with_ann(with_texts(), appointment: 200)
  expect sent(edit sequence, 190) == [("tomorrow", 176), ("tomorrow_text", 190)]
  expect fates(sequence, 190)[..2] == List.filled(2, Fate.decided(:superseded, hour(190)))
}

test "a step that's timed from a missed reminder is missed too" {
  var sequence = with_ann(with_texts(), appointment: 200)
  expect sent(edit sequence, 210) == []
  expect fates(sequence, 210) == List.filled(4, Fate.decided(:missed, hour(210)))
  expect has_finished(sequence)
}

test "a postponement brings back a reminder with the step that was passed over with it" {
  var sequence = with_ann(with_texts(), appointment: 200)
  _ = sequence.release(hour(190))
  sequence.set_appointment("ann", hour(1000))
  expect sequence.next_due() == hour(832) and not has_finished(sequence)
  expect fates(sequence, 191)[..2] == List.filled(2, Fate.expected(:released, hour(832)))
  expect sent(edit sequence, 832) == [("week", 832), ("week_text", 832)]
  expect sent(edit sequence, 976) == []
}

test "a run of steps is passed over with its reminder, each when its wait is up" {
  steps: List<Step> = [tomorrow(), hours_later("text", 0), hours_later("call", 5)]
  var sequence = with_ann(steps, appointment: 10)
  expect sent(edit sequence, 20) == []
  expect sequence.next_due() == hour(25)
  expect sent(edit sequence, 25) == []
  expect fates(sequence, 25) == [20, 20, 25].map(at => Fate.decided(:missed, hour(at)))
}

test "a step that's timed from a skipped reminder still goes" {
  steps: List<Step> = [Step { ..week(), unless: ["confirmed"] }, hours_later("nudge", 5)]
  var sequence = with_ann(steps, appointment: 200)
  sequence.record("ann", "confirmed")
  expect sent(edit sequence, 32) == []
  expect fates(sequence, 32)[0] == :decided(:skipped, hour(32))
  expect sent(edit sequence, 37) == [("nudge", 37)]
}

// Ann has missed all three steps, by hour 25.
fn missed_run() -> Sequence {
  var sequence = with_ann([tomorrow(), hours_later("text", 0), hours_later("call", 5)], 10)
  for at in [20, 25] { _ = sequence.release(hour(at)) }
  sequence
}

test "canceling the appointment closes the steps that came back with a reminder" {
  var sequence = missed_run()
  before = fates(sequence, 30)
  sequence.set_appointment("ann", hour(100))
  expect sent(edit sequence, 30) == [] and not has_finished(sequence)
  sequence.set_appointment("ann", none)
  expect fates(sequence, 30) == before and has_finished(sequence)
}

test "once the reminder has gone, its steps follow it, through a restart or a cancellation" {
  var sequence = missed_run()
  sequence.set_appointment("ann", hour(100))
  if each(false, true) {
    sequence = try bytes.try_decode<Sequence>(bytes.encode(sequence))
  }

  expect sent(edit sequence, 76) == [("tomorrow", 76), ("text", 76)]
  if each(false, true) { sequence.set_appointment("ann", none) }
  expect sequence.next_due() == hour(81)
  expect sent(edit sequence, 81) == [("call", 81)]
}

test "a step comes back with its reminder, though it was passed over after the new appointment" {
  var sequence = missed_run()
  sequence.set_appointment("ann", hour(23))
  expect sent(edit sequence, 26) == []
  expect fates(sequence, 26)[1..] == [:decided(:missed, hour(26)), :expected(:missed, hour(31))]
}

test "a revision that retimes a reminder brings its step back too" {
  var sequence = with_ann(with_texts(), appointment: 200)
  _ = sequence.release(hour(190))
  retimed = Step { ..week(), timing: :before_appointment(2h) }
  sequence.revise(Plan([retimed] + with_texts()[1..]), hour(191))
  expect sent(edit sequence, 198) == [("week", 198), ("week_text", 198)]
}

test "a step that's no longer timed from its reminder stays passed over" {
  var sequence = with_ann(with_texts(), appointment: 200)
  _ = sequence.release(hour(190))
  sequence.revise(Plan([week(), tomorrow(), hours_later("week_text", 0)]), hour(191))
  sequence.set_appointment("ann", hour(1000))
  expect sent(edit sequence, 832) == [("week", 832)] and has_finished(sequence)
}

test "a step comes back with a reminder that was dropped and then put back" {
  var sequence = with_ann(with_texts(), appointment: 200)
  _ = sequence.release(hour(190))
  sequence.revise(Plan(with_texts()[1..]), hour(191))
  sequence.set_appointment("ann", hour(1000))
  expect has_finished(sequence)
  sequence.revise(Plan(with_texts()), hour(192))
  expect sent(edit sequence, 832) == [("week", 832), ("week_text", 832)]
}

test "a step that has come back waits for one that's put above it" {
  var sequence = missed_run()
  sequence.set_appointment("ann", hour(100))
  sequence.revise(Plan([tomorrow(), hours_later("map", 2), hours_later("text", 0)]), hour(30))
  expect sent(edit sequence, 76) == [("tomorrow", 76)]
  expect sent(edit sequence, 78) == [("map", 78), ("text", 78)]
}

test "a new step is added late below a missed reminder too, and the next one then goes" {
  var sequence = with_ann([tomorrow()], appointment: 10)
  _ = sequence.release(hour(20))
  sequence.revise(Plan([tomorrow(), hours_later("text", 0), hours_later("call", 5)]), hour(22))
  expect fates(sequence, 22)[1..]
    == [:decided(:added_late, hour(22)), :expected(:released, hour(25))]
}
