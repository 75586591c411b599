import system { FakeLog, FakeStdout }

const page: [u8] = embed "../README.md"
const source: [u8] = embed "readme.stet"

test "README.md shows this program" {
  (_, code) = source.utf8_lossy().cut_text("\n\n")
  expect page.contains((try code).replace("import followups", "import acme/followups"))
}

test "it prints what README.md says" {
  var stdout = FakeStdout.new()
  code = with Console = edit stdout, Log = FakeLog.new() { main() }
  expect code == 0
  expect stdout.out.utf8_lossy().lines()
    == ["welcome for ann", "welcome for bo", "nudge for bo", "tomorrow for ann"]
}

test "after an outage it sends only the closest reminder, and none once the appointment has begun" {
  steps: List<Step> = [
    Step { id: "week", timing: :before_appointment(168h) },
    Step { id: "tomorrow", timing: :before_appointment(24h) },
  ]

  var sequence = Sequence(Plan(steps)), stdout = FakeStdout.new()
  now = Clock.now()
  sequence.enroll("ann", now - 240h, appointment: now + 12h)
  sequence.enroll("bo", now - 240h, appointment: now - 1h)
  with Console = edit stdout { send_steps(edit sequence) }
  expect stdout.out.utf8_lossy().lines() == ["tomorrow for ann"]
}

test "an e-mail and a text that's timed from it go together, or not at all" {
  steps: List<Step> = [
    Step { id: "email", timing: :before_appointment(24h) },
    Step { id: "text", timing: :after_previous(0s) },
  ]

  var sequence = Sequence(Plan(steps))
  now = Clock.now()
  sequence.enroll("ann", now - 240h, appointment: now + 12h)
  sequence.enroll("bo", now - 240h, appointment: now - 1h)
  expect sequence.release(now).map(it => "{it.step} for {it.subject}")
    == ["email for ann", "text for ann"]
}
