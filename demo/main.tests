import system { FakeLog, FakeStdout }

test "each patient gets what the clinic meant them to" {
  var stdout = FakeStdout.new()
  code = with Console = edit stdout, Log = FakeLog.new() { main() }
  expect code == 0
  expect stdout.out.utf8_lossy().lines() == [
    "March 1: send forms to Ann",
    "March 1: send forms to Bo",
    "March 1: send forms to Cy",
    "March 4: send nudge to Bo",
    "March 4: send nudge to Cy",
    "March 5: send next_week to Ann",
    "If parking directions went 8 days ahead:",
    "  Ann, parking: added_late at 2027-03-05T09:00:00.000Z",
    "  Bo, parking: to be released at 2027-03-06T09:00:00.000Z",
    "March 6: send parking to Bo",
    "March 7: send tomorrow to Bo",
    "March 11: send tomorrow to Ann",
  ]
}
