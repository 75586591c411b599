# Notes

## Rules that must always hold
1. Nobody gets the same step twice in one enrollment, however the plan is revised or the appointment moves.
2. Nobody gets anything after their exit event.
3. Of the countdown reminders that are overdue together, a subject gets only the one closest to the appointment, and gets none once it has begun. That holds even if a revision has just added the closest.
4. Nobody gets a step early, or from a branch that they aren't on.
5. Nobody is forgotten: a step that's due is released, or else passed over for a recorded reason.
6. A preview changes nothing, and what it shows is what the revision then does.
7. Nobody gets a step that's timed from a reminder which stands superseded or missed.
8. Nobody gets anything before their enrollment begins.

## Other rules
- A plan is refused if two steps share an id, a wait is negative, a reminder's lead time isn't positive, or a step needs an event that would skip or cancel it.
- No reminder goes once the appointment has begun, and a moved appointment repeats none.
- Of two reminders with the same lead time, only the first in the plan goes.
- A wait counts from the previous step's release, and not from when that was due, so that an outage doesn't bunch the steps together.
- A reminder is due at its time or at the enrollment, whichever is later. That's the due time that's reported, that sets the order, and that says whether a new one is late.
- What an old save decided before an enrollment began stands. The steps that are timed from it wait for the enrollment.
- A branch is judged when `release` reaches the step, by the events recorded up to then. Events have no times, and are never forgotten within an enrollment.
- A step that's timed from a superseded or missed step is passed over for the same reason when its wait is up, whatever its branch, and so on down a run of them. After a step that was released, skipped or added late, the next one goes.
- Only reminders, and the steps that are timed from them, are thinned out. Other steps that are overdue together are all released, in the order that they came due, and in the plan's order if they tie.
- A step that was passed over stays so, even if it's retimed or a later revision has `catch_up`. Reminders are the exception: one is owed again if its time moves to after the moment when it was passed over, or for a missed one, if the appointment does.
- The steps that were passed over with a reminder come back with it, and wait on it afresh. One stays passed over while a revision has it timed from something else, or below a step that was decided apart from that reminder, such as one that was added late.
- Canceling the appointment closes a reopened reminder again, and the steps that came back with it, so the subject may have finished.
- A new step whose time has gone by needs `catch_up`, or one new step would message everyone who ever finished.
- The exception is a new reminder that's closer than the old one that would otherwise go to the subject now. That's judged as the revision is made, by the revised plan's timings and branches, among the steps that both plans have. One that's only as close is added late.
- A new step whose time has gone by is added late even below a superseded or missed step, so the step after it can go.
- A reminder is superseded if one in the plan that's at least as close was released at or after its time, which a revision can bring about. A reminder that has left the plan holds nothing back.
- The wait after a step that was added late counts from when that step would have been due. Its `Decision.due` is that time.
- A batch never splits one subject's steps, so it may be larger than `batch_size`. Subjects who are due at the same time go in the order that they were enrolled.
- A preview leaves out those who have already exited, and the dropping of a step that has already been decided.
- If a revision adds several exit events that a subject has had, the first in the plan is named as its exit. `Enrollment.advance` ends an enrollment in the same way, if its plan has an exit event that was recorded under another.
- Removing an exit event from the plan brings nobody back.
- A save has no checksum, so one that still parses is believed. Guarding it is the storage's job.
- A wait is elapsed time. There are no time zones, so "24h" isn't "the same time tomorrow" when the clocks change.
