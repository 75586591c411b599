# Notes

## Open questions
None.

## Rules that must always hold
1. Nobody gets the same step twice in one enrollment, however the plan is revised or the appointment moves.
2. Nobody gets anything after their exit event, even by starting over.
3. Of the countdown reminders that are overdue together, a subject gets only the one closest to the appointment, and gets none once it has begun. That holds even if a revision has just added the closest.
4. Nobody gets a step before it's due, or from a branch that they aren't on.
5. Nobody is forgotten: a step that's due is released, or else passed over for a recorded reason, unless the subject starts over first.
6. A preview changes nothing, and what it shows is what the revision then does.
7. Nobody gets a step that's timed from a reminder which stands superseded or missed.
8. Nobody gets anything before their enrollment begins.
9. Nobody gets a step outside the sending hours by their own clock, however late the release comes, unless it's marked any time.
10. Waiting for the hours loses no step: each is still released, or passed over for a recorded reason, unless the subject starts over first.
11. Bringing a reminder forward never lets a farther one follow it.
12. Once a subject has started over, nothing goes to it under the old number.
13. Starting one subject over changes nothing for any other.
14. A request to start over that was accepted changes nothing if it arrives again, whatever has happened to the subject since, short of being removed.
15. Nobody gets a reminder's follow-up while they have no appointment, or once the appointment has begun if it was meant for before.

## Other rules
- A plan is refused if two steps share an id, a wait is negative, a reminder's lead time isn't positive, or a step needs an event that would skip or cancel it.
- It's also refused if a reminder is marked any time or another step is marked early, even with no hours, or if its hours have no open day, an unknown zone, a time that isn't a whole minute from 00:00 to 24:00, or a closing that isn't after its opening.
- No reminder goes once the appointment has begun, and a moved appointment repeats none.
- Of two reminders with the same lead time, only the first in the plan goes, unless the other is brought forward ahead of it. Then only that one goes.
- A wait counts from the previous step's release, and not from when that was due, so that an outage doesn't bunch the steps together.
- A step's own time is the one that its timing gives, or the enrollment if that's later. The sending hours make its due time from that, which is the one that's reported, that sets the order, and that says whether a new step is late.
- The hours go by what the clock shows. So an opening or a closing that the clocks skip comes at the jump, and a stretch that they repeat is open both times. A day that closes at 24:00 runs on into one that opens at 00:00, with no closing between them.
- The last moment that a Moment can hold, some 18,000 years off, counts as open, so that a step with an endless wait still has a due time.
- A step that a release found overdue out of hours waits for the first opening after that release, by the subject's present hours and zone. If by those the release was in hours, the step is due as if it hadn't waited.
- Out of hours, a step isn't passed over either, even with a superseded or missed reminder, unless it's marked any time.
- A subject's zone is kept while the plan has no hours.
- What an old save decided before an enrollment began stands. The steps that are timed from it wait for the enrollment.
- A branch is judged when `release` reaches the step, by the events recorded up to then. Events have no times, and are never forgotten within an enrollment.
- A step that's timed from a superseded or missed step is passed over for the same reason when its wait is up, whatever its branch, and so on down a run of them. After a step that was released, skipped or added late, the next one is judged by itself.
- Whether a follow-up was meant for before the appointment goes by the plan as it is when the step is decided, and by the waits as they're written, however long they really took. Waits that add up to just the lead time are for after.
- Only reminders and their follow-ups are thinned out. Other steps that are overdue together are all released, in the order that they came due, and in the plan's order if that's the same time.
- A step that was passed over stays so, even if it's retimed or a later revision has `catch_up`. Reminders are the exception: one is owed again if its own time moves to after the moment when it was passed over, or for a missed one, if the appointment does.
- For that rule and for superseding, a reminder that's decided ahead of its own time counts as decided at its own time, as that stood then. The wait after it counts from the real moment.
- A follow-up is *passed over with* its reminder if it's passed over, for any reason, while that stands passed over. It comes back with the reminder, and waits on it afresh. It stays passed over while a revision has it timed from something else, or while it's below a step that was released, even one that was put in later, or that was passed over apart from that reminder.
- In an old save, a follow-up was only passed over with its reminder if both were superseded or missed. The others there stay passed over.
- Canceling the appointment closes a reopened reminder again, and the steps that came back with it, so the subject may have finished.
- A new step whose time has gone by needs `catch_up`, or one new step would message everyone who ever finished.
- The exception is a new reminder that's closer than the old one that would otherwise go to the subject now. That's judged as the revision is made, by the revised plan's timings, branches and hours, among the steps that both plans have. One that's only as close is added late.
- A reminder that's only waiting for the next opening counts as one that would otherwise go. That's one whose own time has come, or the time that it was brought forward to. One for which both are still ahead doesn't count, so a closer new one that's late is added late, and the farther one goes.
- If no old reminder would go, the new ones that aren't late are judged in the same way, so a new reminder can take the place of another new one.
- A new step whose time has gone by is added late even below a superseded or missed step, so the step after it can go, if it was meant for after the appointment or that's still ahead.
- A reminder is superseded if one in the plan that's at least as close was released at or after its own time, which a revision can bring about. A reminder that has left the plan holds nothing back.
- The wait after a step that was added late counts from when that step would have been due. Its `Decision.due` is that time.
- A batch never splits one subject's steps, so it may be larger than `batch_size`. Subjects who are due at the same time go in the order that they were enrolled, and one that starts over counts as the latest.
- A preview leaves out those who have already exited, and the dropping of a step that has already been decided.
- If a revision adds several exit events that a subject has had, the first in the plan is named as its exit. `Enrollment.advance` ends an enrollment in the same way, if its plan has an exit event that was recorded under another.
- Removing an exit event from the plan brings nobody back.
- Starting over is refused if the subject has exited, or has had one of the plan's exit events under another plan. If it also has that appointment already, that's the reason that's given.
- A request to start over is known as a repeat by its time, or by the subject's present appointment. So it's refused after `set_appointment` has made the same move, and one that's dated far ahead blocks every other until then.
- A subject whose last start-over is in an old save, which didn't record that, counts as never having started over.
- An event that starting over has forgotten doesn't count if a later revision makes it an exit event.
- The old enrollment is handed back as it stood, with no decision on the steps that it had left.
- A save has no checksum, so one that still parses is believed. Guarding it is the storage's job.
- A wait is elapsed time. Even with sending hours, "24h" isn't "the same time tomorrow" when the clocks change.
