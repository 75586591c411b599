# Notes

## Open questions
There are none.

## Rules that must always hold
1. Nobody gets the same step twice in one enrollment, however the plan is revised or the appointment moves.
2. Nobody gets anything after their exit event, even by starting over.
3. Of the countdown reminders that are overdue together, a subject gets only the one closest to the appointment, and gets none once it has begun. That holds even if a revision has just added the closest, and bringing a reminder forward never lets a farther one follow it.
4. Nobody gets a step before it's due or before their enrollment begins, or from a branch that they aren't on.
5. Nobody is forgotten, even while waiting for the sending hours: a step that's due is released, or else passed over for a recorded reason, unless the subject starts over first.
6. A preview changes nothing, and what it shows is what the revision then does.
7. Nobody gets a step that's timed from a reminder which stands superseded or missed. Nor do they get a reminder's follow-up while they have no appointment, or once the appointment has begun if it was meant for before.
8. Nobody gets a step outside the sending hours by their own clock, however late the release comes, unless it's marked any time.
9. Once a subject has started over, nothing goes to it under the old number, and nothing has changed for any other subject.
10. A request to start over that was accepted changes nothing if it arrives again, whatever has happened to the subject since, short of being removed.

## Other rules
These are the ones that neither SPEC.md nor README.md gives.

- A plan is refused if two steps share an id, a wait is negative, a reminder's lead time isn't positive, a step needs an event that would skip or cancel it, or a step has the mark for the other kind, even with no hours. It's also refused if its hours have no open day, an unknown zone, a time that isn't a whole minute from 00:00 to 24:00, or a closing that isn't after its opening.
- A step's due time, and not its own time, is the one that's reported, that sets the order, and that says whether a new step is late.
- An opening or a closing that the clocks skip comes at the jump, and a stretch that they repeat is open both times. A day that closes at 24:00 runs on into one that opens at 00:00, with no closing between them.
- The opening that an overdue step waits for goes by the subject's present hours and zone. If by those the release that found it was in hours, the step is due as if it hadn't waited.
- A reminder is superseded if one in the plan that's at least as close was released at or after its own time, which a revision can bring about.
- A step that was passed over stays so, even if it's retimed or a later revision has `catch_up`, unless it's a reminder or comes back with one. A reminder comes back if its own time moves to after the moment when it was passed over, or for a missed one, if the appointment does. For one that was decided ahead of its own time, that moment is its own time as it stood then.
- A follow-up doesn't come back with its reminder while a revision has it timed from something else. Nor does it while it's below a step that was released, even one that was put in later, or below one that was passed over apart from that reminder.
- Whether a follow-up was meant for before the appointment goes by the plan as it is when the step is decided, and by the waits as they're written, however long they really took.
- Whether a late new reminder takes a farther one's place is judged as the revision is made, by the revised plan's timings, branches and hours. An old reminder is one that both plans have. It counts as waiting for the next opening once its own time has come, or the time that it was brought forward to. If both are still ahead, it goes as planned and the new one is added late. A new one that's only as close is added late.
- A new step whose time has gone by is added late even below a superseded or missed step. The wait after a step that was added late counts from when that would have been due, which is its `Decision.due`.
- `Enrollment.advance` ends an enrollment that has had one of its plan's exit events under another plan, and names the first in the plan, as a revision does.
- In an old save, what was decided before the enrollment began stands, and the steps that are timed from it wait for the enrollment. A follow-up there only comes back with its reminder if both were superseded or missed. A subject whose last start-over wasn't recorded counts as never having started over.
