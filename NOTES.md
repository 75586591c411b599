# Notes

## Open questions
SPEC.md leaves these open. Each says what the package does for now.

- **Should a reminder still go out once its appointment has begun?** It doesn't.
- **Which of two overdue reminders is closest, if they have the same lead time?** The first in the plan. The other is dropped, so an e-mail and a text message for the same moment have to be one step.
- **Does a moved appointment repeat its reminders?** No, since a step goes at most once per enrollment. But a reminder that was passed over gets another chance if its time comes round again.
- **Does a revision's new step go to those who are already past its time?** Only if the caller asks for that. Otherwise one new step would message everyone who ever finished.
- **Does "from the previous step" count from when that was due, or from when it was released?** From its release, so that an outage doesn't bunch the steps together.

## Rules that must always hold
1. Nobody gets the same step twice in one enrollment, however the plan is revised or the appointment moves.
2. Nobody gets anything after their exit event.
3. Of the countdown reminders that are overdue together, a subject gets only the one closest to the appointment, and gets none once it has begun.
4. Nobody gets a step early, or from a branch that they aren't on.
5. Nobody is forgotten: a step that's due is released, or else passed over for a recorded reason.
6. A preview changes nothing, and what it shows is what the revision then does.
