# Reviews

## 2027-01-07, at 2cbbb5e
One bug, which is slowness. I found no answer that the written rules forbid, and no panic.

### What I tried
All of it went through callers that aren't committed.
- **Random histories:** 60,000 of 200 calls, with times to the microsecond, endless waits, one-minute windows, clock changes, and empty or odd names. No step was repeated, forecasts came true, an Enrollment by itself agreed with a Sequence, and starting over equaled a fresh enrollment with the zone and the kept events.
- **Sending hours:** 21,528 openings and as many early times, in all 598 zones, near clock changes from 2024 to 9000. All agreed with Python's zoneinfo on the same zone files.
- **Saves:** 5,000 from each of four earlier versions. All opened and repeated nothing, and those from the last two carried on just as they did there. Saves that were cut short, doubled or read as another type were refused.
- **Size:** a million subjects tied at one moment, started over, released one at a time and replaced, in order and in 4 s. Plans of 30 to 365 steps, with and without hours.

### Bug
**1. A preview of a long plan takes minutes.**
- Input: a 100-day course, with steps at 0, 24, 48, … hours after enrollment. Its hours are Monday to Friday, 08:00 to 20:00, in America/New_York. 50,000 subjects enroll over one day. Preview, at the start of that day, a revision that moves the last step 2 hours later.
- Right answer: the same list, in seconds. Each step's time only has to be worked out once under each plan, and `revise` with the same arguments takes 3 s.
- What it did: it took 243 s, and 270 s on a second run. With 365 steps, just 5,000 subjects took 342 s, against 0.7 s for `revise`. README.md admits that the time grows with the square of the plan's length, but its figure is for no hours, and is a fifth of this.

### For the owner to decide
Each of these follows the rules as they're written, and could hurt someone. I saw each one. Times are in hours, and `tomorrow` and `email` are 24 before the appointment.
1. **A late repeat of `start_over` undoes a newer change.** Ann starts over for 300, `set_appointment` moves her to 200, and the first request arrives again. She's put back at 300, gets `booked` again, and gets no reminder for 200. If she had canceled instead, she's reminded of the canceled visit. The ticket wants a request that arrives twice to do no harm.
2. **Moving the appointment first loses the new visit's steps.** Ann has had `tomorrow`. After `set_appointment` to 300, `start_over` for 300 is refused with `:same_appointment`, and she gets nothing. README.md warns of this, but its example ignores that very error.
3. **Starting over forgets an event that later becomes an exit.** Ann records "complained" and starts over. A revision then makes that an exit event, and she still gets the whole plan.
4. **Any exit blocks starting over** (NOTES.md's open question). If "canceled" is an exit event, a patient who cancels and rebooks is refused. Removing and enrolling her loses her zone and events, which is what the ticket set out to avoid. The text of `:already_enrolled` also still says that a subject "has to be removed to start again".
5. **A reminder's follow-up can go after the appointment.** With the hours above, `email` goes on Friday at 15:00 for Saturday at 15:00. A `text` 6 hours after it goes on Monday at 08:00, though every release was on time. Also, if `tomorrow` was missed, a revision that puts a late step below it lets the next step go.
6. **An e-mail and its text can come apart,** though README.md offers the pair as the way to send both. A revision at 180 adds both late, for an appointment at 200. It's postponed to 1000, and only `email` goes at 976. The same happens if both were skipped for want of "paid", and Ann pays and postpones.
7. **A farther message can go on the last day.** For an appointment at 200, the first release is at 190. If Ann is off `tomorrow`'s branch, she gets `week`. If she's off `week`'s, she gets the text that follows it, along with `tomorrow`. And `three_days` follows `tomorrow` if a revision drops that and catches up.
8. **Renaming an overdue reminder loses it.** `tomorrow` is due at 176, and a revision at 177 gives it another id. Ann gets neither.
9. **A caller that only releases out of a subject's hours never serves them.** A daily release at 09:00 UTC gave a subject in Los Angeles nothing in a year, with no error.
10. **A damaged save can repeat steps.** Of 1,488 one-bit changes to a save, 526 were accepted, and 77 then gave a step that had already gone. NOTES.md leaves this to the storage.

## 2027-01-07, at 9384345
No new bug. The code hasn't changed since the review above, so its bug and its ten cases still stand.

### What I tried
I looked where that review didn't, through callers that aren't committed.
- **A second model:** one in Python of README.md's and NOTES.md's rules, written after reading the code, with its own calendar and its own way of bringing steps back. It agreed on every release, due time, forecast and preview in 20,000 histories of 120 turns. Those had revisions rolled back, steps that changed place or kind, and the clock set back.
- **As a dependency:** `stet add`, `stet prove deps` and a caller's `stet release` all pass. The release build and JavaScript gave the same answers on 244,000 calls, and the tests pass as JavaScript and as Wasm, apart from two that Wasm can't run here.
- **Upgrading:** a caller's own record, holding a Sequence, Releases, Enrollments and Plans from before sending hours, opened and carried on. So did a server's store, with eight callers at once, repeated requests and two kills between requests. Nothing was lost or sent twice.
- **Long runs:** 20 million subjects enrolled and removed in 55 MB, a save of 5 million, a million events for one subject, and 1,000 revisions. The slowest was a countdown of 365 reminders for 50,000 subjects, with hours: 12 s for a day's release, and 72 s to replace every step.

### For the owner to decide
Each of these follows the written rules or is a gap that README.md names, and could hurt someone. I saw each one. Plain times are in hours, `tomorrow` and `email` are 24 before the appointment, and office hours are Monday to Friday, 08:00 to 20:00.
1. **One release with a wrong clock stops reminders for good.** With office hours, a release dated a year ahead, at 23:00, returns nothing and no error. Ann's `tomorrow` then waits for March 2028, though later releases have the right time and her appointment is moved. With no hours it's missed, and a postponement to the next month doesn't bring it back.
2. **Two people can get the same idempotency key.** README.md says that `enrollment` and `step` make one, but every Sequence counts from 1, so two that have a `welcome` both give (1, `welcome`). And after going back to a backup, Cy got (2, `welcome`), which had already gone to Bo. A sender that drops repeated keys would drop her message.
3. **Dropping a reminder sends its text at once.** The plan is `welcome`, `email`, and a `text` 0 after it. A revision at 10 drops `email`, without `catch_up`. `text` goes at 10 to Ann, whose appointment is at 1000, and to Bo, who has none. The preview does show it.
4. **A reminder's follow-up goes after a cancellation.** `email` goes at 76, and Ann cancels. A `text` 6 after it still goes at 82, with no appointment. It goes then too if she postpones to 1000.
5. **Rolling a revision back doesn't undo it.** `tomorrow` is due at 76, is dropped by mistake at 75, and is put back at 77. Ann never gets it, and revising again with `catch_up` doesn't help. If "replied" is made an exit for one minute, she stays exited, and can't start over.
6. **A daily job stretches a daily course.** With 30 steps, each 24 after the last, and one release a day between 09:00 and 09:04, five runs took 41 to 48 days. A step slips a day whenever the job runs sooner than it did the day before.
7. **Marking a reminder `early` doesn't always save it.** With office hours and a release every 15 minutes, Ann's is due on Friday at 19:50, is found at 20:00, and is missed. Bo's appointment is 20 minutes later, and he gets his at 19:00. And if it's added on Friday at 19:30, for Monday at 15:00, it's added late, where one with no mark would go on Monday at 08:00.
8. **Revising rows one at a time isn't safe to interrupt or repeat.** A new plan adds `tips`, 48 after enrollment. An Enrollment that's advanced under it before its `revise` gets `tips` a year late. One that's revised at 47, and again at 49 by a job that restarted, loses it, where a Sequence keeps it.
9. **A `batch_size` of 0 panics,** as README.md says. A caller that passes what's left of a sending quota stops when that runs out.
10. **Upgrading stops a caller's build, and README.md doesn't say what to do.** After an upgrade from before sending hours, a caller that has accepted its saved types gets four `old-bytes` errors. They offer `:same` for Plan and Sequence, or to give up the old data as `:lost`. `:same` is right, and my saves then opened.
