# Reviews

## 2027-01-07, at 2cbbb5e
One bug, which is slowness. I found no answer that the written rules forbid, and no panic.

### What I tried
All of it went through callers that aren't committed.
- **Random histories:** 60,000 of 200 calls, with times to the microsecond, endless waits, one-minute windows, clock changes, and empty or odd names. No step was repeated, forecasts came true, an Enrollment by itself agreed with a Sequence, and starting over equaled a fresh enrollment with the zone and the kept events.
- **Sending hours:** 21,528 openings and as many early times, in all 598 zones, near clock changes from 2024 to 9000. All agreed with Python's zoneinfo on the same zone files.
- **Saves:** 5,000 from each of four earlier versions. All opened and repeated nothing, and those from the last two carried on just as they did there. Saves that were cut short, doubled or read as another type were refused.
- **Size:** a million subjects tied at one moment, started over, released one at a time and replaced, in order and in 4 s. Plans of 30 to 365 steps, with and without hours.

### Bug
**1. A preview of a long plan takes minutes.**
- Input: a 100-day course, with steps at 0, 24, 48, … hours after enrollment. Its hours are Monday to Friday, 08:00 to 20:00, in America/New_York. 50,000 subjects enroll over one day. Preview, at the start of that day, a revision that moves the last step 2 hours later.
- Right answer: the same list, in seconds. Each step's time only has to be worked out once under each plan, and `revise` with the same arguments takes 3 s.
- What it did: it took 243 s, and 270 s on a second run. With 365 steps, just 5,000 subjects took 342 s, against 0.7 s for `revise`. README.md admits that the time grows with the square of the plan's length, but its figure is for no hours, and is a fifth of this.

### For the owner to decide
Each of these follows the rules as they're written, and could hurt someone. I saw each one. Times are in hours, and `tomorrow` and `email` are 24 before the appointment.
1. **A late repeat of `start_over` undoes a newer change.** Ann starts over for 300, `set_appointment` moves her to 200, and the first request arrives again. She's put back at 300, gets `booked` again, and gets no reminder for 200. If she had canceled instead, she's reminded of the canceled visit. The ticket wants a request that arrives twice to do no harm.
2. **Moving the appointment first loses the new visit's steps.** Ann has had `tomorrow`. After `set_appointment` to 300, `start_over` for 300 is refused with `:same_appointment`, and she gets nothing. README.md warns of this, but its example ignores that very error.
3. **Starting over forgets an event that later becomes an exit.** Ann records "complained" and starts over. A revision then makes that an exit event, and she still gets the whole plan.
4. **Any exit blocks starting over** (NOTES.md's open question). If "canceled" is an exit event, a patient who cancels and rebooks is refused. Removing and enrolling her loses her zone and events, which is what the ticket set out to avoid. The text of `:already_enrolled` also still says that a subject "has to be removed to start again".
5. **A reminder's follow-up can go after the appointment.** With the hours above, `email` goes on Friday at 15:00 for Saturday at 15:00. A `text` 6 hours after it goes on Monday at 08:00, though every release was on time. Also, if `tomorrow` was missed, a revision that puts a late step below it lets the next step go.
6. **An e-mail and its text can come apart,** though README.md offers the pair as the way to send both. A revision at 180 adds both late, for an appointment at 200. It's postponed to 1000, and only `email` goes at 976. The same happens if both were skipped for want of "paid", and Ann pays and postpones.
7. **A farther message can go on the last day.** For an appointment at 200, the first release is at 190. If Ann is off `tomorrow`'s branch, she gets `week`. If she's off `week`'s, she gets the text that follows it, along with `tomorrow`. And `three_days` follows `tomorrow` if a revision drops that and catches up.
8. **Renaming an overdue reminder loses it.** `tomorrow` is due at 176, and a revision at 177 gives it another id. Ann gets neither.
9. **A caller that only releases out of a subject's hours never serves them.** A daily release at 09:00 UTC gave a subject in Los Angeles nothing in a year, with no error.
10. **A damaged save can repeat steps.** Of 1,488 one-bit changes to a save, 526 were accepted, and 77 then gave a step that had already gone. NOTES.md leaves this to the storage.
