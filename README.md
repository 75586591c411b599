# followups
This Stet package works out which messages are due, and for whom, in a timed sequence such as appointment reminders or onboarding e-mails. You write a *plan* of *steps* and enroll *subjects*, who are usually people. As you tell it what has happened and what time it is, it *releases* each step that's due, at most once in an enrollment. It reads no clock and sends nothing, so those jobs stay with your program.

## A first program
Make a project, and add this package to it. DIR is the path of this folder.
```
stet new reminders tool empty
cd reminders
stet add DIR acme/followups
```
Put this in src/main.stet, and run it with `stet run src/main.stet`.
```stet
import acme/followups { Plan, Sequence, Step }

fn day(number: Int) -> Moment { Moment.epoch() + 24h * number }

fn main() {
  steps: List<Step> = [
    Step { id: "welcome", timing: :after_enrollment(0s) },
    Step { id: "nudge", timing: :after_previous(72h), unless: ["replied"] },
    Step { id: "tomorrow", timing: :before_appointment(24h) },
  ]

  var sequence = Sequence(Plan(steps, exit_events: ["unsubscribed"]))
  sequence.enroll("ann", day(0), appointment: day(10))
  sequence.enroll("bo", day(0))
  sequence.record("ann", "replied")

  for today in 0..=10 {
    for release in sequence.release(day(today)) {
      Console.print("day {today}: {release.step} for {release.subject}")
    }
  }
}
```
Ann has replied, so she isn't nudged. Bo has no appointment, so he isn't reminded of one.
```
day 0: welcome for ann
day 0: welcome for bo
day 3: nudge for bo
day 9: tomorrow for ann
```
In this folder, `stet run demo/main.stet` runs a longer example, with a moved appointment and a previewed revision.

## Running on the real clock
A real program asks `next_due` when to wake, and then calls `release`.
```stet
import clock
import acme/followups { Plan, Sequence, Step }

fn main() {
  steps: List<Step> = [
    Step { id: "welcome", timing: :after_enrollment(0s) },
    Step { id: "nudge", timing: :after_previous(72h), unless: ["replied"] },
    Step { id: "tomorrow", timing: :before_appointment(24h) },
  ]

  var sequence = Sequence(Plan(steps, exit_events: ["unsubscribed"]))
  start = Clock.now()
  sequence.enroll("ann", start, appointment: start + 240h)
  sequence.enroll("bo", start)
  sequence.record("ann", "replied")
  send_steps(edit sequence)
}

fn send_steps(edit sequence: Sequence) {
  while sequence.next_due() is some(due) {
    if clock.sleep_until(due) is not :woke { return }

    // This has to be the real time, since `due` may be long past.
    now = Clock.now()
    for release in sequence.release(now) { Console.print("{release.step} for {release.subject}") }
  }
}
```
That prints the same four steps, but takes nine days to do it. Before you send real messages, read [Saving](#saving) and [Limits](#limits).

## Plans
Each step has an id and one of three timings.

| Timing | When it's due |
|-|-|
| `:after_enrollment(wait)` | The wait counts from the enrollment. |
| `:after_previous(wait)` | The wait counts from when the step above it was released or passed over, so an outage doesn't bunch steps together. For a first step, it counts from the enrollment. |
| `:before_appointment(lead)` | The lead time counts back from the appointment. This is a *reminder*, and it waits while there's no appointment. If its time is before the enrollment, it's due at the enrollment. |

A step that's due is either released or *passed over*, and then it's *decided*. The reason for passing it over is recorded: it was *skipped*, *superseded*, *missed* or *added late*.

- **Events choose a branch.** A step is skipped unless the subject has had all of its `only_if` events and none of its `unless` events. That's judged when `release` reaches the step. Events have no times, and last for the whole enrollment.
- **An exit event cancels every step that hasn't been released.** That's for good, even if a later plan drops that exit event.
- **Only the closest reminder goes.** Of those that are overdue together, on the subject's branch and not already passed over, the closest to the appointment is released and the rest are superseded. Once the appointment has begun, they're all missed.
- **Moving the appointment never repeats a reminder,** but a postponement can bring back one that was passed over.
- **Other steps that are overdue together all go,** in the order that they came due, and then in the plan's order.

Of two reminders with the same lead time, only the first goes. So to send an e-mail and a text message together, time the text from the previous step. That makes it a [follow-up](#a-reminders-follow-ups).
```stet
steps: List<Step> = [
  Step { id: "email", timing: :before_appointment(24h) },
  Step { id: "text", timing: :after_previous(0s) },
]
```

## A Sequence's calls
A `Sequence` holds a plan and everyone who's enrolled in it.

| Call | What it does |
|-|-|
| `enroll(subject, at, appointment, zone)` | It starts a subject off, and the last two arguments are optional. It fails if the subject is enrolled, even if it has finished or exited, or if the zone is unknown. |
| `record(subject, event)` | It notes an event. It fails if the subject isn't enrolled, as do `set_appointment` and `set_zone`. |
| `set_appointment(subject, appointment)` | It sets or moves the appointment, or with `none`, cancels it. |
| `release(now, batch_size)` | It returns the steps that are due, which count as given from then on. `batch_size` is optional, and a batch runs over it only to finish one subject. With 0 or less, it returns nothing and changes nothing. |
| `next_due()` | It says when to call `release` next, so ask again after any change. The answer may be in the past, so **don't pass it as `now`,** or every overdue reminder will go out. |
| `forecast(subject, now)` | It says what has become or will become of each of a subject's steps. |
| `preview(plan, now, catch_up)` | It lists each subject that `revise` would affect, with each changed step's fate before and after. |
| `revise(plan, now, catch_up)` | It replaces the plan for everyone. |
| `start_over(subject, at, appointment, keep)` | It begins a new enrollment for a new visit, and returns the old one. `keep` is optional. |
| `set_zone(subject, zone)` | It gives a subject its own time zone, or with `none`, the plan's. It fails if the zone is unknown. |
| `get(subject)` | It returns the subject's `Enrollment`, which has `decisions` and `is_finished(plan)`. |
| `subjects()` | It returns everyone's names. |
| `remove(subject)` | It forgets a subject, which frees its memory and lets it enroll again. |

`release` starts with the subject who has waited longest. Those who are due at the same time go in the order that they were enrolled. A forecast or a preview supposes that no more events arrive, appointments stay put and `release` is called on time.

## Saving
`bytes.encode(sequence)` saves everything, and `bytes.try_decode<Sequence>(saved)` reads it back. **Save after `release` and before you send,** or a crash will bring the same steps round again. To lose none either, save the releases with it.

If your sender drops repeats by an idempotency key, **make the key from a name for the sequence, and the release's `subject`, `enrollment` and `step`.** The last two alone aren't safe. Different people share them across two Sequences, or after you go back to a backup.

Saves from earlier versions still open, but those versions may not be able to read today's. When you upgrade, Stet may ask about the saved Plan and Sequence, and print a `stet accept` command. **Answer `:same`,** and not `:lost`.

## Revising a plan
Call `preview` to see what a new plan would do, and `revise` to put it in place. Steps are matched by `id`, so keep a step's id when you retime or move it.

- **Steps that are still to come follow the new plan.** They're due at once if their new time has passed.
- **A new step whose time is still ahead reaches even those who had finished,** unless they exited.
- **A new step whose time has gone by is passed over as added late,** unless you pass `catch_up: true`. Otherwise one new step would message everyone who ever finished.
- **The exception is a new reminder that's closer than an old one** which would otherwise go to that subject now, or is only waiting for the next opening of the [sending hours](#sending-hours). It stays due, so that "next week" doesn't go in place of "tomorrow". If no old one would go, the same holds against a new one that isn't late.
- **A reminder that has left the plan holds nothing back.** If a revision drops "tomorrow" after it has gone, and catches up with "in three days", that goes too.
- **A new exit event ends the enrollments that have already had it.**

## Starting over
A moved appointment repeats no reminder. For a new visit, `start_over` begins a new enrollment, with a new number, and takes the subject through the present plan from the top. It works partway through, or after the last step.
```stet
import acme/followups { Plan, Sequence, Step }

fn hour(number: Int) -> Moment { Moment.epoch() + 1h * number }

fn main() {
  steps: List<Step> = [
    Step { id: "forms", timing: :after_enrollment(48h), unless: ["sent"] },
    Step { id: "tomorrow", timing: :before_appointment(24h) },
  ]

  var sequence = Sequence(Plan(steps))
  sequence.enroll("ann", hour(0), appointment: hour(100))
  sequence.record("ann", "sent")
  send_steps(edit sequence, hour(76))

  // Ann rebooks after her reminder. It does no harm if this request arrives twice, so long as it
  // has the time when she made it.
  requested_at = hour(80)
  _ = sequence.start_over("ann", requested_at, hour(300), keep: ["sent"]) catch refusal {
    if refusal is not :same_appointment | :stale_request { fail refusal }
  }

  send_steps(edit sequence, hour(276))
}

fn send_steps(edit sequence: Sequence, now: Moment) {
  for release in sequence.release(now) {
    Console.print("{release.step} for {release.subject}, in enrollment {release.enrollment}")
  }
}
```
Ann is reminded of both visits, and isn't chased for the forms that she has sent:
```
tomorrow for ann, in enrollment 1
tomorrow for ann, in enrollment 2
```
- **Nothing more goes for the old visit,** even a step that was overdue or waiting for an opening. The call returns the old enrollment as it stood, with no decision on the steps that it had left.
- **The subject keeps its own zone, and those of its events that are in `keep`.** Listing one that it hasn't had does nothing. The others are forgotten, even if a later revision makes one an exit event. Among those who are due at the same time, it counts as the latest to be enrolled.
- **A refusal changes nothing, and uses up no number.** The call fails with the first of these that applies: `:not_enrolled`, `:same_appointment` if the subject already has that appointment, `:exited` if it has exited or has had one of the plan's exit events, and `:stale_request` if `at` isn't later than its last start-over. To bring back someone who has exited, remove them and enroll them again.
- **Don't call `set_appointment` for the new visit first,** or the request will be refused as `:same_appointment`.
- **Pass the time when the request was first made,** and not the time when it arrives, since a repeat with a later time looks like a new request. Someone who hasn't started over since being enrolled can do so at any time, even one before the enrollment.

## Sending hours
A plan can keep to sending hours, by each subject's own clock.
```stet
import acme/followups { Hours, Plan, Sequence, Step, Window }
import time

fn main() {
  steps: List<Step> = [
    Step { id: "booked", timing: :after_enrollment(0s), any_time: true },
    Step { id: "forms", timing: :after_previous(0s) },
    Step { id: "tomorrow", timing: :before_appointment(24h), early: true },
  ]

  office = Window { opens: 8h, closes: 20h }
  hours = Hours {
    zone: "America/New_York",
    monday: office,
    tuesday: office,
    wednesday: office,
    thursday: office,
    friday: office,
  }

  // On a Monday night, Ann in New York and Bo in Los Angeles book for the Monday after.
  booked = time.parse("2027-03-01T23:00:00-05:00") else panic("not a time")
  var sequence = Sequence(Plan(steps, hours: hours))
  sequence.enroll("ann", booked, appointment: booked + 159h)
  sequence.enroll("bo", booked, appointment: booked + 159h, zone: "America/Los_Angeles")

  for subject in sequence.subjects() {
    fates = sequence.forecast(subject, booked) else panic("not enrolled")
    for step, fate in fates { Console.print("{subject}: {step} is {fate}") }
  }
}
```
Each gets `booked` at once, `forms` on Tuesday at 08:00 and `tomorrow` on Friday at 19:00, by their own clock. It prints those times in UTC:
```
ann: booked is to be released at 2027-03-02T04:00:00.000Z
ann: forms is to be released at 2027-03-02T13:00:00.000Z
ann: tomorrow is to be released at 2027-03-06T00:00:00.000Z
bo: booked is to be released at 2027-03-02T04:00:00.000Z
bo: forms is to be released at 2027-03-02T16:00:00.000Z
bo: tomorrow is to be released at 2027-03-06T03:00:00.000Z
```
It's *open* for a subject while its clock shows a time from that day's `opens` up to, but not including, its `closes`. Those are whole minutes from `0h` to `24h`, and a day that's left out is closed. A subject with no zone of its own has the plan's.

A step's *own time* is the one that its timing gives, or the enrollment if that's later. Waits and leads are elapsed time, so `24h` isn't the same time tomorrow when the clocks change. If it isn't open then, the step's mark says when it's due:

| Mark | Which steps can have it | When it's due |
|-|-|-|
| None | Any step can be unmarked. | It's due at the next opening. |
| `any_time` | Any step but a reminder can. | It's due at its own time, since it ignores the hours. |
| `early` | Only a reminder can. | It's due an hour before the last closing, or at the first open moment after that and from the enrollment on. |

- **If `release` finds a step overdue out of hours, it decides nothing about it.** The step becomes due at the next opening, and `next_due` moves there too.
- **A step that waits is judged when it's finally decided,** so a reply or an exit overnight counts. A reminder whose appointment has begun by then is missed.
- **A reminder that's decided ahead of its own time counts as decided at that time,** which is in its `Decision.ahead_of`. So once it has gone, no farther reminder follows it, nor one with the same lead time, even if that's first in the plan. The wait after it counts from the real moment.
- **A change of hours, marks or zone retimes the steps that are still to come,** and repeats none. Without hours, marks and zones are kept but do nothing.

The zones are Stet's copy of IANA's database, which with the code for hours adds about 0.9 MB to a program. **It goes out of date,** so if a country changes its clocks, build again with a Stet that knows of that.

## A reminder's follow-ups
The `:after_previous` steps that come straight below a reminder are its *follow-ups*. Each is decided when its wait is up.

- **If the step above it was superseded or missed, so is this one,** whatever its branch. After a step that was released, skipped or added late, it's judged by itself.
- **A follow-up is missed if its visit is canceled or over,** whatever its branch. That's if there's no appointment when it's decided. It's also if the appointment has begun, and the waits from the reminder down to it add up to less than the reminder's lead time. So a survey that's meant for after the visit still goes, unless the step above it was missed.
- **A follow-up comes back with its reminder,** and waits on it afresh, if it was passed over for any reason while the reminder stood passed over. Canceling the appointment closes them all again, so the subject may then have finished. A released step never comes back, nor does the run below it.
- **A postponement doesn't move the follow-ups of a reminder that has gone.** They still go at their old times, even a survey that's now before the visit. To begin afresh, start the subject over.

## An Enrollment by itself
To keep a database row for each subject, use `Enrollment` without a Sequence. It and `Plan` can be saved in the same way as a Sequence. Its `advance`, `record`, `set_appointment`, `set_zone`, `start_over`, `revise` and `next_due` do for one subject what a Sequence does for all. To start one in its own zone, call `set_zone` once it's made. It has no number, so if you make idempotency keys from a row's id, give it a new id when it starts over.

**Give it each revision once, before it's advanced under that plan.** Unlike a Sequence, it doesn't remember its plan. Say that a revision adds `tips`, 48 hours after enrollment. An Enrollment that gets that revision at hour 47, and again at 49, loses `tips` as added late. One that's advanced without the revision gets `tips` however late that is.

## Limits
The sections above have the limits on [idempotency keys and upgrading](#saving), and on [revising an Enrollment by itself](#an-enrollment-by-itself). These can catch you out too.

- **Dropping a reminder retimes its follow-up from the step above.** If the plan is `booked`, `email` and `text`, and a revision drops `email`, then `text` counts from `booked`. So it may go at once, even to someone who has no appointment. The preview shows this, so read it, and drop or retime the follow-up too.
- **A release with a clock that's far ahead can't be undone.** What it released or passed over stays decided at that time, and a step that it found out of hours waits for the opening after that time. A reminder that it found missed doesn't come back when the clock is put right, or for a new appointment before that time. Starting the subject over begins afresh.
- **A start-over that's dated far ahead blocks that subject's others until then.** To get past it, remove the subject and enroll it again.
- **A daily job can stretch a course that's timed from the previous step.** If each wait is 24 hours, a step slips a day whenever the job runs a little sooner than it did the day before. To keep to a schedule, time the steps from the enrollment.
- **A save has no checksum,** so one that has been edited or damaged can still lie about who has received what. Guarding it is your storage's job.

## Speed
`release` only visits the subjects that are due, while `preview`, `revise` and saving visit everyone. These are test/scale.stet's figures for a million subjects and eight steps, which vary with the machine's load:

| | No hours | Office hours, across 598 zones |
|-|-|-|
| Enrolling | 1 to 3 s | 2 to 4 s |
| Steps released a second | 300,000 to 500,000 | 150,000 to 300,000 |
| A preview | 2 to 4 s | 4 to 7 s |
| A revision | under 1 s | 1 to 2 s |
| Saving and reading back | 2 to 3 s | 2 to 5 s |
| Starting everyone over | about 1 s | about 2 s |
| Peak memory | 1.5 GB | 1.6 GB |

The time for a preview or a forecast grows about in step with the plan's length. With office hours and 50,000 subjects, test/long_plans.stet previews 100 daily steps in about 3 s, and 200 in about 5 s.

## What's proved
Stet's prover checks what follows for every input. In short, nobody gets a step twice, too early or after an exit, and only the closest overdue reminder goes. The calendar, and that a forecast comes true, are [only tested](#whats-only-tested).

A step is *owed* if it's undecided, due and on the subject's branch, and isn't waiting for an opening or timed from a superseded or missed step. A reminder or a follow-up is only owed while there's an appointment, and before that begins unless it was meant for after.

### Releasing
These hold of `Sequence.release`, and of `Enrollment.advance` for one subject.
- Nobody gets a step twice in one enrollment, through any events, moves, changes of zone and revisions.
- An exit event ends the enrollment, and nothing more is released for it. That includes an event that only became an exit in a later plan, **unless starting over had forgotten it by then.**
- No step goes before it's due, before the enrollment begins, or from another branch.
- Each `Release` has its step's exact due time, and its subject's enrollment number and appointment. A Sequence gives out no number twice.
- A subject gets at most one reminder from a call, and only before the appointment. It's the closest of those that are owed, or of two as close, the first in the plan.
- Unless the batch is full, nobody is left with a step that's due, and every step that was owed has been released. The exception is a reminder that's superseded by one at least as close.
- A `batch_size` of 0 or less gives nothing and changes nothing. Otherwise a batch only runs over it to finish one subject. Everyone in it came due before anyone who's left waiting, or at the same time and was enrolled first.
- Nobody gets a step that's timed from a superseded or missed one. It's passed over for the same reason.
- If a release or a revision passes over a step that's timed from the previous one, for any reason, moving the appointment straight afterward brings back both or neither. And if a release has just had a step to decide for a subject, no move brings back one that's timed from a released step.
- Nobody gets a reminder's follow-up while they have no appointment, or once that has begun if it was meant for before.
- A step is only passed over once it's due, and the reason that's recorded is true.
- A reminder that was passed over comes back just when NOTES.md says. No other step does, unless it was passed over with a reminder.
- `next_due` is the earliest time at which anyone has a step to decide. `is_finished` is true just if the subject has exited or has no step left to decide, counting those that have come back.

### Keeping to hours
- While it's closed for a subject, a release neither gives them a step nor passes one over, unless it's marked any time.
- A step is due just when the table of marks says, or if a release found it overdue out of hours, at the next opening. No earlier opening is overlooked.
- Waiting loses no step. One that a release doesn't decide keeps its due time or moves to the next opening, unless the subject exits.
- While the plan and the appointment stay as they are, no reminder goes with or after a closer one, even if that was brought forward or the zone changes.

### Changing a subject or the plan
- `enroll`, `record`, `set_appointment`, `set_zone` and `remove` do what they're asked to the subject that's named, and touch no other. The first four fail just when the table of calls says, and then change nothing.
- `revise` installs the plan and revises everyone by it. With `catch_up`, it passes nothing over. Otherwise it passes over just the new steps whose due time has gone by, apart from a reminder that's closer than the one that would otherwise go.
- Passing a new step over never starts the next one's wait before the enrollment.
- If a revision adds several exit events that a subject has had, it names the first in the plan.
- A release at the moment of a revision gives no reminder while a closer one is owed, even one that the revision has just added.

### Starting a subject over
The first two hold of an Enrollment by itself too.
- `start_over` fails just when its section says, and then changes nothing. So nobody who has exited gets back in by it.
- Otherwise it returns the old enrollment as it stood. The new one has the given start and appointment, the subject's zone and the events that were kept, and nothing else of the old.
- A request that was accepted changes nothing if it arrives again, whatever calls have come between, short of removing the subject.
- The new enrollment has the next number. Nothing goes under the old one again, whatever calls follow.
- No other subject's enrollment, number or due time changes.

### Looking ahead
- A preview changes nothing. It lists, once each, just the subjects who would exit or whose forecast would change, with that exit and each changed step's fate before and after. It leaves out those who have already exited, and the dropping of a step that has been decided.
- A forecast has every step of the plan, however long that is. Nobody who has an appointment is said to need one.
- A forecast puts each step to come at its due time, or now if that has gone by, with a true reason. For a step that keeps to hours, it's only proved to be at an open moment that's no sooner.

### Making plans and saving
- `Plan(…)` refuses just the plans that NOTES.md says it does, and leaves the others as they were given.
- A Plan or an Enrollment that's saved reads back equal.
- The data that a Sequence gives for saving reads back with the same plan, subjects, numbers and enrollments. So it knows who has received what, and who has exited.

### Where the proofs stop
- They take the calendar as given: which zone names are known, which window is for which day, and so whether it's open at a moment. The last moment that a Moment can hold counts as open.
- They trust the times that you pass, and for an Enrollment by itself, the plan that you pass to each call.
- They end at the list that `release` returns, so saving and sending are up to you. Going back to an older save forgets every release, exit and start-over since then.
- They assume the claims of Stet's own libraries.

## What's only tested
The tests check these by examples, and most of them also against a plain model on long random histories.
- The calendar is right, including clock changes in six zones.
- The steps within a batch come in the right order.
- A step that was passed over with a reminder goes on following it, through later releases, revisions and a canceled appointment. The whole run below a released step stays passed over.
- Later calls of `release` bear a forecast out, and so a preview too.
- A forecast has the exact moment for a step that keeps to hours, and a preview's changes come in the right order.
- The time for a preview or a forecast grows in step with the plan, on long plans of six shapes.
- `bytes.encode` and `bytes.try_decode` use the data that a Sequence gives for saving.
- Saves from earlier versions still read, and carry on by today's rules.
- A bad plan or a refused call gets the right error, and `catch_up` is off unless you pass it.

A Plan is checked at run time as it's made or read, and so are a saved Sequence's subjects and numbers.

## What can panic
Every loop is proved to end, and every index and lookup to be in range. `stet add` warns of three panics that real use can't reach:
- One call of `panic` is in std's `SortedMap.put`, which holds the queue, and gives up at 2^48 entries.
- The other call and one unproved guard are on the count of enrollments, which overflows at 2^63, before `start_over` or `enroll` has changed anything. Only a forged save could start that high.

It counts a second guard too, which the package's claims rule out.

## Working on the package
followups.stet has the Sequence, and all that callers can use. The rules for one subject are in enrollments.stet, which opens with a map of its parts. proved.stet has the laws about whole histories, and NOTES.md has the rules that must always hold and the finer ones that this page leaves out.

`stet test` runs the tests, which share helpers.tests. Before a change lands, `stet prove --thorough` and `stet test --thorough --scripts` have to pass.

Reading a saved Sequence runs `Enrollment.next_due` and all that it calls. You can move or rename those functions freely. But editing one, or renaming a saved field, can stop the build of every caller that has accepted its saved types, until it answers `:same`.
