// Moves many subjects through a timed sequence of steps, such as reminders or onboarding messages.
//
// It reads no clock and sends nothing. The caller passes the time in, and carries out the steps
// that come back.

pub module

must only panic explicitly
must terminate

import bytes { Bytes }
import sorted

import ./enrollments { is_closest_only, is_paid_up }
import ./forecasts
import ./hours { is_zone }
import ./plans

pub type Hours = hours.Hours
pub type Window = hours.Window

pub type Plan = plans.Plan
pub type PlanError = plans.PlanError
pub type Step = plans.Step
pub type Timing = plans.Timing

pub type Decision = enrollments.Decision
pub type DueStep = enrollments.DueStep
pub type Enrollment = enrollments.Enrollment
pub type Outcome = enrollments.Outcome
pub type SubjectError = enrollments.SubjectError

pub type Change = forecasts.Change
pub type Fate = forecasts.Fate

// A step to carry out for one subject.
pub data Release {
  subject: Text,
  // One sequence never reuses this number, but two can share it, as can one that goes back to a
  // backup. So an idempotency key needs this, `step`, `subject` and a name for the sequence.
  enrollment: Int,
  step: Text,
  due: Moment,
  appointment: Moment?,
}

// What a revision would do to one subject.
pub data Impact {
  subject: Text,
  // An event that the subject has had, and that the revision makes an exit event.
  exits_by: Text?,
  changes: List<Change>,
}

type Member { number: Int, enrollment: Enrollment, queued_at: Moment? = none }

// Each subject that has a step to come, by when that's due and then by its enrollment's number.
type Queue = sorted.SortedMap<(Moment, Int), Text>

// A plan, and everyone who's enrolled in it.
pub type Sequence {
  pub readonly plan: Plan,
  members: Map<Text, Member>,
  queue: Queue,
  last_number: Int,
}
  claim are_numbered(@members, @last_number)
  // The queue has just those who have a step to come, each at the time of the next.
  claim every _, member in @members { member.queued_at == member.enrollment.next_due(@plan) }
  claim is_queue_of(@queue, @members)
  // Only removing a subject or starting it over forgets what it has received, or when it last
  // started over. Only removing it forgets an exit, since `start_over` claims to refuse one who has
  // exited.
  claim every pub method except [remove, start_over] { remembers(old @members, @members) }
  // Nobody who has had one of the plan's exit events stays in, whether that or the plan came first.
  claim every pub method {
    if heeds_exits(old @members, old @plan) { heeds_exits(@members, @plan) }
  }
  claim every pub method except [revise] { @plan == old @plan }
  // An enrollment keeps its number, and one that has been given out is never given again.
  // `start_over` has its own claims on that.
  claim every pub method except [start_over] {
    @last_number >= old @last_number and every subject, member in @members {
      if (old @members).get(subject) is some(was) {
        member.number == was.number
      } else {
        member.number > old @last_number
      }
    }
  }

pub fn Sequence.new(take plan: Plan) -> Sequence {
  claim result.plan == old plan and result.members.is_empty()

  Sequence { plan, members: Map(), queue: sorted.SortedMap.new(), last_number: 0 }
}

// A subject who has finished or exited stays enrolled until it's removed, so that a request that
// arrives twice can't start its steps again. One with no `zone` of its own has the plan's.
pub fn Sequence.enroll(
  edit self,
  subject: Str,
  at: Moment,
  appointment: Moment? = none,
  zone: Str? = none,
) fails SubjectError {
  claim fails == ((old @members).has(subject) or (zone is some(name) and not is_zone(name)))
  claim if fails { identical(self, old self) }
  claim keeps_others(old @members, @members, subject)
  claim if succeeds {
    @get(subject) is some(enrollment)
      and enrollment.enrolled_at == at
      and enrollment.appointment == appointment
      and enrollment.zone == zone
      and enrollment.events.is_empty()
      and enrollment.exit_event is none
      and enrollment.decisions.is_empty()
      and enrollment.last_start_over() is none
  }

  if @members.has(subject) { fail :already_enrolled }
  var enrollment = Enrollment(at, appointment)
  enrollment.set_zone(zone)

  // This could only overflow after 2^63 enrollments, and a panic is then better than a number
  // that's used twice.
  @last_number += 1
  var member = Member { number: @last_number, enrollment }
  requeue(edit @queue, subject, edit member, @plan)
  @members[subject] = member
}

// Notes that something happened to a subject. An exit event cancels the steps that it has left.
pub fn Sequence.record(edit self, subject: Str, event: Str) fails SubjectError {
  claim fails == not (old @members).has(subject)
  claim if succeeds and @plan.exit_events.has(event) {
    @members[subject].enrollment.exit_event is not none
  }

  claim if fails { identical(self, old self) }
  claim keeps_others(old @members, @members, subject)
  claim if (old self).get(subject) is some(was) {
    identical(@members[subject].enrollment, after_record(was, @plan, event))
  }

  edit member = @members.get(subject) else fail :not_enrolled
  member.enrollment.record(@plan, event)
  requeue(edit @queue, subject, edit member, @plan)
}

// Sets or moves a subject's appointment, or with none, cancels it.
pub fn Sequence.set_appointment(edit self, subject: Str, appointment: Moment?) fails SubjectError {
  claim fails == not (old @members).has(subject)
  claim if fails { identical(self, old self) }
  claim keeps_others(old @members, @members, subject)
  claim if (old self).get(subject) is some(was) {
    @get(subject) is some(enrollment)
      and enrollment.appointment == appointment
      and identical(enrollment, after_move(was, appointment))
  }

  edit member = @members.get(subject) else fail :not_enrolled
  member.enrollment.set_appointment(appointment)
  requeue(edit @queue, subject, edit member, @plan)
}

// Gives a subject its own time zone, such as Europe/London, or with none, the plan's. That retimes
// the steps that it has to come.
pub fn Sequence.set_zone(edit self, subject: Str, zone: Str?) fails SubjectError {
  claim fails == (not (old @members).has(subject) or (zone is some(name) and not is_zone(name)))
  claim if fails { identical(self, old self) }
  claim keeps_others(old @members, @members, subject)
  claim if succeeds and (old self).get(subject) is some(was) {
    @get(subject) is some(enrollment)
      and enrollment.zone == zone
      and identical(enrollment, after_set_zone(was, zone))
  }

  edit member = @members.get(subject) else fail :not_enrolled
  member.enrollment.set_zone(zone)
  prove member.number == (old @members)[subject].number
    and member.queued_at == (old @members)[subject].queued_at
  requeue(edit @queue, subject, edit member, @plan)
}

// Begins a new enrollment at `at`, with a new number, and returns the old one, for which nothing
// more goes. The subject keeps its zone, and those of its events that are in `keep`.
//
// So that a request that arrives twice does no harm, it's refused if the subject already has that
// appointment, or has started over at `at` or later. So pass the time when the request was first
// made. It's refused too if the subject has exited.
pub fn Sequence.start_over(
  edit self,
  subject: Str,
  at: Moment,
  appointment: Moment,
  keep: [Text] = [],
) -> ignorable Enrollment fails SubjectError {
  claim succeeds
    == ((old self).get(subject) is some(was) and was.can_start_over(@plan, at, appointment))
  claim if fails { identical(self, old self) }
  claim keeps_others(old @members, @members, subject)
  claim if succeeds {
    identical((old self).get(subject), result)
      and @members.get(subject) is some(member)
      and member.enrollment.is_fresh_start(result, at, appointment, keep)
      and member.number == @last_number
      and @last_number == old @last_number + 1
  }

  // This comes first so that an overflow would change nothing, as in `enroll`.
  number = @last_number.checked_add(1) else panic("there are fewer than 2^63 enrollments")
  edit member = @members.get(subject) else fail :not_enrolled
  ended = member.enrollment.start_over(@plan, at, appointment, keep)

  // `requeue` wouldn't find the entry that's under the old number.
  if member.queued_at.take() is some(due) { _ = @queue.remove((due, member.number)) }
  @last_number = number
  member.number = number
  requeue(edit @queue, subject, edit member, @plan)
  ended
}

// Forgets a subject, which may then enroll afresh. Returns its enrollment, if it had one.
pub fn Sequence.remove(edit self, subject: Str) -> ignorable Enrollment? {
  claim @get(subject) is none and identical(result, (old self).get(subject))
  claim every other: Text {
    other == subject or identical(@get(other), (old self).get(other))
  }

  member = try @members.swap_remove(subject)
  if member.queued_at is some(due) { _ = @queue.remove((due, member.number)) }
  member.enrollment
}

// Returns the steps that are due, starting with the subject that has waited longest. They count as
// given from here on.
//
// It stops once it has `batch_size` of them, but always finishes a subject, so a batch may run
// over. An empty batch means that nothing is due, unless `batch_size` is 0 or less.
pub fn Sequence.release(
  edit self,
  now: Moment,
  batch_size: Int = Int.max_value(),
) -> List<Release> {
  claim terminates

  // It returns just the steps that it newly counts as received, and each of them once.
  claim every subject: Text {
    every step: Text {
      result.count(it => it.subject == subject and it.step == step)
          + times_received(old @members, subject, step)
        == times_received(@members, subject, step)
    }
  }

  // Nobody who has exited, or has had one of the plan's exit events, gets anything.
  claim every release in result {
    (old self).get(release.subject) is some(enrollment)
      and enrollment.exit_event is none
      and not enrollment.has_had_exit(@plan)
  }

  // Unless the batch is full, nobody is left with a step that's due.
  claim if result.size < batch_size {
    every _, member in @members {
      if member.enrollment.next_due(@plan) is some(due) { now < due }
    }
  }

  // With no room at all, it gives nothing and changes nothing.
  claim if batch_size <= 0 { result.is_empty() and identical(self, old self) }

  // A batch only runs over to finish the subject who filled it.
  claim if batch_size > 0 {
    every index in batch_size..result.size {
      result[index].subject == result[batch_size - 1].subject
    }
  }

  // Nobody is left waiting while someone who came due after them is served.
  claim every release in result {
    every _, waiting in @members {
      if waiting.is_due(now) { (old @members)[release.subject].is_ahead_of(waiting) }
    }
  }

  // Each subject is either advanced once or left alone, so all of `advance`'s claims carry over.
  claim every subject: Text { @members.has(subject) == (old @members).has(subject) }
  claim every subject, was in old @members {
    identical(@members[subject].enrollment, was.enrollment)
      or identical(@members[subject].enrollment, after_advance(was.enrollment, @plan, now))
  }

  // Each release is of a step on the subject's branch whose time has come, is in hours, isn't
  // timed from one that was superseded or missed, isn't for a visit that's canceled or over, and
  // has the right details.
  claim every release in result {
    (old self).get(release.subject) is some(was)
      and @members.get(release.subject) is some(member)
      and member.is_right(release, was, @plan, now)
  }

  // A subject gets at most one reminder, before the appointment, and no closer one was owed.
  claim every subject, was in old @members {
    is_closest_only(was.enrollment, @members[subject].enrollment, @plan, now)
  }

  // Unless the batch is full, everyone gets what they were owed.
  claim if result.size < batch_size {
    every subject, was in old @members {
      is_paid_up(was.enrollment, @members[subject].enrollment, @plan, now)
    }
  }

  var releases = List<Release>()
  while releases.size < batch_size and @queue.first() is some(first) and first.key.0 <= now {
    invariant every subject, was in old @members {
      @members.get(subject) is some(member)
        and member.number == was.number
        and (identical(member, was)
          or (not member.is_due(now)
            and identical(member.enrollment, after_advance(was.enrollment, @plan, now))))
    }

    invariant every subject, was in old @members {
      (identical(@members[subject], was) and was.is_due(now))
        or is_paid_up(was.enrollment, @members[subject].enrollment, @plan, now)
    }

    invariant every release in releases {
      (old self).get(release.subject) is some(was)
        and @members.get(release.subject) is some(member)
        and member.is_right(release, was, @plan, now)
        and not member.is_due(now)
    }

    // Everyone who has been served was ahead of everyone who's still waiting.
    invariant every release in releases {
      every _, waiting in @members {
        if waiting.is_due(now) { (old @members)[release.subject].is_ahead_of(waiting) }
      }
    }

    decreases count_due(@members, now)

    subject = copy first.value

    // Whoever is first in the queue is ahead of all the others who are due.
    prove every other, waiting in @members {
      if other != subject and waiting.is_due(now) { (old @members)[subject].is_ahead_of(waiting) }
    }

    releases += @release_to(subject, now)
  }

  releases
}

fn Sequence.release_to(edit self, subject: Str, now: Moment) -> List<Release> {
  require @members.has(subject)

  claim remembers(old @members, @members)
  claim if (old @members)[subject].is_due(now) {
    count_due(@members, now) < count_due(old @members, now)
  }

  claim keeps_others(old @members, @members, subject) and @members.has(subject)
  claim not @members[subject].is_due(now)
  claim (old @members).get(subject) is some(was)
    and @members.get(subject) is some(member)
    and member.number == was.number
    and identical(member.enrollment, after_advance(was.enrollment, @plan, now))
    and is_closest_only(was.enrollment, member.enrollment, @plan, now)
    and is_paid_up(was.enrollment, member.enrollment, @plan, now)
  claim every release in result {
    @members[subject].is_right(release, (old @members)[subject].enrollment, @plan, now)
  }

  claim every other: Text {
    every step: Text {
      result.count(it => it.subject == other and it.step == step)
          + times_received(old @members, other, step)
        == times_received(@members, other, step)
    }
  }

  claim every release in result {
    release.subject == subject
      and (old @members)[subject].enrollment.exit_event is none
      and not (old @members)[subject].enrollment.has_had_exit(@plan)
  }

  edit member = @members[subject]
  releases = member.advance(subject, @plan, now)
  requeue(edit @queue, subject, edit member, @plan)
  releases
}

fn Member.advance(edit self, subject: Str, plan: Plan, now: Moment) -> List<Release> {
  claim @number == old @number and @queued_at == old @queued_at
  claim identical(@enrollment, after_advance(old @enrollment, plan, now))
  claim is_closest_only(old @enrollment, @enrollment, plan, now)
  claim is_paid_up(old @enrollment, @enrollment, plan, now)
  claim if @enrollment.next_due(plan) is some(due) { now < due }
  claim every release in result {
    release.subject == subject and @is_right(release, old @enrollment, plan, now)
  }

  claim every other: Text {
    every step: Text {
      result.count(it => it.subject == other and it.step == step)
        == if other == subject {
          @enrollment.times_received(step) - (old @enrollment).times_received(step)
        } else {
          0
        }
    }
  }

  steps = @enrollment.advance(plan, now)
  releases = steps.map(step => Release {
    subject,
    enrollment: @number,
    step: step.id,
    due: step.due,
    appointment: @enrollment.appointment,
  })

  prove every id: Text {
    releases.count(it => it.subject == subject and it.step == id)
      == steps.count(step => step.id == id)
  }

  releases
}

// What `revise` would do, given the same arguments. It compares each subject's forecast under the
// two plans, and leaves out the subjects for whom nothing changes.
pub fn Sequence.preview(self, revised: Plan, now: Moment, catch_up: Bool = false) -> List<Impact> {
  // It leaves out those who have exited, and shows of the others what `revise` makes of them.
  claim every impact in result {
    @members.get(impact.subject) is some(member) and member.enrollment.exit_event is none
  }

  claim every subject, member in @members {
    if member.enrollment.exit_event is none {
      moved = after_revise(member.enrollment, @plan, revised, now, catch_up)
      before = forecasts.forecast(member.enrollment, @plan, now)
      shows(result, subject, moved.exit_event, before, forecasts.forecast(moved, revised, now))
    }
  }

  var impacts = List<Impact>()
  for subject, member in @members {
    invariant every impact in impacts {
      @members.get(impact.subject) is some(other)
        and other.enrollment.exit_event is none
        and not _rest.has(impact.subject)
    }

    invariant every done, other in @members {
      if other.enrollment.exit_event is none and not _rest.has(done) {
        moved = after_revise(other.enrollment, @plan, revised, now, catch_up)
        before = forecasts.forecast(other.enrollment, @plan, now)
        shows(impacts, done, moved.exit_event, before, forecasts.forecast(moved, revised, now))
      }
    }

    if member.enrollment.exit_event is not none { continue }
    var moved = copy member.enrollment
    moved.revise(@plan, revised, now, catch_up)
    before = forecasts.forecast(member.enrollment, @plan, now)
    changes = forecasts.changes(before, forecasts.forecast(moved, revised, now))
    spec after = forecasts.forecast(moved, revised, now)
    spec exit_event = moved.exit_event
    prove identical(moved, after_revise(member.enrollment, @plan, revised, now, catch_up))
    prove changes.is_empty() == forecasts.lists_changes([], before, after)
    prove impacts.count(impact => impact.subject == subject) == 0
    if moved.exit_event is not none or not changes.is_empty() {
      impacts.push(Impact { subject, exits_by: moved.exit_event, changes })
    }

    prove shows(impacts, subject, exit_event, before, after)
  }

  impacts
}

// Replaces the plan, for everyone. Steps are matched by id, so nobody gets one again.
//
// A new step whose time has gone by for a subject is passed over, unless `catch_up` is true or it's
// a closer reminder than one that would otherwise go to them, now or at the next opening. A new
// exit event applies to those who have already had it.
pub fn Sequence.revise(edit self, take revised: Plan, now: Moment, catch_up: Bool = false) {
  claim @plan == old revised
  claim every subject: Text { @members.has(subject) == (old @members).has(subject) }
  claim every subject, was in old @members {
    after_revise(was.enrollment, old @plan, old revised, now, catch_up) returns _
      and identical(
        @members[subject].enrollment,
        after_revise(was.enrollment, old @plan, old revised, now, catch_up),
      )
  }

  for subject, edit member in @members {
    invariant every other, member in @members {
      (old @members).get(other) is some(was)
        and member.number == was.number
        and if _rest.has(other) {
          identical(member.enrollment, was.enrollment)
        } else {
          after_revise(was.enrollment, @plan, revised, now, catch_up) returns _
            and identical(
              member.enrollment,
              after_revise(was.enrollment, @plan, revised, now, catch_up),
            )
        }
    }

    invariant is_queue_of(@queue, @members) and are_numbered(@members, @last_number)
    invariant remembers(old @members, @members)
    invariant every done, member in @members {
      if not _rest.has(done) { member.queued_at == member.enrollment.next_due(revised) }
    }

    member.enrollment.revise(@plan, revised, now, catch_up)
    requeue(edit @queue, subject, edit member, revised)
  }

  @plan = revised
}

// When `release` next has something to decide, which may be in the past.
pub fn Sequence.next_due(self) -> Moment? {
  // A caller that waits until then is late for nobody, and isn't woken for nothing.
  claim every _, member in @members {
    if member.enrollment.next_due(@plan) is some(due) {
      result is some(earliest) and earliest <= due
    }
  }

  claim if result is not none {
    any _, member in @members { member.enrollment.next_due(@plan) == result }
  }

  (try @queue.first()).key.0
}

pub fn Sequence.get(self, subject: Str) -> read Enrollment? {
  (try @members.get(subject)).enrollment
}

// What has become of each of a subject's steps, or will if no event arrives, the appointment stays
// where it is and `release` is called on time. It's by step id, in the plan's order.
pub fn Sequence.forecast(self, subject: Str, now: Moment) -> Map<Text, Fate>? {
  claim (result is not none) == @members.has(subject)
  claim if result is some(fates) {
    identical(fates, forecasts.forecast(@members[subject].enrollment, @plan, now))
  }

  forecasts.forecast(try @get(subject), @plan, now)
}

// Everyone who's enrolled, including those who have finished or exited.
pub fn Sequence.subjects(self) -> List<Text> {
  claim every subject: Text {
    result.count(it => it == subject) == Int(@get(subject) is not none)
  }

  @members.keys()
}

// A sequence is saved without its queue, which is rebuilt when it's read.
data SavedSequence { plan: Plan, members: List<SavedMember>, last_number: Int }
data SavedMember { subject: Text, number: Int, enrollment: Enrollment }

pub Sequence is Bytes

pub Sequence is StandIn {
  fn stand_in(self) -> SavedSequence {
    claim result.plan == @plan and result.last_number == @last_number
    claim is_list_of(result.members, @members) and are_distinct(result.members, @last_number)

    members = @members.map((subject, member) => {
      SavedMember { subject, number: member.number, enrollment: member.enrollment }
    })

    SavedSequence { plan: @plan, members, last_number: @last_number }
  }

  rejection = "must have each subject once, under a number of its own that has been given out"

  fn from_stand_in(take saved: SavedSequence) -> Sequence? {
    claim (result is not none) == are_distinct((old saved).members, (old saved).last_number)
    claim if result is some(sequence) {
      sequence.plan == (old saved).plan
        and sequence.last_number == (old saved).last_number
        and is_list_of((old saved).members, sequence.members)
    }

    SavedSequence { plan, members: saved_members, last_number } = take saved
    var members = Map<Text, Member>(), queue = Queue.new(), numbers = Set<Int>()
    spec all = saved_members
    spec var done = 0
    for saved_member in take saved_members {
      invariant done == members.size and done <= all.size
      invariant is_list_of(all[..done], members) and are_distinct(all[..done], last_number)
      invariant every number in numbers {
        any i in 0..done { all[i].number == number }
      }

      invariant every i in 0..done { numbers.has(all[i].number) }
      invariant is_queue_of(queue, members) and are_numbered(members, last_number)
      invariant every _, member in members {
        numbers.has(member.number) and member.queued_at == member.enrollment.next_due(plan)
      }

      SavedMember { subject, number, enrollment } = take saved_member
      if members.has(subject) or number > last_number or not numbers.add(number) { return none }
      var member = Member { number, enrollment }
      requeue(edit queue, subject, edit member, plan)
      members[subject] = member
      spec done += 1
    }

    Sequence { plan, members, queue, last_number }
  }
}

// What's saved of a sequence is always accepted, and gives the same plan, numbers and enrollments,
// so it knows who has received what, and who has exited. Its type's claims cover the queue, and
// proved.stet has the laws on the bytes of a plan and of an enrollment.
pub proof fn a_sequence_reads_back(sequence: Sequence) {
  claim if Sequence.from_stand_in(sequence.stand_in()) returns found {
    found is some(restored)
      and restored.is_copy_of(sequence)
      // Here even the order of each enrollment's events and decisions is kept.
      and every subject: Text { identical(restored.get(subject), sequence.get(subject)) }
  }
}

// It's a copy by way of the saved form's bytes too. The prover can't follow a call of `encode` on
// the Sequence itself, which holds a SortedMap, so this makes the calls that std would.
pub proof fn a_sequence_reads_back_from_bytes(sequence: Sequence) {
  claim if bytes.encode(sequence.stand_in()) returns saved {
    if bytes.try_decode<SavedSequence>(saved) returns decoded {
      decoded is some(stand_in)
        and if Sequence.from_stand_in(stand_in) returns found {
          found is some(restored) and restored.is_copy_of(sequence)
        }
    }
  }
}

// This has to follow every change to an enrollment or to the plan.
fn requeue(edit queue: Queue, subject: Str, edit member: Member, plan: Plan) {
  claim identical(member, Member { ..old member, queued_at: member.enrollment.next_due(plan) })
  claim if (old queue).is_valid() {
    queue.is_valid() and every key: (Moment, Int) {
      if key.1 != member.number or member.queued_at == (old member).queued_at {
        queue.get(key) == (old queue).get(key)
      } else if member.queued_at == key.0 {
        queue.get(key) == subject
      } else if (old member).queued_at == key.0 {
        queue.get(key) is none
      } else {
        queue.get(key) == (old queue).get(key)
      }
    }
  }

  next = member.enrollment.next_due(plan)
  if next == member.queued_at { return }
  if member.queued_at is some(due) { _ = queue.remove((due, member.number)) }
  if next is some(due) { _ = queue.put((due, member.number), subject) }
  member.queued_at = next
}

// A claim can't edit, so these make each of an Enrollment's changes to a copy.

fn after_record(take enrollment: Enrollment, plan: Plan, event: Str) -> Enrollment {
  enrollment.record(plan, event)
  enrollment
}

fn after_move(take enrollment: Enrollment, appointment: Moment?) -> Enrollment {
  enrollment.set_appointment(appointment)
  enrollment
}

fn after_set_zone(take enrollment: Enrollment, zone: Str?) -> Enrollment {
  enrollment.set_zone(zone)
  enrollment
}

fn after_advance(take enrollment: Enrollment, plan: Plan, now: Moment) -> Enrollment {
  _ = enrollment.advance(plan, now)
  enrollment
}

fn after_revise(
  take enrollment: Enrollment,
  current: Plan,
  revised: Plan,
  now: Moment,
  catch_up: Bool,
) -> Enrollment {
  enrollment.revise(current, revised, now, catch_up)
  enrollment
}

// The claims above are written in terms of these definitions, which are never compiled.

internal spec fn Sequence.number_of(self, subject: Str) -> Int? {
  (try @members.get(subject)).number
}

// Whether this number has been given out, and no enrollment has it any longer.
internal spec fn Sequence.has_retired(self, number: Int) -> Bool {
  number <= @last_number and every _, member in @members { member.number != number }
}

// No two enrollments share a number, and the next one won't either.
spec fn are_numbered(members: Map<Text, Member>, last_number: Int) -> Bool {
  every subject, member in members {
    member.number <= last_number and every other_subject, other in members {
      if member.number == other.number { subject == other_subject }
    }
  }
}

spec fn is_queue_of(queue: Queue, members: Map<Text, Member>) -> Bool {
  queue.is_valid()
    and (every subject, member in members {
      if member.queued_at is some(due) { queue.get((due, member.number)) == subject }
    })
    and every entry in queue.entries() {
      members.get(entry.value) is some(member)
        and member.queued_at == entry.key.0
        and member.number == entry.key.1
    }
}

spec fn keeps_others(before: Map<Text, Member>, after: Map<Text, Member>, subject: Str) -> Bool {
  every other: Text {
    other == subject or identical(after.get(other), before.get(other))
  }
}

spec fn heeds_exits(members: Map<Text, Member>, plan: Plan) -> Bool {
  every _, member in members {
    if member.enrollment.has_had_exit(plan) { member.enrollment.exit_event is not none }
  }
}

spec fn remembers(before: Map<Text, Member>, after: Map<Text, Member>) -> Bool {
  every subject, was in before {
    after.get(subject) is some(member)
      and (was.enrollment.exit_event is none or member.enrollment.exit_event is not none)
      and member.enrollment.last_start_over() == was.enrollment.last_start_over()
      and every step: Text {
        if was.enrollment.has_received(step) { member.enrollment.has_received(step) }
      }
  }
}

spec fn times_received(members: Map<Text, Member>, subject: Str, step: Str) -> Int {
  if members.get(subject) is some(member) { member.enrollment.times_received(step) } else { 0 }
}

spec fn count_due(members: Map<Text, Member>, now: Moment) -> Int {
  members.values().count(member => member.is_due(now))
}

spec fn Member.is_due(self, now: Moment) -> Bool { @queued_at is some(due) and due <= now }

// Whether this member came due before the other, or at the same time and was enrolled first.
spec fn Member.is_ahead_of(self, other: Member) -> Bool {
  @queued_at is some(due)
    and other.queued_at is some(other_due)
    and (due < other_due or (due == other_due and @number < other.number))
}

// Whether a release has this member's details and its step's exact due time, and is of a step on
// its branch whose time has come, that may go now, and that isn't timed from a superseded or missed
// step or too late for its visit.
spec fn Member.is_right(
  self,
  release: Release,
  before: Enrollment,
  plan: Plan,
  now: Moment,
) -> Bool {
  release.enrollment == @number
    and release.appointment == @enrollment.appointment
    and @enrollment.enrolled_at <= release.due <= now
    and any index, step in plan.steps {
      step.id == release.step
        and @enrollment.decided_time_of(before, plan, index) == release.due
        and @enrollment.is_open_for(plan, step, now)
        and @enrollment.is_meant_for(step)
        and not @enrollment.inherits_outcome(plan, index)
        and not @enrollment.has_no_visit_for(plan, index, now)
    }
}

// Whether the two have the same plan and subjects, with the same numbers and enrollments.
spec fn Sequence.is_copy_of(self, original: Sequence) -> Bool {
  @plan == original.plan
    and @last_number == original.last_number
    and (every subject, _ in @members { original.members.has(subject) })
    and every subject, was in original.members {
      @members.get(subject) is some(member)
        and member.number == was.number
        and member.enrollment == was.enrollment
    }
}

// Whether the list and the Map have the same subjects, with the same numbers and enrollments.
spec fn is_list_of(saved: [SavedMember], members: Map<Text, Member>) -> Bool {
  (every entry in saved {
    members.get(entry.subject) is some(member)
      and member.number == entry.number
      and identical(member.enrollment, entry.enrollment)
  })
    and every subject, _ in members {
      any entry in saved { entry.subject == subject }
    }
}

spec fn are_distinct(saved: [SavedMember], last_number: Int) -> Bool {
  every j in 0..saved.size {
    saved[j].number <= last_number and every i in 0..j {
      saved[i].subject != saved[j].subject and saved[i].number != saved[j].number
    }
  }
}

// Whether a preview lists a subject just if it exits or a step's fate changes, and then once and
// with just those facts.
spec fn shows(
  impacts: [Impact],
  subject: Str,
  exit_event: Text?,
  before: Map<Text, Fate>,
  after: Map<Text, Fate>,
) -> Bool {
  is_affected = exit_event is not none or not forecasts.lists_changes([], before, after)
  impacts.count(impact => impact.subject == subject) == Int(is_affected)
    and every impact in impacts {
      if impact.subject == subject {
        impact.exits_by == exit_event and forecasts.lists_changes(impact.changes, before, after)
      }
    }
}
