// A slow, plain version of the rules in SPEC.md and README.md, which calls none of the package's
// code. It keeps a diary for each subject, and works everything out from that each time.

import tzdata
import zone { Zone }

import ../followups { Hours, Outcome, Release, Step, SubjectError }

pub const zone_names: List<Text> = [
  "America/New_York", "America/Los_Angeles", "Europe/London", "Asia/Kolkata",
]

const zones: List<Zone> = zone_names.map(name => tzdata.load(name) else panic("no such zone"))

// Every time in a history is a multiple of this, as is every zone's offset.
const tick = 30m

pub data Entry {
  step: Text,
  outcome: Outcome,
  due: Moment,
  at: Moment,
  // For a reminder, its own time if that's later, and otherwise `at`.
  counted: Moment,
  // The reminder that stood passed over when this step, which was below it, was passed over too.
  cause: Text? = none,
  is_struck_out: Bool = false,
}

pub data Person {
  name: Text,
  number: Int,
  joined: Moment,
  appointment: Moment?,
  zone: Text?,
  events: List<Text> = [],
  left_by: Text? = none,
  diary: List<Entry> = [],
  // A copy of the model's.
  hours: Hours?,
  // Each step that a release found overdue out of hours, and when, until the step is decided.
  found_overdue: List<(Text, Moment)> = [],
  // The time of each request to start over that has been accepted.
  requests: List<Moment> = [],
}

pub data Model {
  steps: List<Step> = [],
  exits: List<Text> = [],
  hours: Hours? = none,
  // In the order that they were enrolled.
  people: List<Person> = [],
  enrollments: Int = 0,
}

fn lead_of(step: Step) -> Duration? {
  if step.timing is :before_appointment(lead) { lead } else { none }
}

fn wait_of(step: Step) -> Duration? {
  if step.timing is :after_previous(wait) { wait } else { none }
}

// The position of the reminder that a step follows.
fn reminder_above(steps: [Step], index: Int) -> Int? {
  above = try steps[..index + 1].find_last_where(it => wait_of(it) is none)
  if above < index and lead_of(steps[above]) is not none { above } else { none }
}

fn Person.last_entry(self, step: Step) -> Entry? {
  entry = try @diary.last_where(it => it.step == step.id)
  if entry.is_struck_out { none } else { entry }
}

// The position of the reminder that a step was passed over with, if the step still follows it,
// through none but steps that are undecided or were passed over with it too.
fn Person.leader(self, steps: [Step], index: Int) -> Int? {
  above = try reminder_above(steps, index)
  entry = try @last_entry(steps[index])
  if entry.cause != steps[above].id or (try @last_entry(steps[above])).outcome == :released {
    return none
  }

  between = steps[above + 1..index].filter_map(step => @last_entry(step))
  if between.all(it => it.cause == entry.cause) { above } else { none }
}

// The reminder that the step is passed over with, if it's passed over now.
fn Person.cause_for(self, steps: [Step], index: Int) -> Text? {
  if index == 0 or wait_of(steps[index]) is none { return none }
  previous = try @entry_for(steps, index - 1)
  if previous.outcome == :released { return none }
  match steps[index - 1].timing {
    :before_appointment(_) => previous.step
    :after_previous(_) => previous.cause
    :after_enrollment(_) => none
  }
}

pub fn Person.entry_for(self, steps: [Step], index: Int) -> Entry? {
  step = steps[index]
  entry = try @last_entry(step)
  if @leader(steps, index) is some(above) and @entry_for(steps, above) is none { return none }
  if entry.outcome != :released and lead_of(step) is some(lead) and @appointment is some(start) {
    limit = if entry.outcome == :missed { start } else { start - lead }
    if entry.counted < limit { return none }
  }

  entry
}

pub fn Person.may_get(self, step: Step, time: Moment) -> Bool {
  hours = @hours else return true
  wall = zones[zone_names.find(@zone else hours.zone) else panic("no such zone")].to_local(time)
  window = match wall.date.weekday() {
    1 => hours.monday
    2 => hours.tuesday
    3 => hours.wednesday
    4 => hours.thursday
    5 => hours.friday
    6 => hours.saturday
    else => hours.sunday
  }

  shown = 1h * wall.time.hour + 1m * wall.time.minute
  step.any_time or (window is some(open) and open.opens <= shown < open.closes)
}

fn Person.first_chance(self, step: Step, from: Moment) -> Moment {
  var time = from
  while not @may_get(step, time) { time += tick }
  time
}

// When a step with this own time is due, if no release has found it overdue.
fn Person.planned(self, step: Step, own: Moment) -> Moment {
  if @may_get(step, own) or not step.early { return @first_chance(step, own) }
  var closing = own
  while not @may_get(step, closing - tick) { closing -= tick }
  forward = @first_chance(step, closing - 1h)
  if forward < @joined { @first_chance(step, @joined) } else { forward }
}

fn Person.due(self, steps: [Step], index: Int) -> Moment? {
  step = steps[index]
  due = @planned(step, try @own_time(steps, index))
  (_, found) = @found_overdue.last_where(it => it.0 == step.id) else return due
  if @may_get(step, found) { due } else { max(due, @first_chance(step, found)) }
}

fn Person.own_time(self, steps: [Step], index: Int) -> Moment? {
  if @left_by is not none or @entry_for(steps, index) is not none { return none }
  match steps[index].timing {
    :after_enrollment(wait) => @joined + wait
    :before_appointment(lead) => max((try @appointment) - lead, @joined)
    :after_previous(wait) => {
      if index == 0 { return @joined + wait }
      previous = try @entry_for(steps, index - 1)
      wait + if previous.outcome == :added_late { previous.due } else { previous.at }
    }
  }
}

fn Person.wants(self, step: Step) -> Bool {
  Set.of(@events).has_all(Set.of(step.only_if)) and not Set.of(@events).has_any(Set.of(step.unless))
}

// Reminders are decided from the closest outward, so each only has to look at what has gone
// already.
fn Person.decide_one(edit self, steps: [Step], now: Moment) -> Entry? {
  positions = List.filled_by(steps.size, index => index)
  overdue = positions.filter(index => {
    @due(steps, index) is some(due) and due <= now and @may_get(steps[index], now)
  })

  index = try overdue.min_by(it => lead_of(steps[it]) else 0s)
  step = steps[index]
  due = try @due(steps, index)
  own = try @own_time(steps, index)
  var outcome: Outcome = if @wants(step) { :released } else { :skipped }
  if lead_of(step) is some(lead) {
    closer = steps.filter(other => lead_of(other) is some(other_lead) and other_lead <= lead)
    gone = @diary.filter(entry => entry.outcome == :released and entry.counted >= own)
    if outcome == :released and gone.any(entry => closer.any(other => other.id == entry.step)) {
      outcome = :superseded
    }

    if now >= try @appointment { outcome = :missed }
  }

  if reminder_above(steps, index) is some(above) {
    waits = steps[above + 1..index + 1].sum(it => (wait_of(it) else panic("no wait")).micros())
    is_for_before = waits < (try lead_of(steps[above])).micros()
    has_begun = @appointment is some(start) and start <= now
    if @appointment is none or (has_begun and is_for_before) { outcome = :missed }
  }

  if step.timing is :after_previous(_) and index > 0 {
    previous = try @entry_for(steps, index - 1)
    if previous.outcome == :superseded or previous.outcome == :missed { outcome = previous.outcome }
  }

  cause = if outcome == :released { none } else { @cause_for(steps, index) }

  // The steps that came back with a reminder wait on it afresh.
  followers = positions.filter(other => @leader(steps, other) == index)
  for edit earlier in @diary {
    if followers.any(other => steps[other].id == earlier.step) { earlier.is_struck_out = true }
  }

  entry = Entry { step: step.id, outcome, due, at: now, counted: max(now, own), cause }
  @write(entry)
  entry
}

fn Person.write(edit self, entry: Entry) {
  @diary.push(entry)
  @found_overdue.retain(it => it.0 != entry.step)
}

fn Person.next_due(self, steps: [Step]) -> Moment? {
  List.filled_by(steps.size, index => index).filter_map(index => @due(steps, index)).min()
}

// Decides all that's due. What's released comes by its due time, and then in the plan's order.
fn Person.release(edit self, steps: [Step], now: Moment) -> List<Release> {
  var sent = List<Release>()
  while @decide_one(steps, now) is some(entry) {
    if entry.outcome != :released { continue }
    sent.push(Release {
      subject: @name,
      enrollment: @number,
      step: entry.step,
      due: entry.due,
      appointment: @appointment,
    })
  }

  for index, step in steps {
    if @due(steps, index) is some(due) and due <= now { @found_overdue.push((step.id, now)) }
  }

  sent.sorted_by(it => (it.due, steps.find_where(step => step.id == it.step) else panic("no step")))
}

// The lead times of those that would go if there were no hours, of the reminders that are due or
// only waiting for the next opening.
fn Person.leads_going(self, reminders: [Step], now: Moment) -> List<Duration> {
  var tried = List<Step>(), last = now
  for index, step in reminders {
    if @own_time(reminders, index) is some(own) {
      if own > now and @planned(step, own) > now { continue }
      if (@due(reminders, index) else now) > @first_chance(step, now) { continue }
      last = max(last, own)
    }

    tried.push(step)
  }

  var trial = Person { ..self, hours: none }
  going = trial.release(tried, last).map(it => it.step)
  tried.filter(it => going.has(it.id)).filter_map(it => lead_of(it))
}

// Serves whoever has waited longest, one whole person at a time, until the batch is full.
pub fn Model.release(edit self, now: Moment, batch_size: Int) -> List<Release> {
  var waiting = List<(Moment, Int)>(), sent = List<Release>()
  for index, person in @people {
    if person.next_due(@steps) is some(due) and due <= now { waiting.push((due, index)) }
  }

  for (_, index) in waiting.sorted() {
    if sent.size < batch_size { sent += @people[index].release(@steps, now) }
  }

  sent
}

pub fn Model.next_due(self) -> Moment? { @people.filter_map(it => it.next_due(@steps)).min() }

pub fn Model.enroll(edit self, name: Str, joined: Moment, appointment: Moment?, zone: Text?) {
  @enrollments += 1
  @people.push(Person { name, number: @enrollments, joined, appointment, zone, hours: @hours })
}

// Enrolls the person again, at the back, or returns the reason why not.
pub fn Model.start_over(
  edit self,
  name: Str,
  joined: Moment,
  appointment: Moment,
  keep: [Text],
) -> SubjectError? {
  place = @people.find_where(it => it.name == name) else return :not_enrolled
  if @people[place].appointment == appointment { return :same_appointment }
  if @people[place].left_by is not none { return :exited }
  if @people[place].requests.any(earlier => joined <= earlier) { return :stale_request }
  person = @people.remove(place)
  @enroll(name, joined, appointment, person.zone)
  @people[@people.size - 1].requests = person.requests + [joined]
  for event in person.events {
    if keep.has(event) { @record(name, event) }
  }

  none
}

pub fn Model.record(edit self, name: Str, event: Str) {
  edit person = @people.first_where(it => it.name == name) else return
  person.events.push(event)
  if person.left_by is none and @exits.has(event) { person.left_by = event }
}

pub fn Model.revise(
  edit self,
  steps: [Step],
  exits: [Text],
  hours: Hours?,
  now: Moment,
  catch_up: Bool,
) {
  for edit person in @people {
    person.hours = hours
    for event in exits {
      if person.left_by is none and person.events.has(event) { person.left_by = event }
    }

    // A trial release of just the old reminders shows which would otherwise go. One that has gone
    // and is put back counts too, since it holds back others. If none would, the new ones get a
    // turn.
    reminders = steps.filter(step => lead_of(step) is not none)
    kept = reminders.filter(step => {
      @steps.any(it => it.id == step.id) or person.last_entry(step)?.outcome == :released
    })

    var leads = person.leads_going(kept, now)
    if leads.is_empty() {
      not_late = reminders.filter(step => not (person.due([step], 0) is some(due) and due < now))
      leads = person.leads_going(not_late, now)
    }

    for index, step in steps {
      if lead_of(step) is some(lead) and leads.any(it => lead < it) { continue }
      is_new = @steps.all(it => it.id != step.id)
      if is_new and not catch_up and person.due(steps, index) is some(due) and due < now {
        counted = max(now, person.own_time(steps, index) else panic("it has a due time"))
        cause = person.cause_for(steps, index)
        person.write(Entry { step: step.id, outcome: :added_late, due, at: now, counted, cause })
      }
    }
  }

  @steps = copy steps
  @exits = copy exits
  @hours = hours
}
