// Long, random histories, through the package's public calls. There are few subjects, steps and
// events, and times are whole or half hours, so that they often collide.

import random

import ../followups { Change, Decision, Fate, Hours, Impact, Plan, Sequence, Step, Timing, Window }
import ../helpers { march, read_back }
import ./model { Model, zone_names }

const names: List<Text> = ["ann", "bo", "cy"]
const step_ids: List<Text> = ["a", "b", "c", "d", "e", "f", "g", "h", "i"]
const events: List<Text> = ["replied", "paid", "clicked", "left", "bounced"]

type World {
  rng: random.Rng,
  has_hours: Bool,
  // Whether most steps follow a reminder, and plans and subjects last long enough for a follow-up
  // to be passed over, revised around and brought back.
  has_runs: Bool,
  now: Moment,
  sequence: Sequence,
  model: Model,
}

// It starts on the day before American clocks go forward.
fn World.new(seed: u32, has_hours: Bool, has_runs: Bool) -> World {
  World {
    rng: random.new(seed),
    has_hours,
    has_runs,
    now: march(13, 0h),
    sequence: Sequence(Plan([])),
    model: Model {},
  }
}

// A choice that's listed twice is twice as likely.
fn World.pick<T: Copy>(edit self, choices: [T]) -> T { choices[@rng.below(choices.size)] }

fn World.one_in(edit self, odds: Int) -> Bool { @rng.below(odds) == 0 }

// Each of the choices has one chance in `odds`, and they come in any order.
fn World.some_of(edit self, choices: [Text], odds: Int) -> List<Text> {
  var chosen = List<Text>()
  for choice in choices {
    if @one_in(odds) { chosen.push(choice) }
  }

  @rng.shuffle(edit chosen)
  chosen
}

// With sending hours, time goes faster, so that a history has several nights in it.
fn World.span(edit self, low: Int, high: Int) -> Duration {
  unit = if @has_hours { 2h + 30m } else { 1h }
  unit * (low + @rng.below(high - low + 1))
}

fn World.any_appointment(edit self) -> Moment? {
  offset = @span(-2, 12)
  if @one_in(6) { none } else { @now + offset }
}

fn World.any_zone(edit self) -> Text? {
  if @one_in(3) { none } else { @pick(zone_names) }
}

type Kind =
  | after_enrollment
  | after_previous
  // Its wait is so short that it's often decided with the step above it.
  | soon_after_previous
  | reminder

const usual_kinds: List<Kind> = [:after_enrollment, :after_previous, :reminder, :reminder]

// No step is timed from the enrollment, since that would end a run of follow-ups.
const kinds_for_runs: List<Kind> = [
  :soon_after_previous,
  :after_previous,
  :soon_after_previous,
  :reminder,
]

// Often keeps a step as the current plan has it, as a real revision does.
fn World.any_step(edit self, id: Str) -> Step {
  if @one_in(2) and @model.steps.first_where(it => it.id == id) is some(kept) { return kept }

  timing: Timing = match @pick(if @has_runs { kinds_for_runs } else { usual_kinds }) {
    :after_enrollment => :after_enrollment(@span(0, 12))
    :after_previous => :after_previous(@span(0, 3))
    :soon_after_previous => :after_previous(@span(0, 1))
    :reminder => :before_appointment(@span(1, 6))
  }

  is_marked = @has_hours and @rng.below(5) < 2
  is_reminder = timing is :before_appointment(_)
  step = Step {
    id,
    timing,
    any_time: is_marked and not is_reminder,
    early: is_marked and is_reminder,
  }

  if @one_in(2) { return step }
  only_if = @some_of(events[..3], odds: 3)
  unless = @some_of(events.filter(event => not only_if.has(event)), odds: 3)
  Step { ..step, only_if, unless }
}

fn World.shuffled_steps(edit self) -> List<Step> {
  var ids = copy step_ids
  @rng.shuffle(edit ids)
  ids.truncate(1 + @rng.below(ids.size))
  ids.map(id => @any_step(id))
}

// A step that the plan doesn't have is added, unless it's dropped.
type Edit = drop | put_anywhere | put_in_its_place

const edits: List<Edit> = [:drop, :put_anywhere, :put_in_its_place, :put_in_its_place]

// Drops, adds, moves or changes a step or two, so most stay below the one that they're timed from.
fn World.edited_steps(edit self) -> List<Step> {
  var steps = copy @model.steps
  for _ in 0..1 + @rng.below(2) {
    step = @any_step(@pick(step_ids))
    place = steps.find_where(it => it.id == step.id)
    steps.retain(it => it.id != step.id)
    anywhere = @rng.below(steps.size + 1)
    match @pick(edits) {
      :drop => {}
      :put_anywhere => steps.insert(anywhere, step)
      :put_in_its_place => steps.insert(place else anywhere, step)
    }
  }

  steps
}

// Some days are closed, some are open for a short while and some run up to midnight.
fn World.any_window(edit self) -> Window? {
  if @one_in(8) { return none }
  opens = max(30m * (@rng.below(32) - 8), 0h)
  length = 30m * (1 + @rng.below(if @one_in(5) { 3 } else { 48 }))
  Window { opens, closes: min(opens + length, 24h) }
}

fn World.any_hours(edit self) -> Hours? {
  if not @has_hours or @one_in(10) { return none }
  if @one_in(2) and @model.hours is some(kept) { return kept }
  Hours {
    zone: @pick(zone_names),
    monday: @any_window(),
    tuesday: @any_window(),
    wednesday: @any_window(),
    thursday: @any_window(),
    friday: @any_window() else Window { opens: 8h, closes: 20h },
    saturday: @any_window(),
    sunday: @any_window(),
  }
}

fn World.any_plan(edit self) -> Plan {
  is_shuffled = if @has_runs { @model.steps.is_empty() } else { @one_in(2) }
  steps = if is_shuffled { @shuffled_steps() } else { @edited_steps() }
  unneeded = events.filter(event => not steps.any(step => step.only_if.has(event)))
  Plan(steps, @some_of(unneeded, odds: if @has_runs { 100 } else { 3 }), @any_hours())
}

// Releases one batch of any size, so other calls come between a batch and the next.
fn World.release(edit self) {
  batch_size = if @one_in(2) { Int.max_value() } else { @rng.below(6) - 1 }
  expect @sequence.release(@now, batch_size) == @model.release(@now, batch_size)
}

fn World.revise(edit self, plan: Plan, catch_up: Bool) {
  @sequence.revise(plan, @now, catch_up)
  @model.revise(plan.steps, plan.exit_events, plan.hours, @now, catch_up)
}

fn World.remove(edit self, name: Str) {
  expect (@sequence.remove(name) is not none) == @model.people.any(it => it.name == name)
  @model.people.retain(it => it.name != name)
}

fn World.start_over(edit self, name: Str) {
  before = copy @sequence.get(name)
  at = @now + @span(-2, 2)
  appointment = @any_appointment() else before?.appointment else @now
  keep = @some_of(events, odds: 2)
  expected = @model.start_over(name, at, appointment, keep)
  ended = @sequence.start_over(name, at, appointment, keep) catch refusal {
    expect refusal == expected
    return
  }

  expect expected is none and ended == before
}

// What a turn can do, and its weight in the draw. An action that `ends_runs` can end the enrollment
// that a run of follow-ups is in.
table Action             | weight: Size | ends_runs: Bool {
  enroll_afresh          | 2            | true
  enroll_twice_or_remove | 1            | true
  record                 | 3            | true
  set_appointment        | 3            | false
  revise                 | 2            | false
  restart                | 1            | false
  pass_time              | 3            | false
  set_zone               | 1            | false
  start_over             | 1            | true
  release                | 5            | false
}

const actions: List<Action> = Action.all.flat_map(action => List.filled(action.weight, action))

fn World.act(edit self) {
  name = @pick(names)
  is_enrolled = @model.people.any(it => it.name == name)
  action = @pick(actions)

  // So that runs last, only one in four of the actions that could end one goes ahead.
  if action.ends_runs and @has_runs and is_enrolled and not @one_in(4) { return }

  match action {
    :enroll_afresh => {
      @remove(name)
      appointment = @any_appointment()
      joined = @now + @span(-2, 2)
      zone = @any_zone()
      @sequence.enroll(name, joined, appointment, zone)
      @model.enroll(name, joined, appointment, zone)
    }
    :enroll_twice_or_remove => if is_enrolled and @one_in(2) {
      expect @sequence.enroll(name, @now) fails :already_enrolled
    } else {
      @remove(name)
    }
    :record => {
      event = @pick(events)
      if is_enrolled {
        @sequence.record(name, event)
        @model.record(name, event)
      } else {
        expect @sequence.record(name, event) fails :not_enrolled
      }
    }
    :set_appointment => {
      appointment = @any_appointment()
      edit person = @model.people.first_where(it => it.name == name) else return
      person.appointment = appointment
      @sequence.set_appointment(name, appointment)
    }
    :revise => {
      plan = @any_plan()
      @revise(plan, catch_up: @one_in(2))
    }
    :restart => @sequence = read_back(@sequence)
    // A clock can be set back.
    :pass_time => @now += @span(-1, 4)
    :set_zone => {
      zone = @any_zone()
      edit person = @model.people.first_where(it => it.name == name) else return
      person.zone = zone
      @sequence.set_zone(name, zone)
    }
    :start_over => @start_over(name)
    :release => @release()
  }
}

test "a sequence agrees with the model" (seed: u32) {
  var world = World(seed, has_hours: each(false, true), has_runs: each(false, true))
  for _ in 0..200 {
    world.act()
    expect world.sequence.next_due() == world.model.next_due()
    expect world.sequence.subjects().sorted() == world.model.people.map(it => it.name).sorted()
    for person in world.model.people {
      enrollment = try world.sequence.get(person.name)
      expect enrollment.exit_event == person.left_by
      expect enrollment.events == Set.of(person.events) and enrollment.zone == person.zone
      var has_step_left = false
      for index, step in world.model.steps {
        entry = person.entry_for(world.model.steps, index)
        expect enrollment.decision_on(step) == entry.map(it => Decision {
          outcome: it.outcome,
          due: it.due,
          at: it.at,
          ahead_of: if it.counted > it.at { it.counted } else { none },
        })

        if entry is none and person.left_by is none { has_step_left = true }
      }

      expect enrollment.is_finished(world.sequence.plan) == not has_step_left
    }
  }
}

// Lets time pass until nothing is left to do, and returns what became of each subject's steps.
fn World.play_out(take self) -> Map<(Text, Text), Fate> {
  var fates = Map<(Text, Text), Fate>()
  for person in @model.people {
    for index, step in @model.steps {
      fates[(person.name, step.id)] = match person.entry_for(@model.steps, index) {
        some(entry) => :decided(entry.outcome, entry.at)
        none => if person.left_by is not none { :canceled } else { :needs_appointment }
      }
    }
  }

  while @model.next_due() is some(due) {
    @now = max(@now, due)
    @release()
  }

  for person in @model.people {
    for index, step in @model.steps {
      edit fate = fates[(person.name, step.id)]
      if fate is not :decided(_, _) and person.entry_for(@model.steps, index) is some(entry) {
        fate = :expected(entry.outcome, entry.at)
      }
    }
  }

  fates
}

test "a preview is the difference between living with the revision and without it" (seed: u32) {
  var world = World(seed, has_hours: each(false, true), has_runs: each(false, true))
  for _ in 0..10 {
    for _ in 0..10 { world.act() }
    plan = world.any_plan()
    catch_up = world.one_in(2)
    var revised = copy world
    revised.revise(plan, catch_up)
    before = world.play_out()
    after = revised.play_out()

    var expected = List<Impact>()
    for index, person in world.model.people {
      forecast = world.model.steps.map(step => (step.id, before[(person.name, step.id)]))
      expect (try world.sequence.forecast(person.name, world.now)).into_list() == forecast
      if person.left_by is not none { continue }

      var changes = List<Change>()
      dropped = world.model.steps.filter(step => plan.steps.all(it => it.id != step.id))
      for step in plan.steps + dropped {
        key = (person.name, step.id)
        is_history = before.get(key) is some(:decided(_, _)) and not after.has(key)
        if before.get(key) != after.get(key) and not is_history {
          changes.push(Change { step: step.id, before: before.get(key), after: after.get(key) })
        }
      }

      exits_by = revised.model.people[index].left_by
      if exits_by is not none or not changes.is_empty() {
        expected.push(Impact { subject: person.name, exits_by, changes })
      }
    }

    shown = world.sequence.preview(plan, world.now, catch_up)
    expect shown.sorted_by(it => it.subject[..]) == expected.sorted_by(it => it.subject[..])
  }
}
