// Long, random histories, through the package's public calls. There are few subjects, steps and
// events, and times are whole hours, so that they often collide.

import bytes
import random

import ../followups { Fate, Plan, Sequence, Step, Timing }
import ./model { Model }

const names: List<Text> = ["ann", "bo", "cy"]
const step_ids: List<Text> = ["a", "b", "c", "d", "e", "f"]
const events: List<Text> = ["replied", "paid", "left"]

type World { rng: random.Rng, now: Moment, sequence: Sequence, model: Model }

fn World.new(seed: u32) -> World {
  World {
    rng: random.new(seed),
    now: Moment.epoch(),
    sequence: Sequence(Plan([])),
    model: Model {},
  }
}

fn World.pick(edit self, choices: [Text]) -> Text { choices[@rng.below(choices.size)] }

fn World.hours(edit self, low: Int, high: Int) -> Duration {
  1h * (low + @rng.below(high - low + 1))
}

fn World.any_appointment(edit self) -> Moment? {
  offset = @hours(-2, 12)
  if @rng.below(6) == 0 { none } else { @now + offset }
}

// Often keeps a step as the current plan has it, as a real revision does.
fn World.any_step(edit self, id: Str) -> Step {
  if @rng.below(2) == 0 and @model.steps.first_where(it => it.id == id) is some(kept) {
    return kept
  }

  timing: Timing = match @rng.below(4) {
    0 => :after_enrollment(@hours(0, 12))
    1 => :after_previous(@hours(0, 3))
    else => :before_appointment(@hours(1, 6))
  }

  event = @pick(events[..2])
  match @rng.below(5) {
    0 => Step { id, timing, only_if: [event] }
    1 => Step { id, timing, unless: [event] }
    else => Step { id, timing }
  }
}

fn World.any_plan(edit self) -> Plan {
  var ids = copy step_ids
  @rng.shuffle(edit ids)
  ids.truncate(1 + @rng.below(ids.size))
  steps = ids.map(id => @any_step(id))
  exit_event = @pick(["left", "left", "left", "paid"])
  Plan(steps, [exit_event]) catch :unreachable(_) { Plan(steps) }
}

// Releases one batch of any size, so other calls come between a batch and the next.
fn World.release(edit self) {
  batch_size = if @rng.below(2) == 0 { Int.max_value() } else { 1 + @rng.below(4) }
  expect @sequence.release(@now, batch_size) == @model.release(@now, batch_size)
}

fn World.revise(edit self, plan: Plan, catch_up: Bool) {
  @sequence.revise(plan, @now, catch_up)
  @model.revise(plan.steps, plan.exit_events, @now, catch_up)
}

fn World.act(edit self) {
  name = @pick(names)
  match @rng.below(16) {
    0 | 1 => {
      appointment = @any_appointment()
      joined = @now + @hours(-2, 2)
      @sequence.remove(name)
      @sequence.enroll(name, joined, appointment)
      @model.people.retain(it => it.name != name)
      @model.enroll(name, joined, appointment)
    }
    2 => {
      event = @pick(events)
      if @sequence.get(name) is not none { @sequence.record(name, event) }
      @model.record(name, event)
    }
    3 | 4 | 5 => {
      appointment = @any_appointment()
      edit person = @model.people.first_where(it => it.name == name) else return
      person.appointment = appointment
      @sequence.set_appointment(name, appointment)
    }
    6 | 7 => {
      plan = @any_plan()
      @revise(plan, catch_up: @rng.below(2) == 0)
    }
    8 => @sequence = bytes.try_decode<Sequence>(bytes.encode(@sequence)) else panic("unreadable")
    // A clock can be set back.
    9 | 10 | 11 => @now += @hours(-1, 4)
    else => @release()
  }
}

test "a sequence agrees with the model" (seed: u32) {
  var world = World(seed)
  for _ in 0..200 {
    world.act()
    expect world.sequence.next_due() == world.model.next_due()
    for person in world.model.people {
      enrollment = try world.sequence.get(person.name)
      for step in world.model.steps {
        expect enrollment.decision_on(step)?.outcome == person.entry_for(step)?.outcome
      }
    }
  }
}

// Lets time pass until nothing is left to do, and returns what became of each subject's steps.
fn World.play_out(take self) -> Map<(Text, Text), Fate> {
  var fates = Map<(Text, Text), Fate>()
  for person in @model.people {
    for step in @model.steps {
      fates[(person.name, step.id)] = match person.entry_for(step) {
        some(entry) => :decided(entry.outcome, entry.at)
        none => if person.has_left { :canceled } else { :needs_appointment }
      }
    }
  }

  while @model.next_due() is some(due) {
    @now = max(@now, due)
    @release()
  }

  for person in @model.people {
    for step in @model.steps {
      edit fate = fates[(person.name, step.id)]
      if fate is not :decided(_, _) and person.entry_for(step) is some(entry) {
        fate = :expected(entry.outcome, entry.at)
      }
    }
  }

  fates
}

test "a preview is the difference between living with the revision and without it" (seed: u32) {
  var world = World(seed)
  for _ in 0..10 {
    for _ in 0..10 { world.act() }
    plan = world.any_plan()
    catch_up = world.rng.below(2) == 0
    var revised = copy world
    revised.revise(plan, catch_up)
    before = world.play_out()
    after = revised.play_out()

    var expected = Map<(Text, Text), (Fate?, Fate?)>()
    for person in world.model.people.filter(it => not it.has_left) {
      for id in step_ids {
        key = (person.name, id)
        is_history = before.get(key) is some(:decided(_, _)) and not after.has(key)
        if before.get(key) != after.get(key) and not is_history {
          expected[key] = (before.get(key), after.get(key))
        }
      }
    }

    var shown = Map<(Text, Text), (Fate?, Fate?)>()
    for impact in world.sequence.preview(plan, world.now, catch_up) {
      expect impact.exits_by == (try revised.sequence.get(impact.subject)).exit_event
      for change in impact.changes {
        shown[(impact.subject, change.step)] = (change.before, change.after)
      }
    }

    expect shown == expected
  }
}
