// Runs histories of calls through the package and the model, and compares them after each call.
import json
import probation { Edit, Probation, Probe, Proposal, Status }
import random
import ./helpers { fields }
import ./model { Attempt, Demand, Field, Mishap, Model, Name, Values, id_of, includes }

type Few = Int where 0 <= it <= 2
type Seconds = Int where -100 <= it <= 100

// Picks a trial by counting back from the next one to begin.
type Pick = Int where 0 <= it <= 4

pub data Ask { name: Name, passes: Pick, soak: Seconds, misses: Few }

pub data Plan {
  changes: List<(Field, Few)>,
  needs: List<Name>,
  seconds: Seconds,
  restarts: Few,
  base: Pick?,
  is_retry: Bool,
  terms: List<Ask> = [],
}

pub type Step =
  | begin(Plan)
  | confirm(Pick, Name)
  | set_time_left(Pick, Seconds)
  | reject(Pick)
  | cancel(Pick)
  | start_probe(Name)
  | report(Few, Bool)  // Counts back from the latest probe, which may have reported before.
  | restart
  | reload
  | take_events
  | forget_verdicts(Pick)
  | forget_failures(Field)
  | advance

pub data Run {
  state: Probation<Int> = Probation.new(fields([("a", 1), ("b", 1)])),
  model: Model = Model {},
  probes: List<Probe> = [],
}

fn Run.index(self, pick: Pick) -> Int { max(@model.attempts.size - pick, 0) }

fn Run.passes_time(self, step: Step) -> Bool {
  match step {
    :begin(_) | :confirm(_, _) | :set_time_left(_, _) => true
    :reject(_) | :cancel(_) | :restart | :advance => true
    :report(_, _) => not @probes.is_empty()
    :start_probe(_) | :reload | :take_events | :forget_verdicts(_) | :forget_failures(_) => false
  }
}

// Returns the position of the probe that a report is for.
fn Run.probe_index(self, age: Few) -> Int { max(@probes.size - 1 - age, 0) }

// Moves the clock, which may go backward, and then takes the step.
pub fn Run.step(edit self, seconds: Int, step: Step) {
  if @passes_time(step) {
    @model.wait(seconds)

    // Nothing expires while the program is down.
    if step is not :restart { @model.expire() }
  }

  now = @model.now
  match step {
    :begin(plan) => @begin(plan)
    :confirm(pick, name) => {
      i = @index(pick)
      expect @state.confirm(id_of(i), name.name, now) == @model.confirm(i, name)
    }
    :set_time_left(pick, left) => {
      i = @index(pick)
      expect @state.set_time_left(id_of(i), left * 1s, now) == @model.set_time_left(i, left)
    }
    :reject(pick) =>
      expect @state.reject(id_of(@index(pick)), now) == @model.stop(@index(pick), :rejected)
    :cancel(pick) =>
      expect @state.cancel(id_of(@index(pick)), now) == @model.stop(@index(pick), :canceled)
    :start_probe(name) => {
      @probes.push(@state.start_probe(name.name))
      @model.start_check(name)
    }
    :report(age, is_healthy) => if @probes.get(@probe_index(age)) is some(probe) {
      @state.report(probe, if is_healthy { :healthy } else { :unhealthy }, now)
      @model.finish_check(@probe_index(age), is_healthy)
    }
    :restart => {
      @state.restart(now)
      @model.restart()
    }
    :reload => {
      saved = json.encode(@state)
      @state = json.try_decode<Probation<Int>>(saved) else panic("unreadable")
      expect json.encode(@state) == saved
    }
    :take_events => expect @state.take_events() == @model.take_events()
    :forget_verdicts(pick) => {
      @state.forget_verdicts(before: id_of(@index(pick)))
      @model.forget_verdicts(before: @index(pick))
    }
    :forget_failures(field) => {
      @state.forget_failures(failure => failure.combination.has(field.name))
      @model.forget_failures(field)
    }
    :advance => @state.advance(now)
  }

  @compare()
}

fn Run.begin(edit self, plan: Plan) {
  parents: List<Int> = if plan.base is some(pick) { [@index(pick)] } else { [] }
  var proposal = Proposal<Int>.new(plan.needs.map(name => name.name), plan.seconds * 1s)
  var changes: Values = Map()
  for (field, value) in plan.changes {
    proposal = if value == 0 { proposal.unset(field.name) } else { proposal.set(field.name, value) }
    changes[field] = value
  }

  proposal.builds_on = parents.map(i => id_of(i))
  proposal.restarts_allowed = plan.restarts
  proposal.is_retry = plan.is_retry
  for ask in plan.terms {
    proposal = proposal.with_terms(ask.name.name, ask.passes, ask.soak * 1s, ask.misses)
  }

  attempt = Attempt {
    changes,
    needs: plan.needs,
    seconds_left: plan.seconds,
    restarts_left: plan.restarts,
    parents,
    demands: plan.terms.map(
      ask => (ask.name, Demand { passes: ask.passes, soak: ask.soak, misses: ask.misses })
    ),
  }

  expect @state.begin(proposal, @model.now) == @model.begin(attempt, plan.is_retry)
}

fn Run.compare(self) {
  expect as_values(@state.known_good) == @model.values([:promoted])
  expect as_values(@state.settings()) == @model.values([:promoted, :open])
  expect @model.failed == @state.failures.map(failure => Mishap {
    values: as_part(failure.combination),
    trial: failure.trial,
    cause: failure.cause,
    at: failure.at,
  })

  unconfirmed = @model.attempts.filter(attempt => attempt.stage == :open and not attempt.has_all())
  expect @state.next_deadline()
    == unconfirmed.map(attempt => @model.now + attempt.seconds_left * 1s).min()

  for i in 0..=@model.attempts.size {
    expect sorted(@state.status(id_of(i))) == @model.status(i)
    for name in Name.all {
      expect @state.progress(id_of(i), name.name) == @model.progress(i, name)
    }
  }

  // Taking the events from copies lets them pile up, and be saved, until a step takes them.
  var state = copy @state, model = copy @model
  expect state.take_events() == model.take_events()
}

fn sorted(status: Status) -> Status {
  if status is :awaiting(names) { :awaiting(names.sorted()) } else { status }
}

fn as_values(settings: Map<Text, Int>) -> Values {
  Map.of(Field.all, field => (field, settings.get(field.name) else 0))
}

fn as_part(changes: Map<Text, Edit<Int>>) -> Values {
  var part: Values = Map()
  for field in Field.all {
    if changes.get(field.name) is some(change) {
      part[field] = if change is :set(n) { n } else { 0 }
    }
  }

  part
}

// Generated steps are mostly refused, so these are weighted toward trials that overlap and last.
// Only with `may_repeat` do they ask for a failure to be tried again or forgotten.
pub fn likely_step(edit rng: random.Rng, may_repeat: Bool) -> Step {
  name = Name.all[rng.below(2)]
  match rng.below(24) {
    0..=6 => :begin(likely_plan(edit rng, may_repeat))
    7..=11 => :confirm(1 + rng.below(4), name)
    12 => :reject(1 + rng.below(4))
    13 => :cancel(1 + rng.below(4))
    14 | 15 => :start_probe(name)
    16..=18 => :report(rng.below(3), rng.below(4) > 0)
    19 => if rng.below(2) == 0 { :restart } else { :advance }
    20 => :reload
    21 | 22 => :set_time_left(1 + rng.below(4), rng.below(22) - 1)
    else => match rng.below(3) {
      0 if may_repeat => :forget_failures(Field.all[rng.below(3)])
      1 => :forget_verdicts(rng.below(5))
      else => :take_events
    }
  }
}

fn likely_plan(edit rng: random.Rng, may_repeat: Bool) -> Plan {
  Plan {
    changes: List.filled_by(1 + rng.below(2), _ => (Field.all[rng.below(3)], Few(rng.below(3)))),
    needs: List.filled_by(1 + rng.below(2), _ => Name.all[rng.below(2)]),
    seconds: 1 + rng.below(20),
    restarts: rng.below(3),
    base: if rng.below(5) == 0 { Pick(1 + rng.below(4)) } else { none },
    is_retry: may_repeat and rng.below(4) == 0,
  }
}

// These are weighted toward trials with terms, and enough reports to meet them.
pub fn monitored_step(edit rng: random.Rng) -> Step {
  name = if rng.below(5) == 0 { Name.operator } else { Name.ping }
  match rng.below(21) {
    0..=2 => :begin(monitored_plan(edit rng))
    3..=8 => :start_probe(name)
    9..=15 => :report(max(rng.below(6) - 3, 0), rng.below(3) > 0)
    16 => :cancel(1)
    17 => if rng.below(2) == 0 { :restart } else { :reload }
    18 => :set_time_left(1 + rng.below(2), 1 + rng.below(60))
    else => likely_step(edit rng, may_repeat: true)
  }
}

fn monitored_plan(edit rng: random.Rng) -> Plan {
  var plan = likely_plan(edit rng, may_repeat: true)
  plan.seconds = 10 + rng.below(50)
  if rng.below(4) > 0 { plan.needs.push_unique(:ping) }
  for name in copy plan.needs {
    if rng.below(4) == 0 { continue }
    plan.terms.push(Ask {
      name,
      passes: 1 + rng.below(3),
      soak: rng.below(3) * 3,
      misses: rng.below(3),
    })
  }

  plan
}

test "it agrees with the model on any steps" (steps: List<(Seconds, Step)>) {
  var run = Run {}
  for (seconds, step) in steps { run.step(seconds, step) }
}

test "it agrees with the model on busy histories" (seed: u32) {
  var run = Run {}, rng = random.new(seed)
  for _ in 0..60 {
    run.step(rng.below(4) - 1, likely_step(edit rng, may_repeat: true))
  }
}

test "it agrees with the model on histories with terms" (seed: u32) {
  var run = Run {}, rng = random.new(seed)
  for _ in 0..80 { run.step(rng.below(4) - 1, monitored_step(edit rng)) }
}

test "without a retry, nothing brings a failed combination back" (seed: u32) {
  var run = Run {}, rng = random.new(seed)
  changes: List<(Field, Few)> = [(:a, rng.below(3)), (:b, 2)]
  run.step(0, :begin(Plan {
    changes,
    needs: [:ping],
    seconds: 1,
    restarts: 0,
    base: none,
    is_retry: false,
  }))

  run.step(1, :advance)

  bad = as_part(run.state.failures[0].combination)
  for _ in 0..60 {
    run.step(rng.below(4) - 1, likely_step(edit rng, may_repeat: false))
    expect not includes(as_values(run.state.settings()), bad)
    expect not includes(as_values(run.state.known_good), bad)
  }
}
