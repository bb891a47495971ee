// A slow, plain model of the rules, which shares only the types of its answers with the package. It
// keeps every trial for good, counts down each one's seconds, and works the settings out from the
// start each time.
import probation { Cause, Event, Progress, Receipt, Start, Status, TimeReceipt, TrialId }
import ./helpers { at }

pub type Field = a | b | c
pub type Name = operator | ping

// A value of 0 stands for a field that isn't set.
pub type Values = Map<Field, Int>

pub type Stage = open | promoted | reverted

pub data Demand { passes: Int = 1, soak: Int = 0, misses: Int = 0 }

pub data Attempt {
  changes: Values,
  needs: List<Name>,
  seconds_left: Int,
  restarts_left: Int,
  parents: List<Int>,
  demands: List<(Name, Demand)>,
  age: Int = 0,  // The seconds that have gone by since it began.
  got: List<Name> = [],
  stage: Stage = :open,
  cause: Cause? = none,
  is_forgotten: Bool = false,
  began_with: Values = Map(),
  diary: List<Entry> = [],
}

// Something that happened to an attempt. `checks` is how many checks had begun by then.
pub type Entry =
  | pass(name: Name, checks: Int, age: Int)
  | miss(name: Name, checks: Int, was_hidden: Bool)
  | recovered(Name)  // A healthy report came from a check that began after the latest miss.
  | bad_news(Name)   // Any unhealthy report, even one that isn't a miss.
  | interrupted      // It was overridden, or the program restarted.

// A health check that has begun, with the attempts that it has seen, those that were overridden at
// its start, and those that have been at any time.
pub data Check { name: Name, seen: Int, hidden_at_start: List<Int>, hidden: List<Int> }

pub data Mishap { values: Values, trial: TrialId, cause: Cause, at: Moment }

pub data Model {
  now: Moment = at(0),
  attempts: List<Attempt> = [],
  failed: List<Mishap> = [],
  checks: List<Check> = [],

  // Every attempt that has ended, in order, and how many of those the caller has been told about.
  ended: List<Int> = [],
  told: Int = 0,
}

pub fn id_of(i: Int) -> TrialId { TrialId(i + 1) }

pub fn Attempt.has_all(self) -> Bool { @needs.all(name => @got.has(name)) }

fn Attempt.demand(self, name: Name) -> Demand {
  @demands.last_where(((of, _)) => of == name)?.1 else Demand {}
}

// Returns its age at each pass of its run, oldest first.
fn Attempt.run(self, name: Name) -> List<Int> {
  var run = List<Int>()
  for entry in @diary {
    match entry {
      :pass(of, _, age) => if of == name { run.push(age) }
      :bad_news(of) => if of == name { run.clear() }
      :interrupted => run.clear()
      :miss(_, _, _) | :recovered(_) => {}
    }
  }

  run
}

// Returns, for each of its misses in a row, whether it was overridden when that check began.
fn Attempt.misses(self, name: Name) -> List<Bool> {
  start = @diary.find_last_where(entry => entry == :recovered(name)) else 0
  @diary[start..].filter_map(entry => if entry is :miss(of, _, was_hidden) and of == name {
    was_hidden
  } else {
    none
  })
}

fn Attempt.progress(self, name: Name) -> Progress {
  run = @run(name)
  span = ((run.last() else 0) - (run.first() else 0)) * 1s
  Progress { passes: run.size, span, misses: @misses(name).size }
}

// Whether it has had a pass since the check at this position began.
fn Attempt.has_passed_since(self, name: Name, which: Int) -> Bool {
  @diary.any(entry => entry is :pass(of, checks, _) and of == name and checks > which)
}

fn Attempt.has_missed_since(self, name: Name, which: Int) -> Bool {
  @diary.any(entry => entry is :miss(of, checks, _) and of == name and checks > which)
}

pub fn Model.values(self, stages: [Stage]) -> Values {
  var values = Map.of_pairs([(Field.a, 1), (Field.b, 1), (Field.c, 0)])
  for attempt in @attempts {
    if stages.has(attempt.stage) { values = overlaid(values, attempt.changes) }
  }

  values
}

fn overlaid(take values: Values, changes: Values) -> Values {
  for field, value in changes { values[field] = value }
  values
}

pub fn includes(values: Values, part: Values) -> Bool {
  part.all((field, value) => values.get(field) == value)
}

fn touches(x: Values, y: Values) -> Bool { Field.all.any(field => x.has(field) and y.has(field)) }

fn differs(x: Values, y: Values) -> Bool {
  Field.all.any(field => x.has(field) and y.has(field) and x[field] != y[field])
}

fn Model.open(self) -> List<Int> {
  List.filled_by(@attempts.size, i => i).filter(i => @attempts[i].stage == :open)
}

fn Model.unconfirmed(self) -> List<Int> { @open().filter(i => not @attempts[i].has_all()) }

pub fn Model.status(self, i: Int) -> Status {
  attempt = @attempts.get(i) else return :unknown
  if attempt.is_forgotten { return :unknown }
  if attempt.cause is some(cause) { return :reverted(cause) }
  if attempt.stage == :promoted { return :promoted }

  missing = Name.all.filter(name => attempt.needs.has(name) and not attempt.got.has(name))
  if missing.is_empty() { :confirmed } else { :awaiting(missing.map(name => Text(name.name))) }
}

pub fn Model.progress(self, i: Int, name: Name) -> Progress? {
  if @open().has(i) and @attempts[i].needs.has(name) { @attempts[i].progress(name) } else { none }
}

pub fn Model.take_events(edit self) -> List<Event> {
  news = @ended[replace(edit @told, @ended.size)..]
  news.map(i => Event {
    trial: id_of(i),
    verdict: if @attempts[i].cause is some(cause) { :reverted(cause) } else { :promoted },
  })
}

pub fn Model.begin(edit self, take attempt: Attempt, is_retry: Bool) -> Start {
  if attempt.changes.is_empty() { return :refused(:no_changes) }
  if attempt.needs.is_empty() { return :refused(:no_confirmations) }
  if attempt.seconds_left <= 0 { return :refused(:no_time) }
  for (name, _) in attempt.demands {
    demand = attempt.demand(name)
    if demand.passes == 0
        or demand.soak < 0
        or demand.soak >= attempt.seconds_left
        or not attempt.needs.has(name) {
      return :refused(:impossible_terms(name.name))
    }
  }

  for i in attempt.parents {
    if @status(i) is :unknown | :reverted(_) { return :refused(:missing_base(id_of(i))) }
  }

  after = overlaid(@values([:promoted, :open]), attempt.changes)
  risks = @failed.filter(bad => not is_retry and touches(bad.values, attempt.changes))
  for bad in risks {
    if includes(after, bad.values) { return :refused(:failed_before(bad.trial)) }
  }

  near_misses = risks
    .map(bad => bad.values)
    .filter(bad => bad.all((field, value) => @may_get(attempt.changes, field, value)))
  attempt.began_with = after
  attempt.parents.retain(i => @open().has(i))
  for i in @open() {
    earlier = @attempts[i]
    if touches(earlier.changes, attempt.changes)
        or near_misses.any(bad => differs(bad, earlier.changes)) {
      attempt.parents.push(i)
    }

    if differs(earlier.changes, attempt.changes) {
      for edit check in @checks { check.hidden.push(i) }
      @attempts[i].diary.push(:interrupted)
    }
  }

  @attempts.push(attempt)
  :started(id_of(@attempts.size - 1))
}

fn Model.may_get(self, changes: Values, field: Field, value: Int) -> Bool {
  if changes.has(field) { return changes[field] == value }
  @values([:promoted])[field] == value or @open().any(i => @attempts[i].changes.get(field) == value)
}

pub fn Model.wait(edit self, seconds: Int) {
  @now += seconds * 1s
  for i in @open() {
    @attempts[i].seconds_left -= max(seconds, 0)
    @attempts[i].age += max(seconds, 0)
  }
}

fn Model.overdue(self) -> List<Int> { @unconfirmed().filter(i => @attempts[i].seconds_left <= 0) }

pub fn Model.expire(edit self) { @give_up(@overdue(), _ => :expired) }

pub fn Model.confirm(edit self, i: Int, name: Name) -> Receipt {
  match @status(i) {
    :unknown => return :unknown_trial
    :reverted(cause) => return :too_late(cause)
    :promoted => return :accepted
    :awaiting(_) | :confirmed => if not @attempts[i].needs.has(name) { return :not_asked }
  }

  demand = @attempts[i].demand(name)
  if (demand.passes != 1 or demand.soak != 0) and not @attempts[i].got.has(name) {
    return :needs_reports
  }

  @attempts[i].got.push(name)
  @settle()
  :accepted
}

pub fn Model.set_time_left(edit self, i: Int, seconds: Int) -> TimeReceipt {
  match @status(i) {
    :unknown => return :unknown_trial
    :reverted(cause) => return :too_late(cause)
    :promoted | :confirmed => return :no_deadline
    :awaiting(_) => if seconds <= 0 { return :no_time }
  }

  @attempts[i].seconds_left = seconds
  :accepted
}

pub fn Model.stop(edit self, i: Int, cause: Cause) -> Status {
  @give_up(@open().filter(other => other == i), _ => cause)
  @status(i)
}

pub fn Model.restart(edit self) {
  for i in @open() {
    @attempts[i].restarts_left -= 1
    @attempts[i].diary.push(:interrupted)
  }

  overdue = @overdue()
  culprits = @unconfirmed().filter(i => overdue.has(i) or @attempts[i].restarts_left < 0)
  @give_up(culprits, i => if overdue.has(i) { :expired } else { :restarted })
}

pub fn Model.start_check(edit self, name: Name) {
  open = @open()
  hidden =
    open.filter(i => open.any(j => j > i and differs(@attempts[i].changes, @attempts[j].changes)))
  @checks.push(Check { name, seen: @attempts.size, hidden_at_start: hidden, hidden })
}

pub fn Model.finish_check(edit self, which: Int, is_healthy: Bool) {
  running = @checks[which]
  asking = @open().filter(i => i < running.seen and @attempts[i].needs.has(running.name))
  if not is_healthy { return @fail_check(which, asking) }
  for i in asking {
    edit attempt = @attempts[i]
    if attempt.has_missed_since(running.name, which) { continue }
    attempt.diary.push(:recovered(running.name))
    if running.hidden.has(i) or attempt.has_passed_since(running.name, which) { continue }
    attempt.diary.push(:pass(running.name, @checks.size, attempt.age))
    progress = attempt.progress(running.name)
    demand = attempt.demand(running.name)
    if progress.passes >= demand.passes and progress.span.seconds() >= demand.soak {
      attempt.got.push(running.name)
    }
  }

  @settle()
}

fn Model.fail_check(edit self, which: Int, asking: List<Int>) {
  check = @checks[which]
  for i in asking {
    edit attempt = @attempts[i]
    attempt.diary.push(:bad_news(check.name))
    if attempt.has_missed_since(check.name, which) { continue }
    attempt.diary.push(:miss(check.name, @checks.size, check.hidden_at_start.has(i)))
  }

  forgiving = asking.filter(
    i => @attempts[i].misses(check.name).size <= @attempts[i].demand(check.name).misses
  )

  seen = @open().filter(i => i < check.seen and not forgiving.has(i))
  var sick = asking.filter(i => not forgiving.has(i))
  for _ in seen {
    sick = seen.filter(
      j => sick.has(j)
        or sick.any(i => i < j and differs(@attempts[i].changes, @attempts[j].changes))
    )
  }

  spared = check.hidden_at_start + asking.filter(i => @attempts[i].misses(check.name).has(true))
  @give_up(sick, _ => :unhealthy(check.name.name), spared)
}

pub fn Model.forget_verdicts(edit self, before: Int) {
  for i in @ended {
    if i < before { @attempts[i].is_forgotten = true }
  }
}

pub fn Model.forget_failures(edit self, field: Field) {
  @failed.retain(bad => not bad.values.has(field))
}

fn Model.give_up(
  edit self,
  culprits: List<Int>,
  cause_of: fn(Int) -> Cause,
  spared: List<Int> = [],
) {
  ended_with = @values([:promoted, :open])
  for i in culprits {
    cause = cause_of(i)
    @attempts[i].stage = :reverted
    @attempts[i].cause = cause
    if spared.has(i) { continue }
    for settings in [copy @attempts[i].began_with, ended_with] {
      if cause == :canceled or not includes(settings, @attempts[i].changes) { continue }
      values = Map.of(@fields_under(i), field => (field, settings[field]))
      @failed.retain(bad => bad.values != values)
      @failed.push(Mishap { values, trial: id_of(i), cause, at: @now })
    }
  }

  @settle()
}

// Returns the fields of an attempt, and of all that it was built on, directly or not.
fn Model.fields_under(self, top: Int) -> List<Field> {
  var under = Set.of([top])
  for i in reverse 0..=top {
    if under.has(i) { under.extend(@attempts[i].parents) }
  }

  Field.all.filter(field => under.any(i => @attempts[i].changes.has(field)))
}

// Applies the two rules about parents until neither has anything left to do.
fn Model.settle(edit self) {
  was_open = @open()
  for _ in 0..@open().size {
    for i in @open() {
      parents = @attempts[i].parents.sorted()
      if parents.first_where(parent => @attempts[parent].stage == :reverted) is some(parent) {
        @attempts[i].stage = :reverted
        @attempts[i].cause = :built_on(id_of(parent))
      } else if @attempts[i].has_all() and not parents.any(parent => @open().has(parent)) {
        @attempts[i].stage = :promoted
      }
    }
  }

  for i, attempt in @attempts {
    if attempt.stage != :open { @ended.push_unique(i) }
  }

  good = @values([:promoted])
  @failed.retain(bad => not includes(good, bad.values))

  // Each promoted attempt vouches for its own values, with the good ones that no later one
  // supplied.
  var vouched = good
  for i in reverse was_open {
    if @attempts[i].stage != :promoted { continue }
    changes = @attempts[i].changes
    @failed.retain(bad => not includes(overlaid(vouched, changes), bad.values))
    vouched.retain((field, _) => not changes.has(field))
  }
}
