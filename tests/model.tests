// A slow, plain model of the rules, which shares no code with the package. It keeps every trial for
// good, counts down each one's seconds, and works the settings out from the start each time.

pub type Field = a | b | c
pub type Name = operator | ping

// A value of 0 stands for a field that isn't set.
pub type Values = Map<Field, Int>

pub type Stage = open | promoted | reverted

pub data Attempt {
  changes: Values,
  needs: List<Name>,
  seconds_left: Int,
  restarts_left: Int,
  parents: List<Int>,
  got: List<Name> = [],
  stage: Stage = :open,
  combination: Values = Map(),
}

// A health check that's running, with the attempts that it has seen and those that were covered up.
pub data Check { name: Name, seen: Int, hidden: List<Int> }

pub data Model { attempts: List<Attempt> = [], failed: List<Values> = [], running: Check? = none }

pub fn Attempt.has_all(self) -> Bool { @needs.all(name => @got.has(name)) }

pub fn Model.values(self, stages: [Stage]) -> Values {
  var values = Map.of_pairs([(Field.a, 1), (Field.b, 1), (Field.c, 0)])
  for attempt in @attempts {
    if stages.has(attempt.stage) { values = overlaid(values, attempt.changes) }
  }

  values
}

fn overlaid(take values: Values, changes: Values) -> Values {
  for field, value in changes { values[field] = value }
  values
}

pub fn includes(values: Values, part: Values) -> Bool {
  part.all((field, value) => values.get(field) == value)
}

fn touches(x: Values, y: Values) -> Bool { Field.all.any(field => x.has(field) and y.has(field)) }

fn differs(x: Values, y: Values) -> Bool {
  Field.all.any(field => x.has(field) and y.has(field) and x[field] != y[field])
}

fn Model.open(self) -> List<Int> {
  List.filled_by(@attempts.size, i => i).filter(i => @attempts[i].stage == :open)
}

// Returns whether the attempt was allowed.
pub fn Model.begin(edit self, take attempt: Attempt, is_retry: Bool) -> Bool {
  if attempt.changes.is_empty() or attempt.needs.is_empty() or attempt.seconds_left <= 0 {
    return false
  }

  if attempt.parents.any(i => i >= @attempts.size or @attempts[i].stage == :reverted) {
    return false
  }

  after = overlaid(@values([:promoted, :open]), attempt.changes)
  risks = @failed.filter(bad => not is_retry and touches(bad, attempt.changes))
  if risks.any(bad => includes(after, bad)) { return false }

  near_misses =
    risks.filter(bad => bad.all((field, value) => @may_get(attempt.changes, field, value)))
  attempt.combination = attempt.changes
  for i in @open() {
    earlier = @attempts[i]
    if touches(earlier.changes, attempt.changes)
        or near_misses.any(bad => differs(bad, earlier.changes)) {
      attempt.parents.push(i)
    }

    if attempt.parents.has(i) {
      for field, _ in earlier.combination { attempt.combination[field] = after[field] }
    }

    if differs(earlier.changes, attempt.changes) and edit @running is some(running) {
      running.hidden.push(i)
    }
  }

  @attempts.push(attempt)
  true
}

fn Model.may_get(self, changes: Values, field: Field, value: Int) -> Bool {
  if changes.has(field) { return changes[field] == value }
  @values([:promoted])[field] == value or @open().any(i => @attempts[i].changes.get(field) == value)
}

pub fn Model.wait(edit self, seconds: Int) {
  for i in @open() {
    @attempts[i].seconds_left -= max(seconds, 0)
    if @attempts[i].seconds_left <= 0 and not @attempts[i].has_all() {
      @give_up(i, is_blamed: true)
    }
  }

  @settle()
}

pub fn Model.confirm(edit self, i: Int, name: Name) {
  if @open().has(i) { @attempts[i].got.push(name) }
  @settle()
}

pub fn Model.stop(edit self, i: Int, is_blamed: Bool) {
  if @open().has(i) { @give_up(i, is_blamed) }
  @settle()
}

pub fn Model.restart(edit self) {
  for i in @open() {
    @attempts[i].restarts_left -= 1
    if @attempts[i].restarts_left < 0 and not @attempts[i].has_all() {
      @give_up(i, is_blamed: true)
    }
  }

  @settle()
}

pub fn Model.start_check(edit self, name: Name) {
  open = @open()
  hidden =
    open.filter(i => open.any(j => j > i and differs(@attempts[i].changes, @attempts[j].changes)))
  @running = Check { name, seen: @attempts.size, hidden }
}

pub fn Model.finish_check(edit self, is_healthy: Bool) {
  running = @running.take() else return
  for i in @open() {
    if i >= running.seen or not @attempts[i].needs.has(running.name) { continue }
    if not is_healthy {
      @give_up(i, is_blamed: true)
    } else if not running.hidden.has(i) {
      @attempts[i].got.push(running.name)
    }
  }

  @settle()
}

fn Model.give_up(edit self, i: Int, is_blamed: Bool) {
  @attempts[i].stage = :reverted
  if is_blamed { @failed.push_unique(@attempts[i].combination) }
}

// Applies the two rules about parents until neither has anything left to do.
fn Model.settle(edit self) {
  for _ in 0..@open().size {
    for i in reverse @open() {
      stages = @attempts[i].parents.map(parent => @attempts[parent].stage)
      if stages.has(:reverted) {
        @attempts[i].stage = :reverted
      } else if @attempts[i].has_all() and not stages.has(:open) {
        @attempts[i].stage = :promoted
      }
    }
  }

  good = @values([:promoted])
  @failed.retain(bad => not includes(good, bad))
}
