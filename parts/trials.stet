// Proposals, the trials that they become, and how trials depend on each other.
part of probation

// Names a trial. A Probation never gives out the same id twice. To send one to whoever will
// confirm the trial, convert with `Int(id)` and `TrialId(number)`.
pub type TrialId = distinct Int

// A change to try, with the confirmations and the time that its trial is to have.
pub data Proposal<Value: Owned> {
  changes: Map<Text, Edit<Value>>,

  // The names of the confirmations to collect. Every one of them has to arrive in time.
  needs: Set<Text>,
  time_limit: Duration,

  // Earlier trials that it depends on. Those that touch one of its fields needn't be listed.
  builds_on: List<TrialId> = [],

  // How many restarts it may survive unconfirmed. A change that only takes effect at boot needs
  // one.
  restarts_allowed: Size = 0,

  // Whether to try it even if it has failed before. Set this when a person asks, and not in a loop.
  is_retry: Bool = false,

  // The terms for any of its confirmations that one healthy or unhealthy report shouldn't decide.
  terms: Map<Text, Terms> = Map(),
}

// Returns a proposal that changes nothing yet. Add to it with `set` and `unset`.
pub fn Proposal.new(needs: [Str], time_limit: Duration) -> Proposal<Value> {
  Proposal { changes: Map(), needs: Set.of(needs.map(name => Text(name))), time_limit }
}

pub fn Proposal.set(take self, field: Str, take value: Value) -> Proposal<Value> {
  @changes[field] = :set(value)
  self
}

pub fn Proposal.unset(take self, field: Str) -> Proposal<Value> {
  @changes[field] = :unset
  self
}

pub fn Proposal.building_on(take self, base: TrialId) -> Proposal<Value> {
  @builds_on.push(base)
  self
}

pub fn Proposal.allowing_restarts(take self, count: Size) -> Proposal<Value> {
  @restarts_allowed = count
  self
}

pub fn Proposal.as_retry(take self) -> Proposal<Value> {
  @is_retry = true
  self
}

// Sets the terms for one of the confirmations that it needs, in place of any that it had.
pub fn Proposal.with_terms(
  take self,
  check: Str,
  passes: Size = 1,
  soak: Duration = 0s,
  misses: Size = 0,
) -> Proposal<Value> {
  @terms[check] = Terms { passes, soak, misses }
  self
}

fn Proposal.rests_on(self, trial: Trial<Value>) -> Bool {
  @builds_on.has(trial.id) or overlap(@changes, trial.changes)
}

// A change that's in effect, but isn't known to be good.
pub data Trial<Value: Owned> {
  id: TrialId,
  changes: Map<Text, Edit<Value>>,

  // A confirmation counts only if it arrives before this.
  deadline: Moment,
  restarts_left: Size,
  needs: Set<Text>,
  confirmed: Set<Text>,

  // The trials that it builds on directly. Any of them that's no longer open was promoted.
  builds_on: List<TrialId>,

  // Its own fields and those of the trials under it, as they were when it began. This is remembered
  // if it fails.
  combination: Map<Text, Edit<Value>>,

  // The latest trial to give one of its fields another value, even if that has been reverted since.
  last_overridden_by: TrialId?,

  terms: Map<Text, Terms> = Map(),

  // What it has counted for each check that has reported. `progress` reads these.
  tallies: Map<Text, Tally> = Map(),
}

pub Trial<Value: Owned + Json> is Json { omits_defaults = true }

// Returns the confirmations that haven't arrived.
pub fn Trial.awaiting(self) -> List<Text> { @needs.difference(@confirmed).into_list() }

pub fn Trial.is_confirmed(self) -> Bool { @confirmed.has_all(@needs) }

fn Trial.is_overdue(self, now: Moment) -> Bool { now >= @deadline and not @is_confirmed() }

fn Trial.fault_at_restart(self, now: Moment) -> Cause? {
  if @is_overdue(now) { return :expired }
  if @restarts_left == 0 and not @is_confirmed() { :restarted } else { none }
}

fn ids_where<Value: Owned>(
  trials: [Trial<Value>],
  matches: pure fn(Trial<Value>) -> Bool,
) -> Set<TrialId> {
  claim every id: TrialId {
    result.has(id) == any trial in trials { trial.id == id and matches(trial) }
  }

  var ids = Set<TrialId>()
  for trial in trials {
    if matches(trial) { ids.add(trial.id) }
  }

  ids
}

// Returns the trials that are at fault, and why each is.
fn culprits_among<Value: Owned>(
  trials: [Trial<Value>],
  fault_of: pure fn(Trial<Value>) -> Cause?,
) -> Causes {
  proved require is_in_order(trials)
  claim every id, _ in result { is_open(trials, id) }
  claim every trial in trials { result.get(trial.id) == fault_of(trial) }

  var culprits: Causes = Map()
  for at, trial in trials {
    invariant every id, _ in culprits { is_open(trials[..at], id) }

    if fault_of(trial) is some(cause) { culprits[trial.id] = cause }
  }

  culprits
}

// Returns the trials that fall with the culprits, and why each does. One pass finds them all, since
// a trial only builds on earlier ones.
fn with_dependents<Value: Owned>(trials: [Trial<Value>], culprits: Causes) -> Causes {
  proved require is_in_order(trials)
  claim every id, _ in result { is_open(trials, id) }
  claim every trial in trials {
    result.has(trial.id)
      == (culprits.has(trial.id) or any parent in trial.builds_on { result.has(parent) })
  }

  claim every trial in trials {
    if result.get(trial.id) is some(given) {
      if culprits.get(trial.id) is some(cause) {
        given == cause
      } else {
        given is :built_on(parent) and trial.builds_on.has(parent) and result.has(parent)
      }
    }
  }

  var falling = Map<TrialId, Cause>()
  for at, trial in trials {
    invariant every id, _ in falling { is_open(trials[..at], id) }
    invariant every done in trials[..at] {
      falling.has(done.id)
        == (culprits.has(done.id) or any parent in done.builds_on { falling.has(parent) })
    }

    invariant every done in trials[..at] {
      if falling.get(done.id) is some(given) {
        if culprits.get(done.id) is some(cause) {
          given == cause
        } else {
          given is :built_on(parent) and done.builds_on.has(parent) and falling.has(parent)
        }
      }
    }

    if culprits.get(trial.id) is some(cause) {
      falling[trial.id] = cause
    } else if trial.builds_on.first_where(parent => falling.has(parent)) is some(parent) {
      falling[trial.id] = :built_on(parent)
    }
  }

  falling
}

// Returns the trials that lack a confirmation, and those that are built on one that does.
fn still_waiting<Value: Owned>(trials: [Trial<Value>]) -> Set<TrialId> {
  proved require is_in_order(trials)
  claim every id in result { is_open(trials, id) }
  claim every trial in trials {
    result.has(trial.id)
      == (lacks_confirmation(trial) or any parent in trial.builds_on { result.has(parent) })
  }

  var waiting = Set<TrialId>()
  for at, trial in trials {
    invariant every id in waiting { is_open(trials[..at], id) }
    invariant every done in trials[..at] {
      waiting.has(done.id)
        == (lacks_confirmation(done) or any parent in done.builds_on { waiting.has(parent) })
    }

    if not trial.is_confirmed() or trial.builds_on.any(parent => waiting.has(parent)) {
      waiting.add(trial.id)
    }
  }

  waiting
}
