// Proposals, the trials that they become, and how trials depend on each other.
part of probation

// Names a trial. A Probation never gives out the same id twice. To send one to whoever will
// confirm the trial, convert with `Int(id)` and `TrialId(number)`.
pub type TrialId = distinct Int

// A change to try, and the terms of its trial.
pub data Proposal<Value: Owned> {
  changes: Map<Text, Edit<Value>>,

  // The names of the confirmations to collect. Every one of them has to arrive in time.
  needs: Set<Text>,
  time_limit: Duration,
}

// Returns a proposal that changes nothing yet. Add to it with `set` and `unset`.
pub fn Proposal.new(needs: [Str], time_limit: Duration) -> Proposal<Value> {
  Proposal { changes: Map(), needs: Set.of(needs.map(name => Text(name))), time_limit }
}

pub fn Proposal.set(take self, field: Str, take value: Value) -> Proposal<Value> {
  @changes[field] = :set(value)
  self
}

pub fn Proposal.unset(take self, field: Str) -> Proposal<Value> {
  @changes[field] = :unset
  self
}

// A change that's in effect, but isn't known to be good.
pub data Trial<Value: Owned> {
  id: TrialId,
  changes: Map<Text, Edit<Value>>,

  // A confirmation counts only if it arrives before this.
  deadline: Moment,
  needs: Set<Text>,
  confirmed: Set<Text>,

  // The trials that it builds on directly. Any of them that's no longer open was promoted.
  builds_on: Set<TrialId>,
}

fn parents_of<Value: Owned>(proposal: Proposal<Value>, trials: [Trial<Value>]) -> Set<TrialId> {
  var parents = Set<TrialId>()
  for trial in trials {
    if overlap(proposal.changes, trial.changes) { parents.add(trial.id) }
  }

  parents
}
