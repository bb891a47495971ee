// The memory of what has failed.
part of probation

// Settings that were tried together, and didn't work.
pub data Failure<Value: Owned> {
  combination: Map<Text, Edit<Value>>,

  // The last trial that failed with them, and why and when it was reverted.
  trial: TrialId,
  cause: Cause,
  at: Moment,
}

// Lets the matching combinations be tried again, such as those that failed long ago.
pub fn Probation.forget_failures(edit self, matches: pure fn(Failure<Value>) -> Bool) {
  claim identical(self, Probation { ..old self, failures: @failures })
  claim identical(@failures, (old @failures).filter(failure => not matches(failure)))

  @failures.retain(failure => not matches(failure))
}

// Returns a failure that these changes would bring back. One that they have no field of doesn't
// count, or a deliberate retry would block every other change while it lasted.
fn Probation.failure_repeated_by(self, changes: Map<Text, Edit<Value>>) -> read Failure<Value>? {
  claim if result is some(found) {
    @would_repeat(@trials, changes, found)
      and any failure in @failures { identical(failure, found) }
  }

  claim if result is none {
    every failure in @failures { not @would_repeat(@trials, changes, failure) }
  }

  settings = @settings_with(changes)
  @failures.first_where(
    failure => overlap(changes, failure.combination) and holds(settings, failure.combination)
  )
}

// Returns the failures that a proposal would complete if some open trials were reverted. Say that
// a = 1 failed with b = 1, and a trial now overrides a = 1 with a = 2. A change to b = 1 is safe
// only while that trial stands, so it has to build on it.
fn Probation.near_misses(self, proposal: Proposal<Value>) -> List<Failure<Value>> {
  if proposal.is_retry { return [] }
  @failures.filter(failure => @could_complete(proposal.changes, failure.combination))
}

// Whether the changes supply part of a combination, and reverts might uncover the rest.
fn Probation.could_complete(
  self,
  changes: Map<Text, Edit<Value>>,
  combination: Map<Text, Edit<Value>>,
) -> Bool {
  claim result == @could_repeat(@trials, changes, combination)

  if not overlap(changes, combination) or conflict(changes, combination) { return false }
  combination.all((field, wanted) => changes.has(field) or @could_uncover(field, wanted))
}

fn Probation.could_uncover(self, field: Str, wanted: Edit<Value>) -> Bool {
  has_value(@known_good, field, wanted)
    or @trials.any(trial => trial.changes.get(field) is some(change) and is_same(change, wanted))
}

// Returns what a new trial puts to the test: the values, once it's in effect, of its own fields and
// of those of the trials under it.
fn Probation.combination(
  self,
  changes: Map<Text, Edit<Value>>,
  parents: Set<TrialId>,
) -> Map<Text, Edit<Value>> {
  claim @is_combination_of(result, changes, parents.keys(), @trials)

  settings = @settings_with(changes)
  var combination = copy changes
  for at, trial in @trials {
    invariant shows_all(settings, combination)
    invariant every field: Text {
      combination.has(field)
        == (changes.has(field)
          or any under in @trials[..at] { parents.has(under.id) and under.combination.has(field) })
    }

    if not parents.has(trial.id) { continue }
    spec so_far = combination
    for field, _ in trial.combination {
      invariant shows_all(settings, combination)
      invariant every other: Text {
        combination.has(other)
          == (so_far.has(other) or (trial.combination.has(other) and not _rest.has(other)))
      }

      combination[field] = current(settings, field)
    }
  }

  combination
}

fn Probation.settings_with(self, changes: Map<Text, Edit<Value>>) -> Map<Text, Value> {
  claim every field, change in changes { shows(result, field, change) }
  claim every field: Text {
    changes.has(field) or is_in_effect(@known_good, @trials, field, value_of(result, field))
  }

  var settings = @settings()
  apply(edit settings, changes)
  settings
}

// Remembers the combinations of these trials as failed.
fn Probation.blame(edit self, culprits: Causes, now: Moment) {
  claim identical(self, Probation { ..old self, failures: @failures })
  claim if culprits.is_empty() { identical(self, old self) }
  claim forgets_nothing(old @failures, @failures)
  claim if (old self).spares_known_good() { @spares_known_good() }
  claim every trial in @trials {
    if culprits.has(trial.id) {
      @accounts_for(trial.combination) and @accounts_for_latest(old self, trial)
    }
  }

  claim blames_only(old @failures, @failures, @trials, culprits, now)

  if culprits.is_empty() { return }

  settings = @settings()
  for at, trial in @trials {
    invariant forgets_nothing(old @failures, @failures)
    invariant if (old self).spares_known_good() { @spares_known_good() }
    invariant blames_only(old @failures, @failures, @trials, culprits, now)
    invariant every done in @trials[..at] {
      if culprits.has(done.id) {
        @accounts_for(done.combination) and @accounts_for_latest(old self, done)
      }
    }

    cause = culprits.get(trial.id) else continue
    prove every values: Map<Text, Edit<Value>> {
      if is_running_with(@known_good, @trials, trial, values) {
        shows_all(settings, trial.changes)
          and shows_all(settings, values)
          and has_same_fields(values, trial.combination)
      }
    }

    failure = Failure { combination: trial.combination, trial: trial.id, cause, at: now }
    remember(edit @failures, failure, @known_good)

    // Other trials may have changed the fields under it since it began. Either set of values may be
    // the one at fault, and proposing the same change again would bring back the newer.
    if holds(settings, trial.changes) and not holds(settings, trial.combination) {
      latest = Failure { ..failure, combination: values_in(settings, trial.combination) }
      remember(edit @failures, latest, @known_good)
      prove every values: Map<Text, Edit<Value>> {
        if is_running_with(@known_good, @trials, trial, values) {
          has_same_values(latest.combination, values)
        }
      }
    }

    // If the values haven't changed since it began, they're the ones that were remembered first.
    prove every values: Map<Text, Edit<Value>> {
      if is_running_with(@known_good, @trials, trial, values)
          and shows_all(settings, trial.combination) {
        has_same_values(trial.combination, values)
      }
    }

    prove @accounts_for_latest(old self, trial)
  }
}

fn remember<Value: Owned + Copy + Equal>(
  edit failures: List<Failure<Value>>,
  failure: Failure<Value>,
  known_good: Map<Text, Value>,
) {
  claim is_remembered(failures, failure.combination) or shows_all(known_good, failure.combination)
  claim every values: Map<Text, Edit<Value>> {
    if has_same_values(failure.combination, values) {
      is_remembered(failures, values) or shows_all(known_good, values)
    }
  }

  claim forgets_nothing(old failures, failures)
  claim every kept in failures {
    (identical(kept, failure) and not shows_all(known_good, failure.combination))
      or any earlier in old failures { identical(kept, earlier) }
  }

  // The known good settings are never held against anyone, or there might be no way back to them.
  if holds(known_good, failure.combination) { return }
  failures.retain(earlier => not are_same(earlier.combination, failure.combination))
  failures.push(failure)
}

// Forgets the failures that these trials, which have just been promoted, have shown to work.
fn Probation.pardon(edit self, promoted: [Trial<Value>]) {
  proved require every trial in promoted { @record.is_promoted(trial.id) }
  claim identical(self, Probation { ..old self, failures: @failures })
  claim @forgets_just_cleared(old @failures, promoted)

  setters = last_setters(promoted)

  // The failures of a chain tend to lack the same field, so each search tries the last one's first.
  var likely: Text? = none
  for at, failure in @failures.take() {
    invariant every kept in @failures { not @has_cleared(promoted, kept.combination) }
    invariant every done in (old @failures)[..at] {
      shows_all(@known_good, done.combination)
        or @has_cleared(promoted, done.combination)
        or any kept in @failures { identical(kept, done) }
    }

    // If the known good settings lack none of its fields, they have cleared it themselves.
    lacking = lacking_field(@known_good, failure.combination, likely) else continue
    if not @is_cleared(failure.combination, lacking, promoted, setters) { @failures.push(failure) }
    likely = lacking
  }
}

// Whether one of the promoted trials has shown a combination to work. The known good settings lack
// its value for the field `lacking`, so only a trial that sets that field can have.
fn Probation.is_cleared(
  self,
  combination: Map<Text, Edit<Value>>,
  lacking: Str,
  promoted: [Trial<Value>],
  setters: Map<Text, TrialId>,
) -> Bool {
  proved require every trial in promoted { @record.is_promoted(trial.id) }
  proved require are_last_setters(setters, promoted) and lacks(@known_good, combination, lacking)
  claim result == @has_cleared(promoted, combination)

  promoted.any(
    trial => trial.changes.has(lacking) and trial.clears(combination, @known_good, setters)
  )
}

// Returns the latest of these trials to set each field.
fn last_setters<Value: Owned>(trials: [Trial<Value>]) -> Map<Text, TrialId> {
  claim are_last_setters(result, trials)

  var setters = Map<Text, TrialId>()
  for trial in trials {
    for field, _ in trial.changes {
      setters[field] = max(trial.id, setters.get(field) else trial.id)
    }
  }

  setters
}

// Whether a promoted trial has shown a combination to work. A later one that's promoted along with
// it may have replaced its values already. But if that one changed another of the combination's
// fields, it may be what made them work.
fn Trial.clears<Value: Owned + Copy + Equal>(
  self,
  combination: Map<Text, Edit<Value>>,
  known_good: Map<Text, Value>,
  setters: Map<Text, TrialId>,
) -> Bool {
  combination.all((field, value) => match @changes.get(field) {
    some(change) => is_same(change, value)
    none =>
      has_value(known_good, field, value) and not (setters.get(field) is some(last) and last > @id)
  })
}
