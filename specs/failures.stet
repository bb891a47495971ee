// Spec functions for the claims about what's remembered as failed.
part of probation

// Whether a trial that's reverted for this cause is itself at fault.
spec fn is_fault(cause: Cause) -> Bool {
  cause is :expired | :unhealthy(_) | :rejected | :restarted
}

spec fn Record.has_failed(self, id: TrialId) -> Bool {
  @cause_of(id) is some(cause) and is_fault(cause)
}

internal spec fn has_same_values<Value: Owned>(
  a: Map<Text, Edit<Value>>,
  b: Map<Text, Edit<Value>>,
) -> Bool {
  every field: Text { identical(a.get(field), b.get(field)) }
}

internal spec fn is_remembered<Value: Owned>(
  failures: [Failure<Value>],
  combination: Map<Text, Edit<Value>>,
) -> Bool {
  opaque

  any failure in failures { has_same_values(failure.combination, combination) }
}

// Whether these changes supply part of a combination, and each of its other values is known good or
// is on trial, so that reverts might uncover it.
internal spec fn Probation.could_repeat(
  self,
  trials: [Trial<Value>],
  changes: Map<Text, Edit<Value>>,
  combination: Map<Text, Edit<Value>>,
) -> Bool {
  shares_field(changes, combination) and every field, bad in combination {
    if changes.get(field) is some(change) {
      identical(change, bad)
    } else {
      shows(@known_good, field, bad)
        or any trial in trials { identical(trial.changes.get(field), some(bad)) }
    }
  }
}

// Whether making these changes would leave every field of a failure as it was when it failed.
spec fn Probation.would_repeat(
  self,
  trials: [Trial<Value>],
  changes: Map<Text, Edit<Value>>,
  failure: Failure<Value>,
) -> Bool {
  shares_field(changes, failure.combination) and every field, bad in failure.combination {
    if changes.get(field) is some(change) {
      identical(change, bad)
    } else {
      is_in_effect(@known_good, trials, field, bad)
    }
  }
}

// Whether the newest trial, which has these changes, has brought back no remembered failure.
spec fn Probation.repeats_no_failure(self, changes: Map<Text, Edit<Value>>) -> Bool {
  not @trials.is_empty()
    and (every failure in @failures {
      not @would_repeat(@trials[..@trials.size - 1], changes, failure)
    })
    and every failure in @failures {
      if shares_field(changes, failure.combination) {
        not are_in_effect(@known_good, @trials, failure.combination)
      }
    }
}

spec fn forgets_nothing<Value: Owned>(before: [Failure<Value>], after: [Failure<Value>]) -> Bool {
  every combination: Map<Text, Edit<Value>> {
    if is_remembered(before, combination) { is_remembered(after, combination) }
  }
}

// Whether a combination is remembered as failed, unless the known good settings have it.
spec fn Probation.accounts_for(self, combination: Map<Text, Edit<Value>>) -> Bool {
  is_remembered(@failures, combination) or shows_all(@known_good, combination)
}

// Whether the combination that a trial began with is remembered, unless it's known to be good or
// has just been cleared.
spec fn Probation.remembers(self, before: Probation<Value>, trial: Trial<Value>) -> Bool {
  @accounts_for(trial.combination)
    or shows_all(before.known_good, trial.combination)
    or @has_cleared(before.trials, trial.combination)
}

// Whether each of these failures is still accounted for, unless one of these trials has cleared it.
spec fn Probation.keeps_uncleared(
  self,
  failures: [Failure<Value>],
  trials: [Trial<Value>],
) -> Bool {
  every combination: Map<Text, Edit<Value>> {
    if is_remembered(failures, combination) {
      @accounts_for(combination) or @has_cleared(trials, combination)
    }
  }
}

// Whether just those of these failures are left that aren't known good, and that none of these
// trials has cleared.
spec fn Probation.forgets_just_cleared(
  self,
  failures: [Failure<Value>],
  trials: [Trial<Value>],
) -> Bool {
  @spares_known_good()
    and @keeps_uncleared(failures, trials)
    and (every failure in @failures { not @has_cleared(trials, failure.combination) })
    and adds_none(failures, @failures)
}

// Whether nothing that the known good settings have is remembered as failed.
spec fn Probation.spares_known_good(self) -> Bool {
  every failure in @failures { not shows_all(@known_good, failure.combination) }
}

// Whether one of these trials is promoted, and has shown a combination to work. Each of its values
// is the trial's own, or is known good and owes nothing to a later trial that's promoted too.
internal spec fn Probation.has_cleared(
  self,
  trials: [Trial<Value>],
  combination: Map<Text, Edit<Value>>,
) -> Bool {
  opaque

  any trial in trials {
    @record.is_promoted(trial.id) and every field, value in combination {
      if trial.changes.get(field) is some(change) {
        identical(change, value)
      } else {
        shows(@known_good, field, value) and every later in trials {
          later.id <= trial.id or not @record.is_promoted(later.id) or not later.changes.has(field)
        }
      }
    }
  }
}

// Whether the map has just the fields that these trials set, each with the latest trial to do so.
spec fn are_last_setters<Value: Owned>(
  setters: Map<Text, TrialId>,
  trials: [Trial<Value>],
) -> Bool {
  (every trial in trials {
    every field, _ in trial.changes { setters.get(field) is some(id) and trial.id <= id }
  })
    and every field, id in setters {
      any trial in trials { trial.id == id and trial.changes.has(field) }
    }
}

// Whether a new trial's combination has just its own fields and those of the trials under it, with
// the values that they have once it's in effect over these trials.
spec fn Probation.is_combination_of(
  self,
  combination: Map<Text, Edit<Value>>,
  changes: Map<Text, Edit<Value>>,
  parents: [TrialId],
  trials: [Trial<Value>],
) -> Bool {
  (every field: Text {
    combination.has(field)
      == (changes.has(field)
        or any under in trials { parents.has(under.id) and under.combination.has(field) })
  })
    and every field, value in combination {
      if changes.get(field) is some(change) {
        identical(change, value)
      } else {
        is_in_effect(@known_good, trials, field, value)
      }
    }
}

spec fn has_same_fields<Value: Owned>(
  a: Map<Text, Edit<Value>>,
  b: Map<Text, Edit<Value>>,
) -> Bool {
  every field: Text { a.has(field) == b.has(field) }
}

// Whether a combination has the fields of a trial's, and gives the trial's own fields its values.
spec fn is_variation_of<Value: Owned>(
  combination: Map<Text, Edit<Value>>,
  trial: Trial<Value>,
) -> Bool {
  has_same_fields(combination, trial.combination) and every field, value in combination {
    if trial.changes.get(field) is some(change) { identical(change, value) }
  }
}

// Whether a failure is about this trial, and has the values that it began with or a variation.
spec fn is_failure_of<Value: Owned>(failure: Failure<Value>, trial: Trial<Value>) -> Bool {
  failure.trial == trial.id
    and (identical(failure.combination, trial.combination)
      or is_variation_of(failure.combination, trial))
}

// Whether each failure was already there, or is that of a trial that has just failed.
spec fn invents_no_failure<Value: Owned + Copy + Equal>(
  before: Probation<Value>,
  after: Probation<Value>,
) -> Bool {
  every failure in after.failures {
    (any earlier in before.failures { identical(failure, earlier) })
      or (is_fault(failure.cause)
        and after.record.cause_of(failure.trial) == failure.cause
        and after.last_time == failure.at
        and any was in before.trials { is_failure_of(failure, was) })
  }
}

// Whether each failure was already there, or is that of a culprit, with its cause and this time.
spec fn blames_only<Value: Owned>(
  before: [Failure<Value>],
  after: [Failure<Value>],
  trials: [Trial<Value>],
  culprits: Causes,
  now: Moment,
) -> Bool {
  every failure in after {
    (any earlier in before { identical(failure, earlier) })
      or (culprits.get(failure.trial) == failure.cause
        and failure.at == now
        and any trial in trials { is_failure_of(failure, trial) })
  }
}

spec fn adds_none<Value: Owned>(before: [Failure<Value>], after: [Failure<Value>]) -> Bool {
  every failure in after {
    any earlier in before { identical(failure, earlier) }
  }
}

internal spec fn are_in_effect<Value: Owned>(
  known_good: Map<Text, Value>,
  trials: [Trial<Value>],
  values: Map<Text, Edit<Value>>,
) -> Bool {
  every field, value in values { is_in_effect(known_good, trials, field, value) }
}

// Whether a trial's change is in effect, and these are the values in its combination's fields.
spec fn is_running_with<Value: Owned>(
  known_good: Map<Text, Value>,
  trials: [Trial<Value>],
  trial: Trial<Value>,
  values: Map<Text, Edit<Value>>,
) -> Bool {
  opaque

  are_in_effect(known_good, trials, trial.changes)
    and has_same_fields(values, trial.combination)
    and are_in_effect(known_good, trials, values)
}

// Whether the values that a trial was running with are remembered, unless they're known to be good.
spec fn Probation.accounts_for_latest(self, before: Probation<Value>, trial: Trial<Value>) -> Bool {
  every values: Map<Text, Edit<Value>> {
    if is_running_with(before.known_good, before.trials, trial, values) {
      @accounts_for(values) or shows_all(before.known_good, values)
    }
  }
}

// Whether that's so for each trial that has just expired.
spec fn Probation.accounts_for_expired(self, before: Probation<Value>) -> Bool {
  every was in before.trials {
    if @record.cause_of(was.id) == Cause.expired { @accounts_for_latest(before, was) }
  }
}

// Whether a trial that has just been promoted has cleared the values that this one was running
// with.
spec fn Probation.has_cleared_latest(self, before: Probation<Value>, trial: Trial<Value>) -> Bool {
  opaque

  any values: Map<Text, Edit<Value>> {
    is_running_with(before.known_good, before.trials, trial, values)
      and @has_cleared(before.trials, values)
  }
}

spec fn Record.has_any_expired<Value: Owned>(self, trials: [Trial<Value>]) -> Bool {
  any trial in trials { @cause_of(trial.id) == Cause.expired }
}

// Whether a trial has failed, and not after the same call had reverted overdue ones among these.
spec fn Record.has_failed_first<Value: Owned>(self, id: TrialId, trials: [Trial<Value>]) -> Bool {
  @cause_of(id) == Cause.expired or (@has_failed(id) and not @has_any_expired(trials))
}

// Whether each trial is still open, and is running with the values that it was.
spec fn runs_as_before<Value: Owned + Copy + Equal>(
  before: Probation<Value>,
  after: Probation<Value>,
) -> Bool {
  every was in before.trials {
    any trial in after.trials {
      trial.id == was.id and every values: Map<Text, Edit<Value>> {
        if is_running_with(before.known_good, before.trials, was, values) {
          is_running_with(after.known_good, after.trials, trial, values)
        }
      }
    }
  }
}
